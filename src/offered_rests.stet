// Works out which rests a trip's people would need before the duty that's already booked for them.
// A plan only leaves room for those, so an offer has to say where they are.
import json { Json }
import time { Date }
import ./availability { PlannedDay }
import ./duty { DayKind, Limits, Tally }
import ./history { Countable, Mark, Span }
import ./readiness { Tour }
import ./rosters { Person, Roster }

// What a day would be for someone who goes on the trip.
table Supposed | kind: DayKind {
  on_trip      | :duty
  booked       | :duty
  rest         | :rest
  unrecorded   | :unrecorded
}

// ## One person's calendar
// Its days are numbered from the one on which the trip begins.

// A booked day that's past the limit, and the last trip day in its count.
data Overrun { at: Int, last_worked: Int }

fn first_overrun(brought: Tally, days: [Supposed], limits: Limits) -> Overrun? {
  var so_far = brought, last_worked: Int? = none
  for at, day in days {
    so_far = so_far.after(day.kind, limits)
    if day == :on_trip { last_worked = at }
    if so_far.rest_days >= limits.rest_days { last_worked = none }
    if day == :booked and so_far.duty_days > limits.max_duty_days and last_worked is some(last) {
      return Overrun { at, last_worked: last }
    }
  }

  none
}

// Where the earliest days without duty begin, from `from` on, that are enough for a full rest.
fn first_room(days: [Supposed], from: Int, limits: Limits) -> Int {
  var first = from
  for at in from..days.size {
    if at - first == limits.rest_days { break }
    if days[at].kind == :duty { first = at + 1 }
  }

  first
}

// A full rest that begins on `first`, and prevents an overrun.
data Rest { first: Int, overrun: Overrun }

fn rests_in(brought: Tally, planned: [Supposed], limits: Limits) -> List<Rest> {
  var days = copy planned, found = List<Rest>()
  loop {
    overrun = first_overrun(brought, days, limits) else return found
    first = first_room(days, overrun.last_worked + 1, limits)
    for at in first..first + limits.rest_days { days[at] = :rest }
    found.push(Rest { first, overrun })
  }
}

// ## From the records

// For a day that they don't work on the trip. `is_wanted` says that it's a trip day and they're in
// the crew, so that its duty is what's being planned, and would cancel another crew's rest.
table supposed_from(is_wanted: Bool, mark: Mark) -> Supposed {
  true | :with_crew or :resting_elsewhere           => :unrecorded
  _    | :with_crew or :on_own_duty                 => :booked
  _    | :resting or :resting_elsewhere or :excused => :rest
  _    | :blank                                     => :unrecorded
}

// Their days from the trip's first, as far ahead as anything is recorded.
fn calendar(known: Countable, trip: Span, plan: [PlannedDay]) -> List<Supposed> {
  last_recorded = known.history.last_recorded() else trip.last
  marks = known.history.marks(Span { first: trip.first, last: max(trip.last, last_recorded) })
  List.filled_by(marks.size, at => {
    planned = plan.get(at) else return supposed_from(false, marks[at])
    absence = planned.absence else return Supposed.on_trip
    supposed_from(absence != :not_in_crew, marks[at])
  })
}

// Without the rest, their count would be past the limit on `over_limit_on`.
pub data RestNeeded is Json {
  firefighter_id: Int,
  name: Text,
  first_day: Date,
  last_day: Date,
  over_limit_on: Date,
}

fn needed_by(person: Person, trip: Span, plan: [PlannedDay], limits: Limits) -> List<RestNeeded> {
  brought = duty.tally(person.known.before(trip.first), limits)
  rests_in(brought, calendar(person.known, trip, plan), limits).map(rest => RestNeeded {
    firefighter_id: person.firefighter.id,
    name: person.firefighter.name,
    first_day: Date.from_day_number(trip.first + rest.first),
    last_day: Date.from_day_number(trip.first + rest.first + limits.rest_days - 1),
    over_limit_on: Date.from_day_number(trip.first + rest.overrun.at),
  })
}

pub fn needed(roster: Roster, trip: Tour, limits: Limits) -> List<RestNeeded> {
  var found = List<RestNeeded>()
  for at, person in roster.people {
    found.append(needed_by(person, trip.days, trip.members[at].plan, limits))
  }

  found.sorted_by(rest => (rest.first_day, rest.firefighter_id))
}
