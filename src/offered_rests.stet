// Works out which rests a trip's people would need before their later duty. A plan only leaves
// room for those, so an offer has to say where they are.
import json { Json }
import time { Date }
import ./availability { PlannedDay }
import ./duty { DayKind, Limits, Tally }
import ./history { Countable, History, Mark }
import ./readiness { Tour }
import ./rosters { Person, Roster }
import ./spans { Span }

part proofs/rests

// What a day would be for someone who goes on the trip.
table Supposed | kind: DayKind {
  on_trip      | :duty
  later_duty   | :duty
  rest         | :rest
  unrecorded   | :unrecorded
}

// A calendar's days are numbered from the one on which the trip begins. This has a day of later
// duty that's past the limit, and the last trip day in its count.
data Overrun { at: Int, last_worked: Int }

// A full rest that begins on `first`, without which they'd be past the limit on `over`.
data Rest { first: Int, over: Int }

// ## The rule, for claims

// Their past, and then their days until `end`.
spec fn lived(past: [DayKind], days: [Supposed], end: Int) -> [DayKind] {
  past + days[..end.clamp(0, days.size)].map(day => day.kind)
}

// Their count once the day `at` is over.
spec fn count_on(past: [DayKind], days: [Supposed], at: Int, limits: Limits) -> Int {
  duty.duty_count(lived(past, days, at + 1), limits.rest_days)
}

// Whether that count includes a day that was worked on the trip.
spec fn counts_the_trip(past: [DayKind], days: [Supposed], at: Int, limits: Limits) -> Bool {
  decreases at + 1

  if at < 0 or at >= days.size { return false }
  days[at] == :on_trip
    or (duty.rest_run(lived(past, days, at + 1)) < limits.rest_days
      and counts_the_trip(past, days, at - 1, limits))
}

// Whether the trip takes them past the limit on this day's later duty.
spec fn is_over(past: [DayKind], days: [Supposed], at: Int, limits: Limits) -> Bool {
  0 <= at < days.size
    and days[at] == :later_duty
    and count_on(past, days, at, limits) > limits.max_duty_days
    and counts_the_trip(past, days, at, limits)
}

spec fn is_first_overrun(
  past: [DayKind],
  days: [Supposed],
  overrun: Overrun,
  limits: Limits,
) -> Bool {
  is_over(past, days, overrun.at, limits)
    and (every earlier in 0..overrun.at { not is_over(past, days, earlier, limits) })
    and 0 <= overrun.last_worked < overrun.at
    and days[overrun.last_worked] == :on_trip
    and every later in overrun.last_worked + 1..overrun.at { days[later] != :on_trip }
}

spec fn is_room(days: [Supposed], first: Int, limits: Limits) -> Bool {
  every at in max(first, 0)..min(first + limits.rest_days, days.size) { days[at].kind != :duty }
}

// It's the earliest room between the first overrun and the last trip day before that.
spec fn is_next_rest(past: [DayKind], days: [Supposed], rest: Rest, limits: Limits) -> Bool {
  is_room(days, rest.first, limits)
    and rest.first + limits.rest_days <= rest.over
    and any last_worked in 0..rest.first {
      is_first_overrun(past, days, Overrun { at: rest.over, last_worked }, limits)
        and every earlier in last_worked + 1..rest.first { not is_room(days, earlier, limits) }
    }
}

spec fn with_rests(days: [Supposed], rests: [Rest], limits: Limits) -> [Supposed] {
  claim result.size == days.size

  last = rests.last() else return days
  before = with_rests(days, rests[..rests.size - 1], limits)
  range_list(0, days.size).map(at => {
    if last.first <= at < last.first + limits.rest_days { Supposed.rest } else { before[at] }
  })
}

// Each rest is needed once those before it are taken, and with them all there's no overrun.
spec fn are_the_rests(past: [DayKind], days: [Supposed], rests: [Rest], limits: Limits) -> Bool {
  (every n, rest in rests {
    is_next_rest(past, with_rests(days, rests[..n], limits), rest, limits)
  })
    and every at in 0..days.size {
      not is_over(past, with_rests(days, rests, limits), at, limits)
    }
}

// The harm to rule out, without asking which days are in a count. With the rests taken, later duty
// is within the limit, or no further past it than if they hadn't worked the trip.
pub proof fn the_trip_takes_nobody_past_the_limit(
  past: [DayKind],
  days: [Supposed],
  rests: [Rest],
  at: Int,
  limits: Limits,
) {
  require are_the_rests(past, days, rests, limits)
    and 0 <= at < days.size
    and days[at] == :later_duty
  claim count_on(past, with_rests(days, rests, limits), at, limits)
    <= max(limits.max_duty_days, count_on(past, without_trip(days), at, limits))

  spec rested = with_rests(days, rests, limits)
  rests_replace_no_duty(past, days, rests, limits)
  an_uncounted_trip_adds_nothing(past, rested, at, limits)
  duty.easier_days_count_no_more(
    lived(past, without_trip(rested), at + 1),
    lived(past, without_trip(days), at + 1),
    limits,
  )
}

spec fn without_trip(days: [Supposed]) -> [Supposed] {
  days.map(day => if day == :on_trip { Supposed.unrecorded } else { day })
}

// ## One person's calendar

fn first_overrun(
  past: ProofOnly<[DayKind]>,
  brought: Tally,
  days: [Supposed],
  limits: Limits,
) -> Overrun? {
  proved require duty.is_tally_of(past, brought, limits)
  claim if result is some(overrun) {
    is_first_overrun(past, days, overrun, limits)
  } else {
    every at in 0..days.size { not is_over(past, days, at, limits) }
  }

  var so_far = brought, last_worked: Int? = none
  for at, day in days {
    invariant duty.is_tally_of(lived(past, days, at), so_far, limits)
    invariant (last_worked is not none) == counts_the_trip(past, days, at - 1, limits)
    invariant if last_worked is some(last) {
      0 <= last < at
        and days[last] == :on_trip
        and every later in last + 1..at { days[later] != :on_trip }
    }

    prove lived(past, days, at + 1) == lived(past, days, at) + [day.kind]
    so_far = so_far.after(day.kind, limits)
    if day == :on_trip { last_worked = at }
    if so_far.rest_days >= limits.rest_days { last_worked = none }
    if day == :later_duty
        and so_far.duty_days > limits.max_duty_days
        and last_worked is some(last) {
      return Overrun { at, last_worked: last }
    }
  }

  none
}

// Where the earliest days without duty begin, from `from` on, that are enough for a full rest.
fn first_room(days: [Supposed], from: Int, limits: Limits) -> Int {
  require 0 <= from <= days.size
  claim result >= from and is_room(days, result, limits)
  claim every earlier in from..result { not is_room(days, earlier, limits) }

  var first = from
  for at in from..days.size {
    if at - first == limits.rest_days { break }
    if days[at].kind == :duty { first = at + 1 }
  }

  first
}

fn rests_in(
  past: ProofOnly<[DayKind]>,
  brought: Tally,
  planned: [Supposed],
  limits: Limits,
) -> List<Rest> {
  proved require duty.is_tally_of(past, brought, limits) and keeps_days_back(past, planned, limits)
  claim are_the_rests(past, planned, result, limits)

  var days = copy planned, found = List<Rest>()
  loop {
    invariant days == with_rests(planned, found, limits) and keeps_days_back(past, days, limits)

    overrun = first_overrun(past, brought, days, limits) else return found
    first = first_room(days, overrun.last_worked + 1, limits)
    proof room_comes_before_an_overrun(past, days, overrun.last_worked, 0, overrun.at, limits)
    prove first + limits.rest_days <= overrun.at  // So the rest mends it, and the search moves on.
    spec before = days
    days[first..first + limits.rest_days].fill(:rest)
    proof resting_keeps_days_back(past, before, days, limits)
    found.push(Rest { first, over: overrun.at })
  }
}

// ## From the records

// For a day that they don't work on the trip. `is_wanted` says that it's a trip day and they're in
// the crew, so that its duty is what's being planned, and would cancel another crew's rest.
table supposed_from(is_wanted: Bool, mark: Mark) -> Supposed {
  true | :with_crew_by_hand or :with_crew_by_booking or :resting_elsewhere => :unrecorded
  _    | :with_crew_by_hand or :with_crew_by_booking or :on_own_duty => :later_duty
  _    | :resting or :resting_elsewhere          => :rest
  _    | :excused_by_hand or :excused_by_booking => :rest
  _    | :blank                                  => :unrecorded
}

spec fn supposed_on(
  known: Countable,
  crew_id: Int,
  trip: Span,
  day: Int,
  limits: Limits,
) -> Supposed {
  records = known.history
  if trip.has(day) and availability.can_work(known, crew_id, trip, day, limits) { return :on_trip }
  if availability.is_later_duty(records, crew_id, trip, day) { return :later_duty }
  is_canceled = trip.has(day)
    and history.was_member(records, crew_id, day)
    and history.rested_elsewhere(records, day)
  if history.rested(records, day) and not is_canceled { :rest } else { :unrecorded }
}

// Their days from the trip's first, as far ahead as anything is recorded.
spec fn supposed_days(known: Countable, crew_id: Int, trip: Span, limits: Limits) -> [Supposed] {
  claim trip.last < trip.first + result.size
  claim every entry in known.history.entries { entry.days.last < trip.first + result.size }

  last = max(trip.last, known.history.entries.map(entry => entry.days.last).max() else trip.last)
  range_list(trip.first, last + 1).map(day => supposed_on(known, crew_id, trip, day, limits))
}

fn calendar(known: Countable, trip: Span, plan: [PlannedDay]) -> List<Supposed> {
  last_recorded = known.history.last_recorded() else trip.last
  marks = known.history.marks(Span { first: trip.first, last: max(trip.last, last_recorded) })
  List.filled_by(marks.size, at => {
    planned = plan.get(at) else return supposed_from(false, marks[at])
    absence = planned.absence else return Supposed.on_trip
    supposed_from(absence != :not_in_crew, marks[at])
  })
}

// Without the rest, their count would be past the limit on `over_limit_on`.
pub data RestNeeded is Json {
  firefighter_id: Int,
  name: Text,
  first_day: Date,
  last_day: Date,
  over_limit_on: Date,
}

pub spec fn has_day(rests: [RestNeeded], day: Int) -> Bool {
  any rest in rests {
    rest.first_day.day_number() <= day <= rest.last_day.day_number()
  }
}

// The same rests, with their days numbered from the trip's first.
spec fn as_rests(trip: Span, listed: [RestNeeded]) -> [Rest] {
  listed.map(each => Rest {
    first: each.first_day.day_number() - trip.first,
    over: each.over_limit_on.day_number() - trip.first,
  })
}

// Whether these are the rests that the person needs, by their records alone.
pub spec fn lists_rests_of(
  person: Person,
  crew_id: Int,
  trip: Span,
  listed: [RestNeeded],
  limits: Limits,
) -> Bool {
  are_the_rests(
    person.known.past(trip.first),
    supposed_days(person.known, crew_id, trip, limits),
    as_rests(trip, listed),
    limits,
  )
    and every each in listed {
      each.firefighter_id == person.firefighter.id
        and each.name == person.firefighter.name
        and each.last_day.day_number() == each.first_day.day_number() + limits.rest_days - 1
    }
}

// `at` is the person's place in both the roster and the tour.
pub fn needed_by(roster: Roster, tour: Tour, at: Int, limits: Limits) -> List<RestNeeded> {
  require 0 <= at < roster.people.size
  proved require roster.is_planned_by(tour, limits) and tour.days.first <= tour.days.last
  claim lists_rests_of(roster.people[at], roster.crew.id, tour.days, result, limits)

  (person, trip) = (roster.people[at], tour.days)
  days = calendar(person.known, trip, tour.members[at].plan)
  prove days == supposed_days(person.known, roster.crew.id, trip, limits)
  proof a_plan_keeps_days_back(person.known, roster.crew.id, trip, limits)

  brought = duty.tally(person.known.before(trip.first), limits)
  rests = rests_in(proof_only(person.known.past(trip.first)), brought, days, limits)
  listed = rests.map(rest => RestNeeded {
    firefighter_id: person.firefighter.id,
    name: person.firefighter.name,
    first_day: Date.from_day_number(trip.first + rest.first),
    last_day: Date.from_day_number(trip.first + rest.first + limits.rest_days - 1),
    over_limit_on: Date.from_day_number(trip.first + rest.over),
  })

  prove as_rests(trip, listed) == rests
  listed
}

pub fn needed(roster: Roster, tour: Tour, limits: Limits) -> List<RestNeeded> {
  proved require roster.is_planned_by(tour, limits) and tour.days.first <= tour.days.last
  claim every at in 0..roster.people.size {
    every rest in needed_by(roster, tour, at, limits) { result.has(rest) }
  }

  claim every rest in result {
    any at in 0..roster.people.size { needed_by(roster, tour, at, limits).has(rest) }
  }

  claim every n in 1..result.size {
    (result[n - 1].first_day, result[n - 1].firefighter_id)
      <= (result[n].first_day, result[n].firefighter_id)
  }

  var found = List<RestNeeded>()
  for at in 0..roster.people.size { found.append(needed_by(roster, tour, at, limits)) }

  found.sorted_by(rest => (rest.first_day, rest.firefighter_id))
}
