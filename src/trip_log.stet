// Works out what a booking adds to its crew's log.
import ./availability
import ./duty { Limits }
import ./history { Activity, Countable, Entry, History }
import ./offered_rests { RestNeeded }
import ./readiness { Tour, Travel }
import ./rosters { Person, Roster }
import ./spans { Span }
import ./warnings

part proofs/booked_trips

// ## The rule, for claims

pub spec fn covers(entries: [Entry], day: Int) -> Bool {
  any entry in entries { entry.days.first <= day <= entry.days.last }
}

// Whether these are a booking's duty for the whole crew, on the trip's days and no others.
pub spec fn is_the_trip(crew_id: Int, first: Int, last: Int, entries: [Entry]) -> Bool {
  (every entry in entries {
    entry.crew_id == crew_id
      and not entry.is_own
      and not entry.is_by_hand
      and entry.activity != :rest
  }) and every day: Int { covers(entries, day) == (first <= day <= last) }
}

spec fn stays_behind(roster: Roster, person: Person, tour: Tour, day: Int, limits: Limits) -> Bool {
  tour.days.has(day)
    and history.was_member(person.known.history, roster.crew.id, day)
    and not history.worked_alone(person.known.history, day)
    and not roster.takes_along(person, tour.days, tour.travel, day, limits)
}

// Whether these are the person's own rests, on just the days that they stay behind or need one.
spec fn are_their_rests(
  roster: Roster,
  person: Person,
  tour: Tour,
  needed: [RestNeeded],
  entries: [Entry],
  limits: Limits,
) -> Bool {
  (every entry in entries {
    entry.crew_id == roster.crew.id
      and entry.is_own
      and not entry.is_by_hand
      and entry.activity == :rest
  })
    and every day: Int {
      covers(entries, day)
        == (stays_behind(roster, person, tour, day, limits) or offered_rests.has_day(needed, day))
    }
}

// ## The entries

// Travel out, the assignment and travel home. Travel of zero days has no entry.
pub fn crew_entries(crew_id: Int, assignment: Span, travel: Travel) -> List<Entry> {
  require assignment.first <= assignment.last
  claim is_the_trip(
    crew_id,
    assignment.first - travel.days_out,
    assignment.last + travel.days_home,
    result,
  )
  claim every entry in result {
    entry.days.first <= entry.days.last
      and if entry.activity == :assignment {
        entry.days == assignment
      } else {
        not entry.days.overlaps(assignment)
      }
  }

  legs: List<(Activity, Span)> = [
    (:travel, Span { first: assignment.first - travel.days_out, last: assignment.first - 1 }),
    (:assignment, assignment),
    (:travel, Span { first: assignment.last + 1, last: assignment.last + travel.days_home }),
  ]

  legs
    .filter(((_, days)) => days.first <= days.last)
    .map(((activity, days)) => Entry { crew_id, is_own: false, is_by_hand: false, activity, days })
}

// A rest that a booking gives one person.
pub fn own_rest(crew_id: Int, days: Span) -> Entry {
  Entry { crew_id, is_own: true, is_by_hand: false, activity: :rest, days }
}

// Whether the person rests, for each day from the trip's first until it and `needed` are over.
fn resting_days(
  roster: Roster,
  tour: Tour,
  at: Int,
  needed: [RestNeeded],
  limits: ProofOnly<Limits>,
) -> List<Bool> {
  proved require 0 <= at < roster.people.size and roster.is_planned_by(tour, limits)
  claim tour.days.last < tour.days.first + result.size
  claim every rest in needed { rest.last_day.day_number() < tour.days.first + result.size }
  claim every n, is_resting in result {
    is_resting
      == (stays_behind(roster, roster.people[at], tour, tour.days.first + n, limits)
        or offered_rests.has_day(needed, tour.days.first + n))
  }

  (records, trip) = (roster.people[at].known.history, tour.days)
  (is_gone, marks) = (tour.days_gone(tour.members[at]), records.marks(trip))
  rests = needed.map(rest => Span.of_dates(rest.first_day, rest.last_day))
  last = max(trip.last, rests.map(rest => rest.last).max() else trip.last)
  List.filled_by(last - trip.first + 1, n => {
    day = trip.first + n
    is_behind = trip.has(day)
      and not is_gone[n]
      and marks[n] != :on_own_duty
      and records.is_member(roster.crew.id, day)
    is_behind or rests.any(rest => rest.has(day))
  })
}

// Someone's own rests: the trip days on which they stay behind, and those that the offer relies on.
// `at` is the person's place in both the roster and the tour.
pub fn rests_of(roster: Roster, tour: Tour, at: Int, limits: Limits) -> List<Entry> {
  require 0 <= at < roster.people.size
  proved require roster.is_planned_by(tour, limits) and tour.days.first <= tour.days.last
  claim are_their_rests(
    roster,
    roster.people[at],
    tour,
    offered_rests.needed_by(roster, tour, at, limits),
    result,
    limits,
  )
  claim spans.are_apart(result.map(entry => entry.days))

  needed = offered_rests.needed_by(roster, tour, at, limits)
  spans.stretches(tour.days.first, resting_days(roster, tour, at, needed, proof_only(limits)))
    .map(days => own_rest(roster.crew.id, days))
}
