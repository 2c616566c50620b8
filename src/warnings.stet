// Works out what has gone wrong with a booked trip, from the records as they are now.
import json { Json }
import time { Date, DayNumber }
import ./duty { Limits }
import ./history { Countable, History }
import ./readiness { Shortage, Travel }
import ./rosters { Person, Roster }
import ./spans { Span }

pub data OverLimit is Json { firefighter_id: Int, name: Text, over_limit_on: Date }

pub data Warnings {
  over_limit: List<OverLimit> = [],
  shortages: List<Shortage> = [],
  committed_on: Date? = none,
}

pub Warnings is Json { writes_null = true }

// ## The rule, for claims

pub spec fn is_on_duty_with(records: History, crew_id: Int, day: Int) -> Bool {
  history.was_member(records, crew_id, day)
    and history.worked(records, day)
    and not history.worked_alone(records, day)
}

pub spec fn is_over(known: Countable, crew_id: Int, day: Int, limits: Limits) -> Bool {
  is_on_duty_with(known.history, crew_id, day)
    and duty.duty_count(known.past(day + 1), limits.rest_days) > limits.max_duty_days
}

// Whether they're within the limit on their duty with the crew, from `from` until `end`.
spec fn is_within(known: Countable, crew_id: Int, from: Int, end: Int, limits: Limits) -> Bool {
  every day in from..end { not is_over(known, crew_id, day, limits) }
}

spec fn is_warning_for(
  person: Person,
  crew_id: Int,
  trip: Span,
  from: Int,
  listed: OverLimit,
  limits: Limits,
) -> Bool {
  day = listed.over_limit_on.day_number()
  listed.firefighter_id == person.firefighter.id
    and listed.name == person.firefighter.name
    and from <= day <= trip.last
    and is_over(person.known, crew_id, day, limits)
    and is_within(person.known, crew_id, from, day, limits)
}

// Whether this has each member's first day past the limit, and nothing else, in order.
spec fn lists_over_limit(
  roster: Roster,
  trip: Span,
  from: Int,
  listed: [OverLimit],
  limits: Limits,
) -> Bool {
  (every each in listed {
    any person in roster.people {
      is_warning_for(person, roster.crew.id, trip, from, each, limits)
    }
  })
    and (every person in roster.people {
      is_within(person.known, roster.crew.id, from, trip.last + 1, limits) or any each in listed {
        is_warning_for(person, roster.crew.id, trip, from, each, limits)
      }
    })
    and every n in 1..listed.size {
      (listed[n - 1].over_limit_on, listed[n - 1].firefighter_id)
        <= (listed[n].over_limit_on, listed[n].firefighter_id)
    }
}

// Whether this is the first trip day, from `from` on, that has other duty, or none if none has.
spec fn is_first_committed(commitments: [Span], trip: Span, from: Int, listed: Date?) -> Bool {
  end = if listed is some(date) { date.day_number() } else { trip.last + 1 }
  (every day in from..end {
    not any other in commitments { other.first <= day <= other.last }
  })
    and if listed is not none {
      from <= end <= trip.last and any other in commitments { other.first <= end <= other.last }
    }
}

// ## Looking at the records

// Their first day of duty with the crew, from `from` on, on which their count is past the limit.
fn warning_for(
  person: Person,
  crew_id: Int,
  trip: Span,
  from: DayNumber,
  limits: Limits,
) -> OverLimit? {
  proved require person.known.since <= trip.first <= from
  claim if result is some(listed) {
    is_warning_for(person, crew_id, trip, from, listed, limits)
  } else {
    is_within(person.known, crew_id, from, trip.last + 1, limits)
  }

  known = person.known
  var so_far = duty.tally(known.before(trip.first), limits)
  for at, mark in known.history.marks(trip) {
    invariant is_within(known, crew_id, from, trip.first + at, limits)
    invariant duty.is_tally_of(known.past(trip.first + at), so_far, limits)

    day = trip.first + at
    prove known.past(day + 1) == known.past(day) + [mark.kind]
    so_far = so_far.after(mark.kind, limits)
    is_with_crew =
      (mark is :with_crew_by_hand | :with_crew_by_booking) and known.history.is_member(crew_id, day)
    if day >= from and is_with_crew and so_far.duty_days > limits.max_duty_days {
      return OverLimit {
        firefighter_id: person.firefighter.id,
        name: person.firefighter.name,
        over_limit_on: Date.from_day_number(day),
      }
    }
  }

  none
}

fn over_limit(roster: Roster, trip: Span, from: DayNumber, limits: Limits) -> List<OverLimit> {
  proved require roster.is_read_for(trip.first, limits) and trip.first <= from
  claim lists_over_limit(roster, trip, from, result, limits)

  var found = List<OverLimit>()
  for done, person in roster.people {
    invariant every each in found {
      any one in roster.people {
        is_warning_for(one, roster.crew.id, trip, from, each, limits)
      }
    }

    invariant every n in 0..done {
      is_within(roster.people[n].known, roster.crew.id, from, trip.last + 1, limits)
        or any each in found {
          is_warning_for(roster.people[n], roster.crew.id, trip, from, each, limits)
        }
    }

    if warning_for(person, roster.crew.id, trip, from, limits) is some(listed) {
      found.push(listed)
    }
  }

  found.sorted_by(each => (each.over_limit_on, each.firefighter_id))
}

fn committed_on(commitments: [Span], trip: Span, from: DayNumber) -> Date? {
  claim is_first_committed(commitments, trip, from, result)

  shared = commitments.map(other => other.shared_with(Span { first: from, last: trip.last }))
  first = try shared.filter(days => days.first <= days.last).map(days => days.first).min()
  Date.from_day_number(first)
}

// The trip has to be in the crew's log, and `commitments` has the days of the whole crew's other
// duty. Only the trip's days from `today` on are warned of.
pub fn of_trip(
  roster: Roster,
  trip: Span,
  travel: Travel,
  commitments: [Span],
  today: DayNumber,
  limits: Limits,
) -> Warnings {
  require trip.first <= trip.last
  proved require roster.is_read_for(trip.first, limits)
  claim lists_over_limit(roster, trip, max(today, trip.first), result.over_limit, limits)
  claim readiness.lists_shortages_from(
    roster.recorded_tour(trip, travel),
    max(today, trip.first),
    result.shortages,
  )
  claim is_first_committed(commitments, trip, max(today, trip.first), result.committed_on)

  from = max(today, trip.first)
  Warnings {
    over_limit: over_limit(roster, trip, from, limits),
    shortages: roster.recorded_tour(trip, travel).shortages_from(from),
    committed_on: committed_on(commitments, trip, from),
  }
}
