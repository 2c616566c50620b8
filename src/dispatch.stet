// Decides whether one crew can be offered for an assignment.
import json { Json }
import time { DayNumber }
import ./duty { Limits }
import ./availability
import ./history { History, Span }
import ./readiness { Tour, Travel }
import ./rosters { Person, Roster }

pub type Refusal =
  | too_late    // It would have had to leave before today.
  | committed   // It has other duty on one of the days.
  | incomplete  // It would be short of people or qualifications on one of them.

pub Refusal is Json

// ## The rule, for claims

// Whether the crew may be offered for these days, which run from leaving to getting home.
pub spec fn can_cover(
  roster: Roster,
  days: Span,
  travel: Travel,
  commitments: [Span],
  today: Int,
  limits: Limits,
) -> Bool {
  today <= days.first
    and (every other in commitments { other.last < days.first or days.last < other.first })
    and every day in days.first..days.last + 1 { roster.is_complete(days, travel, day, limits) }
}

// The harm to rule out is that a crew relies on someone who can't get home within the limit. For
// each day from one that they're counted on until they're home, this counts from their whole
// history.
pub proof fn everyone_counted_gets_home(
  roster: Roster,
  person: Person,
  whole: History,
  days: Span,
  travel: Travel,
  day: Int,
  limits: Limits,
) {
  require person.known.is_enough(days.first, limits) and person.known.is_part_of(whole)
  require days.has(day) and roster.can_send(person, days, travel, day, limits)
  claim every away in day..min(day + travel.days_home, days.last) + 1 {
    planned = availability.days_planned(person.known, roster.crew.id, days, away, limits)
      + [duty.DayKind.duty]
    availability.is_free_for(person.known.history, roster.crew.id, away)
      and duty.duty_count(history.all_before(whole, days.first) + planned, limits.rest_days)
        <= limits.max_duty_days
  } by {
    availability.nobody_works_past_the_limit(
      person.known, whole, days.first, roster.crew.id, days, away, limits,
    )
  }
}

// ## Deciding

// The crew from the day that it would leave to the day that it would get home.
pub fn round_trip(roster: Roster, assignment: Span, travel: Travel, limits: Limits) -> Tour {
  require assignment.first <= assignment.last
  proved require roster.is_read_for(assignment.first - travel.days_out, limits)
  claim result.days.first == assignment.first - travel.days_out
  claim result.days.last == assignment.last + travel.days_home
  claim result.travel == travel and result.needs == roster.needs
  claim roster.is_planned_by(result, limits)
  claim every day in result.days.first..result.days.last + 1 {
    readiness.is_complete(result, day) == roster.is_complete(result.days, travel, day, limits)
  }

  roster.tour(travel.around(assignment), travel, limits)
}

// `commitments` has the days of the crew's own recorded duty.
pub fn refusal(trip: Tour, commitments: [Span], today: DayNumber) -> Refusal? {
  claim (result is none)
    == (today <= trip.days.first
      and (every other in commitments {
        other.last < trip.days.first or trip.days.last < other.first
      })
      and every day in trip.days.first..trip.days.last + 1 { readiness.is_complete(trip, day) })

  if trip.days.first < today { return :too_late }
  if commitments.any(other => other.overlaps(trip.days)) { return :committed }
  if trip.stand_down_day() is not none { return :incomplete }
  none
}
