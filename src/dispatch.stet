// Decides whether one crew can be offered for an assignment.
import json { Json }
import time { DayNumber }
import ./duty { Limits }
import ./history { Span }
import ./readiness { Tour, Travel }
import ./rosters { Roster }

pub type Refusal =
  | too_late    // It would have had to leave before today.
  | committed   // It has other duty on one of the days.
  | incomplete  // It would be short of people or qualifications on one of them.

pub Refusal is Json

// The crew from the day that it would leave to the day that it would get home.
pub fn round_trip(roster: Roster, assignment: Span, travel: Travel, limits: Limits) -> Tour {
  require assignment.first <= assignment.last
  proved require roster.is_read_for(assignment.first - travel.days_out, limits)
  claim result.days.first == assignment.first - travel.days_out
  claim result.days.last == assignment.last + travel.days_home
  claim result.travel == travel and result.needs == roster.needs

  days = Span {
    first: assignment.first - travel.days_out,
    last: assignment.last + travel.days_home,
  }

  roster.tour(days, travel, limits)
}

// `commitments` has the days of the crew's own recorded duty.
pub fn refusal(trip: Tour, commitments: [Span], today: DayNumber) -> Refusal? {
  claim (result is none)
    == (today <= trip.days.first
      and (every other in commitments {
        other.last < trip.days.first or trip.days.last < other.first
      })
      and every day in trip.days.first..trip.days.last + 1 { readiness.is_complete(trip, day) })

  if trip.days.first < today { return :too_late }
  if commitments.any(other => other.overlaps(trip.days)) { return :committed }
  if trip.stand_down_day() is not none { return :incomplete }
  none
}
