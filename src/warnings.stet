// Works out what has gone wrong with a booked trip, from the records as they are now.
import json { Json }
import time { Date, DayNumber }
import ./duty { Limits }
import ./history { Countable, Span }
import ./readiness { Shortage, Travel }
import ./rosters { Roster }

pub data OverLimit is Json { firefighter_id: Int, name: Text, over_limit_on: Date }
pub data Warnings is Json { over_limit: List<OverLimit> = [], shortages: List<Shortage> = [] }

// Their first day of duty with the crew, from `from` on, on which their count is past the limit.
fn first_day_over(
  known: Countable,
  crew_id: Int,
  trip: Span,
  from: DayNumber,
  limits: Limits,
) -> DayNumber? {
  var so_far = duty.tally(known.before(trip.first), limits)
  for at, mark in known.history.marks(trip) {
    day = trip.first + at
    so_far = so_far.after(mark.kind, limits)
    is_with_crew = mark == :with_crew and known.history.is_member(crew_id, day)
    if day >= from and is_with_crew and so_far.duty_days > limits.max_duty_days { return day }
  }

  none
}

fn over_limit(roster: Roster, trip: Span, from: DayNumber, limits: Limits) -> List<OverLimit> {
  roster.people
    .filter_map(person => {
      day = try first_day_over(person.known, roster.crew.id, trip, from, limits)
      OverLimit {
        firefighter_id: person.firefighter.id,
        name: person.firefighter.name,
        over_limit_on: Date.from_day_number(day),
      }
    })
    .sorted_by(each => (each.over_limit_on, each.firefighter_id))
}

// The trip has to be in the crew's log. Only its days from `today` on are warned of.
pub fn of_trip(
  roster: Roster,
  trip: Span,
  travel: Travel,
  today: DayNumber,
  limits: Limits,
) -> Warnings {
  require trip.first <= trip.last
  proved require roster.is_read_for(trip.first, limits)

  from = max(today, trip.first)
  Warnings {
    over_limit: over_limit(roster, trip, from, limits),
    shortages: roster.recorded_tour(trip, travel).shortages_from(from),
  }
}
