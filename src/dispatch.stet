// Decides whether one crew can be offered or booked for an assignment, and on what terms.
import json { Json }
import time { Date, DayNumber }
import ./availability
import ./duty { Limits }
import ./forecasts
import ./history { History }
import ./offered_rests { RestNeeded }
import ./readiness { Replacement, Shortage, Tour, Travel }
import ./rosters { Person, Roster }
import ./spans { Span }

pub type Refusal =
  | too_late    // It would have had to leave before today.
  | committed   // It has other duty on one of the days.
  | incomplete  // It would be short of people or qualifications on one of them.

pub Refusal is Json

// `stand_down_on` is its forecast from the day that it leaves, in case it's kept longer.
pub data Offer {
  crew_id: Int,
  name: Text,
  leaves_on: Date,
  home_on: Date,
  stand_down_on: Date?,
  replacements: List<Replacement>,
  rests_needed: List<RestNeeded>,
}

pub Offer is Json { writes_null = true }

// The lists are only filled in for a crew that's incomplete, since a replacement could help that
// one.
pub data Unable is Json {
  crew_id: Int,
  name: Text,
  reason: Refusal,
  shortages: List<Shortage> = [],
  replacements: List<Replacement> = [],
}

// An offer comes with the trip that was judged, which is the one that a booking records.
pub type Verdict = offered(Offer, Tour) | unable(Unable)

// ## The rule, for claims

// Whether the crew may be offered for these days, which run from leaving to getting home.
pub spec fn can_cover(
  roster: Roster,
  days: Span,
  travel: Travel,
  commitments: [Span],
  today: Int,
  limits: Limits,
) -> Bool {
  today <= days.first
    and (every other in commitments { other.last < days.first or days.last < other.first })
    and every day in days.first..days.last + 1 { roster.is_complete(days, travel, day, limits) }
}

// The harm to rule out is that a crew relies on someone who can't get home within the limit. For
// each day from one that they're counted on until they're home, this counts from their whole
// history.
pub proof fn everyone_counted_gets_home(
  roster: Roster,
  person: Person,
  whole: History,
  days: Span,
  travel: Travel,
  day: Int,
  limits: Limits,
) {
  require person.known.is_enough(days.first, limits) and person.known.is_part_of(whole)
  require days.has(day) and roster.can_send(person, days, travel, day, limits)
  claim every away in day..min(day + travel.days_home, days.last) + 1 {
    planned = availability.days_planned(person.known, roster.crew.id, days, away, limits)
      + [duty.DayKind.duty]
    availability.is_free_for(person.known.history, roster.crew.id, away)
      and duty.duty_count(history.all_before(whole, days.first) + planned, limits.rest_days)
        <= limits.max_duty_days
  } by {
    availability.nobody_works_past_the_limit(
      person.known, whole, days.first, roster.crew.id, days, away, limits,
    )
  }
}

// ## Deciding

// The days to read a roster for. They have any crew's trip, and its forecast from the day that it
// leaves.
pub fn days_to_read(assignment: Span) -> Span {
  Span {
    first: assignment.first - readiness.max_travel_days,
    last: forecasts.days_ahead(assignment.last).last,
  }
}

// The crew from the day that it would leave to the day that it would get home.
fn round_trip(roster: Roster, assignment: Span, travel: Travel, limits: Limits) -> Tour {
  require assignment.first <= assignment.last
  proved require roster.is_read_for(assignment.first - travel.days_out, limits)
  claim result.days.first == assignment.first - travel.days_out
  claim result.days.last == assignment.last + travel.days_home
  claim result.travel == travel and result.needs == roster.needs
  claim roster.is_planned_by(result, limits)
  claim every day in result.days.first..result.days.last + 1 {
    readiness.is_complete(result, day) == roster.is_complete(result.days, travel, day, limits)
  }

  roster.tour(travel.around(assignment), travel, limits)
}

// `commitments` has the days of the crew's own recorded duty.
fn refusal(trip: Tour, commitments: [Span], today: DayNumber) -> Refusal? {
  claim (result is none)
    == (today <= trip.days.first
      and (every other in commitments {
        other.last < trip.days.first or trip.days.last < other.first
      })
      and every day in trip.days.first..trip.days.last + 1 { readiness.is_complete(trip, day) })

  if trip.days.first < today { return :too_late }
  if commitments.any(other => other.overlaps(trip.days)) { return :committed }
  if trip.stand_down_day() is not none { return :incomplete }
  none
}

// `assignment` has the days at the incident, and `commitments` those of the crew's recorded duty.
pub fn judge(
  roster: Roster,
  assignment: Span,
  travel: Travel,
  commitments: [Span],
  today: DayNumber,
  limits: Limits,
) -> Verdict {
  require assignment.first <= assignment.last
  proved require roster.is_read_for(assignment.first - readiness.max_travel_days, limits)
  spec days = Span {
    first: assignment.first - travel.days_out,
    last: assignment.last + travel.days_home,
  }

  spec planned = round_trip(roster, assignment, travel, limits)

  claim (result is :offered(_, _)) == can_cover(roster, days, travel, commitments, today, limits)
  claim if result is :offered(_, judged) { identical(judged, planned) }
  claim if result is :offered(offer, _) {
    offer.crew_id == roster.crew.id
      and offer.leaves_on.day_number() == days.first
      and offer.home_on.day_number() == days.last
      and readiness.lists_replacements(planned, offer.replacements)
      and offer.rests_needed == offered_rests.needed(roster, planned, limits)
  }

  claim if result is :unable(unable) and unable.reason == :incomplete {
    not unable.shortages.is_empty()
      and readiness.lists_shortages(planned, unable.shortages)
      and readiness.lists_replacements(planned, unable.replacements)
  }

  claim if result is :offered(offer, _) {
    readiness.is_stand_down_day(
      forecasts.open_ended(roster, days.first, limits),
      offer.stand_down_on.map(date => date.day_number()),
    )
  }

  // Otherwise an incomplete crew could be given another reason, and its shortages left out.
  claim if result is :unable(unable) {
    unable.crew_id == roster.crew.id
      and (unable.reason == :too_late) == (days.first < today)
      and (unable.reason == :committed)
        == (today <= days.first
          and any other in commitments { other.first <= days.last and days.first <= other.last })
  }

  (crew_id, name) = (roster.crew.id, roster.crew.name)
  trip = round_trip(roster, assignment, travel, limits)
  match refusal(trip, commitments, today) {
    none => {
      offer = Offer {
        crew_id,
        name,
        leaves_on: Date.from_day_number(trip.days.first),
        home_on: Date.from_day_number(trip.days.last),
        stand_down_on: forecasts.open_ended(roster, trip.days.first, limits).stand_down_on(),
        replacements: trip.replacements(),
        rests_needed: offered_rests.needed(roster, trip, limits),
      }

      :offered(offer, trip)
    }
    some(:incomplete) => :unable(Unable {
      crew_id,
      name,
      reason: :incomplete,
      shortages: trip.shortages(),
      replacements: trip.replacements(),
    })
    some(reason) => :unable(Unable { crew_id, name, reason })
  }
}
