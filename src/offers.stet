// Gives a dispatcher the crews that could cover a proposed assignment. It books nothing.
import error
import json { Json }
import sql { Row }
import tasks
import time { Date, DayNumber }
import server/db { Tx }
import server/http
import server/verbs { Verbs }
import ./access { Dispatcher }
import ./crew_types
import ./crews { Crew }
import ./dispatch { Refusal }
import ./duty { Limits }
import ./fields { Day }
import ./forecasts
import ./history { Activity, Span }
import ./limits
import ./offered_rests { RestNeeded }
import ./readiness { Replacement, Shortage, Travel, TravelDays }
import ./rosters { Roster }
import ./today

pub fn add_routes(edit router: http.Router<Text>) { router.query("POST /offers", find_offers) }

pub data CrewTravel is Json { crew_id: Int, days_out: TravelDays, days_home: TravelDays }

// The days are those at the incident. `travel` is for any crew that `travel_by_crew` doesn't list.
pub data Proposal is Json {
  first_day: Day,
  last_day: Day,
  travel: Travel,
  travel_by_crew: List<CrewTravel> = [],
  crew_type_id: Int? = none,
}

const max_assignment_days = 365

pub fn Proposal.days(self) -> Span { Span.of_dates(@first_day, @last_day) }

// This has every crew's trip, and its forecast from the day that it leaves.
pub fn Proposal.days_to_read(self) -> Span {
  Span {
    first: @days().first - readiness.max_travel_days,
    last: forecasts.days_ahead(@days().last).last,
  }
}

fn Proposal.travel_of(self, crew_id: Int) -> Travel {
  claim if @travel_by_crew.any(own => own.crew_id == crew_id) {
    any own in @travel_by_crew {
      own.crew_id == crew_id
        and own.days_out == result.days_out
        and own.days_home == result.days_home
    }
  } else {
    result == @travel
  }

  own = @travel_by_crew.first_where(each => each.crew_id == crew_id) else return @travel
  Travel { days_out: own.days_out, days_home: own.days_home }
}

// A mistyped crew would otherwise leave the real one with the wrong trip home.
pub fn Proposal.check(self, all_crews: [Crew]) {
  fields.check_order(@first_day, @last_day)
  if time.days_between(@first_day, @last_day) >= max_assignment_days {
    fail error.bad_request("An assignment is at most 365 days.", code: "too_long")
  }

  listed = Set.of(@travel_by_crew.map(each => each.crew_id))
  if listed.size < @travel_by_crew.size {
    fail error.bad_request("travel_by_crew lists a crew twice.", code: "crew_repeated")
  }

  if not Set.of(all_crews.map(crew => crew.id)).has_all(listed) {
    fail error.not_found("travel_by_crew lists a crew that doesn't exist.")
  }
}

// `stand_down_on` is its forecast from the day that it leaves, in case it's kept longer.
pub data Offer {
  crew_id: Int,
  name: Text,
  leaves_on: Date,
  home_on: Date,
  stand_down_on: Date?,
  replacements: List<Replacement>,
  rests_needed: List<RestNeeded>,
}

pub Offer is Json { writes_null = true }

// The lists are only filled in for a crew that's incomplete, since a replacement could help that
// one.
pub data Unable is Json {
  crew_id: Int,
  name: Text,
  reason: Refusal,
  shortages: List<Shortage> = [],
  replacements: List<Replacement> = [],
}

data Answer is Json { offered: List<Offer> = [], unable: List<Unable> = [] }

pub type Verdict = offered(Offer) | unable(Unable)

pub fn judge(
  roster: Roster,
  commitments: [Span],
  proposal: Proposal,
  now: DayNumber,
  in_force: Limits,
) -> Verdict {
  spec earliest = proposal.first_day.day_number() - readiness.max_travel_days
  proved require roster.is_read_for(earliest, in_force)
  spec travel = proposal.travel_of(roster.crew.id)
  spec days = Span {
    first: proposal.first_day.day_number() - travel.days_out,
    last: proposal.last_day.day_number() + travel.days_home,
  }

  spec planned = dispatch.round_trip(roster, proposal.days(), travel, in_force)

  claim (result is :offered(_))
    == dispatch.can_cover(roster, days, travel, commitments, now, in_force)
  claim if result is :offered(offer) {
    offer.crew_id == roster.crew.id
      and offer.leaves_on.day_number() == days.first
      and offer.home_on.day_number() == days.last
      and readiness.lists_replacements(planned, offer.replacements)
      and offer.rests_needed == offered_rests.needed(roster, planned, in_force)
  }

  claim if result is :unable(unable) and unable.reason == :incomplete {
    not unable.shortages.is_empty()
      and readiness.lists_shortages(planned, unable.shortages)
      and readiness.lists_replacements(planned, unable.replacements)
  }

  claim if result is :offered(offer) {
    readiness.is_stand_down_day(
      forecasts.open_ended(roster, days.first, in_force),
      offer.stand_down_on.map(date => date.day_number()),
    )
  }

  // Otherwise an incomplete crew could be given another reason, and its shortages left out.
  claim if result is :unable(unable) {
    unable.crew_id == roster.crew.id
      and (unable.reason == :too_late) == (days.first < now)
      and (unable.reason == :committed)
        == (now <= days.first
          and any other in commitments { other.first <= days.last and days.first <= other.last })
  }

  (crew_id, name) = (roster.crew.id, roster.crew.name)
  trip = dispatch.round_trip(roster, proposal.days(), proposal.travel_of(crew_id), in_force)
  match dispatch.refusal(trip, commitments, now) {
    none => :offered(Offer {
      crew_id,
      name,
      leaves_on: Date.from_day_number(trip.days.first),
      home_on: Date.from_day_number(trip.days.last),
      stand_down_on: forecasts.open_ended(roster, trip.days.first, in_force).stand_down_on(),
      replacements: trip.replacements(),
      rests_needed: offered_rests.needed(roster, trip, in_force),
    })
    some(:incomplete) => :unable(Unable {
      crew_id,
      name,
      reason: :incomplete,
      shortages: trip.shortages(),
      replacements: trip.replacements(),
    })
    some(reason) => :unable(Unable { crew_id, name, reason })
  }
}

pub data Commitment is Row { crew_id: Int, booking_id: Int?, first_day: Day, last_day: Day }

pub fn Commitment.days(self) -> Span { Span.of_dates(@first_day, @last_day) }

// The duty that's recorded for each of these whole crews, and isn't over.
pub fn commitments_of(edit tx: Tx, wanted: [Crew], now: Date) -> List<Commitment> {
  tx.all<Commitment>("""
    select crew_id, booking_id, first_day, last_day from {access.entries()}
    where crew_id = any({wanted.map(crew => crew.id)}) and firefighter_id is null
      and activity <> {Activity.rest} and last_day >= {now}
    """)
}

// Reading this many at a time bounds a request's memory.
const crews_per_batch = 25

fn find_offers(_: Dispatcher, edit tx: Tx, proposal: Proposal) -> Answer {
  var candidates = tx.all<Crew>("select * from {access.crews()} order by id")
  proposal.check(candidates)
  if proposal.crew_type_id is some(type_id) {
    _ = crew_types.find(edit tx, type_id)
    candidates.retain(crew => crew.crew_type_id == type_id)
  }

  (in_force, now) = (limits.current(edit tx), today.date())
  var answer = Answer {}
  for batch in candidates.chunks(crews_per_batch) {
    commitments = commitments_of(edit tx, batch, now)
    for roster in rosters.load(edit tx, batch, proposal.days_to_read(), in_force) {
      _ = tasks.yield_now()  // If the request is canceled, the next batch's first read fails.
      own = commitments.filter(each => each.crew_id == roster.crew.id).map(each => each.days())
      match judge(roster, own, proposal, now.day_number(), in_force) {
        :offered(offer) => answer.offered.push(offer)
        :unable(unable) => answer.unable.push(unable)
      }
    }
  }

  answer.offered.sort_by(offer => offer.replacements.size)
  answer
}
