// Gives a dispatcher the crews that could cover a proposed assignment. It books nothing.
import error
import json { Json }
import tasks
import time { DayNumber }
import server/db { Tx }
import server/http
import server/verbs { Verbs }
import ./access { Dispatcher }
import ./commitments
import ./crew_types
import ./crews { Crew }
import ./dispatch { Offer, Unable, Verdict }
import ./duty { Limits }
import ./fields { Day }
import ./limits
import ./readiness { Travel, TravelDays }
import ./rosters { Roster }
import ./spans { Span }
import ./today

pub fn add_routes(edit router: http.Router<Text>) { router.query("POST /offers", find_offers) }

data CrewTravel is Json { crew_id: Int, days_out: TravelDays, days_home: TravelDays }

// The days are those at the incident. `travel` is for any crew that `travel_by_crew` doesn't list.
data Proposal is Json {
  first_day: Day,
  last_day: Day,
  travel: Travel,
  travel_by_crew: List<CrewTravel> = [],
  crew_type_id: Int? = none,
}

fn Proposal.days(self) -> Span { Span.of_dates(@first_day, @last_day) }

fn Proposal.travel_of(self, crew_id: Int) -> Travel {
  claim if @travel_by_crew.any(own => own.crew_id == crew_id) {
    any own in @travel_by_crew {
      own.crew_id == crew_id
        and own.days_out == result.days_out
        and own.days_home == result.days_home
    }
  } else {
    result == @travel
  }

  own = @travel_by_crew.first_where(each => each.crew_id == crew_id) else return @travel
  Travel { days_out: own.days_out, days_home: own.days_home }
}

// A mistyped crew would otherwise leave the real one with the wrong trip home.
fn Proposal.check_crews(self, all_crews: [Crew]) {
  listed = Set.of(@travel_by_crew.map(each => each.crew_id))
  if listed.size < @travel_by_crew.size {
    fail error.bad_request("travel_by_crew lists a crew twice.", code: "crew_repeated")
  }

  if not Set.of(all_crews.map(crew => crew.id)).has_all(listed) {
    fail error.not_found("travel_by_crew lists a crew that doesn't exist.")
  }
}

fn Proposal.verdict_on(
  self,
  roster: Roster,
  committed: [Span],
  now: DayNumber,
  in_force: Limits,
) -> Verdict {
  spec days = Span { first: @first_day.day_number(), last: @last_day.day_number() }
  proved require roster.is_read_for(days.first - readiness.max_travel_days, in_force)

  // The crew is judged for the days that were proposed, with its own travel.
  claim identical(
    result,
    dispatch.judge(roster, days, @travel_of(roster.crew.id), committed, now, in_force),
  )

  dispatch.judge(roster, @days(), @travel_of(roster.crew.id), committed, now, in_force)
}

data Answer is Json { offered: List<Offer> = [], unable: List<Unable> = [] }

// Reading this many at a time bounds a request's memory.
const crews_per_batch = 25

fn find_offers(_: Dispatcher, edit tx: Tx, proposal: Proposal) -> Answer {
  var candidates = tx.all<Crew>("select * from {access.crews()} order by id")
  fields.check_assignment(proposal.first_day, proposal.last_day)
  proposal.check_crews(candidates)
  if proposal.crew_type_id is some(type_id) {
    _ = crew_types.find(edit tx, type_id)
    candidates.retain(crew => crew.crew_type_id == type_id)
  }

  (in_force, now) = (limits.current(edit tx), today.date())
  var answer = Answer {}
  for batch in candidates.chunks(crews_per_batch) {
    committed = commitments.load(edit tx, batch, now)
    for roster in rosters.load(edit tx, batch, dispatch.days_to_read(proposal.days()), in_force) {
      _ = tasks.yield_now()  // If the request is canceled, the next batch's first read fails.
      verdict =
        proposal.verdict_on(roster, committed.days_of(roster.crew.id), now.day_number(), in_force)
      match take verdict {
        :offered(offer, _) => answer.offered.push(offer)
        :unable(unable) => answer.unable.push(unable)
      }
    }
  }

  answer.offered.sort_by(offer => offer.replacements.size)
  answer
}
