// Predicts how long a crew can stay complete, if it works every day that isn't a planned rest.
import json { Json }
import tasks
import time { Date, DayNumber }
import server/db { Page, Tx }
import server/http { SignedIn }
import server/owned
import server/verbs { Verbs }
import ./access
import ./crews { Crew }
import ./duty { Limits }
import ./fields { Day }
import ./limits
import ./readiness { Replacement, Shortage, Tour, Travel }
import ./rosters { Roster }
import ./spans { Span }
import ./today

pub fn add_routes(edit router: http.Router<Text>) {
  router.query("GET /forecasts", list_forecasts)
  router.query("GET /crews/:id/forecast", show_forecast)
}

// This is a day more than the longest limit, so a crew only outlasts it by reliefs or planned
// rests.
pub fn days_ahead(from: DayNumber) -> Span { Span { first: from, last: from + 365 } }

// A forecast doesn't know where the crew will be, so any travel has to fit inside its days.
pub fn open_ended(roster: Roster, from: DayNumber, in_force: Limits) -> Tour {
  proved require roster.is_read_for(from, in_force)

  roster.tour(days_ahead(from), Travel { days_out: 0, days_home: 0 }, in_force)
}

data Forecast {
  crew_id: Int,
  name: Text,
  from: Date,
  complete_days: Int,
  stand_down_on: Date?,
  shortages: List<Shortage>,
  replacements: List<Replacement>,
}

Forecast is Json { writes_null = true }

data Question is http.Query { from: Day? = none }

fn Forecast.of(roster: Roster, from: Date, in_force: Limits) -> Forecast {
  proved require roster.is_read_for(from.day_number(), in_force)
  spec first = from.day_number()
  spec days = days_ahead(first)
  spec end = first + result.complete_days
  spec no_travel = Travel { days_out: 0, days_home: 0 }

  // By its people's records, the crew is complete on each day until it stands down, and not on that
  // one.
  claim result.crew_id == roster.crew.id and 0 <= result.complete_days <= 366
  claim every day in first..end { roster.is_complete(days, no_travel, day, in_force) }
  claim if result.stand_down_on is some(date) {
    date.day_number() == end and not roster.is_complete(days, no_travel, end, in_force)
  } else {
    result.complete_days == 366
  }

  claim readiness.lists_shortages(open_ended(roster, first, in_force), result.shortages)
  claim readiness.lists_replacements(open_ended(roster, first, in_force), result.replacements)

  tour = open_ended(roster, from.day_number(), in_force)
  Forecast {
    crew_id: roster.crew.id,
    name: roster.crew.name,
    from,
    complete_days: (tour.stand_down_day() else tour.days.last + 1) - tour.days.first,
    stand_down_on: tour.stand_down_on(),
    shortages: tour.shortages(),
    replacements: tour.replacements(),
  }
}

fn forecast(edit tx: Tx, wanted: [Crew], question: Question) -> List<Forecast> {
  in_force = limits.current(edit tx)
  from: Date = question.from else today.date()
  rosters.load(edit tx, wanted, days_ahead(from.day_number()), in_force).map(roster => {
    _ = tasks.yield_now()
    Forecast.of(roster, from, in_force)
  })
}

fn show_forecast(_: SignedIn<Text>, edit tx: Tx, id: Int, question: Question) -> Forecast {
  crew = crews.find(edit tx, id)
  forecast(edit tx, [crew], question)[0]
}

fn list_forecasts(
  _: SignedIn<Text>,
  edit tx: Tx,
  question: Question,
  paging: owned.Wanted<25>,
) -> Page<Forecast> {
  page = tx.page<Crew>(access.crews(), "id", paging.page())
  Page { items: forecast(edit tx, page.items, question), next: page.next }
}
