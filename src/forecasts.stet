// Predicts how long a crew can stay complete, if it works every day that isn't a planned rest.
import json { Json }
import time { Date, DayNumber }
import server/db { Page, Tx }
import server/http { SignedIn }
import server/owned
import server/verbs { Verbs }
import ./access
import ./crews { Crew }
import ./duty { Limits }
import ./fields { Day }
import ./history { Span }
import ./limits
import ./readiness { Replacement, Shortage, Tour, Travel }
import ./rosters { Roster }
import ./today

pub fn add_routes(edit router: http.Router<Text>) {
  router.query("GET /forecasts", list_forecasts)
  router.query("GET /crews/:id/forecast", show_forecast)
}

// This is a day more than the longest limit, so a crew only outlasts it by reliefs or planned
// rests.
pub fn days_ahead(from: DayNumber) -> Span { Span { first: from, last: from + 365 } }

// A forecast doesn't know where the crew will be, so any travel has to fit inside its days.
pub fn open_ended(roster: Roster, from: DayNumber, in_force: Limits) -> Tour {
  roster.tour(days_ahead(from), Travel { days_out: 0, days_home: 0 }, in_force)
}

data Forecast {
  crew_id: Int,
  name: Text,
  from: Date,
  complete_days: Int,
  stand_down_on: Date?,
  shortages: List<Shortage>,
  replacements: List<Replacement>,
}

Forecast is Json { writes_null = true }

data Question is http.Query { from: Day? = none }

fn forecast(edit tx: Tx, wanted: [Crew], question: Question) -> List<Forecast> {
  in_force = limits.current(edit tx)
  from: Date = question.from else today.date()
  rosters.load(edit tx, wanted, days_ahead(from.day_number()), in_force).map(roster => {
    tour = open_ended(roster, from.day_number(), in_force)
    Forecast {
      crew_id: roster.crew.id,
      name: roster.crew.name,
      from,
      complete_days: (tour.stand_down_day() else tour.days.last + 1) - tour.days.first,
      stand_down_on: tour.stand_down_on(),
      shortages: tour.shortages(),
      replacements: tour.replacements(),
    }
  })
}

fn show_forecast(_: SignedIn<Text>, edit tx: Tx, id: Int, question: Question) -> Forecast {
  crew = crews.find(edit tx, id)
  forecast(edit tx, [crew], question)[0]
}

fn list_forecasts(
  _: SignedIn<Text>,
  edit tx: Tx,
  question: Question,
  paging: owned.Wanted<25>,
) -> Page<Forecast> {
  page = tx.page<Crew>(access.crews(), "id", paging.page())
  Page { items: forecast(edit tx, page.items, question), next: page.next }
}
