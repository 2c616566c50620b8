// Shows where one firefighter stands against the limit.
import json { Json }
import time { Date }
import server/db { Tx }
import server/http { SignedIn }
import server/verbs { Verbs }
import ./duty { DayKind }
import ./fields { Day }
import ./firefighters
import ./limits
import ./records
import ./spans { Span }
import ./today

pub fn add_routes(edit router: http.Router<Text>) {
  router.query("GET /firefighters/:id/duty", show_duty)
}

data Question is http.Query { through: Day? = none }

data CalendarDay { day: Date, kind: DayKind }

// `days_left` is negative for someone who has worked past the limit.
data Report is Json { through: Date, duty_days: Int, days_left: Int, recent: List<CalendarDay> }

// This has to be within the days that `records.histories_to_count` always reads.
const recent_days = 30

fn show_duty(_: SignedIn<Text>, edit tx: Tx, id: Int, question: Question) -> Report {
  _ = firefighters.find(edit tx, id)
  in_force = limits.current(edit tx)
  through: Date = question.through else today.date()
  last = through.day_number()

  found = records.histories_to_count(edit tx, [id], last, in_force)
  known = found.get(id) else panic("it was asked for")
  duty_days = duty.tally(known.before(last + 1), in_force).duty_days

  first = last - recent_days + 1
  var recent = List<CalendarDay>()
  for at, kind in known.history.calendar(Span { first, last }) {
    recent.push(CalendarDay { day: Date.from_day_number(first + at), kind })
  }

  Report { through, duty_days, days_left: in_force.max_duty_days - duty_days, recent }
}
