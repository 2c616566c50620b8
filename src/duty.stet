// Counts one person's days of duty. It knows nothing of crews or fires, so neither can reset a
// count.
import json { Json }
import sql { Row }

pub type MaxDutyDays = Int where 1 <= it <= 365
pub type RestDays = Int where 1 <= it <= 365

// Someone may work `max_duty_days` between full rests, and a full rest is `rest_days` in a row.
pub data Limits is Json, Row { max_duty_days: MaxDutyDays, rest_days: RestDays }

// A day that's unrecorded adds no duty, but nobody has said that it was rest.
pub type DayKind = duty | rest | unrecorded
pub DayKind is Json

// ## The rule, for claims

// The days of rest in a row at the end of `days`.
pub spec fn rest_run(days: [DayKind]) -> Int {
  claim 0 <= result <= days.size
  claim every at in days.size - result..days.size { days[at] == :rest }
  claim result == days.size or days[days.size - result - 1] != :rest

  last = days.last() else return 0
  if last == :rest { rest_run(days[..days.size - 1]) + 1 } else { 0 }
}

// The days of duty since the last full rest.
pub spec fn duty_count(days: [DayKind], rest_days: Int) -> Int {
  claim 0 <= result <= days.size

  last = days.last() else return 0
  if rest_run(days) >= rest_days { return 0 }
  duty_count(days[..days.size - 1], rest_days) + if last == :duty { 1 } else { 0 }
}

// A count never falls, except on a day that completes a full rest.
pub proof fn only_a_full_rest_resets(days: [DayKind], limits: Limits) {
  require not days.is_empty()
  claim if duty_count(days, limits.rest_days)
      < duty_count(days[..days.size - 1], limits.rest_days) {
    days.size >= limits.rest_days
      and every at in days.size - limits.rest_days..days.size { days[at] == :rest }
  }
}

// Until a full rest, every day that's worked from `since` on is in the count.
pub proof fn no_worked_day_is_dropped(days: [DayKind], since: Int, limits: Limits) {
  require 0 <= since <= days.size
  require every end in since + 1..days.size + 1 { rest_run(days[..end]) < limits.rest_days }
  claim duty_count(days, limits.rest_days) >= days[since..].count(day => day == :duty)

  if since < days.size {
    no_worked_day_is_dropped(days[..days.size - 1], since, limits)
  }
}

// If a full rest is complete at `end`, the count doesn't depend on what came before these days.
pub proof fn earlier_days_dont_matter(
  earlier: [DayKind],
  days: [DayKind],
  end: Int,
  limits: Limits,
) {
  require 1 <= end <= days.size and rest_run(days[..end]) >= limits.rest_days
  claim count_alike(earlier + days, days, limits)
}

// Whether two pasts leave someone with the same count, and equally near to a full rest.
pub spec fn count_alike(a: [DayKind], b: [DayKind], limits: Limits) -> Bool {
  duty_count(a, limits.rest_days) == duty_count(b, limits.rest_days)
    and min(rest_run(a), limits.rest_days) == min(rest_run(b), limits.rest_days)
}

pub proof fn counts_stay_alike(a: [DayKind], b: [DayKind], later: [DayKind], limits: Limits) {
  require count_alike(a, b, limits)
  claim count_alike(a + later, b + later, limits)

  if not later.is_empty() { counts_stay_alike(a, b, later[..later.size - 1], limits) }
}

// Days with nothing recorded leave a count as it was, and a second one changes nothing.
pub proof fn unrecorded_days_add_nothing(days: [DayKind], blank: [DayKind], limits: Limits) {
  require days.is_empty() or days[days.size - 1] == :unrecorded
  require every day in blank { day == :unrecorded }
  claim count_alike(days + blank, days, limits)

  if not blank.is_empty() {
    unrecorded_days_add_nothing(days, blank[..blank.size - 1], limits)
  }
}

// Whether each of `a`'s days is no more work than the same one of `b`'s, and no less rest.
pub spec fn is_no_harder(a: [DayKind], b: [DayKind]) -> Bool {
  a.size == b.size and every at in 0..a.size {
    (if a[at] == :duty { b[at] == :duty }) and (if b[at] == :rest { a[at] == :rest })
  }
}

pub proof fn easier_days_count_no_more(a: [DayKind], b: [DayKind], limits: Limits) {
  require is_no_harder(a, b)
  claim rest_run(a) >= rest_run(b)
  claim duty_count(a, limits.rest_days) <= duty_count(b, limits.rest_days)

  if not a.is_empty() {
    easier_days_count_no_more(a[..a.size - 1], b[..b.size - 1], limits)
  }
}

// ## Counting

// Where someone stands after some days. `rest_days` is the rest in a row that they've just had.
pub data Tally { duty_days: Int = 0, rest_days: Int = 0 }

// Whether it's where they stand after these days. Rest beyond a full one makes no difference.
pub spec fn is_tally_of(days: [DayKind], tally: Tally, limits: Limits) -> Bool {
  tally.duty_days == duty_count(days, limits.rest_days)
    and min(tally.rest_days, limits.rest_days) == min(rest_run(days), limits.rest_days)
}

pub fn Tally.after(self, day: DayKind, limits: Limits) -> Tally {
  match day {
    :duty => Tally { duty_days: @duty_days + 1, rest_days: 0 }
    :unrecorded => Tally { duty_days: @duty_days, rest_days: 0 }
    :rest => {
      rest_days = @rest_days + 1
      Tally { duty_days: if rest_days >= limits.rest_days { 0 } else { @duty_days }, rest_days }
    }
  }
}

pub fn tally(days: [DayKind], limits: Limits) -> Tally {
  claim result.duty_days == duty_count(days, limits.rest_days)
  claim result.rest_days == rest_run(days)

  var so_far = Tally {}
  for day in days { so_far = so_far.after(day, limits) }

  so_far
}

pub fn has_full_rest(days: [DayKind], limits: Limits) -> Bool {
  claim result == any end in 1..days.size + 1 { rest_run(days[..end]) >= limits.rest_days }

  var so_far = Tally {}
  for day in days {
    so_far = so_far.after(day, limits)
    if so_far.rest_days >= limits.rest_days { return true }
  }

  false
}
