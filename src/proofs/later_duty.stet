// Shows that `later_duty_from` keeps back enough days for later duty, and no more.
part of availability

// The days from `from` until `end`, for someone who works their later duty and otherwise rests.
spec fn later_duty_or_rest(
  records: History,
  crew_id: Int,
  days: Span,
  from: Int,
  end: Int,
) -> [DayKind] {
  range_list(from, end).map(day => if is_later_duty(records, crew_id, days, day) {
    DayKind.duty
  } else {
    DayKind.rest
  })
}

// If the days in `lived` leave room for what's kept back, later duty doesn't take them past the
// limit before their next full rest. After that rest, those days no longer count.
pub proof fn enough_is_kept_back(
  records: History,
  crew_id: Int,
  days: Span,
  lived: [DayKind],
  from: Int,
  end: Int,
  limits: Limits,
) {
  require from <= end <= spans.end_of_time + 1
  require duty.duty_count(lived, limits.rest_days)
      + later_duty_from(records, crew_id, days, from, duty.rest_run(lived), limits)
    <= limits.max_duty_days
  require every day in from..end {
    duty.rest_run(lived + later_duty_or_rest(records, crew_id, days, from, day)) < limits.rest_days
  }

  decreases end - from
  claim duty.duty_count(
    lived + later_duty_or_rest(records, crew_id, days, from, end),
    limits.rest_days,
  ) <= limits.max_duty_days

  if from < end {
    next = lived + later_duty_or_rest(records, crew_id, days, from, from + 1)
    one_day_on(records, crew_id, days, lived, from, limits)
    enough_is_kept_back(records, crew_id, days, next, from + 1, end, limits)
  }
}

// If later duty would never take them past the limit, the days in `lived` do leave that room. So
// nobody is held back from a day that would do no harm.
pub proof fn no_more_is_kept_back(
  records: History,
  crew_id: Int,
  days: Span,
  lived: [DayKind],
  from: Int,
  limits: Limits,
) {
  require from <= spans.end_of_time + 1
  require every end in from..spans.end_of_time + 2 {
    duty.duty_count(lived + later_duty_or_rest(records, crew_id, days, from, end), limits.rest_days)
      <= limits.max_duty_days
  }

  decreases spans.end_of_time + 1 - from
  claim duty.duty_count(lived, limits.rest_days)
      + later_duty_from(records, crew_id, days, from, duty.rest_run(lived), limits)
    <= limits.max_duty_days

  if from <= spans.end_of_time {
    next = lived + later_duty_or_rest(records, crew_id, days, from, from + 1)
    no_more_is_kept_back(records, crew_id, days, next, from + 1, limits)
  }
}

// Living through one more day moves it from what's kept back to the count.
proof fn one_day_on(
  records: History,
  crew_id: Int,
  days: Span,
  lived: [DayKind],
  from: Int,
  limits: Limits,
) {
  require from <= spans.end_of_time

  spec next = lived + later_duty_or_rest(records, crew_id, days, from, from + 1)
  claim every end in from + 1..spans.end_of_time + 2 {
    lived + later_duty_or_rest(records, crew_id, days, from, end)
      == next + later_duty_or_rest(records, crew_id, days, from + 1, end)
  }

  claim if duty.rest_run(lived) < limits.rest_days and duty.rest_run(next) < limits.rest_days {
    duty.duty_count(next, limits.rest_days)
        + later_duty_from(records, crew_id, days, from + 1, duty.rest_run(next), limits)
      == duty.duty_count(lived, limits.rest_days)
        + later_duty_from(records, crew_id, days, from, duty.rest_run(lived), limits)
  }
}

// Flags that reach the last entry give the same count as the records do.
pub proof fn flags_count_alike(
  records: History,
  crew_id: Int,
  days: Span,
  flags: [Bool],
  at: Int,
  room: Int,
  limits: Limits,
) {
  require at >= 0 and days.first + flags.size <= spans.end_of_time + 1
  require every n, flag in flags {
    flag == is_later_duty(records, crew_id, days, days.first + n)
  }

  require every entry in records.entries { entry.days.last < days.first + flags.size }
  decreases spans.end_of_time + 1 - days.first - at
  claim later_duty_in(flags, at, room, limits.rest_days)
    == later_duty_from(records, crew_id, days, days.first + at, room, limits)

  if days.first + at <= spans.end_of_time {
    flags_count_alike(records, crew_id, days, flags, at + 1, 0, limits)
    flags_count_alike(records, crew_id, days, flags, at + 1, room + 1, limits)
  }
}
