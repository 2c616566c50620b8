// Shows that a release leaves someone the rest that their later duty needs, and no more.
part of released_rests

// ## One person's calendar

// The most that their count may be on each of the days.
spec fn caps_of(past: [DayKind], rested: [DayKind], limits: Limits) -> [Int] {
  range_list(0, rested.size).map(at => {
    max(limits.max_duty_days, duty.duty_count(past + rested[..at + 1], limits.rest_days))
  })
}

// Whether each day of duty is within its cap, for someone who brings this count and run of rest.
spec fn fits(count: Int, run: Int, days: [DayKind], caps: [Int], limits: Limits) -> Bool {
  decreases days.size

  if days.is_empty() or caps.is_empty() { return true }
  match days[0] {
    :duty => count < caps[0] and fits(count + 1, 0, days[1..], caps[1..], limits)
    :unrecorded => fits(count, 0, days[1..], caps[1..], limits)
    :rest => fits(
      if run + 1 >= limits.rest_days { 0 } else { count },
      min(run + 1, limits.rest_days),
      days[1..],
      caps[1..],
      limits,
    )
  }
}

spec fn fits_after(lived: [DayKind], days: [DayKind], caps: [Int], limits: Limits) -> Bool {
  fits(
    duty.duty_count(lived, limits.rest_days),
    min(duty.rest_run(lived), limits.rest_days),
    days,
    caps,
    limits,
  )
}

spec fn describes(ahead: Ahead, days: [DayKind], caps: [Int], limits: Limits) -> Bool {
  0 <= ahead.rest_days <= days.size and (ahead.room else 0) >= 0 and every count: Int, run: Int {
    if count >= 0 and run >= 0 and (run < limits.rest_days or count == 0) {
      fits(count, run, days, caps, limits)
        == if ahead.room is some(room) {
          run + ahead.rest_days >= limits.rest_days or count <= room
        }
    }
  }
}

// The prover can do without this, but it's why walking back a day at a time works. An `Ahead` that
// describes the later days gives the right answer for one more, and then describes that one too.
proof fn one_more_in_front(
  ahead: Ahead,
  lived: [DayKind],
  day: DayKind,
  later: [DayKind],
  caps: [Int],
  brought: Tally,
  limits: Limits,
) {
  require caps.size == later.size + 1
    and 1 <= caps[0] <= Int.max_value()
    and describes(ahead, later, caps[1..], limits)
  require duty.is_tally_of(lived, brought, limits)

  spec longer = ahead.preceded_by(day, caps[0], limits)
  claim longer.bears(brought, limits) == fits_after(lived, [day] + later, caps, limits)
  claim if fits_after(lived, [day] + later, caps, limits) {
    describes(longer, [day] + later, caps, limits)
  }

  prove ([day] + later)[1..] == later
}

proof fn fits_means_within_caps(lived: [DayKind], days: [DayKind], caps: [Int], limits: Limits) {
  require days.size == caps.size
  decreases days.size
  claim fits_after(lived, days, caps, limits) == every at, day in days {
    if day == :duty {
      duty.duty_count(lived + days[..at + 1], limits.rest_days) <= caps[at]
    }
  }

  if not days.is_empty() {
    fits_means_within_caps(lived + days[..1], days[1..], caps[1..], limits)
  }
}

// Each day is one of the two, they fit, and they wouldn't if one more were unrested.
spec fn is_least(
  past: [DayKind],
  rested: [DayKind],
  unrested: [DayKind],
  days: [DayKind],
  limits: Limits,
) -> Bool {
  caps = caps_of(past, rested, limits)
  days.size == rested.size
    and days.size == unrested.size
    and fits_after(past, days, caps, limits)
    and every at, day in days {
      day == unrested[at]
        or (day == rested[at]
          and not fits_after(
            past + rested[..at],
            [unrested[at]] + days[at + 1..],
            caps[at..],
            limits,
          ))
    }
}

// ## From the records

proof fn one_day_with_booking(others: History, crew_id: Int, booking: PersonsBooking, day: Int) {
  require has_booking(others, crew_id, booking)
  claim history.kind_on(booking.records, day)
    == kind_with(others, crew_id, booking.trip, booking.rests, day)

  prove trip_log.covers(booking.legs, day) == booking.trip.has(day)
}

// Whether `days` are the least rest that will do once the crew is home, and `left` gives them.
spec fn is_chosen(
  left: [Span],
  rests: [Span],
  others: Countable,
  crew_id: Int,
  trip: Span,
  days: [DayKind],
  limits: Limits,
) -> Bool {
  (first, end) = (trip.last + 1, trip.last + 1 + days.size)
  others.since <= first
    and (every entry in others.history.entries { entry.days.last < end })
    and is_least(
      days_with(others.history, crew_id, trip, rests, others.since, first),
      days_with(others.history, crew_id, trip, rests, first, end),
      history.days_between(others.history, first, end),
      days,
      limits,
    )
    and every day: Int {
      covers(left, day)
        == if day < first {
          covers(rests, day)
        } else {
          day < end and days[day - first] != history.kind_on(others.history, day)
        }
    }
}

proof fn what_is_chosen_is_enough(
  left: [Span],
  rests: [Span],
  others: Countable,
  crew_id: Int,
  trip: Span,
  days: [DayKind],
  limits: Limits,
) {
  require is_chosen(left, rests, others, crew_id, trip, days, limits)
  claim is_enough_of(left, rests, others, crew_id, trip, limits)

  spec (first, end) = (trip.last + 1, trip.last + 1 + days.size)
  claim every at, day in days {
    day == kind_with(others.history, crew_id, trip, left, first + at)
  }

  spec past = days_with(others.history, crew_id, trip, rests, others.since, first)
  spec rested = days_with(others.history, crew_id, trip, rests, first, end)
  prove is_part_of(left, rests)
  prove every at, day in days {
    day == kind_with(others.history, crew_id, trip, left, first + at)
  }

  fits_means_within_caps(past, days, caps_of(past, rested, limits), limits)
  prove every day in first..end {
    if days[day - first] == :duty {
      count_with(others, crew_id, trip, left, day, limits)
        <= max(limits.max_duty_days, count_with(others, crew_id, trip, rests, day, limits))
    }
  } by {
    prove days_with(others.history, crew_id, trip, left, others.since, day + 1)
      == past + days[..day - first + 1]
    prove days_with(others.history, crew_id, trip, rests, others.since, day + 1)
      == past + rested[..day - first + 1]
  }
}

proof fn no_chosen_day_could_go(
  fewer: [Span],
  day: Int,
  left: [Span],
  rests: [Span],
  others: Countable,
  crew_id: Int,
  trip: Span,
  days: [DayKind],
  limits: Limits,
) {
  require is_chosen(left, rests, others, crew_id, trip, days, limits) and is_part_of(fewer, left)
  require day > trip.last and covers(left, day) and not covers(fewer, day)
  claim not will_do(fewer, rests, others, crew_id, trip, limits)

  spec (first, end, at) = (trip.last + 1, trip.last + 1 + days.size, day - trip.last - 1)
  spec past = days_with(others.history, crew_id, trip, rests, others.since, first)
  spec rested = days_with(others.history, crew_id, trip, rests, first, end)
  spec (lived, tried) =
    (past + rested[..at], [history.kind_on(others.history, day)] + days[at + 1..])
  spec caps = caps_of(past, rested, limits)[at..]
  what_is_chosen_is_enough(left, rests, others, crew_id, trip, days, limits)
  fits_means_within_caps(lived, tried, caps, limits)

  // The days that were tried and found too hard are no harder than those that `fewer` gives.
  spec harder = days_with(others.history, crew_id, trip, fewer, others.since, end)
  prove duty.is_no_harder(lived + tried, harder)
  prove every n, kind in tried {
    if kind == :duty and will_do(fewer, rests, others, crew_id, trip, limits) {
      duty.duty_count(lived + tried[..n + 1], limits.rest_days) <= caps[n]
    }
  } by {
    prove kind_with(others.history, crew_id, trip, fewer, day + n) == :duty
    prove days_with(others.history, crew_id, trip, rests, others.since, day + n + 1)
      == past + rested[..at + n + 1]
    duty.easier_days_count_no_more(
      lived + tried[..n + 1],
      days_with(others.history, crew_id, trip, fewer, others.since, day + n + 1),
      limits,
    )
  }
}
