// Shows that a plan always leaves room for the rest that an overrun needs, and what that rest does.
part of offered_rests

// The count on day `at`, and the later duty that follows before there's room for a full rest.
spec fn load_on(past: [DayKind], days: [Supposed], at: Int, room: Int, limits: Limits) -> Int {
  count_on(past, days, at, limits) + availability.later_duty_in(
    days.map(day => day == :later_duty),
    at + 1,
    room,
    limits.rest_days,
  )
}

spec fn keeps_days_back(past: [DayKind], days: [Supposed], limits: Limits) -> Bool {
  every at, day in days {
    if day == :on_trip { load_on(past, days, at, 0, limits) <= limits.max_duty_days }
  }
}

// The `room` days that end with `at` have no duty.
proof fn room_comes_before_an_overrun(
  past: [DayKind],
  days: [Supposed],
  at: Int,
  room: Int,
  over: Int,
  limits: Limits,
) {
  require 0 <= room <= at < over < days.size and room < limits.rest_days
  require every free in at + 1 - room..at + 1 { days[free].kind != :duty }
  require load_on(past, days, at, room, limits) <= limits.max_duty_days
  require every later in at + 1..over { days[later] != :on_trip }
  require days[over] == :later_duty and count_on(past, days, over, limits) > limits.max_duty_days
  decreases over - at
  claim any first in at + 1 - room..over - limits.rest_days + 1 { is_room(days, first, limits) }

  if days[at + 1] == :later_duty {
    room_comes_before_an_overrun(past, days, at + 1, 0, over, limits)
  } else if room + 1 < limits.rest_days {
    room_comes_before_an_overrun(past, days, at + 1, room + 1, over, limits)
  }
}

proof fn resting_keeps_days_back(
  past: [DayKind],
  before: [Supposed],
  after: [Supposed],
  limits: Limits,
) {
  require keeps_days_back(past, before, limits) and after.size == before.size
  require every at, day in after {
    day == before[at] or (day == :rest and before[at].kind != :duty)
  }

  claim keeps_days_back(past, after, limits)

  prove every at in 0..after.size {
    count_on(past, after, at, limits) <= count_on(past, before, at, limits)
  } by {
    duty.easier_days_count_no_more(lived(past, after, at + 1), lived(past, before, at + 1), limits)
  }
}

proof fn a_plan_keeps_days_back(known: Countable, crew_id: Int, trip: Span, limits: Limits) {
  require trip.first <= trip.last

  spec (past, days) = (known.past(trip.first), supposed_days(known, crew_id, trip, limits))
  claim keeps_days_back(past, days, limits)

  prove every at, day in days {
    if day == :on_trip { load_on(past, days, at, 0, limits) <= limits.max_duty_days }
  } by {
    spec planned = past + availability.days_planned(known, crew_id, trip, trip.first + at, limits)
    no_harder_than_planned(known, crew_id, trip, at, limits)
    duty.easier_days_count_no_more(lived(past, days, at), planned, limits)
    availability.flags_count_alike(
      known.history,
      crew_id,
      trip,
      days.map(each => each == :later_duty),
      at + 1,
      0,
      limits,
    )
  }
}

proof fn no_harder_than_planned(
  known: Countable,
  crew_id: Int,
  trip: Span,
  end: Int,
  limits: Limits,
) {
  require 0 <= end <= trip.last - trip.first
  decreases end

  spec (past, days) = (known.past(trip.first), supposed_days(known, crew_id, trip, limits))
  claim duty.is_no_harder(
    lived(past, days, end),
    past + availability.days_planned(known, crew_id, trip, trip.first + end, limits),
  )

  if end > 0 {
    no_harder_than_planned(known, crew_id, trip, end - 1, limits)
    prove lived(past, days, end) == lived(past, days, end - 1) + [days[end - 1].kind]
  }
}

proof fn rests_replace_no_duty(past: [DayKind], days: [Supposed], rests: [Rest], limits: Limits) {
  require every n, rest in rests {
    is_next_rest(past, with_rests(days, rests[..n], limits), rest, limits)
  }

  decreases rests.size
  claim every at, day in with_rests(days, rests, limits) {
    day == days[at] or (day == :rest and days[at].kind != :duty)
  }

  if not rests.is_empty() {
    rests_replace_no_duty(past, days, rests[..rests.size - 1], limits)
  }
}

proof fn an_uncounted_trip_adds_nothing(
  past: [DayKind],
  days: [Supposed],
  at: Int,
  limits: Limits,
) {
  require -1 <= at < days.size
  decreases at + 1

  spec stayed = without_trip(days)
  claim duty.rest_run(lived(past, days, at + 1)) == duty.rest_run(lived(past, stayed, at + 1))
  claim counts_the_trip(past, days, at, limits)
    or count_on(past, days, at, limits) == count_on(past, stayed, at, limits)

  if at >= 0 {
    an_uncounted_trip_adds_nothing(past, days, at - 1, limits)
    prove lived(past, stayed, at + 1) == lived(past, stayed, at) + [stayed[at].kind]
  }
}

// ## The listed rests, once they're recorded

spec fn is_in_a_rest(rests: [Rest], at: Int, limits: Limits) -> Bool {
  any rest in rests { rest.first <= at < rest.first + limits.rest_days }
}

proof fn only_the_rests_change(days: [Supposed], rests: [Rest], at: Int, limits: Limits) {
  require 0 <= at < days.size
  decreases rests.size
  claim with_rests(days, rests, limits)[at]
    == if is_in_a_rest(rests, at, limits) { Supposed.rest } else { days[at] }

  if not rests.is_empty() {
    only_the_rests_change(days, rests[..rests.size - 1], at, limits)
  }
}

// A listed rest is never on a day of later duty, or on one that they could work on the trip.
pub proof fn rests_fall_on_free_days(
  person: Person,
  crew_id: Int,
  trip: Span,
  listed: [RestNeeded],
  day: Int,
  limits: Limits,
) {
  require lists_rests_of(person, crew_id, trip, listed, limits) and has_day(listed, day)
  claim day > trip.first
    and not availability.is_later_duty(person.known.history, crew_id, trip, day)
  claim not (trip.has(day) and availability.can_work(person.known, crew_id, trip, day, limits))

  spec (past, days) =
    (person.known.past(trip.first), supposed_days(person.known, crew_id, trip, limits))
  spec rests = as_rests(trip, listed)

  only_the_rests_change(days, rests, day - trip.first, limits)
  rests_replace_no_duty(past, days, rests, limits)
}

// Whether `now` has no duty but that of `days`, and every rest of both `days` and `was`. Its duty
// is in `was` too, unless it's the trip's.
spec fn is_eased(days: [Supposed], was: [DayKind], now: [DayKind]) -> Bool {
  was.size == now.size and now.size <= days.size and every at, kind in now {
    (if kind == :duty {
      days[at] == :on_trip or (days[at] == :later_duty and was[at] == :duty)
    }) and if days[at] == :rest or was[at] == :rest { kind == :rest }
  }
}

proof fn eased_days_count_no_more(
  past: [DayKind],
  days: [Supposed],
  was: [DayKind],
  now: [DayKind],
  end: Int,
  limits: Limits,
) {
  require is_eased(days, was, now) and 0 <= end <= now.size
  decreases end

  spec count = duty.duty_count(past + now[..end], limits.rest_days)
  claim duty.rest_run(past + now[..end]) >= duty.rest_run(past + was[..end])
  claim duty.rest_run(past + now[..end]) >= duty.rest_run(lived(past, days, end))
  claim count <= count_on(past, days, end - 1, limits)
  claim counts_the_trip(past, days, end - 1, limits)
    or count <= duty.duty_count(past + was[..end], limits.rest_days)

  if end > 0 {
    eased_days_count_no_more(past, days, was, now, end - 1, limits)
    prove lived(past, days, end) == lived(past, days, end - 1) + [days[end - 1].kind]
  }
}

// Whether `after` adds duty only on trip days that they can work, and has each rest that they had
// or that's listed.
pub spec fn keeps_to_the_offer(
  known: Countable,
  crew_id: Int,
  trip: Span,
  listed: [RestNeeded],
  after: History,
  day: Int,
  limits: Limits,
) -> Bool {
  (if history.worked(after, day) {
    availability.is_later_duty(known.history, crew_id, trip, day)
      or (trip.has(day) and availability.can_work(known, crew_id, trip, day, limits))
  })
    and if history.rested(known.history, day) or has_day(listed, day) { history.rested(after, day) }
}

pub proof fn keeping_to_the_offer_is_safe(
  person: Person,
  crew_id: Int,
  trip: Span,
  listed: [RestNeeded],
  after: History,
  day: Int,
  limits: Limits,
) {
  require trip.first <= trip.last and lists_rests_of(person, crew_id, trip, listed, limits)
  require every each in trip.first..day + 1 {
    keeps_to_the_offer(person.known, crew_id, trip, listed, after, each, limits)
  }

  require trip.first <= day and history.worked(after, day)

  spec past = person.known.past(trip.first)
  spec was = history.days_between(person.known.history, trip.first, day + 1)
  spec now = history.days_between(after, trip.first, day + 1)
  claim duty.duty_count(past + now, limits.rest_days)
    <= max(limits.max_duty_days, duty.duty_count(past + was, limits.rest_days))
  claim if trip.has(day) and availability.can_work(person.known, crew_id, trip, day, limits) {
    duty.duty_count(past + now, limits.rest_days) <= limits.max_duty_days
  }

  spec (days, rests) = (supposed_days(person.known, crew_id, trip, limits), as_rests(trip, listed))
  spec rested = with_rests(days, rests, limits)
  spec last = day - trip.first
  prove last < days.size
  rests_replace_no_duty(past, days, rests, limits)

  prove every at in 0..last + 1 {
    rested[at] == days[at] or (rested[at] == :rest and has_day(listed, trip.first + at))
  } by {
    only_the_rests_change(days, rests, at, limits)
  }

  prove is_eased(rested, was, now)  // What's recorded is no harder than what the offer supposed.
  eased_days_count_no_more(past, rested, was, now, now.size, limits)
  a_plan_keeps_days_back(person.known, crew_id, trip, limits)
  resting_keeps_days_back(past, days, rested, limits)
}
