// Works out what's left of someone's rests in a booking, once its crew is released early. A rest
// after the crew is home may be all that keeps their later duty within the limit.
import ./duty { DayKind, Limits, Tally }
import ./history { Countable, Entry, History }
import ./spans { Span }
import ./trip_log

part proofs/releases

// ## The rule, for claims

spec fn covers(rests: [Span], day: Int) -> Bool {
  any rest in rests { rest.first <= day <= rest.last }
}

// What a day is for someone who has the records in `others`, and a booking's trip and rests.
spec fn kind_with(others: History, crew_id: Int, trip: Span, rests: [Span], day: Int) -> DayKind {
  if history.worked_alone(others, day) or history.worked_by_hand(others, day) { return :duty }
  if history.was_member(others, crew_id, day) {
    if covers(rests, day) { return :rest }
    if trip.has(day) and not history.is_excused(others, day) { return :duty }
  }

  if covers(rests, day) and not history.worked(others, day) { return :rest }
  history.kind_on(others, day)
}

// Such days, from `first` until `end`.
spec fn days_with(
  others: History,
  crew_id: Int,
  trip: Span,
  rests: [Span],
  first: Int,
  end: Int,
) -> [DayKind] {
  range_list(first, end).map(day => kind_with(others, crew_id, trip, rests, day))
}

// Their count once `day` is over.
spec fn count_with(
  others: Countable,
  crew_id: Int,
  trip: Span,
  rests: [Span],
  day: Int,
  limits: Limits,
) -> Int {
  duty.duty_count(
    days_with(others.history, crew_id, trip, rests, others.since, day + 1),
    limits.rest_days,
  )
}

// Whether, with just `left`, their duty after the trip is within the limit, or no further past it
// than with all of `rests`.
spec fn will_do(
  left: [Span],
  rests: [Span],
  others: Countable,
  crew_id: Int,
  trip: Span,
  limits: Limits,
) -> Bool {
  every day: Int {
    if day > trip.last and kind_with(others.history, crew_id, trip, left, day) == :duty {
      count_with(others, crew_id, trip, left, day, limits)
        <= max(limits.max_duty_days, count_with(others, crew_id, trip, rests, day, limits))
    }
  }
}

// Whether `left` has no day that `rests` doesn't.
spec fn is_part_of(left: [Span], rests: [Span]) -> Bool {
  every day: Int {
    if covers(left, day) { covers(rests, day) }
  }
}

// The rests stay as they are until the crew is home, and after that enough of them stay.
spec fn is_enough_of(
  left: [Span],
  rests: [Span],
  others: Countable,
  crew_id: Int,
  trip: Span,
  limits: Limits,
) -> Bool {
  is_part_of(left, rests)
    and (every day: Int {
      if day <= trip.last and covers(rests, day) { covers(left, day) }
    })
    and will_do(left, rests, others, crew_id, trip, limits)
}

// A booking as one person has it. `legs` are its entries for the whole crew.
pub spec data PersonsBooking { trip: Span, legs: List<Entry>, rests: List<Span>, records: History }

// Whether their records are `others` and the booking's entries. It spells a rest out, so that it
// can't share a slip in `trip_log.own_rest`.
spec fn has_booking(others: History, crew_id: Int, booking: PersonsBooking) -> Bool {
  own = booking.rests.map(days => Entry {
    crew_id,
    is_own: true,
    is_by_hand: false,
    activity: :rest,
    days,
  })

  booking.records.stays == others.stays
    and booking.records.entries == others.entries + booking.legs + own
    and trip_log.is_the_trip(crew_id, booking.trip.first, booking.trip.last, booking.legs)
}

// The harm to rule out, by comparing real records. On every day of duty after a release, their
// count is within the limit, or no further past it than before.
pub proof fn a_release_takes_nobody_past_the_limit(
  others: Countable,
  crew_id: Int,
  before: PersonsBooking,
  after: PersonsBooking,
  day: Int,
  limits: Limits,
) {
  require has_booking(others.history, crew_id, before)
    and has_booking(others.history, crew_id, after)
  require after.trip.first == before.trip.first and after.trip.last <= before.trip.last
  require is_enough_of(after.rests, before.rests, others, crew_id, after.trip, limits)
  require others.since <= day and history.worked(after.records, day)

  spec was = history.days_between(before.records, others.since, day + 1)
  spec now = history.days_between(after.records, others.since, day + 1)
  claim duty.duty_count(now, limits.rest_days)
    <= max(limits.max_duty_days, duty.duty_count(was, limits.rest_days))

  prove every each in others.since..day + 1 {
    history.kind_on(before.records, each)
        == kind_with(others.history, crew_id, before.trip, before.rests, each)
      and history.kind_on(after.records, each)
        == kind_with(others.history, crew_id, after.trip, after.rests, each)
  } by {
    one_day_with_booking(others.history, crew_id, before, each)
    one_day_with_booking(others.history, crew_id, after, each)  // The same reason serves for both.
  }

  spec rested = days_with(others.history, crew_id, after.trip, before.rests, others.since, day + 1)
  prove now == days_with(others.history, crew_id, after.trip, after.rests, others.since, day + 1)
  duty.easier_days_count_no_more(rested, was, limits)
}

// ## One person's calendar

// What the days to come can bear. They begin with `rest_days` of rest, and after that the count may
// be at most `room`, if it matters at all.
data Ahead { rest_days: Int = 0, room: Int? = none }

fn Ahead.bears(self, brought: Tally, limits: Limits) -> Bool {
  room = @room else return true
  is_reset = brought.rest_days + @rest_days >= limits.rest_days
  (if is_reset { 0 } else { brought.duty_days }) <= room
}

// The same, with one more day in front. If that's duty, it may take the count up to `most`.
fn Ahead.preceded_by(self, day: DayKind, most: Int, limits: Limits) -> Ahead {
  room = if @rest_days >= limits.rest_days { none } else { @room }
  match day {
    :rest => Ahead { rest_days: @rest_days + 1, room: @room }
    :unrecorded => Ahead { room }
    :duty => Ahead { room: min(most, room else most) - 1 }
  }
}

// Where they stand as each of the days begins, and after the last.
fn tallies_of(
  past: ProofOnly<[DayKind]>,
  brought: Tally,
  days: [DayKind],
  limits: Limits,
) -> List<Tally> {
  proved require duty.is_tally_of(past, brought, limits)
  claim result.size == days.size + 1
  claim every at, tally in result { duty.is_tally_of(past + days[..at], tally, limits) }

  var tallies: List<Tally> = [brought]
  for at, day in days { tallies.push(tallies[at].after(day, limits)) }

  tallies
}

// `rested` has their days with the rests, and `unrested` has them without. From the last day back,
// this does without each day's rest unless that would do harm.
fn with_least_rest(
  past: ProofOnly<[DayKind]>,
  brought: Tally,
  rested: [DayKind],
  unrested: [DayKind],
  limits: Limits,
) -> List<DayKind> {
  require rested.size == unrested.size
  proved require duty.is_tally_of(past, brought, limits)
  claim is_least(past, rested, unrested, result, limits)

  spec caps = caps_of(past, rested, limits)
  tallies = tallies_of(past, brought, rested, limits)
  var days = copy rested, ahead = Ahead {}
  for at in reverse 0..rested.size {
    invariant days.size == rested.size
      and every n, day in days { day == rested[n] or (n >= at and day == unrested[n]) }

    invariant describes(ahead, days[at..], caps[at..], limits)
    invariant fits_after(past + rested[..at], days[at..], caps[at..], limits)
    invariant every n in at..days.size {
      days[n] == unrested[n]
        or not fits_after(past + rested[..n], [unrested[n]] + days[n + 1..], caps[n..], limits)
    }

    most = max(limits.max_duty_days, tallies[at + 1].duty_days)
    spec (lived, later) = (past + rested[..at], days[at + 1..])
    prove most == caps[at]
    proof one_more_in_front(ahead, lived, unrested[at], later, caps[at..], tallies[at], limits)
    if ahead.preceded_by(unrested[at], most, limits).bears(tallies[at], limits) {
      days[at] = unrested[at]
    }

    ahead = ahead.preceded_by(days[at], most, limits)
  }

  days
}

// ## From the records

// For counting, a trip is as good as one assignment.
fn with_booking(others: Countable, crew_id: Int, trip: Span, rests: [Span]) -> Countable {
  claim result.since == others.since
  claim every day: Int {
    history.kind_on(result.history, day) == kind_with(others.history, crew_id, trip, rests, day)
  }

  away = Entry { crew_id, is_own: false, is_by_hand: false, activity: :assignment, days: trip }
  own = rests.map(days => trip_log.own_rest(crew_id, days))
  records = History { ..others.history, entries: others.history.entries + [away] + own }
  Countable { ..others, history: records }
}

// `others` has all of their records but the booking's, and `trip` is the shorter one.
pub fn left_of(
  rests: [Span],
  others: Countable,
  crew_id: Int,
  trip: Span,
  limits: Limits,
) -> List<Span> {
  require others.since <= trip.first <= trip.last
  require every rest in rests { trip.first <= rest.first }
  claim is_enough_of(result, rests, others, crew_id, trip, limits) and spans.are_apart(result)

  // No later day of it could go.
  claim every fewer: List<Span>, day: Int {
    if is_part_of(fewer, result)
        and day > trip.last
        and covers(result, day)
        and not covers(fewer, day) {
      not will_do(fewer, rests, others, crew_id, trip, limits)
    }
  }

  rested = with_booking(others, crew_id, trip, rests)
  last = rested.history.last_recorded() else panic("it has the trip")
  later = Span { first: trip.last + 1, last }
  unrested = others.history.calendar(later)
  brought = duty.tally(rested.before(later.first), limits)
  days = with_least_rest(
    proof_only(rested.past(later.first)),
    brought,
    rested.history.calendar(later),
    unrested,
    limits,
  )

  stays = List.filled_by(last - trip.first + 1, n => {
    day = trip.first + n
    if day <= trip.last {
      rests.any(rest => rest.has(day))
    } else {
      days[day - later.first] != unrested[day - later.first]
    }
  })

  left = spans.stretches(trip.first, stays)
  prove rested.history.calendar(later)
    == days_with(others.history, crew_id, trip, rests, later.first, last + 1)
  prove unrested == history.days_between(others.history, later.first, last + 1)
  proof what_is_chosen_is_enough(left, rests, others, crew_id, trip, days, limits)
  prove every fewer: List<Span>, day: Int {
    if is_part_of(fewer, left)
        and day > trip.last
        and covers(left, day)
        and not covers(fewer, day) {
      not will_do(fewer, rests, others, crew_id, trip, limits)
    }
  } by {
    no_chosen_day_could_go(fewer, day, left, rests, others, crew_id, trip, days, limits)
  }

  left
}
