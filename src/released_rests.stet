// Works out what's left of someone's rests in a booking, once its crew is released early. A rest
// after the crew is home may be all that keeps their later duty within the limit.
import ./duty { DayKind, Limits, Tally }
import ./history { Countable, Entry, History, Span }
import ./trip_log

// ## One person's calendar

// What the days to come can bear. They begin with `rest_days` of rest, and after that the count may
// be at most `room`, if it matters at all.
data Ahead { rest_days: Int = 0, room: Int? = none }

fn Ahead.bears(self, brought: Tally, limits: Limits) -> Bool {
  room = @room else return true
  is_reset = brought.rest_days + @rest_days >= limits.rest_days
  (if is_reset { 0 } else { brought.duty_days }) <= room
}

// The same, with one more day in front. If that's duty, it may take the count up to `most`.
fn Ahead.preceded_by(self, day: DayKind, most: Int, limits: Limits) -> Ahead {
  room = if @rest_days >= limits.rest_days { none } else { @room }
  match day {
    :rest => Ahead { rest_days: @rest_days + 1, room: @room }
    :unrecorded => Ahead { room }
    :duty => Ahead { room: min(most, room else most) - 1 }
  }
}

// `rested` has their days with the rests, and `unrested` has them without. From the last day back,
// this does without each day's rest unless that would do harm.
fn with_least_rest(
  brought: Tally,
  rested: [DayKind],
  unrested: [DayKind],
  limits: Limits,
) -> List<DayKind> {
  require rested.size == unrested.size

  var tallies: List<Tally> = [brought]
  for at, day in rested { tallies.push(tallies[at].after(day, limits)) }

  var days = copy rested, ahead = Ahead {}
  for at in reverse 0..days.size {
    most = max(limits.max_duty_days, tallies[at + 1].duty_days)
    if ahead.preceded_by(unrested[at], most, limits).bears(tallies[at], limits) {
      days[at] = unrested[at]
    }

    ahead = ahead.preceded_by(days[at], most, limits)
  }

  days
}

// ## From the records

// For counting, a trip is as good as one assignment.
fn with_booking(others: Countable, crew_id: Int, trip: Span, rests: [Span]) -> Countable {
  var known = copy others
  known.history.entries.push(Entry { crew_id, is_own: false, activity: :assignment, days: trip })
  known.history.entries.append(rests.map(days => Entry {
    crew_id,
    is_own: true,
    activity: :rest,
    days,
  }))

  known
}

// `others` has all of their records but the booking's, and `trip` is the shorter one.
pub fn left_of(
  rests: [Span],
  others: Countable,
  crew_id: Int,
  trip: Span,
  limits: Limits,
) -> List<Span> {
  rested = with_booking(others, crew_id, trip, rests)
  last = rested.history.last_recorded() else panic("it has the trip")
  later = Span { first: trip.last + 1, last }
  unrested = others.history.calendar(later)
  brought = duty.tally(rested.before(later.first), limits)
  days = with_least_rest(brought, rested.history.calendar(later), unrested, limits)

  stays = List.filled_by(last - trip.first + 1, n => {
    day = trip.first + n
    if day <= trip.last {
      rests.any(rest => rest.has(day))
    } else {
      days[day - later.first] != unrested[day - later.first]
    }
  })

  trip_log.stretches(trip.first, stays)
}
