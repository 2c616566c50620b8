// Reads people's histories from the database, across all of the crews that they've been in.
import sql { Row }
import time { Date, DayNumber }
import server/db { Tx }
import ./access
import ./duty { Limits }
import ./fields { Day }
import ./history { Activity, Countable, Entry, History, Stay }
import ./spans { Span }

data StayRow is Row { firefighter_id: Int, crew_id: Int, first_day: Day, last_day: Day? }

data EntryRow is Row {
  crew_id: Int,
  firefighter_id: Int?,
  is_by_hand: Bool,
  activity: Activity,
  first_day: Day,
  last_day: Day,
}

fn EntryRow.entry(self) -> Entry {
  Entry {
    crew_id: @crew_id,
    is_own: @firefighter_id is not none,
    is_by_hand: @is_by_hand,
    activity: @activity,
    days: Span.of_dates(@first_day, @last_day),
  }
}

// Returns a history for each of the firefighters, which is whole from `since` on, apart from any
// entries of `without_booking`.
pub fn histories_since(
  edit tx: Tx,
  firefighter_ids: [Int],
  since: Date,
  without_booking: Int? = none,
) -> Map<Int, History> {
  claim if succeeds {
    every id in firefighter_ids { result.has(id) }
  }

  stays = tx.all<StayRow>("""
    select firefighter_id, crew_id, first_day, last_day from {access.memberships()}
    where firefighter_id = any({firefighter_ids}) and (last_day is null or last_day >= {since})
    """)

  crew_ids = Set.of(stays.map(stay => stay.crew_id)).keys()

  // Like entries are merged, so a log that repeats itself costs no more to count from.
  rows = tx.all<EntryRow>("""
    select crew_id, firefighter_id, is_by_hand, activity,
      lower(days) as first_day, upper(days) - 1 as last_day
    from (
      select crew_id, firefighter_id, booking_id is null as is_by_hand, activity,
        unnest(range_agg(daterange(first_day, last_day, '[]'))) as days
      from {access.entries()}
      where last_day >= {since} and (
        firefighter_id = any({firefighter_ids})
        or (firefighter_id is null and crew_id = any({crew_ids})))
        and (booking_id = {without_booking}) is not true
      group by crew_id, firefighter_id, is_by_hand, activity) merged
    """)

  var histories = Map.of(firefighter_ids, id => (id, History {}))
  var crew_logs = Map.of(crew_ids, id => (id, List<Entry>()))
  for row in rows {
    match row.firefighter_id {
      some(id) => (histories.get(id) else panic("it was asked for")).entries.push(row.entry())
      none => (crew_logs.get(row.crew_id) else panic("it was asked for")).push(row.entry())
    }
  }

  for row in stays {
    days = Span.of_dates(row.first_day, row.last_day)
    edit history = histories.get(row.firefighter_id) else panic("it was asked for")
    history.stays.push(Stay { crew_id: row.crew_id, days })
    for entry in crew_logs.get(row.crew_id) else panic("it was asked for") {
      if entry.days.overlaps(days) {
        history.entries.push(Entry { ..entry, days: entry.days.shared_with(days) })
      }
    }
  }

  histories
}

// So a history that's read from that day leaves nothing out.
pub proof fn no_record_is_before_the_earliest_day(day: Day) {
  claim day.day_number() >= history.earliest_day
}

// Returns enough of each firefighter's history to count their duty on `day` or later. Nothing
// before a full rest matters (history.count_is_that_of_the_whole), so this goes back until it finds
// one.
pub fn histories_to_count(
  edit tx: Tx,
  firefighter_ids: [Int],
  day: DayNumber,
  limits: Limits,
  without_booking: Int? = none,
) -> Map<Int, Countable> {
  claim if succeeds {
    every id in firefighter_ids { result.has(id) }
  }

  claim if succeeds {
    every _, known in result { known.is_enough(day, limits) }
  }

  // In season, nearly everyone has had a full rest since the first of these.
  starts: [DayNumber; 3] = [day - 60, day - 400, min(day - 400, history.earliest_day)]

  var found = Map<Int, Countable>(), unsettled = copy firefighter_ids
  for tried, read_from in starts {
    invariant every id in firefighter_ids { found.has(id) or (tried < 3 and unsettled.has(id)) }

    if unsettled.is_empty() { break }
    histories =
      histories_since(edit tx, unsettled, Date.from_day_number(read_from), without_booking)
    unsettled.clear()
    for id, read in histories {
      invariant every wanted in firefighter_ids {
        found.has(wanted) or _rest.has(wanted) or (tried < 2 and unsettled.has(wanted))
      }

      match read.countable(read_from, day, limits) {
        some(known) => found[id] = known
        none => unsettled.push(id)
      }
    }
  }

  found
}
