// A day that someone has worked stays on their record. Backdating a transfer, cutting an assignment
// short and claiming a rest could each take one away, so this judges a write by its effect.
//
// A handler can only get entries or memberships to write from here. It says whose rows it wants and
// from when, and that decides both which rows it can reach and whose days are compared. So if it
// names the wrong person or day, its write fails.
import error
import sql { Row }
import time { Date }
import server/db { Tx }
import server/row
import ./access { Dispatcher, Recorder, WritableEntries, WritableMemberships }
import ./fields { Day }
import ./history { Activity, History }
import ./records
import ./spans { Span }
import ./today

fn members_since(edit tx: Tx, crew_id: Int, since: Date) -> List<Int> {
  tx.all<Int>("""
    select distinct firefighter_id from {access.memberships()}
    where crew_id = {crew_id} and (last_day is null or last_day >= {since})
    """)
}

// With no `firefighter_id`, they're the entries about the whole crew.
pub fn change_entries<T: Owned>(
  recorder: Recorder,
  edit tx: Tx,
  firefighter_id: Int?,
  since: Date,
  write: fn(edit Tx, WritableEntries) -> T fails error.Error,
) -> T {
  people = match firefighter_id {
    some(id) => [id]
    none => members_since(edit tx, recorder.crew_id, since)
  }

  keep(recorder.is_agency, edit tx, people, since, same => {
    write(edit same, recorder.entries_to_write(firefighter_id, since))
  })
}

pub fn change_memberships<T: Owned>(
  recorder: Recorder,
  edit tx: Tx,
  firefighter_id: Int,
  since: Date,
  write: fn(edit Tx, WritableMemberships) -> T fails error.Error,
) -> T {
  keep(recorder.is_agency, edit tx, [firefighter_id], since, same => {
    rows = recorder.memberships_to_write(edit same, firefighter_id, since)
    write(edit same, rows)
  })
}

pub data BookedEntry is Row {
  booking_id: Int,
  crew_id: Int,
  firefighter_id: Int?,
  activity: Activity,
  incident: Text?,
  first_day: Day,
  last_day: Day,
}

// There's nothing to compare here, since a booking records rest only on days without duty.
pub fn add_booked_entries(
  dispatcher: Dispatcher,
  edit tx: Tx,
  booking_id: Int,
  leaves_on: Date,
  entries: [BookedEntry],
) {
  _ = tx.insert_all(access.booked_entries_to_write(dispatcher, booking_id, leaves_on), entries)
}

// A booking's only duty is its whole crew's, so it's the members' days that are compared.
pub fn change_booked_entries(
  dispatcher: Dispatcher,
  edit tx: Tx,
  booking_id: Int,
  leaves_on: Date,
  write: fn(edit Tx, WritableEntries) fails error.Error,
) {
  crew_id =
    row.required(tx.one<Int>("select crew_id from {access.bookings()} where id = {booking_id}"))
  people = members_since(edit tx, crew_id, leaves_on)
  keep(access.acts_for_agency(dispatcher), edit tx, people, leaves_on, same => {
    write(edit same, access.booked_entries_to_write(dispatcher, booking_id, leaves_on))
  })
}

// Unless the agency is making a correction, this fails once the trip has begun.
pub fn remove_booked_entries(
  dispatcher: Dispatcher,
  edit tx: Tx,
  booking_id: Int,
  leaves_on: Date,
) {
  if leaves_on <= today.date() and not access.acts_for_agency(dispatcher) { fail already_worked() }
  rows = access.booked_entries_to_write(dispatcher, booking_id, leaves_on)
  tx.execute("delete from {rows} where booking_id = {booking_id}")
}

fn already_worked() -> error.Error {
  error.conflict(
    "That would take away a day that's already been worked. Only the agency can correct one.",
    code: "already_worked",
  )
}

// Runs a write that can affect only these firefighters, and only from `since` on. Unless the agency
// is making a correction, it fails if the write took away duty on a day that has begun.
fn keep<T: Owned>(
  is_agency: Bool,
  edit tx: Tx,
  firefighter_ids: [Int],
  since: Date,
  write: fn(edit Tx) -> T fails error.Error,
) -> T {
  now = today.date()
  if is_agency or since > now { return write(edit tx) }

  before = records.histories_since(edit tx, firefighter_ids, since)
  written = write(edit tx)
  after = records.histories_since(edit tx, firefighter_ids, since)
  if not keeps_everyones_days(before, after, Span.of_dates(since, now)) { fail already_worked() }

  written
}

fn keeps_everyones_days(before: Map<Int, History>, after: Map<Int, History>, days: Span) -> Bool {
  claim result == every id, earlier in before {
    after.get(id) is some(later) and every day in days.first..days.last + 1 {
      if history.worked(earlier, day) { history.worked(later, day) }
    }
  }

  for id, earlier in before {
    later = after.get(id) else panic("both have the same firefighters")
    if not keeps_worked_days(earlier, later, days) { return false }
  }

  true
}

fn keeps_worked_days(before: History, after: History, days: Span) -> Bool {
  claim result == every day in days.first..days.last + 1 {
    if history.worked(before, day) { history.worked(after, day) }
  }

  (old_kinds, new_kinds) = (before.calendar(days), after.calendar(days))
  for at, kind in old_kinds {
    if kind == :duty and new_kinds[at] != :duty { return false }
  }

  true
}
