// A day that someone has worked stays on their record. Backdating a transfer, cutting an assignment
// short and claiming a rest could each take one away, so this judges a write by its effect.
import error
import time { Date }
import server/db { Tx }
import ./access { Recorder }
import ./history { History, Span }
import ./records
import ./today

// Runs a write that can affect only these firefighters, and only from `since` on. Unless the agency
// is making a correction, it fails if the write took away duty on a day that has begun.
pub fn keep<T: Owned>(
  recorder: Recorder,
  edit tx: Tx,
  firefighter_ids: [Int],
  since: Date,
  write: fn(edit Tx) -> T fails error.Error,
) -> T {
  now = today.date()
  if recorder.is_agency or since > now { return write(edit tx) }

  before = records.histories_since(edit tx, firefighter_ids, since)
  written = write(edit tx)
  for id, after in records.histories_since(edit tx, firefighter_ids, since) {
    earlier = before.get(id) else panic("both have the same firefighters")
    if not keeps_worked_days(earlier, after, Span.of_dates(since, now)) {
      fail error.conflict(
        "That would take away a day that's already been worked. Only the agency can correct one.",
        code: "already_worked",
      )
    }
  }

  written
}

fn keeps_worked_days(before: History, after: History, days: Span) -> Bool {
  claim result == every day in days.first..days.last + 1 {
    if history.worked(before, day) { history.worked(after, day) }
  }

  (old_kinds, new_kinds) = (before.calendar(days), after.calendar(days))
  for at, kind in old_kinds {
    if kind == :duty and new_kinds[at] != :duty { return false }
  }

  true
}
