// A crew's leader keeps its log of travel, assignments and rest, both past and planned.
// Duty past a limit is accepted here, since a day that was worked has to be counted.
import error
import format
import json { Json }
import sql { Row }
import time
import server/db { Page, Tx }
import server/http { Created, SignedIn }
import server/row
import server/verbs { Verbs }
import ./access { Recorder }
import ./crews
import ./fields { Added, Day, Name, NewLastDay, Paging }
import ./firefighters
import ./history { Activity }
import ./worked_days

pub fn add_routes(edit router: http.Router<Text>) {
  router.query("GET /crews/:crew_id/entries", list_entries)
  router.change("POST /crews/:crew_id/entries", add_entry)
  router.change("PATCH /crews/:crew_id/entries/:id", move_last_day)
  router.change("DELETE /crews/:crew_id/entries/:id", remove_entry)
}

// With a `firefighter_id` it's that person's own, and otherwise it's about the whole crew.
data Details is Json, Row {
  activity: Activity,
  first_day: Day,
  last_day: Day,
  incident: Text?,
  firefighter_id: Int?,
}

data Entry is Json, Row { id: Int, details: format.Flat<Details>, booking_id: Int? }

fn list_entries(_: SignedIn<Text>, edit tx: Tx, crew_id: Int, paging: Paging) -> Page<Entry> {
  _ = crews.find(edit tx, crew_id)
  tx.page<Entry>(access.entries().where("crew_id = {crew_id}"), "id", paging.page())
}

// A mistyped year would otherwise put years of duty on the record, which only the agency can
// remove.
const max_entry_days = 366

fn check(recorder: Recorder, edit tx: Tx, entry: Details) {
  fields.check_order(entry.first_day, entry.last_day)
  if time.days_between(entry.first_day, entry.last_day) >= max_entry_days {
    fail error.bad_request("An entry is at most 366 days.", code: "too_long")
  }

  if entry.activity == :assignment and entry.incident is none {
    fail error.bad_request("An assignment needs an incident.", code: "incident_needed")
  }

  firefighter_id = entry.firefighter_id else return
  _ = firefighters.find(edit tx, firefighter_id)

  // The agency can also record days outside any crew, such as those before someone joined.
  if recorder.is_agency { return }
  _ = tx.one<Int>("""
    select id from {recorder.memberships()} where firefighter_id = {firefighter_id}
    and days @> daterange({entry.first_day}, {entry.last_day}, '[]')
    """)
    else fail error.conflict(
      "That firefighter isn't in this crew on all of those days.",
      code: "not_a_member",
    )
}

// This differs from Details only in that its incident can't be blank. A saved one may be, from
// before that rule, and has to stay readable.
data NewEntry is Json {
  activity: Activity,
  first_day: Day,
  last_day: Day,
  incident: Name? = none,
  firefighter_id: Int? = none,
}

fn NewEntry.details(self) -> Details {
  NewEntry { activity, first_day, last_day, incident, firefighter_id } = self
  Details { activity, first_day, last_day, incident, firefighter_id }
}

fn add_entry(recorder: Recorder, edit tx: Tx, new: NewEntry) -> Created<Added> {
  check(recorder, edit tx, new.details())
  (person, first_day) = (new.firefighter_id, new.first_day)
  Created(worked_days.change_entries(recorder, edit tx, person, first_day, (same, rows) => {
    row.required(same.execute_one<Added>("""
      insert into {rows} (crew_id, firefighter_id, activity, incident, first_day, last_day)
      values (
        {recorder.crew_id}, {person}, {new.activity}, {new.incident}, {first_day}, {new.last_day})
      returning id
      """))
  }))
}

fn find_to_change(recorder: Recorder, edit tx: Tx, id: Int) -> Details {
  entry = error.found(tx.find<Entry>(recorder.entries(), id))
  if entry.booking_id is not none {
    fail error.conflict(
      "That entry is part of a booking, which can only be released early or cancelled whole.",
      code: "part_of_booking",
    )
  }

  entry.details.value
}

fn move_last_day(recorder: Recorder, edit tx: Tx, id: Int, new: NewLastDay) {
  entry = find_to_change(recorder, edit tx, id)
  check(recorder, edit tx, Details { ..entry, last_day: new.last_day })
  (person, first_day) = (entry.firefighter_id, entry.first_day)
  worked_days.change_entries(recorder, edit tx, person, first_day, (same, rows) => {
    same.must_change("update {rows} set last_day = {new.last_day} where id = {id}")
  })
}

fn remove_entry(recorder: Recorder, edit tx: Tx, id: Int) {
  entry = find_to_change(recorder, edit tx, id)
  (person, first_day) = (entry.firefighter_id, entry.first_day)
  worked_days.change_entries(recorder, edit tx, person, first_day, (same, rows) => {
    same.must_change("delete from {rows} where id = {id}")
  })

  // This comes last, so that `already_worked` is the refusal if both apply. A membership on any
  // days will do, since a leader cancels the plans of someone who has left.
  if not recorder.is_agency and person is some(firefighter_id) {
    _ = tx.one<Int>(
      "select id from {recorder.memberships()} where firefighter_id = {firefighter_id} limit 1"
    )
      else fail error.conflict(
        "That firefighter has no membership in this crew.",
        code: "not_a_member",
      )
  }
}
