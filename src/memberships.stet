// A crew's leader records who is in the crew, and on which days.
import error
import json { Json }
import sql { Row }
import server/db { Page, Tx }
import server/http { Created, SignedIn }
import server/row
import server/verbs { Verbs }
import ./access { Recorder }
import ./crews
import ./fields { Added, Day, Paging }
import ./firefighters
import ./worked_days

pub fn add_routes(edit router: http.Router<Text>) {
  router.query("GET /crews/:crew_id/memberships", list_memberships)
  router.change("POST /crews/:crew_id/memberships", add_membership)
  router.change("PATCH /crews/:crew_id/memberships/:id", move_last_day)
  router.change("DELETE /crews/:crew_id/memberships/:id", remove_membership)
}

// Both days are included. With no `last_day`, it goes on until it's ended.
data Membership is Row { id: Int, firefighter_id: Int, first_day: Day, last_day: Day? }
Membership is Json { writes_null = true }

data Filter is http.Query { on: Day? = none }

fn list_memberships(
  _: SignedIn<Text>,
  edit tx: Tx,
  crew_id: Int,
  filter: Filter,
  paging: Paging,
) -> Page<Membership> {
  _ = crews.find(edit tx, crew_id)
  var rows = access.memberships().where("crew_id = {crew_id}")
  if filter.on is some(day) { rows = rows.where("days @> {day}::date") }
  tx.page<Membership>(rows, "id", paging.page())
}

data NewMembership is Json { firefighter_id: Int, first_day: Day, last_day: Day? = none }

fn add_membership(recorder: Recorder, edit tx: Tx, new: NewMembership) -> Created<Added> {
  fields.check_order(new.first_day, new.last_day)
  _ = firefighters.find(edit tx, new.firefighter_id)
  (person, first_day) = (new.firefighter_id, new.first_day)
  Created(worked_days.change_memberships(recorder, edit tx, person, first_day, (same, rows) => {
    explaining_overlap(() => row.required(same.execute_one<Added>("""
      insert into {rows} (crew_id, firefighter_id, first_day, last_day)
      values ({recorder.crew_id}, {person}, {first_day}, {new.last_day}) returning id
      """)))
  }))
}

// Returns whose membership it is, and its first day.
fn find(recorder: Recorder, edit tx: Tx, id: Int) -> (Int, Day) {
  membership = error.found(tx.find<Membership>(recorder.memberships(), id))
  (membership.firefighter_id, membership.first_day)
}

// A null reopens the membership.
data NewLastDay is Json { last_day: Day?? }

fn move_last_day(recorder: Recorder, edit tx: Tx, id: Int, new: NewLastDay) {
  last_day = error.check_field("last_day", new.last_day, "is needed")
  (person, first_day) = find(recorder, edit tx, id)
  fields.check_order(first_day, last_day)
  worked_days.change_memberships(recorder, edit tx, person, first_day, (same, rows) => {
    // This has to run at once, or an overlap would be reported by a later statement.
    _ = explaining_overlap(
      () => same.execute_and_count("update {rows} set last_day = {last_day} where id = {id}")
    )
  })
}

fn remove_membership(recorder: Recorder, edit tx: Tx, id: Int) {
  (person, first_day) = find(recorder, edit tx, id)
  worked_days.change_memberships(recorder, edit tx, person, first_day, (same, rows) => {
    same.must_change("delete from {rows} where id = {id}")
  })

  // This comes last, so that `already_worked` is the refusal if both apply.
  if not recorder.is_agency and has_stray_entry(recorder, edit tx, person, first_day) {
    fail error.conflict(
      "This crew's log has entries for that firefighter. Remove those first.",
      code: "has_entries",
    )
  }
}

// Whether the crew's log has their own entry on a day, from `since` on, when they aren't a member.
// There's no last day, since a membership can be shortened before it's deleted.
fn has_stray_entry(recorder: Recorder, edit tx: Tx, firefighter_id: Int, since: Day) -> Bool {
  tx.one<Int>("""
    select id from {recorder.entries()}
    where firefighter_id = {firefighter_id} and last_day >= {since}
      and not daterange(first_day, last_day, '[]') * daterange({since}, null) <@ (
        select coalesce(range_agg(days), datemultirange()) from {recorder.memberships()}
        where firefighter_id = {firefighter_id})
    limit 1
    """)
    is not none
}

// The database refuses a second crew on the same day. This only words its refusal.
fn explaining_overlap<T: Owned>(write: fn() -> T fails error.Error) -> T {
  write() catch error.Error { cause: :duplicate("one_crew_at_a_time"), .. } {
    fail error.conflict(
      "That firefighter is already in a crew on some of those days.",
      code: "already_in_a_crew",
    )
  }
}
