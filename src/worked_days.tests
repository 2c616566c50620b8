import keys
import settings
import tasks
import server/db { Db }
import server/http
import server/scenarios
import server/test_db
import server/verbs { Verbs }
import ./database
import ./fixtures { TestCrew, add_crew, add_firefighter, agency, crew_of, day, duty_days }
import ./fixtures { with_server }
import ./main

with scenarios
with Keys, keys.KeyChecks = fixtures.test_keys()

data OnAFire { crew: TestCrew, ann: Int, membership: Int, assignment: Int }

// Today, 2027-03-01, is Ann's tenth day.
fn on_a_fire() -> OnAFire {
  fixtures.set_limits(14, 2)
  (crew, ann) = (add_crew("alpine"), add_firefighter("Ann"))
  membership = crew.join(ann, "2027-02-01").int_at("id")
  assignment = crew.record("assignment", "2027-02-20", "2027-03-05").int_at("id")
  OnAFire { crew, ann, membership, assignment }
}

test "a leader can't take away a day that has begun, by any route" {
  with_server(() => {
    OnAFire { crew, ann, membership, assignment } = on_a_fire()
    for reply in [
      crew.end_membership(membership, "2027-02-28"),
      crew.leader.delete("/crews/{crew.id}/memberships/{membership}"),
      crew.end_entry(assignment, "2027-02-28"),
      crew.remove_entry(assignment),
      crew.record("rest", "2027-03-01", "2027-03-02", ann),
      crew.end_entry(
        crew.record("rest", "2027-02-18", "2027-02-19", ann).int_at("id"),
        "2027-02-20",
      ),
    ] {
      expect reply.status() == 409 and reply.text_at("code") == "already_worked"
    }

    expect duty_days(ann, "2027-03-01") == 10
  })
}

test "a leader can change the days to come, and swap an entry for one that covers its days" {
  with_server(() => {
    OnAFire { crew, ann, membership, assignment } = on_a_fire()
    expect crew.end_entry(assignment, "2027-03-01").status() == 204
    expect crew.end_membership(membership, "2027-03-01").status() == 204
    expect crew.record("travel", "2027-02-20", "2027-03-01").status() == 201
    expect crew.remove_entry(assignment).status() == 204
    expect duty_days(ann, "2027-03-31") == 10
  })
}

test "the agency can correct a day that wasn't worked after all" {
  with_server(() => {
    OnAFire { crew, ann, membership, .. } = on_a_fire()
    expect crew.kept_by(agency()).end_membership(membership, "2027-02-22").status() == 204
    expect duty_days(ann, "2027-03-01") == 3
  })
}

test "of two entries for the same worked days, both can't be removed at once" {
  with_server(() => {
    OnAFire { crew, ann, assignment, .. } = on_a_fire()
    ids = [assignment, crew.record("travel", "2027-02-20", "2027-03-05").int_at("id")]
    statuses = tasks.map_index(2, i => crew.remove_entry(ids[i]).status())
    expect statuses.has(204) and statuses.has(409)
    expect duty_days(ann, "2027-03-01") == 10
  })
}

test "a crew's entry can't be removed if only someone who has since left worked it" {
  with_server(() => {
    (alpine, ann) = (add_crew("alpine"), add_firefighter("Ann"))
    _ = alpine.join_for(ann, -28, -9)
    id = alpine.record("assignment", day(-9), day(-4)).int_at("id")
    expect alpine.remove_entry(id).text_at("code") == "already_worked"
    expect alpine.end_entry(id, day(-9)).status() == 204
  })
}

// What a careless handler says that it will change.
data Scope is http.Query { person: Int? = none, since: Date }

fn erase_entries(recorder: Recorder, edit tx: Tx, scope: Scope) {
  change_entries(recorder, edit tx, scope.person, scope.since, (same, rows) => {
    same.must_change("delete from {rows} where id > 0")
  })
}

fn erase_memberships(recorder: Recorder, edit tx: Tx, scope: Scope) {
  change_memberships(recorder, edit tx, error.found(scope.person), scope.since, (same, rows) => {
    same.must_change("delete from {rows} where id > 0")
  })
}

// The real routes, and two that delete all that they can reach.
fn serve_carelessly() {
  admin_token = Keys.get("ADMIN_TOKEN") else panic("the test sets it")
  var opened = db.open_from_settings(db.all_serializable())
  opened.migrate<database.Migrations>()
  with Db = opened, settings.Given = settings.give(today.zone_from_settings()) {
    config = http.Config { staff_role: Int(access.Role.agency) }
    http.serve(
      "127.0.0.1",
      8090,
      config,
      request => access.sign_in(request, admin_token),
      http.json_errors,
      router => {
        main.add_routes(edit router)
        router.change("DELETE /crews/:crew_id/entries", erase_entries)
        router.change("DELETE /crews/:crew_id/memberships", erase_memberships)
      },
    )
  }
}

fn careless_main() -> u8 {
  serve_carelessly() catch _ { return 1 }
  0
}

test "a new route can't take away a worked day by naming the wrong person or day" {
  test_db.run(careless_main, database.Migrations.steps, () => {
    OnAFire { crew, ann, .. } = on_a_fire()
    bo = add_firefighter("Bo")
    for (path, status) in [
      ("entries?since=2027-02-01&person={bo}", 404),
      ("entries?since=2027-03-02", 404),
      ("entries?since=2027-02-01", 409),
      ("memberships?since=2027-02-01&person={bo}", 404),
      ("memberships?since=2027-03-02&person={ann}", 404),
      ("memberships?since=2027-02-01&person={ann}", 409),
    ] {
      expect crew.leader.delete("/crews/{crew.id}/{path}").status() == status
    }

    expect duty_days(ann, "2027-03-01") == 10
  })
}

test "a new route can't reach a booking's entries, even for the agency" {
  test_db.run(careless_main, database.Migrations.steps, () => {
    crew = crew_of(1)
    expect crew.book(agency(), 2, 3).status() == 201
    expect agency().delete("/crews/{crew.id}/entries?since=2027-02-01").status() == 404
    expect agency().get("/crews/{crew.id}/entries").int_at("items.size") == 3
  })
}
