import keys
import tasks
import server/scenarios
import ./fixtures { TestCrew, add_crew, add_firefighter, agency, duty_days, with_server }

with scenarios
with Keys, keys.KeyChecks = fixtures.test_keys()

data OnAFire { crew: TestCrew, ann: Int, membership: Int, assignment: Int }

// Today, 2027-03-01, is Ann's tenth day.
fn on_a_fire() -> OnAFire {
  fixtures.set_limits(14, 2)
  (crew, ann) = (add_crew("alpine"), add_firefighter("Ann"))
  membership = crew.join(ann, "2027-02-01").int_at("id")
  assignment = crew.record("assignment", "2027-02-20", "2027-03-05").int_at("id")
  OnAFire { crew, ann, membership, assignment }
}

test "a leader can't take away a day that has begun, by any route" {
  with_server(() => {
    OnAFire { crew, ann, membership, assignment } = on_a_fire()
    for reply in [
      crew.end_membership(membership, "2027-02-28"),
      crew.leader.delete("/crews/{crew.id}/memberships/{membership}"),
      crew.end_entry(assignment, "2027-02-28"),
      crew.remove_entry(assignment),
      crew.record("rest", "2027-03-01", "2027-03-02", ann),
      crew.end_entry(
        crew.record("rest", "2027-02-18", "2027-02-19", ann).int_at("id"),
        "2027-02-20",
      ),
    ] {
      expect reply.status() == 409 and reply.text_at("code") == "already_worked"
    }

    expect duty_days(ann, "2027-03-01") == 10
  })
}

test "a leader can change the days to come, and swap an entry for one that covers its days" {
  with_server(() => {
    OnAFire { crew, ann, membership, assignment } = on_a_fire()
    expect crew.end_entry(assignment, "2027-03-01").status() == 204
    expect crew.end_membership(membership, "2027-03-01").status() == 204
    expect crew.record("travel", "2027-02-20", "2027-03-01").status() == 201
    expect crew.remove_entry(assignment).status() == 204
    expect duty_days(ann, "2027-03-31") == 10
  })
}

test "the agency can correct a day that wasn't worked after all" {
  with_server(() => {
    OnAFire { crew, ann, membership, .. } = on_a_fire()
    expect crew.kept_by(agency()).end_membership(membership, "2027-02-22").status() == 204
    expect duty_days(ann, "2027-03-01") == 3
  })
}

test "of two entries for the same worked days, both can't be removed at once" {
  with_server(() => {
    OnAFire { crew, ann, assignment, .. } = on_a_fire()
    ids = [assignment, crew.record("travel", "2027-02-20", "2027-03-05").int_at("id")]
    statuses = tasks.map_index(2, i => crew.remove_entry(ids[i]).status())
    expect statuses.has(204) and statuses.has(409)
    expect duty_days(ann, "2027-03-01") == 10
  })
}
