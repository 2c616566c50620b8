import keys
import server/scenarios
import ./fixtures { add_crew, add_dispatcher, add_firefighter, agency, day, with_server }

with scenarios
with Keys, keys.KeyChecks = fixtures.test_keys()

test "a leader plans an assignment, extends it and cancels it" {
  with_server(() => {
    alpine = add_crew("alpine")
    id = alpine.record("assignment", "2027-03-05", "2027-03-10").int_at("id")
    expect alpine.end_entry(id, "2027-03-12").status() == 204
    expect agency().get("/crews/{alpine.id}/entries").json_at("items.0")
      == `{"id":1,"activity":"assignment","first_day":"2027-03-05","last_day":"2027-03-12",`
        + `"incident":"Ridge Fire"}`

    expect alpine.remove_entry(id).status() == 204
    expect agency().get("/crews/{alpine.id}/entries").int_at("items.size") == 0
  })
}

test "an entry's days are in order, and an assignment names its incident" {
  with_server(() => {
    alpine = add_crew("alpine")
    expect alpine.record("rest", "2027-03-05", "2027-03-04").status() == 400
    id = alpine.record("rest", "2027-03-05", "2027-03-05").int_at("id")
    expect alpine.end_entry(id, "2027-03-04").status() == 400

    body = `{"activity":"assignment","first_day":"2027-03-05","last_day":"2027-03-06"}`
    expect alpine.leader.post("/crews/{alpine.id}/entries", body).text_at("code")
      == "incident_needed"
  })
}

test "an entry with a mistyped year is refused" {
  with_server(() => {
    alpine = add_crew("alpine")
    expect alpine.record("assignment", "2017-03-01", "2027-03-05").text_at("code") == "too_long"
    id = alpine.record("rest", "2027-03-01", "2028-02-29").int_at("id")
    expect alpine.end_entry(id, "2028-03-01").text_at("code") == "too_long"
  })
}

test "only a crew's own leader and the agency keep its log" {
  with_server(() => {
    (alpine, basin) = (add_crew("alpine"), add_crew("basin"))
    id = alpine.record("travel", "2027-03-05", "2027-03-06").int_at("id")
    for other in [basin.leader, add_dispatcher()] {
      expect alpine.kept_by(other).record("rest", "2027-03-07", "2027-03-08").status() == 403
      expect alpine.kept_by(other).end_entry(id, "2027-03-05").status() == 403
      expect alpine.kept_by(other).remove_entry(id).status() == 403
    }

    expect basin.end_entry(id, "2027-03-05").status() == 404
    expect basin.remove_entry(id).status() == 404
    expect alpine.kept_by(agency()).remove_entry(id).status() == 204
  })
}

test "a leader records someone's own days only while they're in the crew" {
  with_server(() => {
    (alpine, ann) = (add_crew("alpine"), add_firefighter("Ann"))
    _ = alpine.join_for(ann, 4, 8)
    expect alpine.record("rest", day(3), day(4), ann).text_at("code") == "not_a_member"
    id = alpine.record("rest", day(4), day(8), ann).int_at("id")
    expect alpine.end_entry(id, day(9)).text_at("code") == "not_a_member"
    expect alpine.kept_by(agency()).record("travel", day(3), day(3), ann).status() == 201
    expect alpine.kept_by(agency()).record("travel", day(3), day(3), 99).status() == 404
  })
}

test "a leader can't remove a stranger's planned assignment, but can for someone who has left" {
  with_server(() => {
    (alpine, ann, cy) = (add_crew("alpine"), add_firefighter("Ann"), add_firefighter("Cy"))
    membership = alpine.join(ann, day(-30)).int_at("id")
    strangers_plan = alpine.kept_by(agency()).record("assignment", day(5), day(10), cy).int_at("id")
    refused = alpine.remove_entry(strangers_plan)
    expect refused.status() == 409 and refused.text_at("code") == "not_a_member"
    expect alpine.kept_by(agency()).remove_entry(strangers_plan).status() == 204

    plan = alpine.record("assignment", day(5), day(10), ann).int_at("id")
    expect alpine.end_membership(membership, day(2)).status() == 204
    expect alpine.remove_entry(plan).status() == 204
  })
}

test "any membership in that crew lets its leader remove an entry, but never a worked day" {
  with_server(() => {
    (alpine, basin, cy) = (add_crew("alpine"), add_crew("basin"), add_firefighter("Cy"))
    _ = basin.join_for(cy, -9, 20)
    worked = alpine.kept_by(agency()).record("travel", day(-1), day(-1), cy).int_at("id")
    expect alpine.remove_entry(worked).text_at("code") == "already_worked"

    for (first, last) in [(-30, -20), (30, 40)] {
      rest = alpine.kept_by(agency()).record("rest", day(-3), day(-2), cy).int_at("id")
      expect alpine.remove_entry(rest).text_at("code") == "not_a_member"
      membership = alpine.join_for(cy, first, last)
      expect alpine.remove_entry(rest).status() == 204
      _ = alpine.kept_by(agency()).remove_membership(membership)
    }
  })
}

// This runs many times, and loses a different reply inside `simulate` each time.
test "a retry doesn't record an entry twice, even if a reply is lost" {
  with_server(() => {
    alpine = add_crew("alpine")
    retrying = alpine.kept_by(alpine.leader.with_header("idempotency-key", "k"))
    _ = simulate(only: [:lost_reply], () => retrying.record("rest", "2027-03-05", "2027-03-06"))
    expect retrying.record("rest", "2027-03-05", "2027-03-06").status() == 201
    expect agency().get("/crews/{alpine.id}/entries").int_at("items.size") == 1
  })
}
