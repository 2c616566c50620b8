import keys
import tasks
import server/scenarios
import ./fixtures { add_crew, add_dispatcher, add_firefighter, agency, day, duty_days, with_server }

with scenarios
with Keys, keys.KeyChecks = fixtures.test_keys()

test "a firefighter joins another crew only after their last day in the first" {
  with_server(() => {
    (alpine, basin, ann) = (add_crew("alpine"), add_crew("basin"), add_firefighter("Ann"))
    id = alpine.join(ann, "2027-03-01").int_at("id")
    expect basin.join(ann, "2027-03-10").text_at("code") == "already_in_a_crew"
    expect alpine.end_membership(id, "2027-03-09").status() == 204
    expect basin.join(ann, "2027-03-09").status() == 409
    expect basin.join(ann, "2027-03-10").status() == 201

    path = "/crews/{alpine.id}/memberships"
    expect alpine.leader.patch("{path}/{id}", `{"last_day":null}`).text_at("code")
      == "already_in_a_crew"
    expect basin.leader.get("{path}?on=2027-03-09").int_at("items.0.firefighter_id") == ann
    expect basin.leader.get("{path}?on=2027-03-10").int_at("items.size") == 0
  })
}

test "when two leaders take the same firefighter at once, only one gets them" {
  with_server(() => {
    (both, ann) = ([add_crew("alpine"), add_crew("basin")], add_firefighter("Ann"))
    statuses = tasks.map_index(2, i => both[i].join(ann, "2027-03-01").status())
    expect statuses.has(201) and statuses.has(409)
  })
}

test "only a crew's own leader and the agency change its members" {
  with_server(() => {
    (alpine, basin, ann) = (add_crew("alpine"), add_crew("basin"), add_firefighter("Ann"))
    id = alpine.join(ann, "2027-03-05").int_at("id")
    for other in [basin.leader, add_dispatcher()] {
      expect alpine.kept_by(other).join(ann, "2027-01-01").status() == 403
      expect alpine.kept_by(other).end_membership(id, "2027-03-09").status() == 403
      expect other.delete("/crews/{alpine.id}/memberships/{id}").status() == 403
    }

    expect basin.end_membership(id, "2027-03-09").status() == 404
    expect basin.leader.delete("/crews/{basin.id}/memberships/{id}").status() == 404
    expect agency().delete("/crews/{alpine.id}/memberships/{id}").status() == 204
  })
}

test "a membership needs a real firefighter, and can't end before it begins" {
  with_server(() => {
    (alpine, ann) = (add_crew("alpine"), add_firefighter("Ann"))
    expect alpine.join(99, "2027-03-05").status() == 404
    id = alpine.join(ann, "2027-03-05").int_at("id")
    expect alpine.end_membership(id, "2027-03-04").status() == 400
    expect alpine.leader.patch("/crews/{alpine.id}/memberships/{id}", "\{}").status() == 400
    expect alpine.end_membership(id, "2027-03-05").status() == 204
  })
}

test "a leader can't delete a stranger's membership and leave behind the rest that they gave her" {
  with_server(() => {
    fixtures.set_limits(14, 2)
    (alpine, basin, cy) = (add_crew("alpine"), add_crew("basin"), add_firefighter("Cy"))
    _ = basin.join_for(cy, -14, -3)
    _ = basin.record("assignment", day(-14), day(-3))

    membership = alpine.join_for(cy, -2, -1)
    rest = alpine.record("rest", day(-2), day(-1), cy).int_at("id")
    expect duty_days(cy, day(0)) == 0
    refused = alpine.remove_membership(membership)
    expect refused.status() == 409 and refused.text_at("code") == "has_entries"
    expect alpine.end_membership(membership, day(-2)).status() == 204
    expect alpine.remove_membership(membership).text_at("code") == "has_entries"

    expect alpine.remove_entry(rest).status() == 204
    expect alpine.remove_membership(membership).status() == 204
    expect duty_days(cy, day(0)) == 12
  })
}

test "an entry in another membership doesn't hold one back, and none holds the agency back" {
  with_server(() => {
    (alpine, cy) = (add_crew("alpine"), add_firefighter("Cy"))
    (first, second) = (alpine.join_for(cy, 1, 5), alpine.join_for(cy, 10, 15))
    rest = alpine.record("rest", day(12), day(13), cy).int_at("id")
    expect alpine.remove_membership(first).status() == 204
    expect alpine.remove_membership(second).text_at("code") == "has_entries"
    expect alpine.kept_by(agency()).remove_membership(second).status() == 204
    expect agency().get("/crews/{alpine.id}/entries").int_at("items.0.id") == rest
  })
}

test "a membership is held back by just the days, from its first on, that no other there covers" {
  with_server(() => {
    (alpine, basin) = (add_crew("alpine"), add_crew("basin"))
    (cy, di) = (add_firefighter("Cy"), add_firefighter("Di"))
    _ = (alpine.join_for(cy, 7, 7), alpine.join_for(cy, 8, 9), basin.join_for(cy, 10, 10))
    _ = alpine.join(cy, day(11))

    // None of these is Cy's own entry in Alpine's log, or a membership of hers.
    _ = alpine.join(di, day(1))
    _ = alpine.record("rest", day(1), day(12), di)
    _ = alpine.record("rest", day(1), day(12))
    _ = basin.kept_by(agency()).record("rest", day(1), day(12), cy)

    var membership = alpine.join_for(cy, 3, 4)
    for first in 1..=12 {
      for last in first..=12 {
        activity = ["travel", "assignment", "rest"][(first + last) % 3]
        entry = alpine.kept_by(agency()).record(activity, day(first), day(last), cy).int_at("id")
        reply = alpine.remove_membership(membership)
        if [3, 4, 5, 6, 10].any(uncovered => first <= uncovered <= last) {
          expect reply.text_at("code") == "has_entries"
        } else {
          expect reply.status() == 204
          membership = alpine.join_for(cy, 3, 4)
        }

        expect alpine.remove_entry(entry).status() == 204
      }
    }
  })
}

test "a membership that has worked days and entries is refused for the worked days" {
  with_server(() => {
    (alpine, ann) = (add_crew("alpine"), add_firefighter("Ann"))
    membership = alpine.join_for(ann, -5, 5)
    _ = alpine.record("assignment", day(-2), day(-1))
    _ = alpine.record("rest", day(1), day(2), ann)
    expect alpine.remove_membership(membership).text_at("code") == "already_worked"
  })
}

test "a rest can't be recorded at the same time as its membership is deleted" {
  with_server(() => {
    (alpine, cy) = (add_crew("alpine"), add_firefighter("Cy"))
    membership = alpine.join_for(cy, 1, 5)
    statuses = tasks.map_index(2, i => {
      if i == 0 {
        alpine.record("rest", day(1), day(2), cy).status()
      } else {
        alpine.remove_membership(membership).status()
      }
    })

    expect statuses == [201, 409] or statuses == [409, 204]
  })
}
