import keys
import server/scenarios
import ./fixtures { TestCrew, add_crew, add_dispatcher, add_firefighter, agency, day, propose }
import ./fixtures { with_server }

with scenarios
with Keys, keys.KeyChecks = fixtures.test_keys()

// A crew that needs two people and a boss, and has just that.
fn rested_crew(name: Str) -> TestCrew {
  fixtures.set_limits(14, 2)
  crew = add_crew(name, 2, `{"CRWB":1}`)
  _ = crew.join(add_firefighter("{name} boss", ["CRWB"]), day(-28))
  _ = crew.join(add_firefighter("{name} hand"), day(-28))
  crew
}

test "a crew is offered only if it can also get home within the limit" {
  with_server(() => {
    _ = rested_crew("alpine")
    expect propose(1, 11, days_home: 2).body
      == `{"offered":[{"crew_id":1,"name":"alpine","leaves_on":"2027-03-01",`
        + `"home_on":"2027-03-14","stand_down_on":"2027-03-15","replacements":[],`
        + `"rests_needed":[]}],"unable":[]}`

    reply = propose(1, 11, days_home: 3)
    expect reply.int_at("offered.size") == 0 and reply.text_at("unable.0.reason") == "incomplete"
    expect reply.text_at("unable.0.shortages.0.from") == day(11)
    expect reply.text_at("unable.0.replacements.0.needed_on") == day(11)
  })
}

test "a qualification has to last through the trip home" {
  with_server(() => {
    _ = rested_crew("alpine")
    body = `{"name":"boss","qualifications":[{"code":"CRWB","valid_through":"2027-03-06"}]}`
    _ = agency().put("/firefighters/1", body)
    expect propose(1, 4).int_at("offered.size") == 1
    expect propose(1, 4, days_home: 2).json_at("unable.0.shortages")
      == `[{"from":"2027-03-07","qualification":"CRWB","needed":1,"available":0}]`
  })
}

test "a crew that loses a spare is offered with the date, after one that loses nobody" {
  with_server(() => {
    (alpine, _, spare) = (rested_crew("alpine"), rested_crew("basin"), add_firefighter("Cy"))
    _ = alpine.join(spare, day(-28))
    _ = alpine.record("assignment", day(-8), day(-1), spare)

    reply = propose(1, 9, days_home: 2)
    expect reply.text_at("offered.0.name") == "basin"
    expect reply.json_at("offered.1.replacements")
      == `[{"needed_on":"2027-03-05","firefighter_id":5,"name":"Cy","reason":"at_limit",`
        + `"is_essential":false}]`
  })
}

test "a crew isn't offered if it's committed, resting, or would have had to leave already" {
  with_server(() => {
    alpine = rested_crew("alpine")
    _ = alpine.record("travel", day(5), day(5))
    _ = alpine.record("rest", day(19), day(20))
    expect propose(1, 3).int_at("offered.size") == 1
    expect propose(1, 3, days_home: 2).text_at("unable.0.reason") == "committed"
    expect propose(6, 8).text_at("unable.0.reason") == "committed"
    expect propose(7, 8).int_at("offered.size") == 1
    expect propose(21, 22).text_at("unable.0.replacements.0.reason") == "resting"
    expect propose(0, 1).text_at("unable.0.reason") == "too_late"
  })
}

test "an offer leaves room to rest before the crew's next assignment" {
  with_server(() => {
    _ = rested_crew("alpine").record("assignment", day(7), day(20))
    expect propose(1, 3).int_at("offered.size") == 1
    expect propose(1, 4).text_at("unable.0.replacements.0.reason") == "booked_later"
  })
}

test "a dispatcher can give a crew its own travel, or ask for one type" {
  with_server(() => {
    _ = (rested_crew("alpine"), rested_crew("basin"))
    far = propose(1, 11, more: `,"travel_by_crew":[{"crew_id":1,"days_out":1,"days_home":3}]`)
    expect far.text_at("offered.0.name") == "basin" and far.text_at("unable.0.name") == "alpine"

    one_type = propose(1, 11, more: `,"crew_type_id":2`)
    expect one_type.int_at("offered.size") == 1 and one_type.text_at("offered.0.name") == "basin"
  })
}

test "a proposal comes from a dispatcher, states its travel, and names only what exists" {
  with_server(() => {
    alpine = rested_crew("alpine")
    (days, travel) =
      (`"first_day":"2027-03-02","last_day":"2028-02-29"`, `"days_out":1,"days_home":1`)
    body = "\{{days},\"travel\":\{{travel}}}"
    expect add_dispatcher().post("/offers", body).status() == 200
    expect alpine.leader.post("/offers", body).status() == 403
    expect agency().post("/offers", body.replace("02-29", "03-01")).text_at("code") == "too_long"
    expect agency().post("/offers", "\{{days}}").status() == 400
    expect propose(4, 3).status() == 400 and propose(1, 3, days_home: -1).status() == 400
    expect propose(1, 3, more: `,"crew_type_id":9`).status() == 404

    own = "\{\"crew_id\":1,{travel}}"
    expect propose(1, 3, more: ",\"travel_by_crew\":[{own},{own}]").status() == 400
    expect propose(1, 3, more: ",\"travel_by_crew\":[\{\"crew_id\":9,{travel}}]").status() == 404
  })
}

test "an offer doesn't rely on a rest that the assignment itself would cancel" {
  with_server(() => {
    fixtures.set_limits(14, 2)
    (alpine, basin, ann) = (add_crew("alpine"), add_crew("basin"), add_firefighter("Ann"))

    // Ann leaves Basin with 12 days, before the rest that it had planned for her.
    membership = basin.join(ann, day(-28)).int_at("id")
    _ = basin.record("assignment", day(-11), day(0))
    _ = basin.record("rest", day(1), day(2), ann)
    _ = basin.end_membership(membership, day(0))

    // Alpine can set out with Bo, but needs Ann in order to finish.
    _ = alpine.join(ann, day(1))
    _ = alpine.join_for(add_firefighter("Bo"), -28, 5)

    forecast = "/crews/{alpine.id}/forecast?from={day(1)}"
    expect propose(2, 11).int_at("offered.size") == 0
    expect agency().get(forecast).text_at("stand_down_on") == day(6)

    // It's another matter once Alpine gives her that rest too.
    _ = alpine.record("rest", day(1), day(2), ann)
    expect propose(2, 11).text_at("offered.0.home_on") == day(12)
    _ = alpine.record("assignment", day(1), day(12))
    expect fixtures.duty_days(ann, day(12)) == 10
    expect agency().get(forecast).text_at("stand_down_on") == day(17)
  })
}
