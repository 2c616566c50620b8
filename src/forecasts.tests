import keys
import server/scenarios
import ./fixtures { add_crew, add_firefighter, agency, crew_of, day, with_server }

with scenarios
with Keys, keys.KeyChecks = fixtures.test_keys()

test "a crew's forecast follows the days that its boss brings from another crew" {
  with_server(() => {
    fixtures.set_limits(14, 2)
    (alpine, basin) = (add_crew("alpine", 2, `{"CRWB":1}`), add_crew("basin"))
    ann = add_firefighter("Ann", ["CRWB"])
    _ = basin.join_for(ann, -28, -1)
    _ = basin.record("assignment", day(-9), day(-1))
    for id in [ann, add_firefighter("Bo"), add_firefighter("Cy")] { _ = alpine.join(id, day(0)) }

    reply = alpine.leader.get("/crews/{alpine.id}/forecast")
    expect reply.int_at("complete_days") == 5 and reply.text_at("stand_down_on") == day(5)
    expect reply.json_at("shortages")
      == `[{"from":"2027-03-06","qualification":"CRWB","needed":1,"available":0},`
        + `{"from":"2027-03-15","qualification":null,"needed":2,"available":0}]`
    expect reply.json_at("replacements.0")
      == `{"needed_on":"2027-03-06","firefighter_id":1,"name":"Ann","reason":"at_limit",`
        + `"is_essential":true}`

    // A second boss keeps it going until everyone else reaches the limit.
    _ = alpine.join(add_firefighter("Di", ["CRWB"]), day(5))
    all = agency().get("/forecasts")
    expect all.text_at("items.0.stand_down_on") == day(14)
    expect all.json_at("items.0.replacements.0.is_essential") == "false"
    expect all.int_at("items.1.complete_days") == 0  // Nobody is left in Basin.
  })
}

test "a forecast can start after a planned rest" {
  with_server(() => {
    alpine = crew_of(1)
    _ = alpine.record("assignment", "2027-02-25", "2027-03-03")
    _ = alpine.record("rest", "2027-03-04", "2027-03-05")

    now = agency().get("/crews/{alpine.id}/forecast")
    expect now.int_at("complete_days") == 3 and now.text_at("replacements.0.reason") == "resting"
    expect agency().get("/crews/{alpine.id}/forecast?from=2027-03-06").int_at("complete_days") == 14
  })
}

test "someone who leaves and comes back is still one person" {
  with_server(() => {
    fixtures.set_limits(14, 2)
    (alpine, ann) = (add_crew("alpine", 2), add_firefighter("Ann"))
    _ = alpine.join_for(ann, 0, 3)
    _ = alpine.join(ann, day(4))
    expect agency().get("/crews/{alpine.id}/forecast").int_at("complete_days") == 0
  })
}

test "a crew that outlasts the year ahead has no stand-down date" {
  with_server(() => {
    alpine = add_crew("alpine")
    path = "/crews/{alpine.id}/forecast?from=2099-12-30"
    expect agency().get(path).text_at("code") == "limits_not_set"

    fixtures.set_limits(365, 2)
    _ = alpine.join(add_firefighter("Ann"), "2099-12-30")
    expect agency().get(path).text_at("stand_down_on") == "2100-12-30"
    _ = alpine.join(add_firefighter("Bo"), "2099-12-31")
    expect agency().get(path).json_at("stand_down_on") == "null"
    expect agency().get(path).int_at("complete_days") == 366
  })
}

test "a relief who joins on the last day of the year ahead is counted" {
  with_server(() => {
    fixtures.set_limits(365, 2)
    alpine = add_crew("alpine")
    _ = alpine.join(add_firefighter("Ann"), "2027-03-01")
    _ = alpine.join(add_firefighter("Bo"), "2028-02-29")
    expect agency().get("/crews/{alpine.id}/forecast").int_at("complete_days") == 366
  })
}
