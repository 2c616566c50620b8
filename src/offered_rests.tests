// The rests that an offer says it relies on.
import json
import keys
import server/scenarios
import ./fixtures { TestCrew, add_crew, add_firefighter, agency, day, with_server }

with scenarios
with Keys, keys.KeyChecks = fixtures.test_keys()

const ann = 1
const bo = 2

// A crew that needs one person, and has had Ann and Bo since day -30.
fn crew_of_two() -> TestCrew {
  fixtures.set_limits(14, 2)
  crew = add_crew("alpine")
  for name in ["Ann", "Bo"] { _ = crew.join(add_firefighter(name), day(-30)) }
  crew
}

fn rests_offered(first: Int, last: Int) -> Text {
  fixtures.propose(first, last).json_at("offered.0.rests_needed")
}

// Each is whose rest it is, its first day, and its `over_limit_on`.
fn listing(rests: [(Int, Int, Int)]) -> Text {
  items = rests.map(((who, first, over)) => {
    json.object()
      .int("firefighter_id", who)
      .text("name", if who == ann { "Ann" } else { "Bo" })
      .text("first_day", day(first))
      .text("last_day", day(first + 1))
      .text("over_limit_on", day(over))
      .finish()
  })

  "[{items.join(",")}]"
}

test "an offer lists the rest before the crew's next assignment, until all of it is recorded" {
  with_server(() => {
    crew = crew_of_two()
    _ = crew.record("assignment", day(17), day(30))
    expect rests_offered(2, 13) == listing([(ann, 15, 17), (bo, 15, 17)])
    _ = crew.record("rest", day(16), day(16))
    expect rests_offered(2, 13) == listing([(ann, 15, 17), (bo, 15, 17)])
    _ = crew.record("rest", day(15), day(16))
    expect rests_offered(2, 13) == "[]"
  })
}

test "no rest is listed if the trip and the booked duty fit within the limit together" {
  with_server(() => {
    crew = crew_of_two()
    booked = crew.record("assignment", day(20), day(28)).int_at("id")
    expect rests_offered(2, 4) == "[]"
    _ = crew.end_entry(booked, day(29))
    expect rests_offered(2, 4) == listing([(ann, 6, 29), (bo, 6, 29)])
  })
}

test "a rest is the earliest that fits around someone's own duty, and the earliest is listed first" {
  with_server(() => {
    crew = crew_of_two()
    _ = crew.record("travel", day(12), day(12), ann)
    _ = crew.record("assignment", day(20), day(24), ann)
    expect rests_offered(2, 9) == listing([(ann, 13, 23)])
    _ = crew.record("assignment", day(20), day(24), bo)
    expect rests_offered(2, 9) == listing([(bo, 11, 24), (ann, 13, 23)])
  })
}

test "someone who drops out may need a rest during the trip, and another if they come back" {
  with_server(() => {
    crew = crew_of_two()
    _ = crew.record("assignment", day(-10), day(-1), ann)
    _ = crew.record("assignment", day(8), day(9), ann)
    expect fixtures.propose(2, 9).json_at("offered.0.replacements")
      == `[{"needed_on":"2027-03-05","firefighter_id":1,"name":"Ann","reason":"at_limit",`
        + `"is_essential":false}]`
    expect rests_offered(2, 9) == listing([(ann, 5, 8)])

    _ = crew.record("rest", day(10), day(11), ann)
    _ = crew.record("assignment", day(17), day(28), ann)
    expect rests_offered(2, 13) == listing([(ann, 5, 8), (ann, 15, 28)])
  })
}

test "another crew's rest is neither rest nor duty on a trip day, and still a rest afterward" {
  with_server(() => {
    (crew, basin) = (crew_of_two(), add_crew("basin").kept_by(agency()))
    _ = basin.record("rest", day(3), day(4), ann)
    booked = crew.record("assignment", day(11), day(20), ann).int_at("id")
    expect rests_offered(2, 5) == "[]"
    _ = crew.end_entry(booked, day(21))
    expect rests_offered(2, 5) == listing([(ann, 7, 21)])
    _ = basin.record("rest", day(9), day(10), ann)
    expect rests_offered(2, 5) == "[]"
  })
}

test "a booking decades ahead needs a rest too, since days with no record aren't one" {
  with_server(() => {
    _ = crew_of_two().record("travel", "2099-12-31", "2099-12-31", bo)
    expect rests_offered(2, 13) == listing([(bo, 15, 26_603)])
  })
}
