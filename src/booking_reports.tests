import keys
import server/scenarios
import ./fixtures { TestCrew, add_crew, add_dispatcher, add_firefighter, agency, ann, bo }
import ./fixtures { booking_body, crew_of, cy, day, duty_days, listed_bookings, release }
import ./fixtures { warnings_on, with_server }

with scenarios
with Keys, keys.KeyChecks = fixtures.test_keys()

test "anyone who is signed in reads bookings, a page at a time or for one crew" {
  with_server(() => {
    expect listed_bookings("").is_empty() and agency().get("/bookings/1").status() == 404
    (crew, dee) = (crew_of(2), add_dispatcher())
    basin = add_crew("basin")
    _ = basin.join(add_firefighter("Cy"), day(0))
    _ = dee.post("/bookings", booking_body(crew.id, day(2), day(3), 1, 2))
    _ = basin.book(dee, 2, 3)
    _ = crew.book(dee, 9, 9)

    shown = `{"id":1,"crew_id":1,"incident":"Ridge Fire","first_day":"2027-03-03",`
      + `"last_day":"2027-03-04","travel":{"days_out":1,"days_home":2},"leaves_on":"2027-03-02",`
      + `"home_on":"2027-03-06","over_limit":[],"shortages":[],"committed_on":null}`
    expect basin.leader.get("/bookings/1").body == shown
    expect basin.leader.get("/bookings").json_at("items.0") == shown
    expect scenarios.anonymous().get("/bookings").status() == 401

    next = agency().get("/bookings?limit=2").text_at("next")
    expect listed_bookings("limit=2") == [1, 2] and listed_bookings("after={next}") == [3]
    expect listed_bookings("crew_id={crew.id}") == [1, 3]
      and listed_bookings("crew_id=1&from={day(6)}") == [3]
    expect agency().get("/bookings?crew_id=9").status() == 404
  })
}

// ## Warnings of the limit, and of shortages

// Ann and Bo's crew needs an EMT, and only she is one.
fn crew_that_needs_ann() -> TestCrew {
  crew = crew_of(2)
  _ = agency().put("/crew-types/1", fixtures.crew_type_body("alpine", 1, `{"EMT":1}`))
  _ = agency().put("/firefighters/{ann}", `{"name":"Ann","qualifications":[{"code":"EMT"}]}`)
  crew
}

test "a booking's warnings follow the records" {
  with_server(() => {
    crew = crew_that_needs_ann()
    expect crew.book(add_dispatcher(), 2, 13).status() == 201

    _ = crew.join(add_firefighter("Cy"), day(0))
    _ = crew.kept_by(agency()).record("assignment", day(-6), day(-1), cy)
    expect warnings_on(1) == ["Cy over on 9"]
    _ = crew.record("rest", day(9), day(14), cy)
    expect warnings_on(1).is_empty()
    _ = crew.end_membership(1, day(10))
    expect warnings_on(1) == ["EMT 0 of 1 from 10"]
  })
}

test "a crew that's short may be released, and its warnings follow the new dates" {
  with_server(() => {
    (crew, dee) = (crew_that_needs_ann(), add_dispatcher())
    _ = crew.book(dee, 2, 13)
    _ = crew.end_membership(1, day(10))
    expect release(dee, 1, 11).body == dee.get("/bookings/1").body
    expect warnings_on(1) == ["EMT 0 of 1 from 10"]
    expect release(dee, 1, 9).json_at("shortages") == "[]"
  })
}

test "warnings go by the present limits and needs, and people past the limit still count" {
  with_server(() => {
    (crew, dee) = (crew_of(2), add_dispatcher())
    _ = crew.record("travel", day(-1), day(-1), bo)
    _ = crew.book(dee, 2, 9)
    fixtures.set_limits(5, 2)
    expect warnings_on(1) == ["Bo over on 5", "Ann over on 6"]

    // A day of his own isn't one with the crew, and he needs a day to leave and one to come back.
    _ = crew.record("travel", day(5), day(5), bo)
    _ = agency().put("/crew-types/1", fixtures.crew_type_body("alpine", 2, `{}`))
    expect warnings_on(1) == ["Ann over on 6", "Bo over on 6", "people 1 of 2 from 4"]

    // Days that have passed aren't warned of, but he's still on his way back on day 6.
    scenarios.wait(24h * 6)
    expect warnings_on(1) == ["Ann over on 6", "Bo over on 6", "people 1 of 2 from 6"]
    scenarios.wait(24h * 4)
    expect warnings_on(1) == ["Ann over on 10", "Bo over on 10"]
    scenarios.wait(24h)
    expect warnings_on(1).is_empty()
  })
}

test "a booking doesn't warn of duty after its trip, even once its rest is too short for that" {
  with_server(() => {
    (crew, dee) = (crew_of(2), add_dispatcher())
    _ = crew.record("assignment", day(17), day(20), ann)
    _ = crew.book(dee, 2, 13)
    expect crew.log()[4..] == ["#1 Ann rest 15..16"] and duty_days(ann, day(20)) == 4

    fixtures.set_limits(14, 3)
    expect crew.log()[4..] == ["#1 Ann rest 15..16"] and duty_days(ann, day(20)) == 18
    expect warnings_on(1).is_empty()
  })
}

// ## Warnings of the crew's other duty

test "a booking warns of the first trip day, from today on, when its crew is still at another fire" {
  with_server(() => {
    (crew, dee) = (crew_of(2), add_dispatcher())
    fire = crew.record("assignment", day(-2), day(0)).int_at("id")
    _ = crew.book(dee, 3, 8)
    expect warnings_on(1).is_empty()
    expect crew.end_entry(fire, day(1)).status() == 204 and warnings_on(1).is_empty()

    expect crew.end_entry(fire, day(6)).status() == 204 and warnings_on(1) == ["committed on 2"]
    expect dee.get("/bookings").text_at("items.0.committed_on") == day(2)
    scenarios.wait(24h * 4)
    expect warnings_on(1) == ["committed on 4"]
    for _ in 0..2 {
      scenarios.wait(24h * 3)
      expect dee.get("/bookings/1").json_at("committed_on") == "null"
    }
  })
}

test "only the whole crew's duty on a trip day commits it, and a release's reply says so too" {
  with_server(() => {
    (crew, dee) = (crew_of(2), add_dispatcher())
    _ = crew.book(dee, 2, 13)
    _ = crew.record("assignment", day(5), day(5), bo)
    _ = crew.record("rest", day(6), day(6))
    _ = crew.record("travel", day(15), day(15))
    expect warnings_on(1).is_empty()

    _ = crew.record("travel", day(14), day(14))
    expect warnings_on(1) == ["committed on 14"]
    expect release(dee, 1, 13).text_at("committed_on") == day(14)
    released = release(dee, 1, 12)
    expect released.status() == 200 and released.json_at("committed_on") == "null"
  })
}

test "a crew is committed even on a day when it has no members" {
  with_server(() => {
    (crew, dee) = (crew_of(2), add_dispatcher())
    _ = crew.book(dee, 2, 13)
    for membership in [1, 2] { _ = crew.end_membership(membership, day(0)) }
    _ = crew.record("travel", day(5), day(5))
    expect warnings_on(1) == ["people 0 of 1 from 1", "committed on 5"]
  })
}
