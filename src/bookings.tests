import json
import keys
import tasks
import server/db { Schema }
import server/scenarios { TestClient }
import server/test_db
import ./database
import ./main
import ./fixtures { TestCrew, add_crew, add_dispatcher, add_firefighter, agency, ann, bo }
import ./fixtures { booking_body, crew_of, cy, day, day_at, duty_days, names, release, with_server }

with scenarios
with Keys, keys.KeyChecks = fixtures.test_keys()

// Each entry is a line such as "#1 Ann rest 9..14", where #1 is its booking.
fn TestCrew.log(self) -> List<Text> {
  page = json.parse(agency().get("/crews/{@id}/entries").body)
  var lines = List<Text>()
  for item in page.at("items").items() {
    booking = item.at("booking_id").opt_int().map(id => "#{id} ") else ""
    who = item.at("firefighter_id").opt_int().map(id => "{names[id - 1]} ") else ""
    (first, last) = (day_at(item.at("first_day")), day_at(item.at("last_day")))
    lines.push("{booking}{who}{item.at("activity").text()} {first}..{last}")
  }

  lines
}

fn conflict(reply: scenarios.Reply) -> Text {
  expect reply.status() == 409
  reply.text_at("code")
}

// Each is a line such as "Cy over on 9", "EMT 0 of 1 from 10" or "committed on 2".
fn warnings_on(id: Int) -> List<Text> {
  booking = json.parse(agency().get("/bookings/{id}").body)
  var lines = List<Text>()
  for item in booking.at("over_limit").items() {
    expect item.at("name").text() == names[item.at("firefighter_id").int() - 1]
    lines.push("{item.at("name").text()} over on {day_at(item.at("over_limit_on"))}")
  }

  for item in booking.at("shortages").items() {
    (what, from) = (item.at("qualification").opt_text() else "people", day_at(item.at("from")))
    lines.push("{what} {item.at("available").int()} of {item.at("needed").int()} from {from}")
  }

  if booking.at("committed_on").opt_text() is not none {
    lines.push("committed on {day_at(booking.at("committed_on"))}")
  }

  lines
}

fn listed(query: Str) -> List<Int> {
  reply = agency().get("/bookings?{query}")
  List.filled_by(reply.int_at("items.size"), at => reply.int_at("items.{at}.id"))
}

test "of eight dispatchers who book a crew at once, one gets it, and refusals record nothing" {
  with_server(() => {
    (crew, dee) = (crew_of(2), add_dispatcher())
    expect conflict(crew.book(dee, 2, 14)) == "incomplete"
    expect conflict(crew.book(dee, 0, 3)) == "too_late"
    expect crew.book(crew.leader, 2, 13).status() == 403
    expect crew.log().is_empty()

    replies = tasks.map_index(8, _ => crew.book(dee, 2, 13))
    [booked] = replies.filter(reply => reply.status() == 201) else panic("one gets it")
    expect replies.count(reply => reply.status() != 201 and conflict(reply) == "committed") == 7
    expect booked.text_at("leaves_on") == day(1) and booked.text_at("home_on") == day(14)

    id = booked.int_at("id")
    expect crew.log() == ["#{id} travel 1..1", "#{id} assignment 2..13", "#{id} travel 14..14"]
    expect agency().get("/crews/{crew.id}/entries").text_at("items.1.incident") == "Ridge Fire"
    expect duty_days(ann, day(14)) == 14
    expect conflict(crew.book(dee, 15, 16)) == "committed"
  })
}

test "the reply is the offer with an id, and travel of zero days has no entry" {
  with_server(() => {
    crew = crew_of(2)
    offer = fixtures.propose(2, 3).json_at("offered.0")
    expect crew.book(agency(), 2, 3).body == "\{\"id\":1,{offer[1..]}"
    expect agency().post("/bookings", booking_body(crew.id, day(5), day(6), 0, 2)).status() == 201
    expect agency().post("/bookings", booking_body(crew.id, day(12), day(12), 3, 0)).status() == 201
    expect crew.log()[3..]
      == ["#2 assignment 5..6", "#2 travel 7..8", "#3 travel 9..11", "#3 assignment 12..12"]
  })
}

test "a booking's fields are checked as a proposal's or an entry's are" {
  with_server(() => {
    crew = add_crew("alpine")
    expect conflict(crew.book(agency(), 2, 3)) == "limits_not_set"
    fixtures.set_limits(14, 2)
    _ = crew.join(add_firefighter("Ann"), day(-30))

    body = booking_body(crew.id, day(20), day(21), 1, 1)
    for bad in [
      booking_body(crew.id, day(3), day(2), 1, 1),
      booking_body(crew.id, day(2), day(367), 1, 1),
      booking_body(crew.id, day(20), day(21), 15, 1),
      booking_body(crew.id, day(20), day(21), 1, -1),
      booking_body(crew.id, "2100-01-01", "2100-01-01", 0, 0),
      body.replace("Ridge Fire", ""),
      body.replace("Ridge Fire", `\u0000`),
      body.replace(`"incident":"Ridge Fire",`, ""),
    ] {
      expect agency().post("/bookings", bad).status() == 400
    }

    expect agency().post("/bookings", booking_body(9, day(2), day(3), 1, 1)).status() == 404
    expect crew.log().is_empty()
  })
}

test "a booking's days are checked before its crew is looked for" {
  with_server(() => {
    fixtures.set_limits(14, 2)
    dee = add_dispatcher()
    for (first_day, last_day, code) in [
      (day(3), day(2), "days_out_of_order"),
      (day(2), day(367), "too_long"),
      ("2098-12-31", "2099-12-31", "too_long"),
      ("2099-12-31", "2099-12-31", "home_too_late"),
    ] {
      reply = dee.post("/bookings", booking_body(9, first_day, last_day, 1, 1))
      expect reply.status() == 400 and reply.text_at("code") == code
    }

    expect dee.post("/bookings", booking_body(9, day(2), day(3), 1, 1)).status() == 404
  })
}

test "a trip has to get home on a day that an entry may have" {
  with_server(() => {
    (crew, dee) = (crew_of(2), add_dispatcher())
    late = dee.post("/bookings", booking_body(crew.id, "2099-12-30", "2099-12-30", 1, 2))
    expect late.status() == 400 and late.text_at("code") == "home_too_late"
    expect dee.post("/bookings", booking_body(crew.id, "2099-12-30", "2099-12-30", 1, 1)).status()
      == 201
    expect crew.log().size == 3
  })
}

const trip: List<Text> = ["#1 travel 1..1", "#1 assignment 2..13", "#1 travel 14..14"]

test "whoever stays behind or comes home early rests for the remainder of the trip" {
  with_server(() => {
    (crew, dee) = (crew_of(3), add_dispatcher())
    _ = crew.record("assignment", day(-6), day(-1), ann)
    _ = crew.record("assignment", day(-13), day(-1), cy)

    booked = crew.book(dee, 2, 13)
    expect booked.int_at("replacements.size") == 2
    for at, (who, on) in [(cy, 1), (ann, 8)] {
      expect booked.int_at("replacements.{at}.firefighter_id") == who
      expect booked.text_at("replacements.{at}.needed_on") == day(on)
    }

    expect crew.log()[2..] == trip + ["#1 Ann rest 9..14", "#1 Cy rest 1..14"]
    expect duty_days(ann, day(8)) == 14 and duty_days(ann, day(14)) == 0
    expect duty_days(cy, day(1)) == 13
    expect warnings_on(1).is_empty()
  })
}

test "a booking records the rest that's needed before a later one" {
  with_server(() => {
    (crew, dee) = (crew_of(2), add_dispatcher())
    expect crew.book(dee, 18, 29).status() == 201 and crew.book(dee, 2, 13).status() == 201
    expect crew.log()[6..] == ["#2 Ann rest 15..16", "#2 Bo rest 15..16"]
    expect duty_days(ann, day(30)) == 14
    expect warnings_on(1).is_empty() and warnings_on(2).is_empty()
    expect listed("from={day(14)}") == [1, 2] and listed("from={day(15)}") == [1]
  })
}

test "rest days that overlap make one entry, and someone's own duty gets none" {
  with_server(() => {
    (crew, dee) = (crew_of(2), add_dispatcher())
    _ = crew.record("assignment", day(-10), day(-1), ann)
    _ = crew.record("assignment", day(8), day(9), ann)
    expect crew.book(dee, 2, 9).status() == 201
    expect crew.log()[5..] == ["#1 Ann rest 5..7", "#1 Ann rest 10..10"]
    expect duty_days(ann, day(10)) == 2
  })
}

// Ann could work on day 14, so the rest that she needs follows it. But she's come home by then.
test "rest days that touch make one entry, and someone who is resting already gets one too" {
  with_server(() => {
    (crew, dee) = (crew_of(3), add_dispatcher())
    _ = crew.record("travel", day(13), day(13), ann)
    _ = crew.record("assignment", day(20), day(24), ann)
    _ = crew.record("rest", day(1), day(2), bo)
    _ = add_crew("basin").kept_by(agency()).record("rest", day(3), day(4), bo)
    expect crew.book(dee, 2, 13).text_at("rests_needed.0.first_day") == day(15)
    expect crew.log()[6..] == ["#1 Ann rest 14..16", "#1 Bo rest 1..4"]
  })
}

test "a needed rest is recorded for someone who will have left the crew" {
  with_server(() => {
    (crew, dee) = (crew_of(2), add_dispatcher())
    _ = crew.end_membership(1, day(14))
    _ = crew.kept_by(agency()).record("assignment", day(17), day(20), ann)
    expect crew.book(dee, 2, 13).status() == 201
    expect crew.log()[1..] == trip + ["#1 Ann rest 15..16"]
    expect duty_days(ann, day(20)) == 4
  })
}

test "a booking's rest keeps a leader from deleting that person's membership" {
  with_server(() => {
    (crew, dee) = (crew_of(2), add_dispatcher())
    membership = crew.join_for(add_firefighter("Cy"), 5, 6)
    expect crew.book(dee, 2, 13).status() == 201
    expect crew.log() == trip + ["#1 Cy rest 5..6"]
    expect conflict(crew.remove_membership(membership)) == "has_entries"
    expect conflict(crew.end_entry(4, day(9))) == "part_of_booking"
  })
}

// Each trip is within her limit, but the two together aren't.
test "two crews that share someone can't both count on her, if they're booked at once" {
  with_server(() => {
    fixtures.set_limits(14, 2)
    both = [add_crew("alpine"), add_crew("basin")]
    _ = both[0].join_for(add_firefighter("Ann"), -30, 10)
    _ = both[1].join(ann, day(11))
    replies = tasks.map_index(2, i => both[i].book(agency(), 2 + 10 * i, 9 + 10 * i))
    expect replies.count(reply => reply.status() == 201) == 1
    expect replies.any(reply => reply.status() != 201 and conflict(reply) == "incomplete")
    expect duty_days(ann, day(20)) == 10
  })
}

test "nobody changes or removes a booking's entry, or adds one to it" {
  with_server(() => {
    (crew, dee) = (crew_of(2), add_dispatcher())
    expect crew.book(dee, 0, 3, travel: 0).status() == 201
    for keeper in [crew, crew.kept_by(agency())] {
      expect conflict(keeper.end_entry(1, day(2))) == "part_of_booking"
      expect conflict(keeper.remove_entry(1)) == "part_of_booking"
    }

    body = `{"activity":"rest","first_day":"2027-03-09","last_day":"2027-03-09","booking_id":1}`
    expect crew.leader.post("/crews/{crew.id}/entries", body).status() == 400
    expect crew.log() == ["#1 assignment 0..3"] and duty_days(ann, day(0)) == 1
  })
}

test "anyone who is signed in reads bookings, a page at a time or for one crew" {
  with_server(() => {
    expect listed("").is_empty() and agency().get("/bookings/1").status() == 404
    (crew, dee) = (crew_of(2), add_dispatcher())
    basin = add_crew("basin")
    _ = basin.join(add_firefighter("Cy"), day(0))
    _ = dee.post("/bookings", booking_body(crew.id, day(2), day(3), 1, 2))
    _ = basin.book(dee, 2, 3)
    _ = crew.book(dee, 9, 9)

    shown = `{"id":1,"crew_id":1,"incident":"Ridge Fire","first_day":"2027-03-03",`
      + `"last_day":"2027-03-04","travel":{"days_out":1,"days_home":2},"leaves_on":"2027-03-02",`
      + `"home_on":"2027-03-06","over_limit":[],"shortages":[],"committed_on":null}`
    expect basin.leader.get("/bookings/1").body == shown
    expect basin.leader.get("/bookings").json_at("items.0") == shown
    expect scenarios.anonymous().get("/bookings").status() == 401

    next = agency().get("/bookings?limit=2").text_at("next")
    expect listed("limit=2") == [1, 2] and listed("after={next}") == [3]
    expect listed("crew_id={crew.id}") == [1, 3] and listed("crew_id=1&from={day(6)}") == [3]
    expect agency().get("/bookings?crew_id=9").status() == 404
  })
}

// Ann and Bo's crew needs an EMT, and only she is one.
fn crew_that_needs_ann() -> TestCrew {
  crew = crew_of(2)
  _ = agency().put("/crew-types/1", fixtures.crew_type_body("alpine", 1, `{"EMT":1}`))
  _ = agency().put("/firefighters/{ann}", `{"name":"Ann","qualifications":[{"code":"EMT"}]}`)
  crew
}

test "a booking's warnings follow the records" {
  with_server(() => {
    crew = crew_that_needs_ann()
    expect crew.book(add_dispatcher(), 2, 13).status() == 201

    _ = crew.join(add_firefighter("Cy"), day(0))
    _ = crew.kept_by(agency()).record("assignment", day(-6), day(-1), cy)
    expect warnings_on(1) == ["Cy over on 9"]
    _ = crew.record("rest", day(9), day(14), cy)
    expect warnings_on(1).is_empty()
    _ = crew.end_membership(1, day(10))
    expect warnings_on(1) == ["EMT 0 of 1 from 10"]
  })
}

test "warnings go by the present limits and needs, and people past the limit still count" {
  with_server(() => {
    (crew, dee) = (crew_of(2), add_dispatcher())
    _ = crew.record("travel", day(-1), day(-1), bo)
    _ = crew.book(dee, 2, 9)
    fixtures.set_limits(5, 2)
    expect warnings_on(1) == ["Bo over on 5", "Ann over on 6"]

    // A day of his own isn't one with the crew, and he needs a day to leave and one to come back.
    _ = crew.record("travel", day(5), day(5), bo)
    _ = agency().put("/crew-types/1", fixtures.crew_type_body("alpine", 2, `{}`))
    expect warnings_on(1) == ["Ann over on 6", "Bo over on 6", "people 1 of 2 from 4"]

    // Days that have passed aren't warned of, but he's still on his way back on day 6.
    scenarios.wait(24h * 6)
    expect warnings_on(1) == ["Ann over on 6", "Bo over on 6", "people 1 of 2 from 6"]
    scenarios.wait(24h * 4)
    expect warnings_on(1) == ["Ann over on 10", "Bo over on 10"]
    scenarios.wait(24h)
    expect warnings_on(1).is_empty()
  })
}

test "a booking doesn't warn of duty after its trip, even once its rest is too short for that" {
  with_server(() => {
    (crew, dee) = (crew_of(2), add_dispatcher())
    _ = crew.record("assignment", day(17), day(20), ann)
    _ = crew.book(dee, 2, 13)
    expect crew.log()[4..] == ["#1 Ann rest 15..16"] and duty_days(ann, day(20)) == 4

    fixtures.set_limits(14, 3)
    expect crew.log()[4..] == ["#1 Ann rest 15..16"] and duty_days(ann, day(20)) == 18
    expect warnings_on(1).is_empty()
  })
}

test "cancelling removes a booking's entries, even a rest that a later booking relied on" {
  with_server(() => {
    (crew, dee) = (crew_of(2), add_dispatcher())
    _ = crew.record("assignment", day(-13), day(-1), ann)
    _ = crew.book(dee, 2, 4)
    _ = crew.book(dee, 11, 14)
    second: List<Text> = ["#2 travel 10..10", "#2 assignment 11..14", "#2 travel 15..15"]
    expect crew.log()[4] == "#1 Ann rest 1..5" and crew.log()[5..] == second

    expect dee.delete("/bookings/1").status() == 204
    expect dee.get("/bookings/1").status() == 404 and dee.delete("/bookings/1").status() == 404
    expect crew.log()[0] == "Ann assignment -13..-1" and crew.log()[1..] == second
    expect warnings_on(2) == ["Ann over on 11"]
    expect fixtures.propose(2, 4).int_at("offered.size") == 1
  })
}

test "only the agency cancels a booking that has left" {
  with_server(() => {
    (crew, dee) = (crew_of(2), add_dispatcher())
    _ = crew.book(dee, 0, 3, travel: 0)
    expect crew.leader.delete("/bookings/1").status() == 403
    expect conflict(dee.delete("/bookings/1")) == "already_worked"
    expect crew.log() == ["#1 assignment 0..3"]
    expect agency().delete("/bookings/1").status() == 204
    expect crew.log().is_empty() and duty_days(ann, day(0)) == 0

    // It's the day of leaving that matters, and not the first at the incident.
    _ = crew.book(dee, 2, 3)
    scenarios.wait(24h)
    expect conflict(dee.delete("/bookings/2")) == "already_worked"
  })
}

test "a booking is cancelled once, and a retry of its POST doesn't pretend that it stands" {
  with_server(() => {
    (crew, dee) = (crew_of(2), add_dispatcher())
    retrying = dee.with_header("idempotency-key", "k")
    _ = crew.book(retrying, 2, 3)
    statuses = tasks.map_index(3, _ => dee.delete("/bookings/1").status())
    expect statuses.sorted() == [204, 404, 404]
    expect crew.book(retrying, 2, 3).status() == 409 and crew.log().is_empty()
  })
}

// This runs many times, and something different goes wrong inside `simulate` each time.
test "whatever fails, a booking's entries are all in the log or none is, and a retry books once" {
  with_server(() => {
    (crew, dee) = (crew_of(2), add_dispatcher())
    retrying = dee.with_header("idempotency-key", "k")
    _ = crew.record("assignment", day(-6), day(-1), ann)
    _ = simulate(() => crew.book(retrying, 2, 13))
    expect crew.log().size == 1 + 4 * test_db.rows("select id from booking").size
    expect crew.book(retrying, 2, 13).status() == 201
    expect crew.log().size == 5
  })
}

test "whatever fails, a cancelled booking's entries are all in the log or none is" {
  with_server(() => {
    (crew, dee) = (crew_of(2), add_dispatcher())
    _ = crew.record("assignment", day(-6), day(-1), ann)
    _ = crew.book(dee, 2, 13)
    _ = simulate(() => dee.delete("/bookings/1"))
    expect crew.log().size == 1 + 4 * listed("").size
  })
}

test "records from before there were bookings still count, and can still be changed" {
  inserts: [Sql] = [
    """
      insert into duty_limits (max_duty_days, rest_days) values (14, 2);
      insert into crew_type (name, min_size, required) values ('any', 1, '\{}');
      insert into crew (name, crew_type_id, leader_id) values ('alpine', 1, 1);
      insert into firefighter (name, qualifications) values ('Ann', '[]');
      insert into membership (crew_id, firefighter_id, first_day) values (1, 1, '2027-02-01');
      insert into entry (crew_id, activity, first_day, last_day)
        values (1, 'travel', '2027-03-03', '2027-03-03')
      """,
  ]

  test_db.run(main.main, database.Migrations.steps[..8], inserts: inserts, () => {
    crew = TestCrew { id: 1, leader: agency() }
    expect crew.log() == ["travel 2..2"] and conflict(crew.book(agency(), 2, 13)) == "committed"
    expect crew.remove_entry(1).status() == 204 and crew.book(agency(), 2, 13).status() == 201
  })
}

// ## Releasing

// Booking #1's entries, once it has been released on `last` from a trip that left on day 1.
fn trip_until(last: Int) -> List<Text> {
  ["#1 travel 1..1", "#1 assignment 2..{last}", "#1 travel {last + 1}..{last + 1}"]
}

test "a release ends the trip early, and frees its other days" {
  with_server(() => {
    (crew, dee) = (crew_of(2), add_dispatcher())
    _ = crew.book(dee, 2, 13)
    released = release(dee, 1, 5)
    expect released.status() == 200 and released.body == dee.get("/bookings/1").body
    expect released.int_at("id") == 1 and released.text_at("leaves_on") == day(1)
    expect released.text_at("last_day") == day(5) and released.text_at("home_on") == day(6)
    expect crew.log() == trip_until(5) and duty_days(ann, day(14)) == 6
    expect agency().get("/crews/{crew.id}/entries").text_at("items.1.incident") == "Ridge Fire"
    expect listed("from={day(6)}") == [1] and listed("from={day(7)}").is_empty()
    expect conflict(crew.book(dee, 8, 14)) == "incomplete" and crew.book(dee, 8, 13).status() == 201
  })
}

test "a crew that's out is released today, and keeps its days to get home" {
  days_home = each(2, 0)
  with_server(() => {
    (crew, dee) = (crew_of(2), add_dispatcher())
    _ = dee.post("/bookings", booking_body(crew.id, day(0), day(9), 0, days_home))
    expect release(dee, 1, 0).status() == 200
    way_home: List<Text> = if days_home == 0 { [] } else { ["#1 travel 1..2"] }
    expect crew.log()[0] == "#1 assignment 0..0" and crew.log()[1..] == way_home
    expect duty_days(ann, day(11)) == 1 + days_home
  })
}

test "whoever stayed behind is free along with the crew, each time that it's released" {
  with_server(() => {
    (crew, dee) = (crew_of(3), add_dispatcher())
    _ = crew.record("assignment", day(-6), day(-1), ann)
    _ = crew.record("assignment", day(-13), day(-1), cy)
    _ = crew.book(dee, 2, 13)
    _ = release(dee, 1, 10)
    expect crew.log()[2..] == trip_until(10) + ["#1 Ann rest 9..11", "#1 Cy rest 1..11"]
    _ = release(dee, 1, 4)
    expect crew.log()[2..] == trip_until(4) + ["#1 Cy rest 1..5"]
    expect duty_days(ann, day(14)) == 11 and duty_days(cy, day(14)) == 0
    expect warnings_on(1).is_empty()
  })
}

test "a rest that only the longer trip needed goes, even for someone who will have left" {
  with_server(() => {
    (crew, dee) = (crew_of(2), add_dispatcher())
    _ = crew.end_membership(1, day(14))
    _ = crew.kept_by(agency()).record("assignment", day(17), day(20), ann)
    _ = crew.book(dee, 2, 13)
    _ = release(dee, 1, 5)
    expect crew.log()[1..] == trip_until(5) and duty_days(ann, day(20)) == 10
  })
}

test "a crew that's short may be released, and its warnings follow the new dates" {
  with_server(() => {
    (crew, dee) = (crew_that_needs_ann(), add_dispatcher())
    _ = crew.book(dee, 2, 13)
    _ = crew.end_membership(1, day(10))
    expect release(dee, 1, 11).body == dee.get("/bookings/1").body
    expect warnings_on(1) == ["EMT 0 of 1 from 10"]
    expect release(dee, 1, 9).json_at("shortages") == "[]"
  })
}

test "a release that's refused, or that gives the present last day, changes nothing" {
  with_server(() => {
    (crew, dee) = (crew_of(2), add_dispatcher())
    _ = crew.book(dee, 2, 13)
    shown = dee.get("/bookings/1").body
    expect release(crew.leader, 1, 5).status() == 403 and release(dee, 2, 5).status() == 404
    expect conflict(release(dee, 1, 14)) == "not_earlier"
    early = release(dee, 1, 1)
    expect early.status() == 400 and early.text_at("code") == "days_out_of_order"
    for bad in [`{"first_day":"2027-03-03","last_day":"2027-03-06"}`, `{"last_day":null}`, `{}`] {
      expect dee.patch("/bookings/1", bad).status() == 400
    }

    same = release(dee, 1, 13)
    expect same.status() == 200 and same.body == shown and crew.log() == trip
  })
}

test "of eight releases at once the earliest stands, and the leader's entries are left alone" {
  with_server(() => {
    (crew, dee) = (crew_of(2), add_dispatcher())
    _ = crew.book(dee, 2, 13)
    _ = crew.record("assignment", day(12), day(12), bo)
    _ = crew.record("rest", day(15), day(16))
    leaders: List<Text> = ["Bo assignment 12..12", "rest 15..16"]

    for reply in tasks.map_index(8, i => release(dee, 1, 10 - i)) {
      expect reply.status() == 200 or conflict(reply) == "not_earlier"
    }

    expect dee.get("/bookings/1").text_at("last_day") == day(3)
    expect crew.log() == trip_until(3) + leaders
    expect conflict(crew.remove_entry(3)) == "part_of_booking"
    expect dee.delete("/bookings/1").status() == 204 and crew.log() == leaders
  })
}

test "a dispatcher's release takes away no day that's been worked, but the agency's may" {
  with_server(() => {
    (crew, dee) = (crew_of(2), add_dispatcher())
    _ = crew.book(dee, 2, 13)
    scenarios.wait(24h * 7)
    expect conflict(release(dee, 1, 5)) == "already_worked"
    expect crew.log() == trip and dee.get("/bookings/1").text_at("last_day") == day(13)

    // Today is still duty, as the day of travel home.
    expect release(dee, 1, 6).status() == 200 and duty_days(ann, day(7)) == 7

    scenarios.wait(24h * 7)
    expect release(dee, 1, 6).status() == 200 and conflict(release(dee, 1, 5)) == "already_worked"
    expect release(agency(), 1, 3).status() == 200
    expect crew.log() == trip_until(3) and duty_days(ann, day(14)) == 4
  })
}

test "a late release is judged by the days that it takes away, also from someone who has left" {
  with_server(() => {
    (crew, dee) = (crew_of(2), add_dispatcher())
    _ = crew.book(dee, 2, 13)
    _ = crew.end_membership(1, day(5))
    _ = crew.record("rest", day(4), day(14), bo)
    scenarios.wait(24h * 9)
    expect conflict(release(dee, 1, 3)) == "already_worked"
    expect release(dee, 1, 4).status() == 200 and duty_days(ann, day(9)) == 5
  })
}

test "a rest that the shorter trip still needs stays, until it's short enough to do without" {
  with_server(() => {
    (crew, dee) = (crew_of(2), add_dispatcher())
    _ = crew.end_membership(1, day(14))
    _ = crew.kept_by(agency()).record("assignment", day(17), day(20), ann)
    _ = crew.book(dee, 2, 13)
    entry = agency().get("/crews/{crew.id}/entries").json_at("items.4")
    _ = release(dee, 1, 10)
    expect crew.log()[1..] == trip_until(10) + ["#1 Ann rest 15..16"]
    expect agency().get("/crews/{crew.id}/entries").json_at("items.4") == entry
    expect duty_days(ann, day(20)) == 4
    _ = release(dee, 1, 9)
    expect crew.log()[1..] == trip_until(9) and duty_days(ann, day(20)) == 14
  })
}

test "a release keeps a later booking within the limit, and its freed days can be booked" {
  with_server(() => {
    (crew, dee) = (crew_of(2), add_dispatcher())
    _ = crew.book(dee, 18, 29)
    _ = crew.book(dee, 2, 13)
    _ = release(dee, 2, 5)
    expect crew.log()[6..] == ["#2 Ann rest 15..16", "#2 Bo rest 15..16"]
    expect crew.book(dee, 8, 13).status() == 201
    expect warnings_on(1).is_empty() and duty_days(ann, day(30)) == 14
  })
}

test "of a long rest, just the earliest days that later duty needs stay" {
  (last, left) = each((11, "9..12"), (8, "9..10"), (5, "9..10"))
  with_server(() => {
    (crew, dee) = (crew_of(2), add_dispatcher())
    _ = crew.record("assignment", day(-6), day(-1), ann)
    _ = crew.record("assignment", day(17), day(20), ann)
    _ = crew.book(dee, 2, 13)
    expect crew.log()[5..] == ["#1 Ann rest 9..14"]
    _ = release(dee, 1, last)
    expect crew.log()[5..] == ["#1 Ann rest {left}"] and duty_days(ann, day(20)) == 4
  })
}

test "a rest that duty has since come to rely on stays, in two parts if that's broken" {
  with_server(() => {
    (crew, dee) = (crew_of(2), add_dispatcher())
    _ = crew.record("assignment", day(-13), day(-1), ann)
    _ = crew.book(dee, 1, 13, travel: 0)
    _ = crew.record("travel", day(3), day(3), ann)
    _ = crew.record("assignment", day(17), day(20), ann)
    expect crew.log()[2] == "#1 Ann rest 2..13"
    expect duty_days(ann, day(3)) == 15
    path = "/crews/{crew.id}/entries"
    expect agency().get(path).int_at("items.2.id") == 3

    _ = release(dee, 1, 2)
    expect crew.log().filter(line => line.starts_with("#"))
      == ["#1 assignment 1..2", "#1 Ann rest 2..2", "#1 Ann rest 4..5"]
    expect duty_days(ann, day(20)) == 4

    // The first part keeps its entry. The second has a new one, which is the booking's too.
    expect agency().get(path).json_at("items.2")
      == `{"id":3,"activity":"rest","first_day":"2027-03-03","last_day":"2027-03-03",`
        + `"firefighter_id":1,"booking_id":1}`
    expect agency().get(path).json_at("items.5")
      == `{"id":6,"activity":"rest","first_day":"2027-03-05","last_day":"2027-03-06",`
        + `"firefighter_id":1,"booking_id":1}`
    expect conflict(crew.kept_by(agency()).remove_entry(6)) == "part_of_booking"
    expect dee.delete("/bookings/1").status() == 204
    expect crew.log() == ["Ann assignment -13..-1", "Ann travel 3..3", "Ann assignment 17..20"]
  })
}

test "a rest goes if the crew's duty was recorded by hand on its days, since it excuses nobody" {
  with_server(() => {
    (crew, dee) = (crew_of(2), add_dispatcher())
    _ = crew.record("assignment", day(-6), day(-1), ann)
    _ = crew.book(dee, 2, 13)
    _ = crew.record("assignment", day(9), day(11))
    _ = release(dee, 1, 6)
    expect crew.log()[1..] == trip_until(6) + ["assignment 9..11"]
    expect duty_days(ann, day(11)) == 16
  })
}

// Booking #1 is home on day 11, and rests Ann on days 15 and 16 for her assignment on days 17
// to 20. Only that excuses her from booking #2, which is made for `first` to 16 while she's due to
// leave.
fn excuse_ann_from_second_booking(crew: TestCrew, dee: TestClient, first: Int) {
  _ = crew.end_membership(1, day(14))
  _ = crew.kept_by(agency()).record("assignment", day(17), day(20), ann)
  _ = crew.book(dee, 2, 13)
  _ = release(dee, 1, 10)
  expect crew.book(dee, first, 16, travel: 0).status() == 201
  expect crew.end_membership(1, day(99)).status() == 204
  expect crew.log()[4..] == ["#1 Ann rest 15..16", "#2 assignment {first}..16"]
}

test "a rest stays if it excuses someone from a booking that would take them past the limit" {
  with_server(() => {
    (crew, dee) = (crew_of(2), add_dispatcher())
    excuse_ann_from_second_booking(crew, dee, 15)
    _ = release(dee, 1, 9)
    expect crew.log()[4] == "#1 Ann rest 15..16" and duty_days(ann, day(20)) == 4
  })
}

test "the present last day leaves even a rest that's no longer needed" {
  with_server(() => {
    (crew, dee) = (crew_of(2), add_dispatcher())
    _ = crew.record("assignment", day(17), day(20), ann)
    _ = crew.book(dee, 2, 13)
    _ = crew.remove_entry(1)
    expect release(dee, 1, 13).status() == 200 and crew.log() == trip + ["#1 Ann rest 15..16"]
  })
}

test "a booking's dates and entries agree while dispatchers release, cancel and book at once" {
  is_cancelled = each(false, true)
  with_server(() => {
    (crew, dee) = (crew_of(2), add_dispatcher())
    _ = crew.book(dee, 2, 13)
    replies = simulate(only: [], () => tasks.map_index(4, i => match i {
      0 => release(dee, 1, 5)
      1 => release(dee, 1, 9)
      2 => crew.book(dee, 8, 13)
      else => if is_cancelled { dee.delete("/bookings/1") } else { release(dee, 1, 4) }
    }))

    var expected = List<Text>()
    if is_cancelled { expect replies[3].status() == 204 } else { expected = trip_until(4) }
    if replies[2].status() == 201 {
      id = replies[2].int_at("id")
      expected.extend(["#{id} travel 7..7", "#{id} assignment 8..13", "#{id} travel 14..14"])
    } else {
      expect conflict(replies[2]) == "committed"
    }

    expect crew.log() == expected and listed("").size * 3 == expected.size
    if not is_cancelled { expect dee.get("/bookings/1").text_at("last_day") == day(4) }
  })
}

test "whatever fails, a release changes a booking's dates and all of its entries, or nothing" {
  with_server(() => {
    (crew, dee) = (crew_of(2), add_dispatcher())
    _ = crew.record("assignment", day(-6), day(-1), ann)
    _ = crew.book(dee, 2, 13)
    _ = simulate(() => release(dee, 1, 10))
    last = day_at(json.parse(dee.get("/bookings/1").body).at("last_day"))
    expect last is 10 | 13 and crew.log()[1..] == trip_until(last) + ["#1 Ann rest 9..{last + 1}"]
  })
}

test "a retry of a release gets its first reply, until the booking is cancelled" {
  with_server(() => {
    (crew, dee) = (crew_of(2), add_dispatcher())
    retrying = dee.with_header("idempotency-key", "k")
    _ = crew.book(dee, 2, 13)
    first = release(retrying, 1, 9).body
    _ = release(dee, 1, 5)
    expect release(retrying, 1, 9).body == first and crew.log() == trip_until(5)
    _ = dee.delete("/bookings/1")
    expect release(retrying, 1, 9).status() == 409
  })
}

test "a rest stays if it excuses someone who is fully rested, but has later duty up to the limit" {
  with_server(() => {
    (crew, dee) = (crew_of(2), add_dispatcher())
    excuse_ann_from_second_booking(crew, dee, 16)
    _ = crew.record("rest", day(12), day(13), ann)
    _ = crew.record("assignment", day(21), day(30), ann)
    _ = release(dee, 1, 5)
    expect crew.log().filter(line => line.starts_with("#1 Ann")) == ["#1 Ann rest 16..16"]
    expect duty_days(ann, day(30)) == 14
  })
}

// ## A crew that's kept at a fire

test "a crew that works through a booking's rest is on duty, apart from whoever its leader rests" {
  with_server(() => {
    (crew, dee) = (crew_of(2), add_dispatcher())
    _ = (crew.book(dee, 18, 29), crew.book(dee, 2, 13))
    kept = crew.record("assignment", day(15), day(16)).int_at("id")
    for who in [ann, bo] {
      expect duty_days(who, day(16)) == 16 and duty_days(who, day(30)) == 30
    }

    expect warnings_on(1) == ["Ann over on 17", "Bo over on 17"]

    expect crew.record("rest", day(15), day(16), ann).status() == 201
    expect duty_days(ann, day(16)) == 0 and duty_days(bo, day(16)) == 16
    expect warnings_on(1) == ["Bo over on 17"]

    expect crew.remove_entry(kept).status() == 204 and duty_days(bo, day(16)) == 0
    expect warnings_on(1).is_empty() and warnings_on(2).is_empty()
  })
}

test "whoever a booking leaves behind is on the duty that's recorded by hand for the whole crew" {
  with_server(() => {
    (crew, dee) = (crew_of(3), add_dispatcher())
    _ = crew.record("assignment", day(-14), day(-1), cy)
    _ = crew.book(dee, 2, 13)
    expect crew.log()[4] == "#1 Cy rest 1..14" and duty_days(cy, day(14)) == 0

    _ = crew.record("assignment", day(0), day(6))
    expect duty_days(cy, day(6)) == 21 and duty_days(cy, day(8)) == 0
    expect warnings_on(1) == ["Cy over on 1", "Ann over on 14", "Bo over on 14", "committed on 1"]
  })
}

test "a booking's rest holds someone who has moved to another crew, until that crew's duty wins" {
  with_server(() => {
    (crew, dee) = (crew_of(3), add_dispatcher())
    _ = crew.record("assignment", day(-14), day(-1), cy)
    _ = crew.book(dee, 2, 13)
    expect crew.log()[4] == "#1 Cy rest 1..14" and crew.end_membership(cy, day(4)).status() == 204

    basin = add_crew("basin")
    _ = basin.join(cy, day(5))
    expect conflict(basin.book(dee, 6, 9)) == "incomplete"
    forecast = dee.get("/crews/{basin.id}/forecast?from={day(5)}")
    expect forecast.int_at("complete_days") == 0
    expect forecast.text_at("replacements.0.reason") == "resting"

    expect basin.record("assignment", day(6), day(9)).status() == 201
    expect duty_days(cy, day(9)) == 4 and duty_days(cy, day(11)) == 0
  })
}

test "a day that was worked through a booking's rest is one that only the agency can take away" {
  with_server(() => {
    (crew, dee) = (crew_of(2), add_dispatcher())
    _ = (crew.book(dee, 18, 29), crew.book(dee, 2, 13))
    kept = crew.record("travel", day(15), day(15)).int_at("id")
    scenarios.wait(24h * 15)
    expect conflict(crew.remove_entry(kept)) == "already_worked"
    expect conflict(crew.record("rest", day(15), day(15), ann)) == "already_worked"
    expect crew.kept_by(agency()).record("rest", day(15), day(15), ann).status() == 201
    expect duty_days(ann, day(16)) == 0 and duty_days(bo, day(16)) == 15
  })
}

test "a booking warns of the first trip day, from today on, when its crew is still at another fire" {
  with_server(() => {
    (crew, dee) = (crew_of(2), add_dispatcher())
    fire = crew.record("assignment", day(-2), day(0)).int_at("id")
    _ = crew.book(dee, 3, 8)
    expect warnings_on(1).is_empty()
    expect crew.end_entry(fire, day(1)).status() == 204 and warnings_on(1).is_empty()

    expect crew.end_entry(fire, day(6)).status() == 204 and warnings_on(1) == ["committed on 2"]
    expect dee.get("/bookings").text_at("items.0.committed_on") == day(2)
    scenarios.wait(24h * 4)
    expect warnings_on(1) == ["committed on 4"]
    for _ in 0..2 {
      scenarios.wait(24h * 3)
      expect dee.get("/bookings/1").json_at("committed_on") == "null"
    }
  })
}

test "only the whole crew's duty on a trip day commits it, and a release's reply says so too" {
  with_server(() => {
    (crew, dee) = (crew_of(2), add_dispatcher())
    _ = crew.book(dee, 2, 13)
    _ = crew.record("assignment", day(5), day(5), bo)
    _ = crew.record("rest", day(6), day(6))
    _ = crew.record("travel", day(15), day(15))
    expect warnings_on(1).is_empty()

    _ = crew.record("travel", day(14), day(14))
    expect warnings_on(1) == ["committed on 14"]
    expect release(dee, 1, 13).text_at("committed_on") == day(14)
    released = release(dee, 1, 12)
    expect released.status() == 200 and released.json_at("committed_on") == "null"
  })
}

test "a crew is committed even on a day when it has no members" {
  with_server(() => {
    (crew, dee) = (crew_of(2), add_dispatcher())
    _ = crew.book(dee, 2, 13)
    for membership in [1, 2] { _ = crew.end_membership(membership, day(0)) }
    _ = crew.record("travel", day(5), day(5))
    expect warnings_on(1) == ["people 0 of 1 from 1", "committed on 5"]
  })
}
