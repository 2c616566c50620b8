// booking_reports.tests has the warnings in a release's reply.
import json
import keys
import tasks
import server/scenarios { TestClient }
import ./fixtures { TestCrew, add_dispatcher, agency, ann, bo, booking_body, conflict, crew_of, cy }
import ./fixtures { day, day_at, duty_days, listed_bookings, release, trip_until, warnings_on }
import ./fixtures { with_server }

with scenarios
with Keys, keys.KeyChecks = fixtures.test_keys()

// ## The trip

test "a release ends the trip early, and frees its other days" {
  with_server(() => {
    (crew, dee) = (crew_of(2), add_dispatcher())
    _ = crew.book(dee, 2, 13)
    released = release(dee, 1, 5)
    expect released.status() == 200 and released.body == dee.get("/bookings/1").body
    expect released.int_at("id") == 1 and released.text_at("leaves_on") == day(1)
    expect released.text_at("last_day") == day(5) and released.text_at("home_on") == day(6)
    expect crew.log() == trip_until(5) and duty_days(ann, day(14)) == 6
    expect agency().get("/crews/{crew.id}/entries").text_at("items.1.incident") == "Ridge Fire"
    expect listed_bookings("from={day(6)}") == [1] and listed_bookings("from={day(7)}").is_empty()
    expect conflict(crew.book(dee, 8, 14)) == "incomplete" and crew.book(dee, 8, 13).status() == 201
  })
}

test "a crew that's out is released today, and keeps its days to get home" {
  days_home = each(2, 0)
  with_server(() => {
    (crew, dee) = (crew_of(2), add_dispatcher())
    _ = dee.post("/bookings", booking_body(crew.id, day(0), day(9), 0, days_home))
    expect release(dee, 1, 0).status() == 200
    way_home: List<Text> = if days_home == 0 { [] } else { ["#1 travel 1..2"] }
    expect crew.log()[0] == "#1 assignment 0..0" and crew.log()[1..] == way_home
    expect duty_days(ann, day(11)) == 1 + days_home
  })
}

test "a release that's refused, or that gives the present last day, changes nothing" {
  with_server(() => {
    (crew, dee) = (crew_of(2), add_dispatcher())
    _ = crew.book(dee, 2, 13)
    shown = dee.get("/bookings/1").body
    expect release(crew.leader, 1, 5).status() == 403 and release(dee, 2, 5).status() == 404
    expect conflict(release(dee, 1, 14)) == "not_earlier"
    early = release(dee, 1, 1)
    expect early.status() == 400 and early.text_at("code") == "days_out_of_order"
    for bad in [`{"first_day":"2027-03-03","last_day":"2027-03-06"}`, `{"last_day":null}`, `{}`] {
      expect dee.patch("/bookings/1", bad).status() == 400
    }

    same = release(dee, 1, 13)
    expect same.status() == 200 and same.body == shown and crew.log() == trip_until(13)
  })
}

test "a dispatcher's release takes away no day that's been worked, but the agency's may" {
  with_server(() => {
    (crew, dee) = (crew_of(2), add_dispatcher())
    _ = crew.book(dee, 2, 13)
    scenarios.wait(24h * 7)
    expect conflict(release(dee, 1, 5)) == "already_worked"
    expect crew.log() == trip_until(13) and dee.get("/bookings/1").text_at("last_day") == day(13)

    // Today is still duty, as the day of travel home.
    expect release(dee, 1, 6).status() == 200 and duty_days(ann, day(7)) == 7

    scenarios.wait(24h * 7)
    expect release(dee, 1, 6).status() == 200 and conflict(release(dee, 1, 5)) == "already_worked"
    expect release(agency(), 1, 3).status() == 200
    expect crew.log() == trip_until(3) and duty_days(ann, day(14)) == 4
  })
}

test "a late release is judged by the days that it takes away, also from someone who has left" {
  with_server(() => {
    (crew, dee) = (crew_of(2), add_dispatcher())
    _ = crew.book(dee, 2, 13)
    _ = crew.end_membership(1, day(5))
    _ = crew.record("rest", day(4), day(14), bo)
    scenarios.wait(24h * 9)
    expect conflict(release(dee, 1, 3)) == "already_worked"
    expect release(dee, 1, 4).status() == 200 and duty_days(ann, day(9)) == 5
  })
}

// ## Rests that go

test "whoever stayed behind is free along with the crew, each time that it's released" {
  with_server(() => {
    (crew, dee) = (crew_of(3), add_dispatcher())
    _ = crew.record("assignment", day(-6), day(-1), ann)
    _ = crew.record("assignment", day(-13), day(-1), cy)
    _ = crew.book(dee, 2, 13)
    _ = release(dee, 1, 10)
    expect crew.log()[2..] == trip_until(10) + ["#1 Ann rest 9..11", "#1 Cy rest 1..11"]
    _ = release(dee, 1, 4)
    expect crew.log()[2..] == trip_until(4) + ["#1 Cy rest 1..5"]
    expect duty_days(ann, day(14)) == 11 and duty_days(cy, day(14)) == 0
    expect warnings_on(1).is_empty()
  })
}

test "a rest that only the longer trip needed goes, even for someone who will have left" {
  with_server(() => {
    (crew, dee) = (crew_of(2), add_dispatcher())
    _ = crew.end_membership(1, day(14))
    _ = crew.kept_by(agency()).record("assignment", day(17), day(20), ann)
    _ = crew.book(dee, 2, 13)
    _ = release(dee, 1, 5)
    expect crew.log()[1..] == trip_until(5) and duty_days(ann, day(20)) == 10
  })
}

test "a rest goes if the crew's duty was recorded by hand on its days, since it excuses nobody" {
  with_server(() => {
    (crew, dee) = (crew_of(2), add_dispatcher())
    _ = crew.record("assignment", day(-6), day(-1), ann)
    _ = crew.book(dee, 2, 13)
    _ = crew.record("assignment", day(9), day(11))
    _ = release(dee, 1, 6)
    expect crew.log()[1..] == trip_until(6) + ["assignment 9..11"]
    expect duty_days(ann, day(11)) == 16
  })
}

// ## Rests that stay

test "the present last day leaves even a rest that's no longer needed" {
  with_server(() => {
    (crew, dee) = (crew_of(2), add_dispatcher())
    _ = crew.record("assignment", day(17), day(20), ann)
    _ = crew.book(dee, 2, 13)
    _ = crew.remove_entry(1)
    expect release(dee, 1, 13).status() == 200
      and crew.log() == trip_until(13) + ["#1 Ann rest 15..16"]
  })
}

test "a rest that the shorter trip still needs stays, until it's short enough to do without" {
  with_server(() => {
    (crew, dee) = (crew_of(2), add_dispatcher())
    _ = crew.end_membership(1, day(14))
    _ = crew.kept_by(agency()).record("assignment", day(17), day(20), ann)
    _ = crew.book(dee, 2, 13)
    entry = agency().get("/crews/{crew.id}/entries").json_at("items.4")
    _ = release(dee, 1, 10)
    expect crew.log()[1..] == trip_until(10) + ["#1 Ann rest 15..16"]
    expect agency().get("/crews/{crew.id}/entries").json_at("items.4") == entry
    expect duty_days(ann, day(20)) == 4
    _ = release(dee, 1, 9)
    expect crew.log()[1..] == trip_until(9) and duty_days(ann, day(20)) == 14
  })
}

test "a release keeps a later booking within the limit, and its freed days can be booked" {
  with_server(() => {
    (crew, dee) = (crew_of(2), add_dispatcher())
    _ = crew.book(dee, 18, 29)
    _ = crew.book(dee, 2, 13)
    _ = release(dee, 2, 5)
    expect crew.log()[6..] == ["#2 Ann rest 15..16", "#2 Bo rest 15..16"]
    expect crew.book(dee, 8, 13).status() == 201
    expect warnings_on(1).is_empty() and duty_days(ann, day(30)) == 14
  })
}

test "of a long rest, just the earliest days that later duty needs stay" {
  (last, left) = each((11, "9..12"), (8, "9..10"), (5, "9..10"))
  with_server(() => {
    (crew, dee) = (crew_of(2), add_dispatcher())
    _ = crew.record("assignment", day(-6), day(-1), ann)
    _ = crew.record("assignment", day(17), day(20), ann)
    _ = crew.book(dee, 2, 13)
    expect crew.log()[5..] == ["#1 Ann rest 9..14"]
    _ = release(dee, 1, last)
    expect crew.log()[5..] == ["#1 Ann rest {left}"] and duty_days(ann, day(20)) == 4
  })
}

test "a rest that duty has since come to rely on stays, in two parts if that's broken" {
  with_server(() => {
    (crew, dee) = (crew_of(2), add_dispatcher())
    _ = crew.record("assignment", day(-13), day(-1), ann)
    _ = crew.book(dee, 1, 13, travel: 0)
    _ = crew.record("travel", day(3), day(3), ann)
    _ = crew.record("assignment", day(17), day(20), ann)
    expect crew.log()[2] == "#1 Ann rest 2..13"
    expect duty_days(ann, day(3)) == 15
    path = "/crews/{crew.id}/entries"
    expect agency().get(path).int_at("items.2.id") == 3

    _ = release(dee, 1, 2)
    expect crew.log().filter(line => line.starts_with("#"))
      == ["#1 assignment 1..2", "#1 Ann rest 2..2", "#1 Ann rest 4..5"]
    expect duty_days(ann, day(20)) == 4

    // The first part keeps its entry. The second has a new one, which is the booking's too.
    expect agency().get(path).json_at("items.2")
      == `{"id":3,"activity":"rest","first_day":"2027-03-03","last_day":"2027-03-03",`
        + `"firefighter_id":1,"booking_id":1}`
    expect agency().get(path).json_at("items.5")
      == `{"id":6,"activity":"rest","first_day":"2027-03-05","last_day":"2027-03-06",`
        + `"firefighter_id":1,"booking_id":1}`
    expect conflict(crew.kept_by(agency()).remove_entry(6)) == "part_of_booking"
    expect dee.delete("/bookings/1").status() == 204
    expect crew.log() == ["Ann assignment -13..-1", "Ann travel 3..3", "Ann assignment 17..20"]
  })
}

// Booking #1 is home on day 11, and rests Ann on days 15 and 16 for her assignment on days 17
// to 20. Only that excuses her from booking #2, which is made for `first` to 16 while she's due to
// leave.
fn excuse_ann_from_second_booking(crew: TestCrew, dee: TestClient, first: Int) {
  _ = crew.end_membership(1, day(14))
  _ = crew.kept_by(agency()).record("assignment", day(17), day(20), ann)
  _ = crew.book(dee, 2, 13)
  _ = release(dee, 1, 10)
  expect crew.book(dee, first, 16, travel: 0).status() == 201
  expect crew.end_membership(1, day(99)).status() == 204
  expect crew.log()[4..] == ["#1 Ann rest 15..16", "#2 assignment {first}..16"]
}

test "a rest stays if it excuses someone from a booking that would take them past the limit" {
  with_server(() => {
    (crew, dee) = (crew_of(2), add_dispatcher())
    excuse_ann_from_second_booking(crew, dee, 15)
    _ = release(dee, 1, 9)
    expect crew.log()[4] == "#1 Ann rest 15..16" and duty_days(ann, day(20)) == 4
  })
}

test "a rest stays if it excuses someone who is fully rested, but has later duty up to the limit" {
  with_server(() => {
    (crew, dee) = (crew_of(2), add_dispatcher())
    excuse_ann_from_second_booking(crew, dee, 16)
    _ = crew.record("rest", day(12), day(13), ann)
    _ = crew.record("assignment", day(21), day(30), ann)
    _ = release(dee, 1, 5)
    expect crew.log().filter(line => line.starts_with("#1 Ann")) == ["#1 Ann rest 16..16"]
    expect duty_days(ann, day(30)) == 14
  })
}

// ## Several callers at once, retries and failures

test "of eight releases at once the earliest stands, and the leader's entries are left alone" {
  with_server(() => {
    (crew, dee) = (crew_of(2), add_dispatcher())
    _ = crew.book(dee, 2, 13)
    _ = crew.record("assignment", day(12), day(12), bo)
    _ = crew.record("rest", day(15), day(16))
    leaders: List<Text> = ["Bo assignment 12..12", "rest 15..16"]

    for reply in tasks.map_index(8, i => release(dee, 1, 10 - i)) {
      expect reply.status() == 200 or conflict(reply) == "not_earlier"
    }

    expect dee.get("/bookings/1").text_at("last_day") == day(3)
    expect crew.log() == trip_until(3) + leaders
    expect conflict(crew.remove_entry(3)) == "part_of_booking"
    expect dee.delete("/bookings/1").status() == 204 and crew.log() == leaders
  })
}

test "a booking's dates and entries agree while dispatchers release, cancel and book at once" {
  is_cancelled = each(false, true)
  with_server(() => {
    (crew, dee) = (crew_of(2), add_dispatcher())
    _ = crew.book(dee, 2, 13)
    replies = simulate(only: [], () => tasks.map_index(4, i => match i {
      0 => release(dee, 1, 5)
      1 => release(dee, 1, 9)
      2 => crew.book(dee, 8, 13)
      else => if is_cancelled { dee.delete("/bookings/1") } else { release(dee, 1, 4) }
    }))

    var expected = List<Text>()
    if is_cancelled { expect replies[3].status() == 204 } else { expected = trip_until(4) }
    if replies[2].status() == 201 {
      id = replies[2].int_at("id")
      expected.extend(["#{id} travel 7..7", "#{id} assignment 8..13", "#{id} travel 14..14"])
    } else {
      expect conflict(replies[2]) == "committed"
    }

    expect crew.log() == expected and listed_bookings("").size * 3 == expected.size
    if not is_cancelled { expect dee.get("/bookings/1").text_at("last_day") == day(4) }
  })
}

test "a retry of a release gets its first reply, until the booking is cancelled" {
  with_server(() => {
    (crew, dee) = (crew_of(2), add_dispatcher())
    retrying = dee.with_header("idempotency-key", "k")
    _ = crew.book(dee, 2, 13)
    first = release(retrying, 1, 9).body
    _ = release(dee, 1, 5)
    expect release(retrying, 1, 9).body == first and crew.log() == trip_until(5)
    _ = dee.delete("/bookings/1")
    expect release(retrying, 1, 9).status() == 409
  })
}

test "whatever fails, a release changes a booking's dates and all of its entries, or nothing" {
  with_server(() => {
    (crew, dee) = (crew_of(2), add_dispatcher())
    _ = crew.record("assignment", day(-6), day(-1), ann)
    _ = crew.book(dee, 2, 13)
    _ = simulate(() => release(dee, 1, 10))
    last = day_at(json.parse(dee.get("/bookings/1").body).at("last_day"))
    expect last is 10 | 13 and crew.log()[1..] == trip_until(last) + ["#1 Ann rest 9..{last + 1}"]
  })
}
