import json
import keys
import tasks
import server/scenarios { TestClient }
import server/test_db
import ./fixtures { TestCrew, add_account, add_crew, add_firefighter, agency, day, duty_days }
import ./fixtures { booking_body, with_server }

with scenarios
with Keys, keys.KeyChecks = fixtures.test_keys()

const ann = 1
const bo = 2

// A crew that needs one person and has had Ann and Bo since day -30, and a dispatcher.
fn crew_of_two() -> (TestCrew, TestClient) {
  fixtures.set_limits(14, 2)
  crew = add_crew("alpine")
  for name in ["Ann", "Bo"] { _ = crew.join(add_firefighter(name), day(-30)) }
  (crew, add_account("dee", "dispatcher").client)
}

fn day_at(node: json.Node) -> Int { node.decode<time.Date>().day_number() - 20_878 }

// Each entry is a line such as "#1 Ann rest 9..14", where #1 is its booking.
fn TestCrew.log(self) -> List<Text> {
  page = json.parse(agency().get("/crews/{@id}/entries").body)
  var lines = List<Text>()
  for item in page.at("items").items() {
    booking = item.at("booking_id").opt_int().map(id => "#{id} ") else ""
    who = item.at("firefighter_id").opt_int().map(id => ["Ann ", "Bo ", "Cy "][id - 1]) else ""
    (first, last) = (day_at(item.at("first_day")), day_at(item.at("last_day")))
    lines.push("{booking}{who}{item.at("activity").text()} {first}..{last}")
  }

  lines
}

fn conflict(reply: scenarios.Reply) -> Text {
  expect reply.status() == 409
  reply.text_at("code")
}

test "of eight dispatchers who book a crew at once, one gets it, and refusals record nothing" {
  with_server(() => {
    (crew, dee) = crew_of_two()
    expect conflict(crew.book(dee, 2, 14)) == "incomplete"
    expect conflict(crew.book(dee, 0, 3)) == "too_late"
    expect crew.book(crew.leader, 2, 13).status() == 403
    expect crew.log().is_empty()

    replies = tasks.map_index(8, _ => crew.book(dee, 2, 13))
    [booked] = replies.filter(reply => reply.status() == 201) else panic("one gets it")
    expect replies.count(reply => reply.status() != 201 and conflict(reply) == "committed") == 7
    expect booked.text_at("leaves_on") == day(1) and booked.text_at("home_on") == day(14)

    id = booked.int_at("id")
    expect crew.log() == ["#{id} travel 1..1", "#{id} assignment 2..13", "#{id} travel 14..14"]
    expect agency().get("/crews/{crew.id}/entries").text_at("items.1.incident") == "Ridge Fire"
    expect duty_days(ann, day(14)) == 14
    expect conflict(crew.book(dee, 15, 16)) == "committed"
  })
}

test "the reply is the offer with an id, and travel of zero days has no entry" {
  with_server(() => {
    (crew, _) = crew_of_two()
    offer = fixtures.propose(2, 3).json_at("offered.0")
    expect crew.book(agency(), 2, 3).body == "\{\"id\":1,{offer[1..]}"
    expect agency().post("/bookings", booking_body(crew.id, day(5), day(6), 0, 2)).status() == 201
    expect agency().post("/bookings", booking_body(crew.id, day(12), day(12), 3, 0)).status() == 201
    expect crew.log()[3..]
      == ["#2 assignment 5..6", "#2 travel 7..8", "#3 travel 9..11", "#3 assignment 12..12"]
  })
}

test "a booking's fields are checked as a proposal's or an entry's are" {
  with_server(() => {
    crew = add_crew("alpine")
    expect conflict(crew.book(agency(), 2, 3)) == "limits_not_set"
    fixtures.set_limits(14, 2)
    _ = crew.join(add_firefighter("Ann"), day(-30))

    body = booking_body(crew.id, day(20), day(21), 1, 1)
    for bad in [
      booking_body(crew.id, day(3), day(2), 1, 1),
      booking_body(crew.id, day(2), day(367), 1, 1),
      booking_body(crew.id, day(20), day(21), 15, 1),
      booking_body(crew.id, day(20), day(21), 1, -1),
      booking_body(crew.id, "2100-01-01", "2100-01-01", 0, 0),
      body.replace("Ridge Fire", ""),
      body.replace("Ridge Fire", `\u0000`),
      body.replace(`"incident":"Ridge Fire",`, ""),
    ] {
      expect agency().post("/bookings", bad).status() == 400
    }

    expect agency().post("/bookings", booking_body(9, day(2), day(3), 1, 1)).status() == 404
    expect crew.log().is_empty()
  })
}

test "a trip has to get home on a day that an entry may have" {
  with_server(() => {
    (crew, dee) = crew_of_two()
    late = dee.post("/bookings", booking_body(crew.id, "2099-12-30", "2099-12-30", 1, 2))
    expect late.status() == 400 and late.text_at("code") == "home_too_late"
    expect dee.post("/bookings", booking_body(crew.id, "2099-12-30", "2099-12-30", 1, 1)).status()
      == 201
    expect crew.log().size == 3
  })
}

test "nobody changes or removes a booking's entry, or adds one to it" {
  with_server(() => {
    (crew, dee) = crew_of_two()
    expect crew.book(dee, 0, 3, travel: 0).status() == 201
    for keeper in [crew, crew.kept_by(agency())] {
      expect conflict(keeper.end_entry(1, day(2))) == "part_of_booking"
      expect conflict(keeper.remove_entry(1)) == "part_of_booking"
    }

    body = `{"activity":"rest","first_day":"2027-03-09","last_day":"2027-03-09","booking_id":1}`
    expect crew.leader.post("/crews/{crew.id}/entries", body).status() == 400
    expect crew.log() == ["#1 assignment 0..3"] and duty_days(ann, day(0)) == 1
  })
}

// This runs many times, and something different goes wrong inside `simulate` each time.
test "whatever fails, a booking's entries are all in the log or none is, and a retry books once" {
  with_server(() => {
    (crew, dee) = crew_of_two()
    retrying = dee.with_header("idempotency-key", "k")
    _ = simulate(() => crew.book(retrying, 2, 13))
    entries = agency().get("/crews/{crew.id}/entries").int_at("items.size")
    expect entries == 3 * test_db.rows("select id from booking").size
    expect crew.book(retrying, 2, 13).status() == 201
    expect crew.log().size == 3
  })
}
