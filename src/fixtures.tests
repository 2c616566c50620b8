// What the tests of the routes share. They run the real server beside an empty database, on a
// simulated network and clock, which starts on 2027-03-01.
import json
import keys { FakeKeys }
import time { Date }
import server/db { Schema }
import server/scenarios { Reply, TestClient, as_user }
import server/test_db
import ./database
import ./main

const admin_token: Str = "the admin's token for tests"

// The test database accepts any client, so its password is empty.
pub fn test_keys() -> FakeKeys {
  FakeKeys.with_keys([("DATABASE_URL", "".bytes), ("ADMIN_TOKEN", admin_token.bytes)])
}

pub fn with_server(settings: [Str] = [], scene: fn()) {
  test_db.run(main.main, database.Migrations.steps, settings: settings, scene)
}

// Tests number their days from this one, which is today until a test waits.
const day_zero = Date { year: 2027, month: 3, day: 1 }

pub fn date(number: Int) -> Date { Date.from_day_number(day_zero.day_number() + number) }

// A day as a request or a reply spells it.
pub fn day(number: Int) -> Text { "{date(number)}" }

// The number of a day in a reply.
pub fn day_at(node: json.Node) -> Int { time.days_between(day_zero, node.decode<Date>()) }

pub fn with_token(name: Str, token: Str) -> TestClient {
  as_user(name).with_header("authorization", "Bearer {token}")
}

pub fn agency() -> TestClient { with_token("admin", admin_token) }

pub data Account { id: Int, client: TestClient }

pub fn add_account(name: Str, role: Str) -> Account {
  body = json.object().text("name", name).text("role", role).finish()
  id = agency().post("/accounts", body).int_at("id")
  token = agency().post("/accounts/{id}/token", "").text_at("token")
  Account { id, client: with_token(name, token) }
}

pub fn add_dispatcher() -> TestClient { add_account("dee", "dispatcher").client }

pub fn limits_body(max_duty_days: Int, rest_days: Int) -> Text {
  json.object().int("max_duty_days", max_duty_days).int("rest_days", rest_days).finish()
}

pub fn set_limits(max_duty_days: Int, rest_days: Int) {
  expect agency().put("/limits", limits_body(max_duty_days, rest_days)).status() == 204
}

pub fn firefighter_body(name: Str, codes: [Text]) -> Text {
  held = codes.map(code => json.object().text("code", code).finish()).join(",")
  "\{\"name\":{json.quote(name)},\"qualifications\":[{held}]}"
}

pub fn add_firefighter(name: Str, codes: [Text] = []) -> Int {
  agency().post("/firefighters", firefighter_body(name, codes)).int_at("id")
}

pub fn crew_type_body(name: Str, min_size: Int, required: Str) -> Text {
  "\{\"name\":{json.quote(name)},\"min_size\":{min_size},\"required\":{required}}"
}

pub fn add_crew_type(name: Str, min_size: Int, required: Str = `{}`) -> Int {
  agency().post("/crew-types", crew_type_body(name, min_size, required)).int_at("id")
}

pub fn crew_body(name: Str, type_id: Int, leader_id: Int) -> Text {
  json.object().text("name", name).int("crew_type_id", type_id).int("leader_id", leader_id).finish()
}

pub data TestCrew { id: Int, leader: TestClient }

// The crew gets a type and a leader of its own, which have its name.
pub fn add_crew(name: Str, min_size: Int = 1, required: Str = `{}`) -> TestCrew {
  leader = add_account(name, "leader")
  body = crew_body(name, add_crew_type(name, min_size, required), leader.id)
  TestCrew { id: agency().post("/crews", body).int_at("id"), leader: leader.client }
}

// The ids of the people in `crew_of`, and their names in that order.
pub const ann = 1
pub const bo = 2
pub const cy = 3
pub const names: List<Text> = ["Ann", "Bo", "Cy"]

// The usual start, on an empty database. The limits are 14 and 2, and the crew needs one person.
// The first `size` of Ann, Bo and Cy have been in it since day -30, and their memberships have the
// same ids as they do.
pub fn crew_of(size: Int) -> TestCrew {
  set_limits(14, 2)
  crew = add_crew("alpine")
  for name in names[..size] { _ = crew.join(add_firefighter(name), day(-30)) }
  crew
}

// The same crew, with someone else sending its records.
pub fn TestCrew.kept_by(self, other: TestClient) -> TestCrew { TestCrew { id: @id, leader: other } }

pub fn TestCrew.join(self, firefighter_id: Int, first_day: Str) -> Reply {
  body = json.object().int("firefighter_id", firefighter_id).text("first_day", first_day).finish()
  @leader.post("/crews/{@id}/memberships", body)
}

// Adds a membership that ends, and returns its id.
pub fn TestCrew.join_for(self, firefighter_id: Int, first: Int, last: Int) -> Int {
  body = json.object().int("firefighter_id", firefighter_id).text("first_day", day(first))
  @leader.post("/crews/{@id}/memberships", body.text("last_day", day(last)).finish()).int_at("id")
}

pub fn TestCrew.remove_membership(self, id: Int) -> Reply {
  @leader.delete("/crews/{@id}/memberships/{id}")
}

pub fn TestCrew.end_membership(self, id: Int, last_day: Str) -> Reply {
  @leader.patch("/crews/{@id}/memberships/{id}", json.object().text("last_day", last_day).finish())
}

// Adds an entry about the whole crew, or about one firefighter.
pub fn TestCrew.record(
  self,
  activity: Str,
  first_day: Str,
  last_day: Str,
  who: Int? = none,
) -> Reply {
  var body =
    json.object().text("activity", activity).text("first_day", first_day).text("last_day", last_day)
  if activity == "assignment" { body = body.text("incident", "Ridge Fire") }
  if who is some(id) { body = body.int("firefighter_id", id) }
  @leader.post("/crews/{@id}/entries", body.finish())
}

pub fn TestCrew.end_entry(self, id: Int, last_day: Str) -> Reply {
  @leader.patch("/crews/{@id}/entries/{id}", json.object().text("last_day", last_day).finish())
}

pub fn TestCrew.remove_entry(self, id: Int) -> Reply { @leader.delete("/crews/{@id}/entries/{id}") }

pub fn duty_days(firefighter_id: Int, through: Str) -> Int {
  agency().get("/firefighters/{firefighter_id}/duty?through={through}").int_at("duty_days")
}

// Asks for offers, with a day's travel out. `more` has any other fields, each after a comma.
pub fn propose(first: Int, last: Int, days_home: Int = 1, more: Str = "") -> Reply {
  days = "\"first_day\":\"{day(first)}\",\"last_day\":\"{day(last)}\""
  agency().post("/offers", "\{{days},\"travel\":\{\"days_out\":1,\"days_home\":{days_home}}{more}}")
}

pub fn booking_body(crew_id: Int, first_day: Str, last_day: Str, out: Int, home: Int) -> Text {
  json.object()
    .int("crew_id", crew_id)
    .text("incident", "Ridge Fire")
    .text("first_day", first_day)
    .text("last_day", last_day)
    .object("travel", json.object().int("days_out", out).int("days_home", home))
    .finish()
}

// The days are those at the incident.
pub fn TestCrew.book(self, by: TestClient, first: Int, last: Int, travel: Int = 1) -> Reply {
  by.post("/bookings", booking_body(@id, day(first), day(last), travel, travel))
}

pub fn release(by: TestClient, booking_id: Int, last: Int) -> Reply {
  by.patch("/bookings/{booking_id}", json.object().text("last_day", day(last)).finish())
}

// ## Reading back

// For a crew of Ann, Bo or Cy. Each entry is a line such as "#1 Ann rest 9..14", where #1 is
// its booking.
pub fn TestCrew.log(self) -> List<Text> {
  page = json.parse(agency().get("/crews/{@id}/entries").body)
  var lines = List<Text>()
  for item in page.at("items").items() {
    booking = item.at("booking_id").opt_int().map(id => "#{id} ") else ""
    who = item.at("firefighter_id").opt_int().map(id => "{names[id - 1]} ") else ""
    (first, last) = (day_at(item.at("first_day")), day_at(item.at("last_day")))
    lines.push("{booking}{who}{item.at("activity").text()} {first}..{last}")
  }

  lines
}

// Booking #1's entries, if it's at the incident from day 2 to `last`, with a day's travel each way.
pub fn trip_until(last: Int) -> List<Text> {
  ["#1 travel 1..1", "#1 assignment 2..{last}", "#1 travel {last + 1}..{last + 1}"]
}

// The code of a reply that has to be a 409.
pub fn conflict(reply: Reply) -> Text {
  expect reply.status() == 409
  reply.text_at("code")
}

// Each is a line such as "Cy over on 9", "EMT 0 of 1 from 10" or "committed on 2".
pub fn warnings_on(id: Int) -> List<Text> {
  booking = json.parse(agency().get("/bookings/{id}").body)
  var lines = List<Text>()
  for item in booking.at("over_limit").items() {
    expect item.at("name").text() == names[item.at("firefighter_id").int() - 1]
    lines.push("{item.at("name").text()} over on {day_at(item.at("over_limit_on"))}")
  }

  for item in booking.at("shortages").items() {
    (what, from) = (item.at("qualification").opt_text() else "people", day_at(item.at("from")))
    lines.push("{what} {item.at("available").int()} of {item.at("needed").int()} from {from}")
  }

  if booking.at("committed_on").opt_text() is not none {
    lines.push("committed on {day_at(booking.at("committed_on"))}")
  }

  lines
}

pub fn listed_bookings(query: Str) -> List<Int> {
  reply = agency().get("/bookings?{query}")
  List.filled_by(reply.int_at("items.size"), at => reply.int_at("items.{at}.id"))
}
