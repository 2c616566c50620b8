// Makes the same changes to the server and to the model's season, and compares what each then says.
import json { Json }
import random
import time { Date }
import server/scenarios { Reply, TestClient }
import ../fixtures { TestCrew, add_crew, add_dispatcher, agency, date, day_at }
import ./rules { Booking, Joined, Logged, Replacement, RestNeeded, Season, Shortage }
import ./rules { crew_count, first_day, last_day, needs_of, people_count }

// `season` always has the same records as the server.
pub data Driver { season: Season, crews: List<TestCrew>, dispatcher: TestClient }

// ## Sending and reading records

data Qualification { code: Text, valid_through: Date? }
data Firefighter is Json { name: Text, qualifications: List<Qualification> }

// Sends a season to an empty server. The agency does so, since some of it corrects days that have
// passed.
pub fn Driver.start(drawn: Season) -> Driver {
  fixtures.set_limits(drawn.max_duty_days, drawn.rest_days)
  crews = List.filled_by(crew_count, at => {
    needs = needs_of(at + 1)
    required =
      Map.of(needs[1..], need => (need.code else panic("only the size has none"), need.count))
    add_crew("crew{at}", needs[0].count, json.encode(required))
  })

  for person in 1..=people_count {
    qualifications = drawn.held.filter(each => each.person == person).map(each => {
      Qualification { code: each.code, valid_through: each.last.map(day => date(day)) }
    })

    body = json.encode(Firefighter { name: "{person}", qualifications })
    expect agency().post("/firefighters", body).int_at("id") == person
  }

  var season = Season { ..drawn, logged: [] }
  for edit each in season.joined {
    each.id = each.send(crews[each.crew - 1].kept_by(agency())).int_at("id")
  }

  var driver = Driver { season, crews, dispatcher: add_dispatcher() }
  for entry in drawn.logged { driver.record(entry) }

  driver
}

// Sends an entry that has to be accepted, and keeps it with its id. It's from the agency, unless
// `is_by_leader`.
pub fn Driver.record(edit self, entry: Logged, is_by_leader: Bool = false) {
  crew = @crews[entry.crew - 1]
  reply = entry.send(if is_by_leader { crew } else { crew.kept_by(agency()) })
  @season.logged.push(Logged { ..entry, id: reply.int_at("id") })
}

// Lets days go by.
pub fn Driver.wait(edit self, days: Int) {
  scenarios.wait(24h * days)
  @season.today += days
}

fn Joined.send(self, crew: TestCrew) -> Reply {
  body = json.object().int("firefighter_id", @person).text("first_day", fixtures.day(@first))
  crew.leader.post(
    "/crews/{crew.id}/memberships",
    body.text("last_day", fixtures.day(@last)).finish(),
  )
}

fn Logged.send(self, crew: TestCrew) -> Reply {
  duty = if @first % 2 == 0 { "travel" } else { "assignment" }
  crew.record(
    if @is_rest { "rest" } else { duty },
    fixtures.day(@first),
    fixtures.day(@last),
    @person,
  )
}

fn id_in(reply: Reply) -> Int {
  if reply.status() == 201 { reply.int_at("id") } else { 0 }
}

fn read_log(crew: Int) -> List<Logged> {
  var found = List<Logged>(), after = ""
  loop {
    page = json.parse(agency().get("/crews/{crew}/entries?after={after}").body)
    for item in page.at("items").items() {
      found.push(Logged {
        person: item.at("firefighter_id").opt_int(),
        crew,
        is_rest: item.at("activity").text() == "rest",
        first: day_at(item.at("first_day")),
        last: day_at(item.at("last_day")),
        id: item.at("id").int(),
        booking: item.at("booking_id").opt_int(),
      })
    }

    after = page.at("next").opt_text() else return found
  }
}

// Has the agency record something on some days of a booking's rest, or next to them.
pub fn Driver.record_near(edit self, rest: Logged, edit rng: random.Rng) {
  first = rest.first - 1 + rng.below(rest.last - rest.first + 2)
  person: Int? = if rng.below(3) == 0 { rest.person } else { none }
  is_rest = rng.below(4) < if person is none { 1 } else { 3 }
  @record(Logged { person, crew: rest.crew, is_rest, first, last: first + rng.below(4) })
}

// ## Counts, forecasts and offers

fn Driver.compare_forecasts(self, from: Int) {
  reply = agency().get("/forecasts?from={date(from)}")
  for crew in 1..=crew_count {
    (item, trip) = ("items.{crew - 1}", @season.trip(crew, from, last_day))
    shortages = @season.shortages(trip)
    expect reply.text_at("{item}.stand_down_on") == "{shortages[0].from}"
    expect date(from + reply.int_at("{item}.complete_days")) == shortages[0].from
    expect reply.json_at("{item}.shortages") == json.encode(shortages)
    expect reply.json_at("{item}.replacements") == json.encode(@season.replacements(trip))
  }
}

pub data Offer is Json {
  crew_id: Int,
  name: Text,
  leaves_on: Date,
  home_on: Date,
  stand_down_on: Date,
  replacements: List<Replacement>,
  rests_needed: List<RestNeeded>,
}

data Unable is Json {
  crew_id: Int,
  name: Text,
  reason: Text,
  shortages: List<Shortage> = [],
  replacements: List<Replacement> = [],
}

data Travel { days_out: Int, days_home: Int }
data CrewTravel { crew_id: Int, days_out: Int, days_home: Int }

data Proposal is Json {
  first_day: Date,
  last_day: Date,
  travel: Travel,
  travel_by_crew: List<CrewTravel>,
  crew_type_id: Int?,
}

// Returns the offers.
fn Driver.compare_offers(self, edit rng: random.Rng) -> List<Offer> {
  first = rng.below(35)
  last = first + rng.below(@season.max_duty_days / 2 + 1)
  var proposal = Proposal {
    first_day: date(first),
    last_day: date(last),
    travel: Travel { days_out: rng.below(3), days_home: rng.below(3) },
    travel_by_crew: [],
    crew_type_id: if rng.below(5) == 0 { 1 + rng.below(crew_count) } else { none },
  }

  var offered = List<Offer>(), unable = List<Unable>()
  for crew in 1..=crew_count {
    var out = proposal.travel.days_out, home = proposal.travel.days_home
    if rng.below(3) == 0 {
      out = rng.below(4)
      home = rng.below(4)
      proposal.travel_by_crew.push(CrewTravel { crew_id: crew, days_out: out, days_home: home })
    }

    // Each crew has a type of its own, with the same number.
    if proposal.crew_type_id is some(wanted) and wanted != crew { continue }
    (name, trip) = ("crew{crew - 1}", @season.trip(crew, first - out, last + home, out, home))
    replacements = @season.replacements(trip)
    match @season.refusal(trip) {
      none => offered.push(Offer {
        crew_id: crew,
        name,
        leaves_on: date(trip.from),
        home_on: date(trip.to),
        stand_down_on: @season.shortages(@season.trip(crew, trip.from, last_day))[0].from,
        replacements,
        rests_needed: @season.rests_needed(trip),
      })
      some(reason) if reason == "incomplete" => unable.push(Unable {
        crew_id: crew,
        name,
        reason,
        shortages: @season.shortages(trip),
        replacements,
      })
      some(reason) => unable.push(Unable { crew_id: crew, name, reason })
    }
  }

  offered.sort_by(offer => offer.replacements.size)
  reply = agency().post("/offers", json.encode(proposal))
  expect reply.json_at("offered") == json.encode(offered)
  expect reply.json_at("unable") == json.encode(unable)
  offered
}

// Returns the offers.
pub fn Driver.compare_answers(self, edit rng: random.Rng) -> List<Offer> {
  for person in 1..=people_count {
    day = rng.below(60) - 20
    expect fixtures.duty_days(person, fixtures.day(day))
      == @season.count(@season.letters(person, first_day, day))
  }

  for from in [-3, 0, 9, 20] { @compare_forecasts(from) }

  var offered = List<Offer>()
  for _ in 0..25 { offered.append(@compare_offers(edit rng)) }
  offered
}

// ## Leaders' edits

pub type Edit =
  | join
  | move_membership_end
  | remove_membership
  | record
  | move_entry_end
  | remove_entry

// Has a leader try an edit near today, and keeps it if it's allowed. Returns the refusal's code.
pub fn Driver.try_edit(edit self, kind: Edit, edit rng: random.Rng) -> Text? {
  (person, day) = (1 + rng.below(people_count), @season.today - 5 + rng.below(10))
  crew = @season.crew_of(person, day) else (1 + rng.below(crew_count))

  // These are the rows to change, which are near `day` if they can be.
  stay = @season.joined.find_where(each => each.person == person and each.last >= day)
    else rng.below(@season.joined.size)
  near = List
    .filled_by(@season.logged.size, at => at)
    .filter(at => @season.logged[at].first <= day <= @season.logged[at].last)
  entry = rng.choice(near) else rng.below(@season.logged.size)

  var after = copy @season, written: Logged? = none
  reply = match kind {
    :join => {
      new = Joined { person, crew: 1 + rng.below(crew_count), first: day, last: day + rng.below(3) }
      sent = new.send(@crews[new.crew - 1])
      after.joined.push(Joined { ..new, id: id_in(sent) })
      sent
    }
    :move_membership_end => {
      edit moved = after.joined[stay]
      moved.last = max(moved.first, day)
      @crews[moved.crew - 1].end_membership(moved.id, fixtures.day(moved.last))
    }
    :remove_membership => {
      gone = after.joined.remove(stay)
      @crews[gone.crew - 1].leader.delete("/crews/{gone.crew}/memberships/{gone.id}")
    }
    :record => {
      who: Int? = if rng.below(3) == 0 { none } else { person }
      new = Logged {
        person: who,
        crew,
        is_rest: rng.below(2) == 0,
        first: day,
        last: day + rng.below(4),
      }

      sent = new.send(@crews[crew - 1])
      after.logged.push(Logged { ..new, id: id_in(sent) })
      written = new
      sent
    }
    :move_entry_end => {
      edit moved = after.logged[entry]
      moved.last = max(moved.first, day - 2 + rng.below(6))
      written = moved
      @crews[moved.crew - 1].end_entry(moved.id, fixtures.day(moved.last))
    }
    :remove_entry => {
      gone = after.logged.remove(entry)
      @crews[gone.crew - 1].remove_entry(gone.id)
    }
  }

  objection = @season.objection(after, written)
  if objection is some(code) {
    expect reply.status() == 409 and reply.text_at("code") == code
  } else {
    expect reply.status() == if kind is :join | :record { 201 } else { 204 }
    @season = after
  }

  objection
}

// ## Bookings

// This doesn't ask what a booking should have recorded, but only what it has done to people.
fn expect_no_harm(before: Season, after: Season) {
  for person in 1..=people_count {
    (was, now) =
      (before.letters(person, first_day, last_day), after.letters(person, first_day, last_day))
    for at in before.today - first_day..now.size {
      if was[at] is 'o' | 'c' { expect now[at] == was[at] }
      if now[at] is 'o' | 'c' {
        expect before.count(now[..at + 1]) <= max(before.max_duty_days, before.count(was[..at + 1]))
      }
    }
  }
}

// Returns the refusal's code.
pub fn Driver.try_booking(edit self, edit rng: random.Rng, extra_days: Int = 0) -> Text? {
  (crew, out, home) = (1 + rng.below(crew_count), rng.below(3), rng.below(3))
  first = @season.today + rng.below(30)
  last = first + extra_days + rng.below(@season.max_duty_days / 2 + 1)
  trip = @season.trip(crew, first - out, last + home, out, home)
  reply = @dispatcher.post(
    "/bookings",
    fixtures.booking_body(crew, fixtures.day(first), fixtures.day(last), out, home),
  )
  if @season.refusal(trip) is some(code) {
    expect reply.status() == 409 and reply.text_at("code") == code
    return code
  }

  expect reply.json_at("replacements") == json.encode(@season.replacements(trip))
  expect reply.json_at("rests_needed") == json.encode(@season.rests_needed(trip))
  id = reply.int_at("id")
  added = read_log(crew).filter(each => each.booking == id)
  expect added.map(each => Logged { ..each, id: 0, booking: none }) == @season.entries_for(trip)

  before = copy @season
  @season.logged.extend(added)
  @season.bookings.push(Booking { id, crew, from: trip.from, to: trip.to, out, home })
  expect_no_harm(before, @season)
  shown = @dispatcher.get("/bookings/{id}")
  expect shown.json_at("over_limit") == "[]" and shown.json_at("shortages") == "[]"
  expect shown.json_at("committed_on") == "null"
  none
}

pub fn Driver.try_cancelling(edit self, edit rng: random.Rng) {
  booking = rng.choice(copy @season.bookings) else return
  is_agency = rng.below(4) == 0
  reply = (if is_agency { agency() } else { @dispatcher }).delete("/bookings/{booking.id}")
  if not @season.may_cancel(booking, is_agency) {
    expect reply.status() == 409 and reply.text_at("code") == "already_worked"
    return
  }

  expect reply.status() == 204
  @season.bookings.retain(each => each.id != booking.id)
  @season.logged.retain(each => each.booking != booking.id)
}

// Returns how many of the bookings have someone past the limit, and how many have shortages.
pub fn Driver.compare_bookings(self) -> (Int, Int) {
  for crew in 1..=crew_count {
    expect read_log(crew) == @season.logged.filter(each => each.crew == crew)
  }

  reply = agency().get("/bookings")
  expect reply.int_at("items.size") == @season.bookings.size
  var overruns = 0, short = 0
  for at, booking in @season.bookings {
    (over_limit, shortages) = (
      @season.over_limit(booking),
      @season.shortages(@season.recorded_trip(booking), @season.today),
    )
    expect reply.int_at("items.{at}.id") == booking.id
    expect reply.json_at("items.{at}.over_limit") == json.encode(over_limit)
    expect reply.json_at("items.{at}.shortages") == json.encode(shortages)
    expect reply.json_at("items.{at}.committed_on") == json.encode(@season.committed_on(booking))
    if not over_limit.is_empty() { overruns += 1 }
    if not shortages.is_empty() { short += 1 }
  }

  (overruns, short)
}

// ## Releases

// Each day of these entries' rests, with whose it is.
pub fn rest_days_in(entries: [Logged]) -> List<(Int, Int)> {
  var found = List<(Int, Int)>()
  for each in entries {
    for day in each.first..=each.last { found.push((each.person else break, day)) }
  }

  found.sorted()
}

// Returns the refusal's code, or else what became of its rests after the crew is home.
pub fn Driver.try_release(edit self, at: Int, edit rng: random.Rng) -> Text {
  was = @season.bookings[at]
  (first, present) = (was.from + was.out, was.to - was.home)
  (last, is_agency) = (present + 1 - rng.below(6), rng.below(4) == 0)
  reply = fixtures.release(if is_agency { agency() } else { @dispatcher }, was.id, last)

  booking = Booking { ..was, to: last + was.home }
  after = if first <= last < present { @season.released(booking) } else { copy @season }
  log = read_log(was.crew)
  if @season.release_refusal(was, last, after, is_agency) is some((status, code)) {
    expect reply.status() == status and reply.text_at("code") == code
    expect log == @season.logged.filter(each => each.crew == was.crew)
    return code
  }

  expect reply.status() == 200 and reply.body == @dispatcher.get("/bookings/{was.id}").body
  expect reply.text_at("last_day") == fixtures.day(last)
    and reply.text_at("home_on") == fixtures.day(booking.to)
  expect log.filter(each => each.booking != was.id)
    == @season.logged.filter(each => each.crew == was.crew and each.booking != was.id)

  own = log.filter(each => each.booking == was.id)
  legs: List<(Int, Int)> = [(was.from, first - 1), (first, last), (last + 1, booking.to)]
  expect own.filter(each => not each.is_rest).map(each => (each.first, each.last))
    == legs.filter(leg => leg.0 <= leg.1)
  rests = rest_days_in(own)
  expect rests == rest_days_in(after.logged.filter(each => each.booking == was.id))

  before = copy @season
  @season.logged.retain(each => each.crew != was.crew)
  @season.logged.extend(log)
  @season.bookings[at] = booking
  for person in 1..=people_count { expect not before.is_harmed(@season, person) }

  if last == present { return "unchanged" }
  if rests.any(rest => rest.1 > booking.to) { return "some stay" }
  if rests == rest_days_in(before.logged.filter(each => each.booking == was.id)) {
    "there were none"
  } else {
    "all go"
  }
}
