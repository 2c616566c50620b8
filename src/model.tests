// Sends the server a random season, and compares its answers with a slow model that was written
// from the rules' words. The model calls none of the server's code.
import json { Json }
import keys
import random
import time { Date }
import server/scenarios { Reply, TestClient }
import ./fixtures { TestCrew, add_crew, add_dispatcher, agency, date, day_at, with_server }

with scenarios
with Keys, keys.KeyChecks = fixtures.test_keys()

// The records start before the server's first look back.
const first_day = -80

// Nothing changes after this day, so the model needn't look further.
const last_day = 130

// Crews and people are numbered from 1.
const crew_count = 3
const people_count = 12

data Need { code: Text?, count: Int }

// They're in the order in which the server lists shortages that begin on the same day.
fn needs_of(crew: Int) -> List<Need> {
  match crew {
    1 => [Need { code: none, count: 2 }, Need { code: "CRWB", count: 1 }]
    2 => [
      Need { code: none, count: 1 },
      Need { code: "EMT", count: 1 },
      Need { code: "CRWB", count: 1 },
    ]
    else => [Need { code: none, count: 3 }, Need { code: "EMT", count: 2 }]
  }
}

data Held { person: Int, code: Text, last: Int? }
data Joined { person: Int, crew: Int, first: Int, last: Int, id: Int = 0 }

data Logged {
  person: Int?,
  crew: Int,
  is_rest: Bool,
  first: Int,
  last: Int,
  id: Int = 0,
  booking: Int? = none,
}

// Its days run from leaving to getting home.
data Booking { id: Int, crew: Int, from: Int, to: Int, out: Int, home: Int }

data Season {
  max_duty_days: Int,
  rest_days: Int,
  today: Int = 0,
  held: List<Held> = [],
  joined: List<Joined> = [],
  logged: List<Logged> = [],
  bookings: List<Booking> = [],
}

fn random_season(edit rng: random.Rng, max_duty_days: Int, rest_days: Int) -> Season {
  var season = Season { max_duty_days, rest_days }
  for person in 1..=people_count {
    // Some qualifications lapse, and some are held twice, as after a renewal.
    for _ in 0..3 {
      last: Int? = if rng.below(2) == 0 { rng.below(40) } else { none }
      season.held.push(Held { person, code: if rng.below(2) == 0 { "CRWB" } else { "EMT" }, last })
    }

    var first = first_day
    while first < 30 {
      last = first + 5 + rng.below(90)
      season.joined.push(Joined { person, crew: 1 + rng.below(crew_count), first, last })
      first = last + 1 + rng.below(2)
    }
  }

  for _ in 0..45 {
    person: Int? = if rng.below(2) == 0 { 1 + rng.below(people_count) } else { none }
    first = if rng.below(3) == 0 { first_day + rng.below(70) } else { rng.below(45) - 15 }
    season.logged.push(Logged {
      person,
      crew: 1 + rng.below(crew_count),
      is_rest: rng.below(2) == 0,
      first,
      last: first + rng.below(rest_days + 2),
    })
  }

  season
}

data Qualification { code: Text, valid_through: Date? }
data Firefighter is Json { name: Text, qualifications: List<Qualification> }

// The agency sends it, since some of it corrects days that have passed.
fn Season.send(edit self) -> List<TestCrew> {
  fixtures.set_limits(@max_duty_days, @rest_days)
  crews = List.filled_by(crew_count, at => {
    needs = needs_of(at + 1)
    required =
      Map.of(needs[1..], need => (need.code else panic("only the size has none"), need.count))
    add_crew("crew{at}", needs[0].count, json.encode(required))
  })

  for person in 1..=people_count {
    qualifications = @held.filter(each => each.person == person).map(each => {
      Qualification { code: each.code, valid_through: each.last.map(day => date(day)) }
    })

    body = json.encode(Firefighter { name: "{person}", qualifications })
    expect agency().post("/firefighters", body).int_at("id") == person
  }

  for edit each in @joined {
    each.id = each.send(crews[each.crew - 1].kept_by(agency())).int_at("id")
  }

  for edit each in @logged {
    each.id = each.send(crews[each.crew - 1].kept_by(agency())).int_at("id")
  }

  crews
}

fn Joined.send(self, crew: TestCrew) -> Reply {
  body = json.object().int("firefighter_id", @person).text("first_day", fixtures.day(@first))
  crew.leader.post(
    "/crews/{crew.id}/memberships",
    body.text("last_day", fixtures.day(@last)).finish(),
  )
}

fn Logged.send(self, crew: TestCrew) -> Reply {
  duty = if @first % 2 == 0 { "travel" } else { "assignment" }
  crew.record(
    if @is_rest { "rest" } else { duty },
    fixtures.day(@first),
    fixtures.day(@last),
    @person,
  )
}

// ## The model

fn Season.crew_of(self, person: Int, day: Int) -> Int? {
  @joined.first_where(each => each.person == person and each.first <= day <= each.last)?.crew
}

// A letter: o for duty of their own, c for duty with their crew, r for rest, or a dot.
fn Season.letter(self, person: Int, day: Int) -> u8 {
  crew = @crew_of(person, day)
  today = @logged.filter(each => each.first <= day <= each.last)
  own = today.filter(each => each.person == person)
  shared = today.filter(each => each.person is none and some(each.crew) == crew)
  if own.any(each => not each.is_rest) { return 'o' }
  excusing = own.filter(each => some(each.crew) == crew)
  if excusing.any(each => each.booking is none) { return 'r' }
  if shared.any(each => not each.is_rest and each.booking is none) { return 'c' }
  if not excusing.is_empty() { return 'r' }
  if shared.any(each => not each.is_rest) { return 'c' }
  if own.size + shared.size > 0 { 'r' } else { '.' }
}

fn Season.letters(self, person: Int, from: Int, to: Int) -> List<u8> {
  List.filled_by(to - from + 1, at => @letter(person, from + at))
}

fn Season.since_full_rest(self, letters: [u8]) -> Text {
  "{letters.utf8_lossy()}".split_text("r".repeat(@rest_days)).list().last() else ""
}

// The duty among the letters that follow the last full rest.
fn Season.count(self, letters: [u8]) -> Int {
  @since_full_rest(letters).bytes.count(letter => letter is 'o' | 'c' | 't')
}

// The records, if the crew were booked for each of these days that it hadn't planned to rest.
fn Season.with_crew_sent(self, crew: Int, from: Int, to: Int) -> Season {
  rests = @logged.filter(each => each.person is none and each.crew == crew and each.is_rest)
  var sent = copy self
  for day in from..=to {
    if rests.any(rest => rest.first <= day <= rest.last) { continue }
    sent.logged.push(Logged {
      person: none,
      crew,
      is_rest: false,
      first: day,
      last: day,
      booking: 0,
    })
  }

  sent
}

// Why they couldn't work with the crew, for each day from `from` to `to`.
fn Season.excuses(self, person: Int, crew: Int, from: Int, to: Int) -> List<Text?> {
  var lived = @letters(person, first_day, from - 1), excuses = List<Text?>()
  recorded = @letters(person, from, last_day)
  if_sent = @with_crew_sent(crew, from, to).letters(person, from, to)
  for day in from..=to {
    var later_duty = 0, room = 0
    for later in day + 1..=last_day {
      letter = recorded[later - from]
      is_ours = letter == 'c' and later <= to and @crew_of(person, later) == crew
      if letter is 'o' | 'c' and not is_ours {
        later_duty += 1
        room = 0
      } else {
        room += 1
      }

      if room == @rest_days { break }
    }

    excuse: Text? = match recorded[day - from] {
      _ if @crew_of(person, day) != crew => "not_in_crew"
      'r' => "resting"
      'o' => "on_other_duty"
      _ if @count(lived) + 1 > @max_duty_days => "at_limit"
      _ if @count(lived) + 1 + later_duty > @max_duty_days => "booked_later"
      else => none
    }

    lived.push(
      if excuse is none {
        'c'
      } else if excuse == "resting" {
        if_sent[day - from]
      } else {
        recorded[day - from]
      }
    )
    excuses.push(excuse)
  }

  excuses
}

// A crew's days away from `from` to `to`. `excuses` has a list for each person.
data Trip { crew: Int, from: Int, to: Int, out: Int, home: Int, excuses: List<List<Text?>> }

fn Season.trip(self, crew: Int, from: Int, to: Int, out: Int = 0, home: Int = 0) -> Trip {
  excuses = List.filled_by(people_count, at => @excuses(at + 1, crew, from, to))
  Trip { crew, from, to, out, home, excuses }
}

// The excuses that they have between these days, in order.
fn Trip.excuses_in(self, person: Int, first: Int, last: Int) -> List<Text> {
  @excuses[person - 1][max(first, @from) - @from..min(last, @to) - @from + 1].filter_map(
    excuse => excuse
  )
}

fn Trip.is_there(self, person: Int, day: Int) -> Bool {
  @excuses_in(person, day - @out, day + @home).is_empty()
}

fn Season.counts_toward(self, person: Int, need: Need, day: Int) -> Bool {
  code = need.code else return true
  @held.any(each => each.person == person and each.code == code and day <= (each.last else day))
}

fn Season.heads(self, trip: Trip, need: Need, day: Int) -> Int {
  List
    .filled_by(people_count, at => at + 1)
    .count(person => trip.is_there(person, day) and @counts_toward(person, need, day))
}

data Shortage { from: Date, qualification: Text?, needed: Int, available: Int }
Shortage is Json { writes_null = true }

fn Season.shortages(self, trip: Trip, since: Int = first_day) -> List<Shortage> {
  var found = List<Shortage>()
  for day in max(trip.from, since)..=trip.to {
    for need in needs_of(trip.crew) {
      if found.any(earlier => earlier.qualification == need.code) { continue }
      available = @heads(trip, need, day)
      if available < need.count {
        found.push(Shortage {
          from: date(day),
          qualification: need.code,
          needed: need.count,
          available,
        })
      }
    }
  }

  found
}

data Replacement is Json {
  needed_on: Date,
  firefighter_id: Int,
  name: Text,
  reason: Text,
  is_essential: Bool,
}

fn Season.replacements(self, trip: Trip) -> List<Replacement> {
  var found = List<Replacement>()
  for day in trip.from..=trip.to {
    for person in 1..=people_count {
      was_there = if day == trip.from {
        @crew_of(person, day) == trip.crew
      } else {
        trip.is_there(person, day - 1)
      }

      if not was_there or trip.is_there(person, day) { continue }
      found.push(Replacement {
        needed_on: date(day),
        firefighter_id: person,
        name: "{person}",
        reason: trip.excuses_in(person, day, trip.to)[0],
        is_essential: needs_of(trip.crew).any(need => {
          @counts_toward(person, need, day) and @heads(trip, need, day) < need.count
        }),
      })
    }
  }

  found
}

data RestNeeded is Json {
  firefighter_id: Int,
  name: Text,
  first_day: Date,
  last_day: Date,
  over_limit_on: Date,
}

// Their letters from `first_day` on, with a t for each day of the trip that they can work.
fn Season.letters_on(self, trip: Trip, person: Int) -> List<u8> {
  var lived = @letters(person, first_day, last_day)
  for day in trip.from..=trip.to {
    if @crew_of(person, day) != trip.crew { continue }
    is_rested_here = @logged.any(each => {
      each.crew == trip.crew
        and (each.person else person) == person
        and each.first <= day <= each.last
    })

    edit letter = lived[day - first_day]
    if letter == 'r' and not is_rested_here { letter = '.' }
    if trip.excuses_in(person, day, day).is_empty() { letter = 't' }
  }

  lived
}

fn Season.rests_needed(self, trip: Trip) -> List<RestNeeded> {
  var found = List<RestNeeded>()
  for person in 1..=people_count {
    var lived = @letters_on(trip, person)
    for at in trip.from - first_day..lived.size {
      if not (lived[at] is 'o' | 'c') or @count(lived[..at + 1]) <= @max_duty_days { continue }
      if not @since_full_rest(lived[..at + 1]).has('t') { continue }

      var start = (lived[..at].find_last('t') else panic("it's in the count")) + 1
      while lived[start..start + @rest_days].any(letter => letter is 'o' | 'c' | 't') { start += 1 }
      for resting in start..start + @rest_days { lived[resting] = 'r' }
      found.push(RestNeeded {
        firefighter_id: person,
        name: "{person}",
        first_day: date(first_day + start),
        last_day: date(first_day + start + @rest_days - 1),
        over_limit_on: date(first_day + at),
      })
    }
  }

  found.sorted_by(rest => (rest.first_day, rest.firefighter_id))
}

fn Season.refusal(self, trip: Trip) -> Text? {
  is_busy = @logged.any(each => {
    each.person is none
      and each.crew == trip.crew
      and not each.is_rest
      and each.first <= trip.to
      and trip.from <= each.last
  })

  if trip.from < @today { return "too_late" }
  if is_busy { return "committed" }
  if @shortages(trip).is_empty() { none } else { "incomplete" }
}

// ## Leaders' edits

fn Season.loses_a_worked_day(self, after: Season) -> Bool {
  for person in 1..=people_count {
    for day in first_day..=@today {
      if @letter(person, day) is 'o' | 'c' and after.letter(person, day) is 'r' | '.' {
        return true
      }
    }
  }

  false
}

// The code with which the server should refuse a leader who would leave the records as in `after`.
// It looks at everybody's days since the season began, whatever the edit was.
fn Season.objection(self, after: Season, written: Logged? = none) -> Text? {
  is_of_a_booking = written?.booking is not none
    or @logged.any(each => each.booking is not none and not after.logged.has(each))
  if is_of_a_booking { return "part_of_booking" }

  if written is some(entry) and entry.person is some(person) {
    is_member = @joined.any(each => {
      each.person == person
        and each.crew == entry.crew
        and each.first <= entry.first
        and entry.last <= each.last
    })

    if not is_member { return "not_a_member" }
  }

  for one in after.joined {
    if after.joined.count(
      other => other.person == one.person and other.first <= one.last and one.first <= other.last
    ) > 1 {
      return "already_in_a_crew"
    }
  }

  if @loses_a_worked_day(after) { return "already_worked" }

  for gone in @joined.filter(each => not after.joined.any(kept => kept.id == each.id)) {
    for entry in @logged.filter(each => each.crew == gone.crew and each.person == gone.person) {
      for day in max(entry.first, gone.first)..entry.last + 1 {
        if after.crew_of(gone.person, day) != gone.crew { return "has_entries" }
      }
    }
  }

  for gone in @logged.filter(each => not after.logged.any(kept => kept.id == each.id)) {
    person = gone.person else continue
    if not @joined.any(each => each.person == person and each.crew == gone.crew) {
      return "not_a_member"
    }
  }

  none
}

type Edit = join | move_membership_end | remove_membership | record | move_entry_end | remove_entry

// Has a leader try an edit near today, and keeps it if it's allowed. Returns the refusal's code.
fn Season.try_edit(edit self, crews: [TestCrew], kind: Edit, edit rng: random.Rng) -> Text? {
  (person, day) = (1 + rng.below(people_count), @today - 5 + rng.below(10))
  crew = @crew_of(person, day) else (1 + rng.below(crew_count))

  // These are the rows to change, which are near `day` if they can be.
  stay = @joined.find_where(each => each.person == person and each.last >= day)
    else rng.below(@joined.size)
  near = List
    .filled_by(@logged.size, at => at)
    .filter(at => @logged[at].first <= day <= @logged[at].last)
  entry = rng.choice(near) else rng.below(@logged.size)

  var after = copy self, written: Logged? = none
  reply = match kind {
    :join => {
      new = Joined { person, crew: 1 + rng.below(crew_count), first: day, last: day + rng.below(3) }
      sent = new.send(crews[new.crew - 1])
      after.joined.push(Joined { ..new, id: id_in(sent) })
      sent
    }
    :move_membership_end => {
      edit moved = after.joined[stay]
      moved.last = max(moved.first, day)
      crews[moved.crew - 1].end_membership(moved.id, fixtures.day(moved.last))
    }
    :remove_membership => {
      gone = after.joined.remove(stay)
      crews[gone.crew - 1].leader.delete("/crews/{gone.crew}/memberships/{gone.id}")
    }
    :record => {
      who: Int? = if rng.below(3) == 0 { none } else { person }
      new = Logged {
        person: who,
        crew,
        is_rest: rng.below(2) == 0,
        first: day,
        last: day + rng.below(4),
      }

      sent = new.send(crews[crew - 1])
      after.logged.push(Logged { ..new, id: id_in(sent) })
      written = new
      sent
    }
    :move_entry_end => {
      edit moved = after.logged[entry]
      moved.last = max(moved.first, day - 2 + rng.below(6))
      written = moved
      crews[moved.crew - 1].end_entry(moved.id, fixtures.day(moved.last))
    }
    :remove_entry => {
      gone = after.logged.remove(entry)
      crews[gone.crew - 1].remove_entry(gone.id)
    }
  }

  objection = @objection(after, written)
  if objection is some(code) {
    expect reply.status() == 409 and reply.text_at("code") == code
  } else {
    expect reply.status() == if kind is :join | :record { 201 } else { 204 }
    self = after
  }

  objection
}

fn id_in(reply: Reply) -> Int {
  if reply.status() == 201 { reply.int_at("id") } else { 0 }
}

// ## Bookings

fn Trip.goes(self, person: Int, day: Int) -> Bool {
  for counted in @from..=@to {
    if @is_there(person, counted) and counted - @out <= day <= counted + @home { return true }
  }

  false
}

// What booking the trip adds to the log, without ids.
fn Season.entries_for(self, trip: Trip) -> List<Logged> {
  (arrives, leaves) = (trip.from + trip.out, trip.to - trip.home)
  var added = List<Logged>()
  for (first, last) in [(trip.from, arrives - 1), (arrives, leaves), (leaves + 1, trip.to)] {
    if first <= last {
      added.push(Logged { person: none, crew: trip.crew, is_rest: false, first, last })
    }
  }

  needed = @rests_needed(trip)
  for person in 1..=people_count {
    for day in trip.from..=last_day {
      stays_behind = day <= trip.to
        and @crew_of(person, day) == trip.crew
        and @letter(person, day) != 'o'
        and not trip.goes(person, day)
      is_needed = needed.any(rest => {
        rest.firefighter_id == person and rest.first_day <= date(day) <= rest.last_day
      })

      if not stays_behind and not is_needed { continue }
      edit latest = added[added.size - 1]
      if latest.person == person and latest.last == day - 1 {
        latest.last = day
      } else {
        added.push(Logged { person, crew: trip.crew, is_rest: true, first: day, last: day })
      }
    }
  }

  added
}

data OverLimit is Json { firefighter_id: Int, name: Text, over_limit_on: Date }

fn Season.is_with_crew(self, person: Int, crew: Int, day: Int) -> Bool {
  @crew_of(person, day) == crew and @letter(person, day) == 'c'
}

fn Season.over_limit(self, booking: Booking) -> List<OverLimit> {
  var found = List<OverLimit>()
  for day in max(booking.from, @today)..=booking.to {
    for person in 1..=people_count {
      if found.any(earlier => earlier.firefighter_id == person) { continue }
      if @is_with_crew(person, booking.crew, day)
          and @count(@letters(person, first_day, day)) > @max_duty_days {
        found.push(OverLimit { firefighter_id: person, name: "{person}", over_limit_on: date(day) })
      }
    }
  }

  found
}

fn Season.committed_on(self, booking: Booking) -> Date? {
  others = @logged.filter(each => each.crew == booking.crew and each.booking != booking.id)
  for day in max(booking.from, @today)..=booking.to {
    if others.any(
      each => each.person is none and not each.is_rest and each.first <= day <= each.last
    ) {
      return date(day)
    }
  }

  none
}

fn Season.recorded_trip(self, booking: Booking) -> Trip {
  Booking { crew, from, to, out, home, .. } = booking
  excuses = List.filled_by(people_count, at => {
    List.filled_by<Text?>(to - from + 1, n => {
      if @is_with_crew(at + 1, crew, from + n) { none } else { "not with the crew" }
    })
  })

  Trip { crew, from, to, out, home, excuses }
}

// This doesn't ask what a booking should have recorded, but only what it has done to people.
fn Season.expect_no_harm(self, after: Season) {
  for person in 1..=people_count {
    (was, now) = (@letters(person, first_day, last_day), after.letters(person, first_day, last_day))
    for at in @today - first_day..now.size {
      if was[at] is 'o' | 'c' { expect now[at] == was[at] }
      if now[at] is 'o' | 'c' {
        expect @count(now[..at + 1]) <= max(@max_duty_days, @count(was[..at + 1]))
      }
    }
  }
}

fn read_log(crew: Int) -> List<Logged> {
  var found = List<Logged>(), after = ""
  loop {
    page = json.parse(agency().get("/crews/{crew}/entries?after={after}").body)
    for item in page.at("items").items() {
      found.push(Logged {
        person: item.at("firefighter_id").opt_int(),
        crew,
        is_rest: item.at("activity").text() == "rest",
        first: day_at(item.at("first_day")),
        last: day_at(item.at("last_day")),
        id: item.at("id").int(),
        booking: item.at("booking_id").opt_int(),
      })
    }

    after = page.at("next").opt_text() else return found
  }
}

// Returns the refusal's code.
fn Season.try_booking(
  edit self,
  dispatcher: TestClient,
  edit rng: random.Rng,
  extra_days: Int = 0,
) -> Text? {
  (crew, out, home) = (1 + rng.below(crew_count), rng.below(3), rng.below(3))
  first = @today + rng.below(30)
  last = first + extra_days + rng.below(@max_duty_days / 2 + 1)
  trip = @trip(crew, first - out, last + home, out, home)
  reply = dispatcher.post(
    "/bookings",
    fixtures.booking_body(crew, fixtures.day(first), fixtures.day(last), out, home),
  )
  if @refusal(trip) is some(code) {
    expect reply.status() == 409 and reply.text_at("code") == code
    return code
  }

  expect reply.json_at("replacements") == json.encode(@replacements(trip))
  expect reply.json_at("rests_needed") == json.encode(@rests_needed(trip))
  id = reply.int_at("id")
  added = read_log(crew).filter(each => each.booking == id)
  expect added.map(each => Logged { ..each, id: 0, booking: none }) == @entries_for(trip)

  before = copy self
  @logged.extend(added)
  @bookings.push(Booking { id, crew, from: trip.from, to: trip.to, out, home })
  before.expect_no_harm(self)
  shown = dispatcher.get("/bookings/{id}")
  expect shown.json_at("over_limit") == "[]" and shown.json_at("shortages") == "[]"
  expect shown.json_at("committed_on") == "null"
  none
}

fn Season.try_cancelling(edit self, dispatcher: TestClient, edit rng: random.Rng) {
  booking = rng.choice(copy @bookings) else return
  is_agency = rng.below(4) == 0
  reply = (if is_agency { agency() } else { dispatcher }).delete("/bookings/{booking.id}")
  if booking.from <= @today and not is_agency {
    expect reply.status() == 409 and reply.text_at("code") == "already_worked"
    return
  }

  expect reply.status() == 204
  @bookings.retain(each => each.id != booking.id)
  @logged.retain(each => each.booking != booking.id)
}

// Returns how many of the bookings have someone past the limit, and how many have shortages.
fn Season.compare_bookings(self) -> (Int, Int) {
  for crew in 1..=crew_count {
    expect read_log(crew) == @logged.filter(each => each.crew == crew)
  }

  reply = agency().get("/bookings")
  expect reply.int_at("items.size") == @bookings.size
  var overruns = 0, short = 0
  for at, booking in @bookings {
    (over_limit, shortages) = (@over_limit(booking), @shortages(@recorded_trip(booking), @today))
    expect reply.int_at("items.{at}.id") == booking.id
    expect reply.json_at("items.{at}.over_limit") == json.encode(over_limit)
    expect reply.json_at("items.{at}.shortages") == json.encode(shortages)
    expect reply.json_at("items.{at}.committed_on") == json.encode(@committed_on(booking))
    if not over_limit.is_empty() { overruns += 1 }
    if not shortages.is_empty() { short += 1 }
  }

  (overruns, short)
}

// ## Releases

// Whether any of their duty is past the limit in `after`, and further past it than it is now.
fn Season.is_harmed(self, after: Season, person: Int) -> Bool {
  (was, now) = (@letters(person, first_day, last_day), after.letters(person, first_day, last_day))
  for at, letter in now {
    if letter is 'o' | 'c' and @count(now[..at + 1]) > max(@max_duty_days, @count(was[..at + 1])) {
      return true
    }
  }

  false
}

// The records once the booking has these new days. Each day of its entries is an entry here.
fn Season.released(self, booking: Booking) -> Season {
  var shorter = copy self
  shorter.logged.retain(each => each.booking != booking.id)
  for each in @logged.filter(each => each.booking == booking.id) {
    for day in each.first..=each.last {
      if each.is_rest or day <= booking.to {
        shorter.logged.push(Logged { ..each, first: day, last: day })
      }
    }
  }

  var after = copy shorter
  later = shorter.logged.filter(each => each.booking == booking.id and each.first > booking.to)
  for rest in later.sorted_by(each => -each.first) {
    var without = copy after
    without.logged.retain(each => each != rest)
    if not shorter.is_harmed(without, rest.person else panic("it's a rest")) { after = without }
  }

  after
}

// Each day of these entries' rests, with whose it is.
fn rest_days_in(entries: [Logged]) -> List<(Int, Int)> {
  var found = List<(Int, Int)>()
  for each in entries {
    for day in each.first..=each.last { found.push((each.person else break, day)) }
  }

  found.sorted()
}

// Returns the refusal's code, or else what became of its rests after the crew is home.
fn Season.try_release(edit self, at: Int, dispatcher: TestClient, edit rng: random.Rng) -> Text {
  was = @bookings[at]
  (first, present) = (was.from + was.out, was.to - was.home)
  (last, is_agency) = (present + 1 - rng.below(6), rng.below(4) == 0)
  reply = fixtures.release(if is_agency { agency() } else { dispatcher }, was.id, last)

  booking = Booking { ..was, to: last + was.home }
  after = if first <= last < present { @released(booking) } else { copy self }
  refusal: (Int, Text)? = match last {
    _ if last < first => (400, "days_out_of_order")
    _ if last > present => (409, "not_earlier")
    _ if not is_agency and @loses_a_worked_day(after) => (409, "already_worked")
    else => none
  }

  log = read_log(was.crew)
  if refusal is some((status, code)) {
    expect reply.status() == status and reply.text_at("code") == code
    expect log == @logged.filter(each => each.crew == was.crew)
    return code
  }

  expect reply.status() == 200 and reply.body == dispatcher.get("/bookings/{was.id}").body
  expect reply.text_at("last_day") == fixtures.day(last)
    and reply.text_at("home_on") == fixtures.day(booking.to)
  expect log.filter(each => each.booking != was.id)
    == @logged.filter(each => each.crew == was.crew and each.booking != was.id)

  own = log.filter(each => each.booking == was.id)
  legs: List<(Int, Int)> = [(was.from, first - 1), (first, last), (last + 1, booking.to)]
  expect own.filter(each => not each.is_rest).map(each => (each.first, each.last))
    == legs.filter(leg => leg.0 <= leg.1)
  rests = rest_days_in(own)
  expect rests == rest_days_in(after.logged.filter(each => each.booking == was.id))

  before = copy self
  @logged.retain(each => each.crew != was.crew)
  @logged.extend(log)
  @bookings[at] = booking
  for person in 1..=people_count { expect not before.is_harmed(self, person) }

  if last == present { return "unchanged" }
  if rests.any(rest => rest.1 > booking.to) { return "some stay" }
  if rests == rest_days_in(before.logged.filter(each => each.booking == was.id)) {
    "there were none"
  } else {
    "all go"
  }
}

// ## The comparison

fn Season.compare_forecasts(self, from: Int) {
  reply = agency().get("/forecasts?from={date(from)}")
  for crew in 1..=crew_count {
    (item, trip) = ("items.{crew - 1}", @trip(crew, from, last_day))
    shortages = @shortages(trip)
    expect reply.text_at("{item}.stand_down_on") == "{shortages[0].from}"
    expect date(from + reply.int_at("{item}.complete_days")) == shortages[0].from
    expect reply.json_at("{item}.shortages") == json.encode(shortages)
    expect reply.json_at("{item}.replacements") == json.encode(@replacements(trip))
  }
}

data Offer is Json {
  crew_id: Int,
  name: Text,
  leaves_on: Date,
  home_on: Date,
  stand_down_on: Date,
  replacements: List<Replacement>,
  rests_needed: List<RestNeeded>,
}

data Unable is Json {
  crew_id: Int,
  name: Text,
  reason: Text,
  shortages: List<Shortage> = [],
  replacements: List<Replacement> = [],
}

data Travel { days_out: Int, days_home: Int }
data CrewTravel { crew_id: Int, days_out: Int, days_home: Int }

data Proposal is Json {
  first_day: Date,
  last_day: Date,
  travel: Travel,
  travel_by_crew: List<CrewTravel>,
  crew_type_id: Int?,
}

// Returns the offers.
fn Season.compare_offers(self, edit rng: random.Rng) -> List<Offer> {
  first = rng.below(35)
  last = first + rng.below(@max_duty_days / 2 + 1)
  var proposal = Proposal {
    first_day: date(first),
    last_day: date(last),
    travel: Travel { days_out: rng.below(3), days_home: rng.below(3) },
    travel_by_crew: [],
    crew_type_id: if rng.below(5) == 0 { 1 + rng.below(crew_count) } else { none },
  }

  var offered = List<Offer>(), unable = List<Unable>()
  for crew in 1..=crew_count {
    var out = proposal.travel.days_out, home = proposal.travel.days_home
    if rng.below(3) == 0 {
      out = rng.below(4)
      home = rng.below(4)
      proposal.travel_by_crew.push(CrewTravel { crew_id: crew, days_out: out, days_home: home })
    }

    // Each crew has a type of its own, with the same number.
    if proposal.crew_type_id is some(wanted) and wanted != crew { continue }
    (name, trip) = ("crew{crew - 1}", @trip(crew, first - out, last + home, out, home))
    replacements = @replacements(trip)
    match @refusal(trip) {
      none => offered.push(Offer {
        crew_id: crew,
        name,
        leaves_on: date(trip.from),
        home_on: date(trip.to),
        stand_down_on: @shortages(@trip(crew, trip.from, last_day))[0].from,
        replacements,
        rests_needed: @rests_needed(trip),
      })
      some(reason) if reason == "incomplete" => unable.push(Unable {
        crew_id: crew,
        name,
        reason,
        shortages: @shortages(trip),
        replacements,
      })
      some(reason) => unable.push(Unable { crew_id: crew, name, reason })
    }
  }

  offered.sort_by(offer => offer.replacements.size)
  reply = agency().post("/offers", json.encode(proposal))
  expect reply.json_at("offered") == json.encode(offered)
  expect reply.json_at("unable") == json.encode(unable)
  offered
}

// Returns the offers.
fn Season.compare_answers(self, edit rng: random.Rng) -> List<Offer> {
  for person in 1..=people_count {
    day = rng.below(60) - 20
    expect fixtures.duty_days(person, fixtures.day(day)) == @count(@letters(person, first_day, day))
  }

  for from in [-3, 0, 9, 20] { @compare_forecasts(from) }

  var offered = List<Offer>()
  for _ in 0..25 { offered.append(@compare_offers(edit rng)) }
  offered
}

test "counts, forecasts and offers agree with the model" {
  set_time_limit(5m)
  (max_duty_days, rest_days) = each((8, 2), (3, 1), (5, 3), (14, 2), (21, 5))
  var rng = random.new(u64(max_duty_days * 10 + each(0..2)))
  var season = random_season(edit rng, max_duty_days, rest_days)
  with_server(() => {
    _ = season.send()
    expect not season.compare_answers(edit rng).is_empty()
  })
}

test "a leader's edit is refused just when the model objects, as the days go by" {
  set_time_limit(5m)
  var rng = random.new(u64(each(0..3)))
  var season = random_season(edit rng, 8, 2)
  with_server(() => {
    crews = season.send()
    var outcomes = List<(Edit, Text?)>(), offered = List<Offer>()
    for _ in 0..6 {
      // Each day a crew reports recent duty, so that there's always some to take away.
      (crew, today) = (1 + season.today % crew_count, season.today)
      fire = Logged { person: none, crew, is_rest: false, first: today - 4, last: today }
      season.logged.push(Logged { ..fire, id: fire.send(crews[crew - 1]).int_at("id") })

      for _ in 0..5 {
        for kind in Edit.all {
          outcomes.push((kind, season.try_edit(crews, kind, edit rng)))
        }
      }

      offered.append(season.compare_answers(edit rng))
      scenarios.wait(24h)
      season.today += 1
    }

    // Each kind of edit was tried both ways, apart from joining, which can't take a day away.
    for kind in Edit.all {
      expect outcomes.has((kind, none))
      expect outcomes.has((kind, "already_worked")) == (kind != :join)
    }

    expect outcomes.has((:remove_membership, "has_entries"))
    expect offered.any(offer => not offer.rests_needed.is_empty())
  })
}

test "bookings and their warnings agree with the model and harm nobody, as the days go by" {
  set_time_limit(5m)
  (max_duty_days, rest_days) = each((8, 2), (3, 1), (5, 3), (14, 2))
  var rng = random.new(u64(max_duty_days))
  var season = random_season(edit rng, max_duty_days, rest_days)
  with_server(() => {
    (crews, dispatcher) = (season.send(), add_dispatcher())
    var refusals = Set<Text?>(), overruns = 0, short = 0
    for _ in 0..8 {
      for _ in 0..20 { refusals.add(season.try_booking(dispatcher, edit rng)) }
      for _ in 0..3 {
        for kind in Edit.all { refusals.add(season.try_edit(crews, kind, edit rng)) }
      }

      // Someone is sent elsewhere while a crew counts on them, and a booking may be cancelled.
      first = season.today + rng.below(20)
      away = Logged {
        person: 1 + rng.below(people_count),
        crew: 1,
        is_rest: false,
        first,
        last: first + 3,
      }

      season.logged.push(Logged { ..away, id: away.send(crews[0].kept_by(agency())).int_at("id") })
      season.try_cancelling(dispatcher, edit rng)

      scenarios.wait(48h)
      season.today += 2
      warned = season.compare_bookings()
      overruns += warned.0
      short += warned.1
    }

    _ = season.compare_answers(edit rng)
    expect refusals.has(none) and overruns > 0 and short > 0
    for code in ["too_late", "committed", "incomplete", "part_of_booking"] {
      expect refusals.has(code)
    }
  })
}

// The usual season leaves few crews able to take a trip that's long enough to cut short. In this
// one, three people in each crew have nothing else to do. The fourth is tired, and changes crews.
fn season_for_long_trips(edit rng: random.Rng, max_duty_days: Int, rest_days: Int) -> Season {
  var season = Season { max_duty_days, rest_days }
  for person in 1..=people_count {
    for code in ["CRWB", "EMT"] { season.held.push(Held { person, code, last: none }) }
    (crew, is_fourth) = (1 + person % crew_count, person <= crew_count)
    moves_on = if is_fourth { 10 + rng.below(40) } else { last_day }
    season.joined.push(Joined { person, crew, first: first_day, last: moves_on })
    if not is_fourth { continue }
    season.joined.push(Joined {
      person,
      crew: 1 + crew % crew_count,
      first: moves_on + 1,
      last: last_day,
    })

    season.logged.push(Logged {
      person,
      crew,
      is_rest: false,
      first: -1 - rng.below(max_duty_days),
      last: -1,
    })
  }

  season
}

test "releases agree with the model and harm nobody, as the days go by" {
  set_time_limit(5m)
  (max_duty_days, rest_days) = each((14, 2), (10, 1), (12, 3), (21, 5))
  var rng = random.new(u64(max_duty_days))
  var season = season_for_long_trips(edit rng, max_duty_days, rest_days)
  with_server(() => {
    (crews, dispatcher) = (season.send(), add_dispatcher())
    var outcomes = Set<Text>()
    for _ in 0..3 {
      for _ in 0..20 { _ = season.try_booking(dispatcher, edit rng, extra_days: 2) }
      for kind in Edit.all { _ = season.try_edit(crews, kind, edit rng) }

      // Some of those who've been given a rest are sent elsewhere as it ends, or during it.
      for rest in season.logged.filter(each => each.booking is not none and each.is_rest) {
        if rest.last < season.today or rng.below(2) == 0 { continue }
        first = rest.last - 2 + rng.below(6)
        away = Logged {
          person: rest.person,
          crew: 1,
          is_rest: false,
          first,
          last: first + rng.below(max_duty_days),
        }

        season.logged.push(Logged {
          ..away,
          id: away.send(crews[0].kept_by(agency())).int_at("id"),
        })
      }

      // By then some of the new trips are over, some are under way, and some haven't left.
      scenarios.wait(24h * 16)
      season.today += 16
      for at in 0..season.bookings.size {
        for _ in 0..2 { outcomes.add(season.try_release(at, dispatcher, edit rng)) }
      }

      _ = season.compare_bookings()
    }

    for outcome in [
      "days_out_of_order", "not_earlier", "already_worked", "unchanged", "some stay", "all go",
    ] {
      expect outcomes.has(outcome)
    }
  })
}

// Has the agency record something on some days of a booking's rest, or next to them.
fn Season.record_near(edit self, rest: Logged, crews: [TestCrew], edit rng: random.Rng) {
  first = rest.first - 1 + rng.below(rest.last - rest.first + 2)
  person: Int? = if rng.below(3) == 0 { rest.person } else { none }
  is_rest = rng.below(4) < if person is none { 1 } else { 3 }
  new = Logged { person, crew: rest.crew, is_rest, first, last: first + rng.below(4) }
  @logged.push(Logged { ..new, id: new.send(crews[new.crew - 1].kept_by(agency())).int_at("id") })
}

test "answers agree with the model when days are recorded by hand on top of bookings' rests" {
  set_time_limit(5m)
  (max_duty_days, rest_days) = each((14, 2), (10, 1), (12, 3))
  var rng = random.new(u64(max_duty_days))
  var season = season_for_long_trips(edit rng, max_duty_days, rest_days)
  with_server(() => {
    (crews, dispatcher) = (season.send(), add_dispatcher())
    var days_kept = 0, committed = 0
    for _ in 0..2 {
      for _ in 0..15 { _ = season.try_booking(dispatcher, edit rng, extra_days: 2) }
      rests = season.logged.filter(each => each.booking is not none and each.is_rest)
      for rest in rests {
        for _ in 0..2 { season.record_near(rest, crews, edit rng) }
      }

      for (person, day) in rest_days_in(rests) {
        if season.letter(person, day) == 'c' { days_kept += 1 }
        expect fixtures.duty_days(person, fixtures.day(day))
          == season.count(season.letters(person, first_day, day))
      }

      _ = season.compare_bookings()
      _ = season.compare_answers(edit rng)
      scenarios.wait(24h * 8)
      season.today += 8
      for kind in Edit.all { _ = season.try_edit(crews, kind, edit rng) }
      for at in 0..season.bookings.size { _ = season.try_release(at, dispatcher, edit rng) }
      _ = season.compare_bookings()
      committed += season.bookings.count(booking => season.committed_on(booking) is not none)
    }

    expect days_kept > 0 and committed > 0
  })
}
