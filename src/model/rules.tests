// A slow model that was written from the words of README.md and NOTES.md. It says what the answers
// should be for a season's records. It sends no request, and calls none of the server's code.
import json { Json }
import time { Date }
import ../fixtures { date }

// ## A season's records

// The records start before the server's first look back.
pub const first_day = -80

// Nothing changes after this day, so the model needn't look further.
pub const last_day = 130

// Crews and people are numbered from 1.
pub const crew_count = 3
pub const people_count = 12

pub data Need { code: Text?, count: Int }

// They're in the order in which the server lists shortages that begin on the same day.
pub fn needs_of(crew: Int) -> List<Need> {
  match crew {
    1 => [Need { code: none, count: 2 }, Need { code: "CRWB", count: 1 }]
    2 => [
      Need { code: none, count: 1 },
      Need { code: "EMT", count: 1 },
      Need { code: "CRWB", count: 1 },
    ]
    else => [Need { code: none, count: 3 }, Need { code: "EMT", count: 2 }]
  }
}

pub data Held { person: Int, code: Text, last: Int? }
pub data Joined { person: Int, crew: Int, first: Int, last: Int, id: Int = 0 }

pub data Logged {
  person: Int?,
  crew: Int,
  is_rest: Bool,
  first: Int,
  last: Int,
  id: Int = 0,
  booking: Int? = none,
}

// Its days run from leaving to getting home.
pub data Booking { id: Int, crew: Int, from: Int, to: Int, out: Int, home: Int }

pub data Season {
  max_duty_days: Int,
  rest_days: Int,
  today: Int = 0,
  held: List<Held> = [],
  joined: List<Joined> = [],
  logged: List<Logged> = [],
  bookings: List<Booking> = [],
}

// ## Counts

pub fn Season.crew_of(self, person: Int, day: Int) -> Int? {
  @joined.first_where(each => each.person == person and each.first <= day <= each.last)?.crew
}

// A letter: o for duty of their own, c for duty with their crew, r for rest, or a dot.
pub fn Season.letter(self, person: Int, day: Int) -> u8 {
  crew = @crew_of(person, day)
  today = @logged.filter(each => each.first <= day <= each.last)
  own = today.filter(each => each.person == person)
  shared = today.filter(each => each.person is none and some(each.crew) == crew)
  if own.any(each => not each.is_rest) { return 'o' }
  excusing = own.filter(each => some(each.crew) == crew)
  if excusing.any(each => each.booking is none) { return 'r' }
  if shared.any(each => not each.is_rest and each.booking is none) { return 'c' }
  if not excusing.is_empty() { return 'r' }
  if shared.any(each => not each.is_rest) { return 'c' }
  if own.size + shared.size > 0 { 'r' } else { '.' }
}

pub fn Season.letters(self, person: Int, from: Int, to: Int) -> List<u8> {
  List.filled_by(to - from + 1, at => @letter(person, from + at))
}

fn Season.since_full_rest(self, letters: [u8]) -> Text {
  "{letters.utf8_lossy()}".split_text("r".repeat(@rest_days)).list().last() else ""
}

// The duty among the letters that follow the last full rest.
pub fn Season.count(self, letters: [u8]) -> Int {
  @since_full_rest(letters).bytes.count(letter => letter is 'o' | 'c' | 't')
}

// ## Forecasts and offers

// A trip that's only supposed counts as a booking's duty, so that another booking's rest still
// excuses someone from it. No real booking has this id.
const supposed_booking = 0

// The records, if the crew were booked for each of these days that it hadn't planned to rest.
fn Season.with_crew_sent(self, crew: Int, from: Int, to: Int) -> Season {
  rests = @logged.filter(each => each.person is none and each.crew == crew and each.is_rest)
  var sent = copy self
  for day in from..=to {
    if rests.any(rest => rest.first <= day <= rest.last) { continue }
    sent.logged.push(Logged {
      person: none,
      crew,
      is_rest: false,
      first: day,
      last: day,
      booking: supposed_booking,
    })
  }

  sent
}

// Why they couldn't work with the crew, for each day from `from` to `to`.
fn Season.excuses(self, person: Int, crew: Int, from: Int, to: Int) -> List<Text?> {
  var lived = @letters(person, first_day, from - 1), excuses = List<Text?>()
  recorded = @letters(person, from, last_day)
  if_sent = @with_crew_sent(crew, from, to).letters(person, from, to)
  for day in from..=to {
    var later_duty = 0, room = 0
    for later in day + 1..=last_day {
      letter = recorded[later - from]
      is_ours = letter == 'c' and later <= to and @crew_of(person, later) == crew
      if letter is 'o' | 'c' and not is_ours {
        later_duty += 1
        room = 0
      } else {
        room += 1
      }

      if room == @rest_days { break }
    }

    excuse: Text? = match recorded[day - from] {
      _ if @crew_of(person, day) != crew => "not_in_crew"
      'r' => "resting"
      'o' => "on_other_duty"
      _ if @count(lived) + 1 > @max_duty_days => "at_limit"
      _ if @count(lived) + 1 + later_duty > @max_duty_days => "booked_later"
      else => none
    }

    lived.push(
      if excuse is none {
        'c'
      } else if excuse == "resting" {
        if_sent[day - from]
      } else {
        recorded[day - from]
      }
    )
    excuses.push(excuse)
  }

  excuses
}

// A crew's days away from `from` to `to`. `excuses` has a list for each person.
pub data Trip { crew: Int, from: Int, to: Int, out: Int, home: Int, excuses: List<List<Text?>> }

pub fn Season.trip(self, crew: Int, from: Int, to: Int, out: Int = 0, home: Int = 0) -> Trip {
  excuses = List.filled_by(people_count, at => @excuses(at + 1, crew, from, to))
  Trip { crew, from, to, out, home, excuses }
}

// The excuses that they have between these days, in order.
fn Trip.excuses_in(self, person: Int, first: Int, last: Int) -> List<Text> {
  @excuses[person - 1][max(first, @from) - @from..min(last, @to) - @from + 1].filter_map(
    excuse => excuse
  )
}

fn Trip.is_there(self, person: Int, day: Int) -> Bool {
  @excuses_in(person, day - @out, day + @home).is_empty()
}

fn Season.counts_toward(self, person: Int, need: Need, day: Int) -> Bool {
  code = need.code else return true
  @held.any(each => each.person == person and each.code == code and day <= (each.last else day))
}

fn Season.heads(self, trip: Trip, need: Need, day: Int) -> Int {
  List
    .filled_by(people_count, at => at + 1)
    .count(person => trip.is_there(person, day) and @counts_toward(person, need, day))
}

pub data Shortage { from: Date, qualification: Text?, needed: Int, available: Int }
pub Shortage is Json { writes_null = true }

pub fn Season.shortages(self, trip: Trip, since: Int = first_day) -> List<Shortage> {
  var found = List<Shortage>()
  for day in max(trip.from, since)..=trip.to {
    for need in needs_of(trip.crew) {
      if found.any(earlier => earlier.qualification == need.code) { continue }
      available = @heads(trip, need, day)
      if available < need.count {
        found.push(Shortage {
          from: date(day),
          qualification: need.code,
          needed: need.count,
          available,
        })
      }
    }
  }

  found
}

pub data Replacement is Json {
  needed_on: Date,
  firefighter_id: Int,
  name: Text,
  reason: Text,
  is_essential: Bool,
}

pub fn Season.replacements(self, trip: Trip) -> List<Replacement> {
  var found = List<Replacement>()
  for day in trip.from..=trip.to {
    for person in 1..=people_count {
      was_there = if day == trip.from {
        @crew_of(person, day) == trip.crew
      } else {
        trip.is_there(person, day - 1)
      }

      if not was_there or trip.is_there(person, day) { continue }
      found.push(Replacement {
        needed_on: date(day),
        firefighter_id: person,
        name: "{person}",
        reason: trip.excuses_in(person, day, trip.to)[0],
        is_essential: needs_of(trip.crew).any(need => {
          @counts_toward(person, need, day) and @heads(trip, need, day) < need.count
        }),
      })
    }
  }

  found
}

pub data RestNeeded is Json {
  firefighter_id: Int,
  name: Text,
  first_day: Date,
  last_day: Date,
  over_limit_on: Date,
}

// Their letters from `first_day` on, with a t for each day of the trip that they can work.
fn Season.letters_on(self, trip: Trip, person: Int) -> List<u8> {
  var lived = @letters(person, first_day, last_day)
  for day in trip.from..=trip.to {
    if @crew_of(person, day) != trip.crew { continue }
    is_rested_here = @logged.any(each => {
      each.crew == trip.crew
        and (each.person else person) == person
        and each.first <= day <= each.last
    })

    edit letter = lived[day - first_day]
    if letter == 'r' and not is_rested_here { letter = '.' }
    if trip.excuses_in(person, day, day).is_empty() { letter = 't' }
  }

  lived
}

pub fn Season.rests_needed(self, trip: Trip) -> List<RestNeeded> {
  var found = List<RestNeeded>()
  for person in 1..=people_count {
    var lived = @letters_on(trip, person)
    for at in trip.from - first_day..lived.size {
      if not (lived[at] is 'o' | 'c') or @count(lived[..at + 1]) <= @max_duty_days { continue }
      if not @since_full_rest(lived[..at + 1]).has('t') { continue }

      var start = (lived[..at].find_last('t') else panic("it's in the count")) + 1
      while lived[start..start + @rest_days].any(letter => letter is 'o' | 'c' | 't') { start += 1 }
      for resting in start..start + @rest_days { lived[resting] = 'r' }
      found.push(RestNeeded {
        firefighter_id: person,
        name: "{person}",
        first_day: date(first_day + start),
        last_day: date(first_day + start + @rest_days - 1),
        over_limit_on: date(first_day + at),
      })
    }
  }

  found.sorted_by(rest => (rest.first_day, rest.firefighter_id))
}

pub fn Season.refusal(self, trip: Trip) -> Text? {
  is_busy = @logged.any(each => {
    each.person is none
      and each.crew == trip.crew
      and not each.is_rest
      and each.first <= trip.to
      and trip.from <= each.last
  })

  if trip.from < @today { return "too_late" }
  if is_busy { return "committed" }
  if @shortages(trip).is_empty() { none } else { "incomplete" }
}

// ## Leaders' edits

fn Season.loses_a_worked_day(self, after: Season) -> Bool {
  for person in 1..=people_count {
    for day in first_day..=@today {
      if @letter(person, day) is 'o' | 'c' and after.letter(person, day) is 'r' | '.' {
        return true
      }
    }
  }

  false
}

// The code with which the server should refuse a leader who would leave the records as in `after`.
// It looks at everybody's days since the season began, whatever the edit was.
pub fn Season.objection(self, after: Season, written: Logged? = none) -> Text? {
  is_of_a_booking = written?.booking is not none
    or @logged.any(each => each.booking is not none and not after.logged.has(each))
  if is_of_a_booking { return "part_of_booking" }

  if written is some(entry) and entry.person is some(person) {
    is_member = @joined.any(each => {
      each.person == person
        and each.crew == entry.crew
        and each.first <= entry.first
        and entry.last <= each.last
    })

    if not is_member { return "not_a_member" }
  }

  for one in after.joined {
    if after.joined.count(
      other => other.person == one.person and other.first <= one.last and one.first <= other.last
    ) > 1 {
      return "already_in_a_crew"
    }
  }

  if @loses_a_worked_day(after) { return "already_worked" }

  for gone in @joined.filter(each => not after.joined.any(kept => kept.id == each.id)) {
    for entry in @logged.filter(each => each.crew == gone.crew and each.person == gone.person) {
      for day in max(entry.first, gone.first)..entry.last + 1 {
        if after.crew_of(gone.person, day) != gone.crew { return "has_entries" }
      }
    }
  }

  for gone in @logged.filter(each => not after.logged.any(kept => kept.id == each.id)) {
    person = gone.person else continue
    if not @joined.any(each => each.person == person and each.crew == gone.crew) {
      return "not_a_member"
    }
  }

  none
}

// ## Booking and cancelling

fn Trip.goes(self, person: Int, day: Int) -> Bool {
  for counted in @from..=@to {
    if @is_there(person, counted) and counted - @out <= day <= counted + @home { return true }
  }

  false
}

// What booking the trip adds to the log, without ids.
pub fn Season.entries_for(self, trip: Trip) -> List<Logged> {
  (arrives, leaves) = (trip.from + trip.out, trip.to - trip.home)
  var added = List<Logged>()
  for (first, last) in [(trip.from, arrives - 1), (arrives, leaves), (leaves + 1, trip.to)] {
    if first <= last {
      added.push(Logged { person: none, crew: trip.crew, is_rest: false, first, last })
    }
  }

  needed = @rests_needed(trip)
  for person in 1..=people_count {
    for day in trip.from..=last_day {
      stays_behind = day <= trip.to
        and @crew_of(person, day) == trip.crew
        and @letter(person, day) != 'o'
        and not trip.goes(person, day)
      is_needed = needed.any(rest => {
        rest.firefighter_id == person and rest.first_day <= date(day) <= rest.last_day
      })

      if not stays_behind and not is_needed { continue }
      edit latest = added[added.size - 1]
      if latest.person == person and latest.last == day - 1 {
        latest.last = day
      } else {
        added.push(Logged { person, crew: trip.crew, is_rest: true, first: day, last: day })
      }
    }
  }

  added
}

pub fn Season.may_cancel(self, booking: Booking, is_agency: Bool) -> Bool {
  is_agency or booking.from > @today
}

// ## A booking's warnings

pub data OverLimit is Json { firefighter_id: Int, name: Text, over_limit_on: Date }

fn Season.is_with_crew(self, person: Int, crew: Int, day: Int) -> Bool {
  @crew_of(person, day) == crew and @letter(person, day) == 'c'
}

pub fn Season.over_limit(self, booking: Booking) -> List<OverLimit> {
  var found = List<OverLimit>()
  for day in max(booking.from, @today)..=booking.to {
    for person in 1..=people_count {
      if found.any(earlier => earlier.firefighter_id == person) { continue }
      if @is_with_crew(person, booking.crew, day)
          and @count(@letters(person, first_day, day)) > @max_duty_days {
        found.push(OverLimit { firefighter_id: person, name: "{person}", over_limit_on: date(day) })
      }
    }
  }

  found
}

pub fn Season.committed_on(self, booking: Booking) -> Date? {
  others = @logged.filter(each => each.crew == booking.crew and each.booking != booking.id)
  for day in max(booking.from, @today)..=booking.to {
    if others.any(
      each => each.person is none and not each.is_rest and each.first <= day <= each.last
    ) {
      return date(day)
    }
  }

  none
}

pub fn Season.recorded_trip(self, booking: Booking) -> Trip {
  Booking { crew, from, to, out, home, .. } = booking
  excuses = List.filled_by(people_count, at => {
    List.filled_by<Text?>(to - from + 1, n => {
      if @is_with_crew(at + 1, crew, from + n) { none } else { "not with the crew" }
    })
  })

  Trip { crew, from, to, out, home, excuses }
}

// ## Releases

// Whether any of their duty is past the limit in `after`, and further past it than it is now.
pub fn Season.is_harmed(self, after: Season, person: Int) -> Bool {
  (was, now) = (@letters(person, first_day, last_day), after.letters(person, first_day, last_day))
  for at, letter in now {
    if letter is 'o' | 'c' and @count(now[..at + 1]) > max(@max_duty_days, @count(was[..at + 1])) {
      return true
    }
  }

  false
}

// The records once the booking has these new days. Each day of its entries is an entry here.
pub fn Season.released(self, booking: Booking) -> Season {
  var shorter = copy self
  shorter.logged.retain(each => each.booking != booking.id)
  for each in @logged.filter(each => each.booking == booking.id) {
    for day in each.first..=each.last {
      if each.is_rest or day <= booking.to {
        shorter.logged.push(Logged { ..each, first: day, last: day })
      }
    }
  }

  var after = copy shorter
  later = shorter.logged.filter(each => each.booking == booking.id and each.first > booking.to)
  for rest in later.sorted_by(each => -each.first) {
    var without = copy after
    without.logged.retain(each => each != rest)
    if not shorter.is_harmed(without, rest.person else panic("it's a rest")) { after = without }
  }

  after
}

// The status and code with which a release on `last` should be refused. It would leave the records
// as in `after`.
pub fn Season.release_refusal(
  self,
  booking: Booking,
  last: Int,
  after: Season,
  is_agency: Bool,
) -> (Int, Text)? {
  match last {
    _ if last < booking.from + booking.out => (400, "days_out_of_order")
    _ if last > booking.to - booking.home => (409, "not_earlier")
    _ if not is_agency and @loses_a_worked_day(after) => (409, "already_worked")
    else => none
  }
}
