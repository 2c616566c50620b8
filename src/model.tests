// Sends the server a random season, and compares its answers with a slow model that was written
// from the rules' words. The model calls none of the server's code.
import keys
import random
import time { Date }
import server/scenarios
import ./fixtures { add_crew, add_firefighter, agency, with_server }

with scenarios
with Keys, keys.KeyChecks = fixtures.test_keys()

// Day 0 is today, 2027-03-01. The records start before the server's first look back.
fn date(day: Int) -> Text { "{Date.from_day_number(20_878 + day)}" }
const first_day = -80
const last_day = 70

const max_duty_days = 8
const rest_days = 2

// Crews and people are numbered from 1. Each crew needs two people, of whom one is a boss.
const crew_count = 3
const people_count = 12
fn is_boss(person: Int) -> Bool { person % 2 == 1 }

data Joined { person: Int, crew: Int, first: Int, last: Int }
data Logged { person: Int?, crew: Int, is_rest: Bool, first: Int, last: Int }
data Season { joined: List<Joined> = [], logged: List<Logged> = [] }

fn random_season(edit rng: random.Rng) -> Season {
  var season = Season {}
  for person in 1..=people_count {
    var first = first_day
    while first < 30 {
      last = first + 5 + rng.below(90)
      season.joined.push(Joined { person, crew: 1 + rng.below(crew_count), first, last })
      first = last + 1 + rng.below(2)
    }
  }

  for _ in 0..45 {
    person: Int? = if rng.below(2) == 0 { 1 + rng.below(people_count) } else { none }
    first = if rng.below(3) == 0 { first_day + rng.below(70) } else { rng.below(45) - 15 }
    season.logged.push(Logged {
      person,
      crew: 1 + rng.below(crew_count),
      is_rest: rng.below(2) == 0,
      first,
      last: first + rng.below(4),
    })
  }

  season
}

// The agency sends it, since some of it corrects days that have passed.
fn Season.send(self) {
  fixtures.set_limits(max_duty_days, rest_days)
  crews = List.filled_by(crew_count, at => add_crew("crew{at}", 2, `{"CRWB":1}`).kept_by(agency()))
  for person in 1..=people_count {
    expect add_firefighter("{person}", [if is_boss(person) { "CRWB" } else { "EMT" }]) == person
  }

  for each in @joined {
    crew = crews[each.crew - 1]
    id = crew.join(each.person, date(each.first)).int_at("id")
    expect crew.end_membership(id, date(each.last)).status() == 204
  }

  for each in @logged {
    activity = if each.is_rest {
      "rest"
    } else if each.first % 2 == 0 {
      "travel"
    } else {
      "assignment"
    }

    reply = crews[each.crew - 1].record(activity, date(each.first), date(each.last), each.person)
    expect reply.status() == 201
  }
}

// ## The model

fn Season.crew_of(self, person: Int, day: Int) -> Int? {
  @joined.first_where(each => each.person == person and each.first <= day <= each.last)?.crew
}

// A letter: o for duty of their own, c for duty with their crew, r for rest, or a dot.
fn Season.letter(self, person: Int, day: Int) -> u8 {
  crew = @crew_of(person, day)
  today = @logged.filter(each => each.first <= day <= each.last)
  own = today.filter(each => each.person == person)
  shared = today.filter(each => each.person is none and some(each.crew) == crew)
  if own.any(each => not each.is_rest) { return 'o' }
  if own.any(each => some(each.crew) == crew) { return 'r' }
  if shared.any(each => not each.is_rest) { return 'c' }
  if own.size + shared.size > 0 { 'r' } else { '.' }
}

fn Season.letters(self, person: Int, from: Int, to: Int) -> List<u8> {
  List.filled_by(to - from + 1, at => @letter(person, from + at))
}

// The duty among the letters that follow the last full rest.
fn count(letters: [u8]) -> Int {
  since = "{letters.utf8_lossy()}".split_text("r".repeat(rest_days)).list()
  (since.last() else "").bytes.count(letter => letter is 'o' | 'c')
}

// Whether they could work with the crew on each day from `from` to `to`.
fn Season.can_work(self, person: Int, crew: Int, from: Int, to: Int) -> List<Bool> {
  var lived = @letters(person, first_day, from - 1), able = List<Bool>()
  recorded = @letters(person, from, last_day)
  for day in from..=to {
    var booked = 0, room = 0
    for later in day + 1..=last_day {
      letter = recorded[later - from]
      is_ours = letter == 'c' and later <= to and @crew_of(person, later) == crew
      if letter is 'o' | 'c' and not is_ours {
        booked += 1
        room = 0
      } else {
        room += 1
      }

      if room == rest_days { break }
    }

    is_free = @crew_of(person, day) == crew and recorded[day - from] is 'c' | '.'
    works = is_free and count(lived) + 1 + booked <= max_duty_days
    able.push(works)
    lived.push(if works { 'c' } else { recorded[day - from] })
  }

  able
}

fn Season.first_short_day(self, crew: Int, from: Int, to: Int, out: Int, home: Int) -> Int? {
  able = List.filled_by(people_count, at => @can_work(at + 1, crew, from, to))
  for day in from..=to {
    var there = List<Int>()
    for at, days in able {
      if days[max(day - out, from) - from..min(day + home, to) - from + 1].all(works => works) {
        there.push(at + 1)
      }
    }

    if there.size < 2 or not there.any(person => is_boss(person)) { return day }
  }

  none
}

fn Season.is_offered(self, crew: Int, first: Int, last: Int, out: Int, home: Int) -> Bool {
  (from, to) = (first - out, last + home)
  is_busy = @logged.any(each => {
    each.person is none
      and each.crew == crew
      and not each.is_rest
      and each.first <= to
      and from <= each.last
  })

  from >= 0 and not is_busy and @first_short_day(crew, from, to, out, home) is none
}

// ## The comparison

test "counts, forecasts and offers agree with the model" {
  set_time_limit(5m)
  var rng = random.new(u64(each(0..5)))
  season = random_season(edit rng)
  with_server(() => {
    season.send()
    for person in 1..=people_count {
      day = rng.below(60) - 20
      expect fixtures.duty_days(person, date(day)) == count(season.letters(person, first_day, day))
    }

    for from in [-3, 0, 9, 20] {
      reply = agency().get("/forecasts?from={date(from)}")
      for crew in 1..=crew_count {
        short = season.first_short_day(crew, from, last_day, 0, 0) else panic("it's a short season")
        expect reply.text_at("items.{crew - 1}.stand_down_on") == date(short)
      }
    }

    var offers_seen = 0
    for _ in 0..25 {
      (first, out, home) = (rng.below(35), rng.below(3), rng.below(3))
      last = first + rng.below(4)
      days = "\"first_day\":\"{date(first)}\",\"last_day\":\"{date(last)}\""
      travel = "\"travel\":\{\"days_out\":{out},\"days_home\":{home}}"
      reply = agency().post("/offers", "\{{days},{travel}}")
      offered =
        List.filled_by(reply.int_at("offered.size"), at => reply.int_at("offered.{at}.crew_id"))
      for crew in 1..=crew_count {
        expect offered.has(crew) == season.is_offered(crew, first, last, out, home)
      }

      offers_seen += offered.size
    }

    expect offers_seen > 0
  })
}
