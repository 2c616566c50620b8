// Sends the server random seasons, and compares its answers with a slow model. The model is in
// model/rules.tests, model/seasons.tests draws the seasons, and model/driver.tests sends them.
import keys
import random
import server/scenarios
import ./fixtures { day, duty_days, with_server }
import ./model/driver { Driver, Edit, Offer, rest_days_in }
import ./model/rules { Logged, crew_count, first_day, people_count }
import ./model/seasons { random_season, season_for_long_trips }

with scenarios
with Keys, keys.KeyChecks = fixtures.test_keys()

test "counts, forecasts and offers agree with the model" {
  set_time_limit(5m)
  (max_duty_days, rest_days) = each((8, 2), (3, 1), (5, 3), (14, 2), (21, 5))
  var rng = random.new(u64(max_duty_days * 10 + each(0..2)))
  drawn = random_season(edit rng, max_duty_days, rest_days)
  with_server(() => {
    var driver = Driver.start(drawn)
    expect not driver.compare_answers(edit rng).is_empty()
  })
}

test "a leader's edit is refused just when the model objects, as the days go by" {
  set_time_limit(5m)
  var rng = random.new(u64(each(0..3)))
  drawn = random_season(edit rng, 8, 2)
  with_server(() => {
    var driver = Driver.start(drawn)
    var outcomes = List<(Edit, Text?)>(), offered = List<Offer>()
    for _ in 0..6 {
      // Each day a crew reports recent duty, so that there's always some to take away.
      (crew, today) = (1 + driver.season.today % crew_count, driver.season.today)
      fire = Logged { person: none, crew, is_rest: false, first: today - 4, last: today }
      driver.record(fire, is_by_leader: true)

      for _ in 0..5 {
        for kind in Edit.all { outcomes.push((kind, driver.try_edit(kind, edit rng))) }
      }

      offered.append(driver.compare_answers(edit rng))
      driver.wait(1)
    }

    // Each kind of edit was tried both ways, apart from joining, which can't take a day away.
    for kind in Edit.all {
      expect outcomes.has((kind, none))
      expect outcomes.has((kind, "already_worked")) == (kind != :join)
    }

    expect outcomes.has((:remove_membership, "has_entries"))
    expect offered.any(offer => not offer.rests_needed.is_empty())
  })
}

test "bookings and their warnings agree with the model and harm nobody, as the days go by" {
  set_time_limit(5m)
  (max_duty_days, rest_days) = each((8, 2), (3, 1), (5, 3), (14, 2))
  var rng = random.new(u64(max_duty_days))
  drawn = random_season(edit rng, max_duty_days, rest_days)
  with_server(() => {
    var driver = Driver.start(drawn)
    var refusals = Set<Text?>(), overruns = 0, short = 0
    for _ in 0..8 {
      for _ in 0..20 { refusals.add(driver.try_booking(edit rng)) }
      for _ in 0..3 {
        for kind in Edit.all { refusals.add(driver.try_edit(kind, edit rng)) }
      }

      // Someone is sent elsewhere while a crew counts on them, and a booking may be cancelled.
      first = driver.season.today + rng.below(20)
      away = Logged {
        person: 1 + rng.below(people_count),
        crew: 1,
        is_rest: false,
        first,
        last: first + 3,
      }

      driver.record(away)
      driver.try_cancelling(edit rng)

      driver.wait(2)
      warned = driver.compare_bookings()
      overruns += warned.0
      short += warned.1
    }

    _ = driver.compare_answers(edit rng)
    expect refusals.has(none) and overruns > 0 and short > 0
    for code in ["too_late", "committed", "incomplete", "part_of_booking"] {
      expect refusals.has(code)
    }
  })
}

test "releases agree with the model and harm nobody, as the days go by" {
  set_time_limit(5m)
  (max_duty_days, rest_days) = each((14, 2), (10, 1), (12, 3), (21, 5))
  var rng = random.new(u64(max_duty_days))
  drawn = season_for_long_trips(edit rng, max_duty_days, rest_days)
  with_server(() => {
    var driver = Driver.start(drawn)
    var outcomes = Set<Text>()
    for _ in 0..3 {
      for _ in 0..20 { _ = driver.try_booking(edit rng, extra_days: 2) }
      for kind in Edit.all { _ = driver.try_edit(kind, edit rng) }

      // Some of those who've been given a rest are sent elsewhere as it ends, or during it.
      for rest in driver.season.logged.filter(each => each.booking is not none and each.is_rest) {
        if rest.last < driver.season.today or rng.below(2) == 0 { continue }
        first = rest.last - 2 + rng.below(6)
        away = Logged {
          person: rest.person,
          crew: 1,
          is_rest: false,
          first,
          last: first + rng.below(max_duty_days),
        }

        driver.record(away)
      }

      // By then some of the new trips are over, some are under way, and some haven't left.
      driver.wait(16)
      for at in 0..driver.season.bookings.size {
        for _ in 0..2 { outcomes.add(driver.try_release(at, edit rng)) }
      }

      _ = driver.compare_bookings()
    }

    for outcome in [
      "days_out_of_order", "not_earlier", "already_worked", "unchanged", "some stay", "all go",
    ] {
      expect outcomes.has(outcome)
    }
  })
}

test "answers agree with the model when days are recorded by hand on top of bookings' rests" {
  set_time_limit(5m)
  (max_duty_days, rest_days) = each((14, 2), (10, 1), (12, 3))
  var rng = random.new(u64(max_duty_days))
  drawn = season_for_long_trips(edit rng, max_duty_days, rest_days)
  with_server(() => {
    var driver = Driver.start(drawn)
    var days_kept = 0, committed = 0
    for _ in 0..2 {
      for _ in 0..15 { _ = driver.try_booking(edit rng, extra_days: 2) }
      rests = driver.season.logged.filter(each => each.booking is not none and each.is_rest)
      for rest in rests {
        for _ in 0..2 { driver.record_near(rest, edit rng) }
      }

      for (person, on) in rest_days_in(rests) {
        if driver.season.letter(person, on) == 'c' { days_kept += 1 }
        expect duty_days(person, day(on))
          == driver.season.count(driver.season.letters(person, first_day, on))
      }

      _ = driver.compare_bookings()
      _ = driver.compare_answers(edit rng)
      driver.wait(8)
      for kind in Edit.all { _ = driver.try_edit(kind, edit rng) }
      for at in 0..driver.season.bookings.size { _ = driver.try_release(at, edit rng) }
      _ = driver.compare_bookings()
      committed += driver.season.bookings.count(
        booking => driver.season.committed_on(booking) is not none
      )
    }

    expect days_kept > 0 and committed > 0
  })
}
