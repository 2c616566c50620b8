// Draws the seasons that the comparisons start from.
import random
import ./rules { Held, Joined, Logged, Season, crew_count, first_day, last_day, people_count }

pub fn random_season(edit rng: random.Rng, max_duty_days: Int, rest_days: Int) -> Season {
  var season = Season { max_duty_days, rest_days }
  for person in 1..=people_count {
    // Some qualifications lapse, and some are held twice, as after a renewal.
    for _ in 0..3 {
      last: Int? = if rng.below(2) == 0 { rng.below(40) } else { none }
      season.held.push(Held { person, code: if rng.below(2) == 0 { "CRWB" } else { "EMT" }, last })
    }

    var first = first_day
    while first < 30 {
      last = first + 5 + rng.below(90)
      season.joined.push(Joined { person, crew: 1 + rng.below(crew_count), first, last })
      first = last + 1 + rng.below(2)
    }
  }

  for _ in 0..45 {
    person: Int? = if rng.below(2) == 0 { 1 + rng.below(people_count) } else { none }
    first = if rng.below(3) == 0 { first_day + rng.below(70) } else { rng.below(45) - 15 }
    season.logged.push(Logged {
      person,
      crew: 1 + rng.below(crew_count),
      is_rest: rng.below(2) == 0,
      first,
      last: first + rng.below(rest_days + 2),
    })
  }

  season
}

// The usual season leaves few crews able to take a trip that's long enough to cut short. In this
// one, three people in each crew have nothing else to do. The fourth is tired, and changes crews.
pub fn season_for_long_trips(edit rng: random.Rng, max_duty_days: Int, rest_days: Int) -> Season {
  var season = Season { max_duty_days, rest_days }
  for person in 1..=people_count {
    for code in ["CRWB", "EMT"] { season.held.push(Held { person, code, last: none }) }
    (crew, is_fourth) = (1 + person % crew_count, person <= crew_count)
    moves_on = if is_fourth { 10 + rng.below(40) } else { last_day }
    season.joined.push(Joined { person, crew, first: first_day, last: moves_on })
    if not is_fourth { continue }
    season.joined.push(Joined {
      person,
      crew: 1 + crew % crew_count,
      first: moves_on + 1,
      last: last_day,
    })

    season.logged.push(Logged {
      person,
      crew,
      is_rest: false,
      first: -1 - rng.below(max_duty_days),
      last: -1,
    })
  }

  season
}
