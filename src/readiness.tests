import ./firefighters { Qualification }
import ./fixtures { date }

fn holding(code: Str, valid_through: Int? = none) -> Qualification {
  Qualification { code, valid_through: valid_through.map(day => date(day)) }
}

// `letters` has a w for each day that they can work, an n before they join, and an a at their
// limit.
fn member(id: Int, letters: Str, held: [Qualification] = []) -> Member {
  plan = letters.bytes.map(letter => match letter {
    'w' => PlannedDay { kind: :duty, absence: none }
    'n' => PlannedDay { kind: :unrecorded, absence: :not_in_crew }
    else => PlannedDay { kind: :unrecorded, absence: :at_limit }
  })

  qualifications = json.AsText(copy held)
  Member { firefighter: Firefighter { id, name: "{id}", qualifications }, plan }
}

// Eight days for a crew that needs two people, of whom one is a boss.
fn tour(members: [Member], days_out: TravelDays = 0, days_home: TravelDays = 0) -> Tour {
  Tour {
    days: Span.of_dates(date(0), date(7)),
    travel: Travel { days_out, days_home },
    needs: [Need { qualification: none, count: 2 }, Need { qualification: "BOSS", count: 1 }],
    members,
  }
}

test "a crew stands down when someone essential stops, and not when a spare does" {
  (boss, hand) = (member(1, "wwwwwaaa", [holding("BOSS")]), member(2, "wwwwwwwa"))
  crew = tour([boss, hand, member(3, "waaaaaaa")])
  expect crew.stand_down_on() == date(5)
  expect crew.shortages() == [
    Shortage { from: date(5), qualification: none, needed: 2, available: 1 },
    Shortage { from: date(5), qualification: "BOSS", needed: 1, available: 0 },
  ]
}

test "an empty crew is never complete" { expect tour([]).stand_down_on() == date(0) }

test "a qualification counts through its last day" {
  crew = tour([member(1, "wwwwwwww", [holding("BOSS", 3)]), member(2, "wwwwwwww")])
  expect crew.stand_down_on() == date(4)
}

test "a relief has to arrive before the one they relieve starts home" {
  (boss, hand) = (member(1, "wwwwwaaa", [holding("BOSS")]), member(2, "wwwwwwww"))
  late = [boss, hand, member(3, "nnnnnwww", [holding("BOSS")])]
  expect tour(late).stand_down_on() is none
  expect tour(late, days_home: 2).stand_down_on() == date(3)
  expect tour(late, days_out: 1).stand_down_on() == date(5)

  early = [boss, hand, member(3, "nnwwwwww", [holding("BOSS")])]
  expect tour(early, days_out: 1, days_home: 2).stand_down_on() is none
}

test "a replacement is needed on the day that someone has to start home" {
  members = [
    member(1, "wwwwwwaa", [holding("BOSS")]),
    member(2, "wwwwwwww"),
    member(3, "waaaaaaa"),
    member(4, "nnnwwwww"),
  ]

  found = tour(members, days_home: 2).replacements()
  expect found.map(each => (each.firefighter_id, each.needed_on, each.is_essential))
    == [(3, date(0), false), (1, date(4), true)]
}
