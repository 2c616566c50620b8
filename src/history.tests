const alpine = 1
const basin = 2

pub fn stay(crew_id: Int, first: DayNumber, last: DayNumber) -> Stay {
  Stay { crew_id, days: Span { first, last } }
}

pub fn of_crew(crew_id: Int, activity: Activity, first: DayNumber, last: DayNumber) -> Entry {
  Entry { crew_id, is_own: false, is_by_hand: true, activity, days: Span { first, last } }
}

pub fn own(crew_id: Int, activity: Activity, first: DayNumber, last: DayNumber) -> Entry {
  Entry { crew_id, is_own: true, is_by_hand: true, activity, days: Span { first, last } }
}

// Shows days 0 to 9 as one letter each: d for duty, r for rest, and a dot for nothing recorded.
fn letters(stays: [Stay], entries: [Entry]) -> Text {
  calendar = History { stays, entries }.calendar(Span { first: 0, last: 9 })
  calendar
    .map(kind => match kind {
      :duty => "d"
      :rest => "r"
      :unrecorded => "."
    })
    .join("")
}

test "a crew's entries reach someone on the days that they're in it" {
  stays = [stay(alpine, 1, 3), stay(basin, 5, 99)]
  entries = [of_crew(basin, :assignment, 7, 99), of_crew(basin, :rest, 0, 6)]
  expect letters(stays, entries + [of_crew(alpine, :assignment, -5, 9)]) == ".ddd.rrddd"
}

test "travel is a whole day of duty, and only one, whatever shares the day" {
  entries = [
    of_crew(alpine, :travel, 0, 1),
    of_crew(alpine, :assignment, 1, 3),
    of_crew(alpine, :travel, 4, 4),
    of_crew(alpine, :rest, 4, 6),
    own(alpine, :rest, 6, 7),
    own(alpine, :travel, 7, 7),
  ]

  expect letters([stay(alpine, 0, 9)], entries) == "dddddrrd.."
}

test "someone's own duty counts after they've left the crew that recorded it" {
  entries = [own(alpine, :travel, 3, 4), of_crew(basin, :rest, 4, 5)]
  expect letters([stay(alpine, 0, 2), stay(basin, 3, 9)], entries) == "...ddr...."
}

test "someone's own rest excuses them from that crew's duty, but not from another's" {
  entries = [
    of_crew(alpine, :assignment, 0, 9),
    own(alpine, :rest, 2, 7),
    of_crew(basin, :travel, 5, 5),
  ]

  expect letters([stay(alpine, 0, 3), stay(basin, 4, 9)], entries) == "ddrrrdrr.."
}

test "a long gap after the last entry is one unrecorded day, which still breaks a rest" {
  entries = [own(alpine, :travel, 0, 1), own(alpine, :rest, 2, 2)]
  known = Countable { history: History { entries }, read_from: 0, since: 0 }
  expect known.before(3) == [:duty, :duty, :rest]
  expect known.before(9000) == [:duty, :duty, :rest, :unrecorded]
}
