import ./history { Entry, History, Stay, of_crew, own, stay }

const alpine = 1
const basin = 2

// Shows a day as w if they can work it, and otherwise as its absence's first letter.
fn letter(absence: Absence?) -> Text { absence.map(why => why.name.first_bytes(1)) else "w" }

// Plans days 0 to 9 with Alpine, under a limit of five days and a full rest of two.
fn letters(stays: [Stay], entries: [Entry]) -> Text {
  known = Countable { history: History { stays, entries }, read_from: -20, since: -20 }
  limits = Limits { max_duty_days: 5, rest_days: 2 }
  with_crew(known, alpine, Span { first: 0, last: 9 }, limits)
    .map(day => letter(day.absence))
    .join("")
}

test "someone can work up to the limit, less the days that they bring from another crew" {
  expect letters([stay(alpine, 0, 99)], []) == "wwwwwaaaaa"
  expect letters([stay(basin, -9, -1), stay(alpine, 0, 99)], [of_crew(basin, :travel, -3, -1)])
    == "wwaaaaaaaa"
}

test "the crew's own planned duty isn't counted twice" {
  expect letters([stay(alpine, 0, 99)], [of_crew(alpine, :assignment, 0, 9)]) == "wwwwwaaaaa"
}

test "a planned rest takes them away, and resets the count only if it's a full one" {
  expect letters([stay(alpine, 0, 99)], [own(alpine, :rest, 2, 3)]) == "wwrrwwwwwa"
  expect letters([stay(alpine, 0, 99)], [own(alpine, :rest, 2, 2)]) == "wwrwwwaaaa"
}

test "another crew's rest takes them away, but resets the count only before they join" {
  rest = own(basin, :rest, 2, 3)
  expect letters([stay(alpine, 0, 99)], [rest]) == "wwrrwaaaaa"
  expect letters([stay(alpine, 0, 99)], [rest, of_crew(alpine, :rest, 2, 3)]) == "wwrrwwwwwa"
  expect letters([stay(alpine, 4, 99)], [own(basin, :travel, -3, 1), rest]) == "nnnnwwwwwa"
}

test "they aren't counted on outside their membership, or on duty of their own" {
  expect letters([stay(alpine, 2, 5)], [own(alpine, :travel, 2, 2)]) == "nnowwwnnnn"
}

test "days are kept back for later duty, unless there's room for a full rest first" {
  stays = [stay(alpine, 0, 4), stay(basin, 5, 99)]
  expect letters(stays, [of_crew(basin, :assignment, 5, 7)]) == "wwwllnnnnn"
  expect letters(stays, [of_crew(basin, :assignment, 6, 8)]) == "wwwwlnnnnn"
  expect letters(stays, [of_crew(basin, :assignment, 7, 9)]) == "wwwwwnnnnn"
  expect letters([stay(alpine, 7, 99)], [of_crew(alpine, :assignment, 10, 13)]) == "nnnnnnnwll"
}

type SmallDay = Int where -6 <= it <= 16
type Length = Int where 0 <= it <= 4

// An entry's days, and whether they're rest or duty.
data Drawn { first: SmallDay, more_days: Length, is_rest: Bool }

// The harm that `later_duty` is there to stop. It supposes that once the plan is made, they rest
// on every day that has no duty.
test "a plan never pushes later duty past the limit" (drawn: List<Drawn>) {
  limits = Limits { max_duty_days: 5, rest_days: 2 }
  entries = drawn.first_items(5).map(each => {
    own(basin, if each.is_rest { :rest } else { :travel }, each.first, each.first + each.more_days)
  })

  known = Countable {
    history: History { stays: [stay(alpine, 0, 99)], entries },
    read_from: -6,
    since: -6,
  }

  recorded = known.history.calendar(Span { first: 0, last: 20 })
  planned = with_crew(known, alpine, Span { first: 0, last: 7 }, limits)

  var with_plan = known.before(0), without = known.before(0)
  for at, kind in recorded {
    works = at < planned.size and planned[at].absence is none
    with_plan.push(if works or kind == :duty { :duty } else { :rest })
    without.push(if kind == :duty { :duty } else { :rest })
    if duty.tally(without, limits).duty_days <= 5 {
      expect duty.tally(with_plan, limits).duty_days <= 5
    }
  }
}

data Logged { is_alpines: Bool, is_own: Bool, drawn: Drawn }

fn Logged.entry(self) -> Entry {
  Entry {
    crew_id: if @is_alpines { alpine } else { basin },
    is_own: @is_own,
    is_by_hand: true,
    activity: if @drawn.is_rest { :rest } else { :travel },
    days: Span { first: @drawn.first, last: @drawn.first + @drawn.more_days },
  }
}

// This judges a plan by the count from the records alone, once the leader has acted on it.
test "once the crew's duty is recorded, each day that was counted on is within the limit" (
  logged: [Logged; 4],
  joins_on: SmallDay,
) {
  (limits, days) = (Limits { max_duty_days: 5, rest_days: 2 }, Span { first: 0, last: 16 })
  stays = [stay(basin, -9, joins_on - 1), stay(alpine, joins_on, 99)]
  records = History { stays, entries: logged.map(each => each.entry()) }
  planned =
    with_crew(Countable { history: records, read_from: -6, since: -6 }, alpine, days, limits)

  crew_rests = logged.filter(each => each.is_alpines and not each.is_own and each.drawn.is_rest)
  var after = copy records
  for day in days.first..=days.last {
    if crew_rests.any(rest => rest.entry().days.has(day)) { continue }
    after.entries.push(of_crew(alpine, :assignment, day, day))
    if planned[day].absence is none {
      expect duty.tally(after.calendar(Span { first: -6, last: day }), limits).duty_days <= 5
    }
  }
}
