// Runs of days, such as a trip, a membership or a rest.
import time { Date, DayNumber }

// Both days are included.
pub data Span { first: DayNumber, last: DayNumber }

pub fn Span.has(self, day: Int) -> Bool { @first <= day <= @last }

pub fn Span.overlaps(self, other: Span) -> Bool { @first <= other.last and other.first <= @last }

pub fn Span.shared_with(self, other: Span) -> Span {
  claim every day: Int { result.has(day) == (@has(day) and other.has(day)) }

  Span { first: max(@first, other.first), last: min(@last, other.last) }
}

pub const start_of_time: DayNumber = -719_528  // 0000-01-01
pub const end_of_time: DayNumber = 2_932_896   // 9999-12-31

pub fn Span.of_dates(first: Date, last: Date?) -> Span {
  Span { first: first.day_number(), last: last.map(date => date.day_number()) else end_of_time }
}

// Whether these are in order, none is empty, and no two overlap or touch.
pub spec fn are_apart(spans: [Span]) -> Bool {
  (every span in spans { span.first <= span.last })
    and every n in 1..spans.size { spans[n - 1].last + 1 < spans[n].first }
}

// The stretches of days that are flagged. The first flag is for the day `first`.
pub fn stretches(first: DayNumber, flags: [Bool]) -> List<Span> {
  claim are_apart(result)
  claim every day: Int {
    (any span in result { span.has(day) })
      == (first <= day < first + flags.size and flags[day - first])
  }

  var found = List<Span>()
  for at, is_set in flags {
    invariant are_apart(found)
    invariant every span in found { first <= span.first and span.last < first + at }
    invariant (at > 0 and flags[at - 1])
      == (not found.is_empty() and found[found.size - 1].last == first + at - 1)
    invariant every span in found {
      every day in span.first..span.last + 1 { flags[day - first] }
    }

    invariant every n in 0..at {
      if flags[n] {
        any span in found { span.has(first + n) }
      }
    }

    if not is_set { continue }
    day = first + at
    if at > 0 and flags[at - 1] {
      found[found.size - 1].last = day
    } else {
      found.push(Span { first: day, last: day })
    }
  }

  found
}
