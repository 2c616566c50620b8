// Works out what a booking adds to its crew's log.
import time { DayNumber }
import ./duty { Limits }
import ./history { Activity, Entry, Span }
import ./offered_rests
import ./readiness { Tour, Travel }
import ./rosters { Roster }

// Travel out, the assignment and travel home. Travel of zero days has no entry.
pub fn crew_entries(crew_id: Int, assignment: Span, travel: Travel) -> List<Entry> {
  legs: List<(Activity, Span)> = [
    (:travel, Span { first: assignment.first - travel.days_out, last: assignment.first - 1 }),
    (:assignment, assignment),
    (:travel, Span { first: assignment.last + 1, last: assignment.last + travel.days_home }),
  ]

  legs
    .filter(((_, days)) => days.first <= days.last)
    .map(((activity, days)) => Entry { crew_id, is_own: false, activity, days })
}

// The stretches of days that are flagged. The first flag is for the day `first`.
fn stretches(first: DayNumber, flags: [Bool]) -> List<Span> {
  var found = List<Span>()
  for at, is_set in flags {
    if not is_set { continue }
    day = first + at
    if at > 0 and flags[at - 1] {
      found[found.size - 1].last = day
    } else {
      found.push(Span { first: day, last: day })
    }
  }

  found
}

// Someone's own rests: the trip days on which they stay behind, and those that the offer relies on.
// `at` is the person's place in both the roster and the tour.
pub fn rests_of(roster: Roster, tour: Tour, at: Int, limits: Limits) -> List<Entry> {
  require 0 <= at < roster.people.size
  proved require roster.is_planned_by(tour, limits) and tour.days.first <= tour.days.last

  (records, crew_id, trip) = (roster.people[at].known.history, roster.crew.id, tour.days)
  (is_gone, marks) = (tour.days_gone(tour.members[at]), records.marks(trip))
  needed = offered_rests.needed_by(roster, tour, at, limits)
    .map(rest => Span.of_dates(rest.first_day, rest.last_day))
  last = max(trip.last, needed.map(rest => rest.last).max() else trip.last)
  is_resting = List.filled_by(last - trip.first + 1, n => {
    day = trip.first + n
    stays_behind = trip.has(day)
      and not is_gone[n]
      and marks[n] != :on_own_duty
      and records.is_member(crew_id, day)
    stays_behind or needed.any(rest => rest.has(day))
  })

  stretches(trip.first, is_resting)
    .map(days => Entry { crew_id, is_own: true, activity: :rest, days })
}
