// Works out what a booking adds to its crew's log.
import ./history { Activity, Entry, Span }
import ./readiness { Travel }

// Travel out, the assignment and travel home. Travel of zero days has no entry.
pub fn crew_entries(crew_id: Int, assignment: Span, travel: Travel) -> List<Entry> {
  legs: List<(Activity, Span)> = [
    (:travel, Span { first: assignment.first - travel.days_out, last: assignment.first - 1 }),
    (:assignment, assignment),
    (:travel, Span { first: assignment.last + 1, last: assignment.last + travel.days_home }),
  ]

  legs
    .filter(((_, days)) => days.first <= days.last)
    .map(((activity, days)) => Entry { crew_id, is_own: false, activity, days })
}
