// Works out on which days a crew could count on one person, if it worked every day.
//
// Their "later duty" is any that's already recorded for them, by hand or by a booking, apart from
// the crew's work that's being planned. A plan has to keep days back for it.
import json { Json }
import time { DayNumber }
import ./duty { DayKind, Limits, Tally }
import ./history { Countable, History, Mark }
import ./spans { Span }

part proofs/later_duty, proofs/plans

// Why a crew can't count on someone.
pub type Absence =
  | not_in_crew
  | resting
  | on_other_duty
  | at_limit
  | later_duty  // Working now would take them past the limit on their later duty.

// Callers know that case by its name from before there were bookings.
pub Absence is Json { later_duty as "booked_later" }

// `kind` is what the day would be for them. If they're absent, that's `kind_if_absent`.
pub data PlannedDay { kind: DayKind, absence: Absence? }

// A day on which the crew wants someone. `conflict` is what the record has against that.
data Opening { if_absent: DayKind, conflict: Absence?, later_duty_after: Int }

// Someone's count once the days of a plan have followed their past.
pub spec fn count_after(past: [DayKind], plan: [PlannedDay], limits: Limits) -> Int {
  duty.duty_count(past + plan.map(day => day.kind), limits.rest_days)
}

fn Opening.absence(self, duty_days: Int, limits: Limits) -> Absence? {
  if @conflict is not none { return @conflict }
  if duty_days >= limits.max_duty_days { return :at_limit }
  if duty_days + @later_duty_after >= limits.max_duty_days { return :later_duty }
  none
}

// Has them work every day that they may.
fn plan(past: [DayKind], openings: [Opening], limits: Limits) -> List<PlannedDay> {
  claim result.size == openings.size
  claim every at, day in result {
    is_planned_well(past, result[..at], day, openings[at], limits)
  }

  var so_far = duty.tally(past, limits), days = List<PlannedDay>()
  for opening in openings {
    invariant so_far.duty_days == count_after(past, days, limits)
    invariant so_far.rest_days == duty.rest_run(past + days.map(day => day.kind))

    absence = opening.absence(so_far.duty_days, limits)
    kind = if absence is none { DayKind.duty } else { opening.if_absent }
    so_far = so_far.after(kind, limits)
    days.push(PlannedDay { kind, absence })
  }

  days
}

spec fn is_planned_well(
  past: [DayKind],
  earlier: [PlannedDay],
  day: PlannedDay,
  opening: Opening,
  limits: Limits,
) -> Bool {
  count = count_after(past, earlier, limits) + 1
  works = opening.conflict is none
    and count <= limits.max_duty_days
    and count + opening.later_duty_after <= limits.max_duty_days
  (day.absence is none) == works
    and (day.absence is some(:not_in_crew)) == (opening.conflict is some(:not_in_crew))
    and day.kind == if works { :duty } else { opening.if_absent }
}

// The days of later duty from `from` on, until there's room for a full rest. Each such day is
// flagged, and `room` days are free already.
pub spec fn later_duty_in(flags: [Bool], from: Int, room: Int, rest_days: Int) -> Int {
  decreases flags.size - from
  claim result >= 0

  if from < 0 or from >= flags.size or room >= rest_days { return 0 }
  if flags[from] { return 1 + later_duty_in(flags, from + 1, 0, rest_days) }
  later_duty_in(flags, from + 1, room + 1, rest_days)
}

// For each day, counts the later duty that follows it before there's room for a full rest. That's a
// duty count run backward, in which any day that isn't flagged could be a rest.
fn later_duty_after_each(flags: [Bool], limits: Limits) -> List<Int> {
  claim result.size == flags.size
  claim every at, count in result { count == later_duty_in(flags, at + 1, 0, limits.rest_days) }

  var counts = List.filled(flags.size, 0), so_far = Tally {}
  for at, is_duty in reverse flags {
    invariant if so_far.rest_days >= limits.rest_days { so_far.duty_days == 0 }
    invariant every room in 0..limits.rest_days + 1 {
      later_duty_in(flags, at, room, limits.rest_days)
        == if room + so_far.rest_days >= limits.rest_days { 0 } else { so_far.duty_days }
    }

    counts[at] = so_far.duty_days
    so_far = so_far.after(if is_duty { :duty } else { :rest }, limits)
  }

  counts
}

table conflict_for(is_member: Bool, mark: Mark) -> Absence? {
  false | _                                       => :not_in_crew
  true  | :resting or :resting_elsewhere          => :resting
  true  | :excused_by_hand or :excused_by_booking => :resting
  true  | :on_own_duty                            => :on_other_duty
  true  | :blank or :with_crew_by_hand or :with_crew_by_booking => none
}

fn openings_for(known: Countable, crew_id: Int, days: Span, limits: Limits) -> List<Opening> {
  require days.first <= days.last
  claim result.size == days.last - days.first + 1
  claim every at, opening in result {
    opening.if_absent == kind_if_absent(known.history, crew_id, days.first + at)
      and (opening.conflict is some(:not_in_crew))
        == not history.was_member(known.history, crew_id, days.first + at)
      and (opening.conflict is none) == is_free_for(known.history, crew_id, days.first + at)
  }

  claim every at, opening in result {
    opening.later_duty_after
      == later_duty_from(known.history, crew_id, days, days.first + at + 1, 0, limits)
  }

  size = days.last - days.first + 1
  last_recorded = known.history.last_recorded() else days.last
  marks = known.history.marks(Span { first: days.first, last: max(days.last, last_recorded) })
  conflicts = List.filled_by(size, at => {
    conflict_for(known.history.is_member(crew_id, days.first + at), marks[at])
  })

  // This crew's own duty on these days is what's being planned, so it isn't later duty.
  flags = List.filled_by(marks.size, at => {
    marks[at].kind == :duty and (at >= size or conflicts[at] is not none)
  })

  later_duty_after = later_duty_after_each(flags, limits)
  prove every at in 0..size {
    later_duty_after[at]
      == later_duty_from(known.history, crew_id, days, days.first + at + 1, 0, limits)
  } by {
    flags_count_alike(known.history, crew_id, days, flags, at + 1, 0, limits)
  }

  List.filled_by(size, at => {
    is_canceled = marks[at] == :resting_elsewhere and conflicts[at] is some(:resting)
    if_absent = if is_canceled { DayKind.duty } else { marks[at].kind }
    Opening { if_absent, conflict: conflicts[at], later_duty_after: later_duty_after[at] }
  })
}

pub spec fn is_free_for(records: History, crew_id: Int, day: Int) -> Bool {
  history.was_member(records, crew_id, day)
    and not history.rested(records, day)
    and not history.worked_alone(records, day)
}

// A day that they aren't counted on stays as it's recorded, unless it's another crew's rest. That
// would become duty as soon as this crew's work was recorded, so it can't reset their count.
spec fn kind_if_absent(records: History, crew_id: Int, day: Int) -> DayKind {
  if history.was_member(records, crew_id, day) and history.rested_elsewhere(records, day) {
    :duty
  } else {
    history.kind_on(records, day)
  }
}

// Whether the day has duty, recorded by hand or by a booking, that a plan for `days` has to leave
// room for.
pub spec fn is_later_duty(records: History, crew_id: Int, days: Span, day: Int) -> Bool {
  history.worked(records, day) and (day > days.last or not is_free_for(records, crew_id, day))
}

// Like `later_duty_in`, but straight from the records, however far ahead they go.
pub spec fn later_duty_from(
  records: History,
  crew_id: Int,
  days: Span,
  from: Int,
  room: Int,
  limits: Limits,
) -> Int {
  decreases spans.end_of_time + 1 - from
  claim result >= 0

  if from > spans.end_of_time or room >= limits.rest_days { return 0 }
  if is_later_duty(records, crew_id, days, from) {
    return 1 + later_duty_from(records, crew_id, days, from + 1, 0, limits)
  }

  later_duty_from(records, crew_id, days, from + 1, room + 1, limits)
}

// Whether they may work with the crew on `day`, once `planned` has followed their past.
spec fn may_work(
  known: Countable,
  crew_id: Int,
  days: Span,
  day: Int,
  planned: [DayKind],
  limits: Limits,
) -> Bool {
  count = duty.duty_count(known.past(days.first) + planned, limits.rest_days) + 1
  is_free_for(known.history, crew_id, day)
    and count + later_duty_from(known.history, crew_id, days, day + 1, 0, limits)
      <= limits.max_duty_days
}

// Their days from the first until `end`. They work whenever they may.
pub spec fn days_planned(
  known: Countable,
  crew_id: Int,
  days: Span,
  end: Int,
  limits: Limits,
) -> [DayKind] {
  decreases end - days.first

  if end <= days.first { return [] }
  earlier = days_planned(known, crew_id, days, end - 1, limits)
  works = may_work(known, crew_id, days, end - 1, earlier, limits)
  earlier + [if works { DayKind.duty } else { kind_if_absent(known.history, crew_id, end - 1) }]
}

// Whether a crew that works on all of `days` can count on them for one, by their records alone.
pub spec fn can_work(known: Countable, crew_id: Int, days: Span, day: Int, limits: Limits) -> Bool {
  may_work(known, crew_id, days, day, days_planned(known, crew_id, days, day, limits), limits)
}

// Returns a plan for each of the days, in order.
pub fn with_crew(known: Countable, crew_id: Int, days: Span, limits: Limits) -> List<PlannedDay> {
  require days.first <= days.last
  claim result.size == days.last - days.first + 1

  // The plan drops no recorded duty, and makes up no rest.
  claim every at, day in result {
    (if history.worked(known.history, days.first + at) { day.kind == :duty })
      and (if day.kind == :rest { history.rested(known.history, days.first + at) })
  }

  // Nobody is counted on while they're elsewhere, or for a day that takes them past the limit.
  claim every at, day in result {
    if day.absence is none {
      is_free_for(known.history, crew_id, days.first + at)
        and day.kind == :duty
        and count_after(known.past(days.first), result[..at + 1], limits) <= limits.max_duty_days
    }
  }

  claim every at, day in result {
    (day.absence is none) == can_work(known, crew_id, days, days.first + at, limits)
  }

  claim every at, day in result {
    (day.absence is some(:not_in_crew))
      == not history.was_member(known.history, crew_id, days.first + at)
  }

  past = known.before(days.first)
  planned = plan(past, openings_for(known, crew_id, days, limits), limits)
  prove every at in 0..planned.size + 1 {
    count_after(past, planned[..at], limits)
      == count_after(known.past(days.first), planned[..at], limits)
  }

  // Each day is settled by those before it, so only one plan follows the records.
  prove follows_the_records(known, crew_id, days, planned, limits)
  prove every at in 0..planned.size {
    planned[..at].map(day => day.kind)
      == days_planned(known, crew_id, days, days.first + at, limits)
  }

  planned
}

// Their days as they're recorded, for a crew whose duty on all of them is in its log. No limit
// holds anyone back, since duty past a limit is worked all the same.
pub fn as_recorded(records: History, crew_id: Int, days: Span) -> List<PlannedDay> {
  claim result.size == max(days.last - days.first + 1, 0)
  claim every at, day in result {
    (day.absence is none) == is_free_for(records, crew_id, days.first + at)
  }

  marks = records.marks(days)
  List.filled_by(marks.size, at => PlannedDay {
    kind: marks[at].kind,
    absence: conflict_for(records.is_member(crew_id, days.first + at), marks[at]),
  })
}
