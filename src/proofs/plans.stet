// Shows that `can_work` is what a plan says, and what that means for the person.
part of availability

spec fn follows_the_records(
  known: Countable,
  crew_id: Int,
  days: Span,
  planned: [PlannedDay],
  limits: Limits,
) -> Bool {
  every at, day in planned {
    works =
      may_work(known, crew_id, days, days.first + at, planned[..at].map(each => each.kind), limits)
    (day.absence is none) == works
      and day.kind
        == if works { :duty } else { kind_if_absent(known.history, crew_id, days.first + at) }
  }
}

// A day that they're counted on leaves them within the limit, counting from their whole history.
pub proof fn nobody_works_past_the_limit(
  known: Countable,
  whole: History,
  loaded_for: DayNumber,
  crew_id: Int,
  days: Span,
  day: Int,
  limits: Limits,
) {
  require known.is_enough(loaded_for, limits)
    and known.is_part_of(whole)
    and loaded_for <= days.first
  require days.has(day) and can_work(known, crew_id, days, day, limits)

  spec planned = days_planned(known, crew_id, days, day, limits) + [DayKind.duty]
  claim duty.duty_count(history.all_before(whole, days.first) + planned, limits.rest_days)
    <= limits.max_duty_days

  history.count_is_that_of_the_whole(known, whole, loaded_for, days.first, planned, limits)
}

// A day that a plan takes for rest is still a rest once `added` is recorded for the whole crew.
// That can be any entry, by hand or a booking's, on days that the crew hadn't planned to rest. If
// it's by hand, they can't be days of a booking's rest either.
pub proof fn a_planned_rest_outlasts_the_crews_duty(
  known: Countable,
  added: history.Entry,
  after: History,
  days: Span,
  day: Int,
  limits: Limits,
) {
  require after.stays == known.history.stays and after.entries == known.history.entries + [added]
  require days.has(day) and not added.is_own
  require not any entry in known.history.entries {
    entry.crew_id == added.crew_id
      and (not entry.is_own or (added.is_by_hand and not entry.is_by_hand))
      and entry.activity == :rest
      and entry.days.has(day)
  }

  // The database refuses two crews for one person on one day.
  require every one in after.stays {
    every other in after.stays {
      if one.days.has(day) and other.days.has(day) { one.crew_id == other.crew_id }
    }
  }

  claim if days_planned(known, added.crew_id, days, day + 1, limits).last() is some(:rest) {
    history.rested(after, day)
  }
}

// Someone who is free throughout, and has no duty afterward, can work all of the days exactly if
// those and the days that they bring are within the limit.
pub proof fn a_free_person_gets_all_their_days(
  known: Countable,
  crew_id: Int,
  days: Span,
  end: Int,
  limits: Limits,
) {
  require days.first < end <= days.last + 1
  require every day in days.first..days.last + 1 { is_free_for(known.history, crew_id, day) }
  require every day in days.last + 1..spans.end_of_time + 1 {
    not history.worked(known.history, day)
  }

  decreases end - days.first

  spec brought = duty.duty_count(known.past(days.first), limits.rest_days)
  spec works_all = every day in days.first..end { can_work(known, crew_id, days, day, limits) }
  claim works_all == (brought + end - days.first <= limits.max_duty_days)
  claim if works_all {
    duty.duty_count(
      known.past(days.first) + days_planned(known, crew_id, days, end, limits),
      limits.rest_days,
    ) == brought + end - days.first
  }

  there_is_no_later_duty(known.history, crew_id, days, end, 0, limits)
  if end - 1 > days.first {
    a_free_person_gets_all_their_days(known, crew_id, days, end - 1, limits)
  }
}

proof fn there_is_no_later_duty(
  records: History,
  crew_id: Int,
  days: Span,
  from: Int,
  room: Int,
  limits: Limits,
) {
  require every day in from..spans.end_of_time + 1 {
    not is_later_duty(records, crew_id, days, day)
  }

  decreases spans.end_of_time + 1 - from
  claim later_duty_from(records, crew_id, days, from, room, limits) == 0

  if from <= spans.end_of_time {
    there_is_no_later_duty(records, crew_id, days, from + 1, room + 1, limits)
  }
}
