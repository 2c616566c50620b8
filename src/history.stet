// Turns what every crew has recorded about one person into a calendar of their days.
import json { Json }
import sql { Row }
import time { DayNumber }
import ./duty { DayKind, Limits }
import ./spans { Span }

pub type Activity = travel | assignment | rest
pub Activity is Json
pub Activity is Row

// The days on which someone is a member of a crew.
pub data Stay { crew_id: Int, days: Span }

// An entry in a crew's log. It's either this person's own, or about the whole crew. A leader or
// the agency recorded it by hand, or else it's a booking's.
pub data Entry { crew_id: Int, is_own: Bool, is_by_hand: Bool, activity: Activity, days: Span }

pub data History { stays: List<Stay> = [], entries: List<Entry> = [] }

pub fn History.is_member(self, crew_id: Int, day: Int) -> Bool {
  claim result == was_member(self, crew_id, day)

  @stays.any(stay => stay.crew_id == crew_id and stay.days.has(day))
}

// ## The rule, for claims

pub spec fn was_member(history: History, crew_id: Int, day: Int) -> Bool {
  any stay in history.stays {
    stay.crew_id == crew_id and stay.days.first <= day <= stay.days.last
  }
}

// Someone's own entry is about them wherever they go. A crew's is about that day's members.
spec fn is_about(history: History, entry: Entry, day: Int) -> Bool {
  entry.days.first <= day <= entry.days.last
    and (entry.is_own or was_member(history, entry.crew_id, day))
}

spec fn is_duty(entry: Entry) -> Bool { entry.activity == :travel or entry.activity == :assignment }

// Only the crew that someone is in can let them rest while it works.
spec fn excuses(history: History, entry: Entry, day: Int) -> Bool {
  is_about(history, entry, day)
    and entry.is_own
    and not is_duty(entry)
    and was_member(history, entry.crew_id, day)
}

pub spec fn is_excused(history: History, day: Int) -> Bool {
  any entry in history.entries { excuses(history, entry, day) }
}

// From duty that was recorded by hand, only a rest that was recorded by hand excuses them.
pub spec fn worked_by_hand(history: History, day: Int) -> Bool {
  (any entry in history.entries {
    entry.is_by_hand and is_about(history, entry, day) and is_duty(entry)
  }) and not any entry in history.entries { entry.is_by_hand and excuses(history, entry, day) }
}

pub spec fn worked_alone(history: History, day: Int) -> Bool {
  any entry in history.entries {
    is_about(history, entry, day) and entry.is_own and is_duty(entry)
  }
}

pub spec fn worked(history: History, day: Int) -> Bool {
  worked_alone(history, day)
    or worked_by_hand(history, day)
    or (not is_excused(history, day)
      and any entry in history.entries { is_about(history, entry, day) and is_duty(entry) })
}

pub spec fn rested(history: History, day: Int) -> Bool {
  not worked(history, day)
    and any entry in history.entries { is_about(history, entry, day) and not is_duty(entry) }
}

// Only crews that they aren't in have given them this rest, so their own crew's duty would cancel
// it.
pub spec fn rested_elsewhere(history: History, day: Int) -> Bool {
  rested(history, day) and not any entry in history.entries {
    is_about(history, entry, day) and was_member(history, entry.crew_id, day)
  }
}

pub spec fn follows_the_rule(history: History, day: Int, mark: Mark) -> Bool {
  (mark.kind == :duty) == worked(history, day)
    and (mark.kind == :rest) == rested(history, day)
    and (mark == :on_own_duty) == worked_alone(history, day)
    and (mark == :resting_elsewhere) == rested_elsewhere(history, day)
}

pub spec fn kind_on(history: History, day: Int) -> DayKind {
  if worked(history, day) { :duty } else if rested(history, day) { :rest } else { :unrecorded }
}

// Every day from `first` until `end`.
pub spec fn days_between(history: History, first: Int, end: Int) -> [DayKind] {
  range_list(first, end).map(day => kind_on(history, day))
}

pub spec fn all_before(history: History, day: Int) -> [DayKind] {
  days_between(history, spans.start_of_time, day)
}

// The harm to rule out, without asking which entry wins. A day that's duty by what was recorded by
// hand is still duty, whatever bookings add.
pub proof fn bookings_hide_no_duty(by_hand: History, whole: History, day: Int) {
  require by_hand.stays == whole.stays
  require by_hand.entries == whole.entries.filter(entry => entry.is_by_hand)
  claim if worked(by_hand, day) { worked(whole, day) }
}

// ## The calendar

// What an entry makes of a day. The whole crew's duty and someone's own rest from it each have two
// marks, by how they were recorded. Where entries share a day, the stronger mark wins, which is the
// later one here.
pub table Mark         | kind: DayKind {
  blank                | :unrecorded
  resting_elsewhere    | :rest
  resting              | :rest
  with_crew_by_booking | :duty
  excused_by_booking   | :rest
  with_crew_by_hand    | :duty
  excused_by_hand      | :rest
  on_own_duty          | :duty
}

table mark_for(activity: Activity, is_own: Bool, is_member: Bool, is_by_hand: Bool) -> Mark {
  _                      | false | false | _     => :blank
  :travel or :assignment | false | true  | true  => :with_crew_by_hand
  :travel or :assignment | false | true  | false => :with_crew_by_booking
  :travel or :assignment | true  | _     | _     => :on_own_duty
  :rest                  | true  | true  | true  => :excused_by_hand
  :rest                  | true  | true  | false => :excused_by_booking
  :rest                  | true  | false | _     => :resting_elsewhere
  :rest                  | false | true  | _     => :resting
}

fn History.mark_by(self, entry: Entry, day: Int) -> Mark {
  if not entry.days.has(day) { return :blank }
  mark_for(entry.activity, entry.is_own, @is_member(entry.crew_id, day), entry.is_by_hand)
}

// Whether this is the strongest mark that the first `done` entries give the day.
spec fn is_strongest(history: History, done: Int, day: Int, mark: Mark) -> Bool {
  0 <= done <= history.entries.size
    and (every n in 0..done { Int(history.mark_by(history.entries[n], day)) <= Int(mark) })
    and (mark == :blank or any n in 0..done { history.mark_by(history.entries[n], day) == mark })
}

fn stronger(a: Mark, b: Mark) -> Mark {
  if Int(b) > Int(a) { b } else { a }
}

fn History.add_marks(self, edit marks: [Mark], days: Span, entry: Entry) {
  require marks.size == max(days.last - days.first + 1, 0)
  claim every at, mark in marks {
    mark == stronger((old marks)[at], @mark_by(entry, days.first + at))
  }

  for day in max(entry.days.first, days.first)..min(entry.days.last, days.last) + 1 {
    edit mark = marks[day - days.first]
    mark = stronger(mark, @mark_by(entry, day))
  }
}

// Returns a mark for each of the days, in order.
pub fn History.marks(self, days: Span) -> List<Mark> {
  claim result.size == max(days.last - days.first + 1, 0)
  claim every at, mark in result { follows_the_rule(self, days.first + at, mark) }

  var marks = List.filled(max(days.last - days.first + 1, 0), Mark.blank)
  for done, entry in @entries {
    invariant every at, mark in marks { is_strongest(self, done, days.first + at, mark) }

    @add_marks(edit marks, days, entry)
  }

  marks
}

pub fn History.calendar(self, days: Span) -> List<DayKind> {
  claim result.size == max(days.last - days.first + 1, 0)
  claim every at, kind in result {
    (kind == :duty) == worked(self, days.first + at)
      and (kind == :rest) == rested(self, days.first + at)
  }

  @marks(days).map(mark => mark.kind)
}

// ## Counting from part of a history

// No record is earlier than this, since its dates are `fields.Day`s.
pub const earliest_day: DayNumber = 10_957  // 2000-01-01

// A history that's whole from `read_from` on. Counting starts at zero on `since`.
pub data Countable { history: History, read_from: DayNumber, since: DayNumber }

// The days that are counted, as `day` begins.
pub spec fn Countable.past(self, day: Int) -> [DayKind] { days_between(@history, @since, day) }

// Whether this goes back far enough to count from on `day`: to a full rest, or before any record.
pub spec fn Countable.is_enough(self, day: Int, limits: Limits) -> Bool {
  @read_from <= @since <= day
    and (every skipped in @read_from..@since { kind_on(@history, skipped) == :unrecorded })
    and (@read_from <= earliest_day
      or any end in 1..day - @since + 1 { duty.rest_run(@past(day)[..end]) >= limits.rest_days })
}

// Whether `whole` could be all of this person's records. It may have anything before `read_from`.
pub spec fn Countable.is_part_of(self, whole: History) -> Bool {
  (every entry in whole.entries { entry.days.first >= earliest_day })
    and every day in @read_from..spans.end_of_time + 1 {
      kind_on(whole, day) == kind_on(@history, day)
    }
}

// On `day` or after it, and whatever `planned` days follow, the count is that of the whole history.
pub proof fn count_is_that_of_the_whole(
  known: Countable,
  whole: History,
  day: DayNumber,
  later: DayNumber,
  planned: [DayKind],
  limits: Limits,
) {
  require known.is_enough(day, limits) and known.is_part_of(whole) and day <= later
  claim duty.duty_count(known.past(later) + planned, limits.rest_days)
    == duty.duty_count(all_before(whole, later) + planned, limits.rest_days)

  spec unread = all_before(whole, known.since)
  prove all_before(whole, later) == unread + known.past(later)
  prove duty.count_alike(unread + known.past(later), known.past(later), limits) by {
    if known.read_from <= earliest_day {
      duty.unrecorded_days_add_nothing([], unread, limits)
      duty.counts_stay_alike(unread, [], known.past(later), limits)
    } else {
      prove every end in 1..day - known.since + 1 {
        if duty.rest_run(known.past(day)[..end]) >= limits.rest_days {
          duty.count_alike(unread + known.past(later), known.past(later), limits)
        }
      } by {
        duty.earlier_days_dont_matter(unread, known.past(later), end, limits)
      }
    }
  }

  duty.counts_stay_alike(unread + known.past(later), known.past(later), planned, limits)
}

// So records that were read for one day will do for any later one.
pub proof fn stays_enough(known: Countable, day: Int, later: Int, limits: Limits) {
  require known.is_enough(day, limits) and day <= later
  claim known.is_enough(later, limits)
}

// Returns none if the count on `day` could depend on days before `read_from`.
pub fn History.countable(
  take self,
  read_from: DayNumber,
  day: DayNumber,
  limits: Limits,
) -> Countable? {
  require read_from <= day
  claim if read_from <= earliest_day { result is not none }
  claim if result is some(known) {
    known.history == old self and known.read_from == read_from and known.is_enough(day, limits)
  }

  first_recorded = @entries.map(entry => entry.days.first).min() else day
  known = Countable { history: self, read_from, since: first_recorded.clamp(read_from, day) }
  if read_from <= earliest_day or duty.has_full_rest(known.before(day), limits) {
    known
  } else {
    none
  }
}

// The last day that any entry covers.
pub fn History.last_recorded(self) -> DayNumber? {
  claim every entry in @entries { result is some(last) and entry.days.last <= last }

  @entries.map(entry => entry.days.last).max()
}

// The days that make up someone's count as `day` begins. Of the unrecorded days that follow their
// last entry it has only the first, since the rest change nothing and there may be decades of them.
pub fn Countable.before(self, day: DayNumber) -> List<DayKind> {
  claim result.size <= max(day - @since, 0)
  claim every at, kind in result {
    (kind == :duty) == worked(@history, @since + at)
      and (kind == :rest) == rested(@history, @since + at)
  }

  claim every left_out in @since + result.size..day {
    not worked(@history, left_out)
      and not rested(@history, left_out)
      and (result.is_empty() or result[result.size - 1] == :unrecorded)
  }

  claim result == @past(day)[..result.size]
  claim every limits: Limits { duty.count_alike(result, @past(day), limits) } by {
    duty.unrecorded_days_add_nothing(result, @past(day)[result.size..], limits)
  }

  last_recorded = @history.last_recorded() else return []
  @history.calendar(Span { first: @since, last: min(day - 1, last_recorded + 1) })
}
