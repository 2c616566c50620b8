// Decides for how long a crew stays complete, and who would have to be replaced.
import json { Json }
import time { Date, DayNumber }
import ./availability { Absence, PlannedDay }
import ./firefighters { Firefighter }
import ./history { Span }

// With no qualification, it's the crew's size, toward which anyone counts.
pub data Need { qualification: Text?, count: Int }

pub const max_travel_days = 14

pub type TravelDays = Int where 0 <= it <= max_travel_days
pub data Travel is Json { days_out: TravelDays, days_home: TravelDays }

pub data Member { firefighter: Firefighter, plan: List<PlannedDay> }

// A crew over some days, which include its travel. Each member has a plan for those days.
pub data Tour { days: Span, travel: Travel, needs: List<Need>, members: List<Member> }
  where every member in members { member.plan.size == days.last - days.first + 1 }

// ## The rule, for claims

spec fn is_qualified(member: Member, need: Need, day: Int) -> Bool {
  code = need.qualification else return true
  any held in member.firefighter.qualifications.value {
    held.code == code and if held.valid_through is some(last) { day <= last.day_number() }
  }
}

// Someone who arrives late or leaves early makes the journey alone, and has to be free for it.
spec fn is_present(tour: Tour, member: Member, day: Int) -> Bool {
  every at, planned in member.plan {
    if day - tour.travel.days_out <= tour.days.first + at <= day + tour.travel.days_home {
      planned.absence is none
    }
  }
}

spec fn is_met(tour: Tour, need: Need, day: Int) -> Bool {
  tour.members.count(member => is_present(tour, member, day) and is_qualified(member, need, day))
    >= need.count
}

pub spec fn is_complete(tour: Tour, day: Int) -> Bool {
  every need in tour.needs { is_met(tour, need, day) }
}

// ## Shortages

fn Member.holds(self, need: Need, day: Int) -> Bool {
  claim result == is_qualified(self, need, day)

  code = need.qualification else return true
  @firefighter.qualifications.value.any(held => held.code == code and held.is_valid_on(day))
}

// Why the crew can't count on a member on one of its days, if it can't.
fn Tour.absence(self, member: Member, day: Int) -> Absence? {
  require @days.has(day) and member.plan.size == @days.last - @days.first + 1
  claim (result is none) == is_present(self, member, day)

  at = day - @days.first
  for ahead in at..min(at + @travel.days_home + 1, member.plan.size) {
    if member.plan[ahead].absence is some(why) { return why }
  }

  for behind in max(at - @travel.days_out, 0)..at {
    if member.plan[behind].absence is some(why) { return why }
  }

  none
}

fn Tour.available(self, need: Need, day: Int) -> Int {
  require @days.has(day)
  claim (result >= need.count) == is_met(self, need, day)

  @members.count(member => @absence(member, day) is none and member.holds(need, day))
}

fn Tour.first_day_short_of(self, need: Need) -> DayNumber? {
  claim if result is some(day) { @days.has(day) and not is_met(self, need, day) }
  claim every day in @days.first..(result else @days.last + 1) { is_met(self, need, day) }

  for day in @days.first..@days.last + 1 {
    if @available(need, day) < need.count { return day }
  }

  none
}

// The first day on which the crew isn't complete. It's none if it lasts for the whole tour.
pub fn Tour.stand_down_day(self) -> DayNumber? {
  claim if result is some(day) { @days.has(day) and not is_complete(self, day) }
  claim every day in @days.first..(result else @days.last + 1) { is_complete(self, day) }

  @needs.filter_map(need => @first_day_short_of(need)).min()
}

pub fn Tour.stand_down_on(self) -> Date? { @stand_down_day().map(day => Date.from_day_number(day)) }

pub data Shortage { from: Date, qualification: Text?, needed: Int, available: Int }
pub Shortage is Json { writes_null = true }

// The first day on which each need isn't met, earliest first.
pub fn Tour.shortages(self) -> List<Shortage> {
  @needs
    .filter_map(need => {
      day = try @first_day_short_of(need)
      Shortage {
        from: Date.from_day_number(day),
        qualification: need.qualification,
        needed: need.count,
        available: @available(need, day),
      }
    })
    .sorted_by(shortage => shortage.from)
}

// ## Replacements

// They're essential if on that day the crew is short of something that they would count toward.
pub data Replacement is Json {
  needed_on: Date,
  firefighter_id: Int,
  name: Text,
  reason: Absence,
  is_essential: Bool,
}

// Each day on which a member stops being available, earliest first. If they have to travel home,
// that's the day on which they set out.
pub fn Tour.replacements(self) -> List<Replacement> {
  var found = List<Replacement>()
  for member in @members {
    var was_expected = not (member.plan.first()?.absence is some(:not_in_crew))
    for day in @days.first..@days.last + 1 {
      absence = @absence(member, day)
      if was_expected and absence is some(reason) {
        found.push(Replacement {
          needed_on: Date.from_day_number(day),
          firefighter_id: member.firefighter.id,
          name: member.firefighter.name,
          reason,
          is_essential: @needs.any(need => {
            member.holds(need, day) and @available(need, day) < need.count
          }),
        })
      }

      was_expected = absence is none
    }
  }

  found.sorted_by(replacement => replacement.needed_on)
}
