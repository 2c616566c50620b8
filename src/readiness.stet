// Decides for how long a crew stays complete, and who would have to be replaced.
import json { Json }
import sql { Row }
import time { Date, DayNumber }
import ./availability { Absence, PlannedDay }
import ./firefighters { Firefighter }
import ./spans { Span }

// With no qualification, it's the crew's size, toward which anyone counts.
pub data Need { qualification: Text?, count: Int }

pub const max_travel_days = 14

pub type TravelDays = Int where 0 <= it <= max_travel_days
pub data Travel is Json, Row { days_out: TravelDays, days_home: TravelDays }

// From the day that the crew leaves for an assignment to the day that it gets home.
pub fn Travel.around(self, assignment: Span) -> Span {
  Span { first: assignment.first - @days_out, last: assignment.last + @days_home }
}

pub data Member { firefighter: Firefighter, plan: List<PlannedDay> }

// A crew over some days, which include its travel. Each member has a plan for those days.
pub data Tour { days: Span, travel: Travel, needs: List<Need>, members: List<Member> }
  where every member in members { member.plan.size == days.last - days.first + 1 }

// ## The rule, for claims

pub spec fn is_qualified(firefighter: Firefighter, need: Need, day: Int) -> Bool {
  code = need.qualification else return true
  any held in firefighter.qualifications.value {
    held.code == code and if held.valid_through is some(last) { day <= last.day_number() }
  }
}

// Someone who arrives late or leaves early makes the journey alone, and has to be free for it.
spec fn is_present(tour: Tour, member: Member, day: Int) -> Bool {
  every at, planned in member.plan {
    if day - tour.travel.days_out <= tour.days.first + at <= day + tour.travel.days_home {
      planned.absence is none
    }
  }
}

// They're on the trip on each day that they're present, and on their own way out and home.
spec fn is_gone(tour: Tour, member: Member, day: Int) -> Bool {
  any counted in tour.days.first..tour.days.last + 1 {
    is_present(tour, member, counted)
      and counted - tour.travel.days_out <= day <= counted + tour.travel.days_home
  }
}

spec fn headcount(tour: Tour, need: Need, day: Int) -> Int {
  tour.members.count(
    member => is_present(tour, member, day) and is_qualified(member.firefighter, need, day)
  )
}

spec fn is_met(tour: Tour, need: Need, day: Int) -> Bool {
  headcount(tour, need, day) >= need.count
}

pub spec fn is_complete(tour: Tour, day: Int) -> Bool {
  every need in tour.needs { is_met(tour, need, day) }
}

pub spec fn is_stand_down_day(tour: Tour, given: DayNumber?) -> Bool {
  (if given is some(day) { tour.days.has(day) and not is_complete(tour, day) })
    and every day in tour.days.first..(given else tour.days.last + 1) { is_complete(tour, day) }
}

// ## Shortages

// The last day on which they count toward the need, if they ever do.
fn Member.qualified_through(self, need: Need) -> DayNumber? {
  claim every day: DayNumber {
    is_qualified(@firefighter, need, day) == (result is some(last) and day <= last)
  }

  code = need.qualification else return spans.end_of_time
  @firefighter.qualifications.value
    .filter(held => held.code == code)
    .map(held => held.valid_through.map(last => last.day_number()) else spans.end_of_time)
    .max()
}

// Why the crew can't count on a member on one of its days, if it can't.
fn Tour.absence(self, member: Member, day: Int) -> Absence? {
  require @days.has(day) and member.plan.size == @days.last - @days.first + 1
  claim (result is none) == is_present(self, member, day)

  at = day - @days.first
  for ahead in at..min(at + @travel.days_home + 1, member.plan.size) {
    if member.plan[ahead].absence is some(why) { return why }
  }

  for behind in max(at - @travel.days_out, 0)..at {
    if member.plan[behind].absence is some(why) { return why }
  }

  none
}

// Whether the crew can count on the member, for each of its days.
fn Tour.presence(self, member: Member) -> List<Bool> {
  require member.plan.size == @days.last - @days.first + 1
  claim result.size == member.plan.size
  claim every at, is_there in result { is_there == is_present(self, member, @days.first + at) }

  List.filled_by(member.plan.size, at => @absence(member, @days.first + at) is none)
}

// Whether the member is on the trip, for each of its days.
pub fn Tour.days_gone(self, member: Member) -> List<Bool> {
  require member.plan.size == @days.last - @days.first + 1
  claim result.size == member.plan.size
  claim every at, goes in result { goes == is_gone(self, member, @days.first + at) }

  presence = @presence(member)
  List.filled_by(presence.size, at => {
    presence[max(at - @travel.days_home, 0)..min(at + @travel.days_out + 1, presence.size)].has(
      true
    )
  })
}

// How many count toward a need, on each of a tour's days.
data Supply { need: Need, available: List<Int> }

spec fn is_supply(tour: Tour, supply: Supply) -> Bool {
  supply.available.size == max(tour.days.last - tour.days.first + 1, 0)
    and every day in tour.days.first..tour.days.last + 1 {
      supply.available[day - tour.days.first] == headcount(tour, supply.need, day)
    }
}

spec fn are_supplies(tour: Tour, supplies: [Supply]) -> Bool {
  supplies.size == tour.needs.size
    and every at, need in tour.needs { supplies[at].need == need and is_supply(tour, supplies[at]) }
}

fn Tour.supply_of(self, need: Need, presences: [List<Bool>]) -> Supply {
  proved require presences.size == @members.size and every n, presence in presences {
    presence.size == @members[n].plan.size and every at, is_there in presence {
      is_there == is_present(self, @members[n], @days.first + at)
    }
  }

  claim result.need == need and is_supply(self, result)

  var available = List.filled(max(@days.last - @days.first + 1, 0), 0)
  for done, member in @members {
    last = member.qualified_through(need) else continue
    for at, is_there in presences[done] {
      if is_there and @days.first + at <= last { available[at] += 1 }
    }
  }

  Supply { need, available }
}

// Who is there doesn't depend on the need, and what they hold doesn't depend on the day. Working
// out each just once is what keeps a large crew quick.
fn Tour.supplies(self) -> List<Supply> {
  claim are_supplies(self, result)

  presences = @members.map(member => @presence(member))
  @needs.map(need => @supply_of(need, presences))
}

fn Tour.first_day_short_of(self, supply: Supply, from: DayNumber) -> DayNumber? {
  require from >= @days.first
  claim if is_supply(self, supply) and result is some(day) {
    from <= day <= @days.last and not is_met(self, supply.need, day)
  }

  claim if is_supply(self, supply) {
    every day in from..(result else @days.last + 1) { is_met(self, supply.need, day) }
  }

  for day in from..@days.last + 1 {
    if supply.available[day - @days.first] < supply.need.count { return day }
  }

  none
}

// The first day on which the crew isn't complete. It's none if it lasts for the whole tour.
pub fn Tour.stand_down_day(self) -> DayNumber? {
  claim is_stand_down_day(self, result)

  @supplies().filter_map(supply => @first_day_short_of(supply, @days.first)).min()
}

pub fn Tour.stand_down_on(self) -> Date? {
  claim if result is some(date) {
    is_stand_down_day(self, date.day_number())
  } else {
    is_stand_down_day(self, none)
  }

  @stand_down_day().map(day => Date.from_day_number(day))
}

pub data Shortage { from: Date, qualification: Text?, needed: Int, available: Int }
pub Shortage is Json { writes_null = true }

// Whether this gives the first day from `from` on when the need isn't met, and how many there are.
spec fn is_shortage_of(tour: Tour, from: Int, need: Need, shortage: Shortage) -> Bool {
  day = shortage.from.day_number()
  shortage.qualification == need.qualification
    and shortage.needed == need.count
    and from <= day <= tour.days.last
    and shortage.available == headcount(tour, need, day)
    and shortage.available < shortage.needed
    and every earlier in from..day { is_met(tour, need, earlier) }
}

// Whether this has a shortage for each need that's ever unmet, and nothing else, earliest first.
pub spec fn lists_shortages(tour: Tour, listed: [Shortage]) -> Bool {
  lists_shortages_from(tour, tour.days.first, listed)
}

pub spec fn lists_shortages_from(tour: Tour, from: Int, listed: [Shortage]) -> Bool {
  (every shortage in listed {
    any need in tour.needs { is_shortage_of(tour, from, need, shortage) }
  })
    and (every need in tour.needs {
      (every day in from..tour.days.last + 1 { is_met(tour, need, day) })
        or any shortage in listed { is_shortage_of(tour, from, need, shortage) }
    })
    and every at in 1..listed.size { listed[at - 1].from <= listed[at].from }
}

fn Tour.shortage_of(self, supply: Supply, from: DayNumber) -> Shortage? {
  require from >= @days.first
  claim if is_supply(self, supply) {
    if result is some(shortage) {
      is_shortage_of(self, from, supply.need, shortage)
    } else {
      every day in from..@days.last + 1 { is_met(self, supply.need, day) }
    }
  }

  day = try @first_day_short_of(supply, from)
  Shortage {
    from: Date.from_day_number(day),
    qualification: supply.need.qualification,
    needed: supply.need.count,
    available: supply.available[day - @days.first],
  }
}

pub fn Tour.shortages(self) -> List<Shortage> {
  claim lists_shortages(self, result)

  @shortages_from(@days.first)
}

pub fn Tour.shortages_from(self, from: DayNumber) -> List<Shortage> {
  require from >= @days.first
  claim lists_shortages_from(self, from, result)

  @supplies().filter_map(supply => @shortage_of(supply, from)).sorted_by(shortage => shortage.from)
}

// ## Replacements

// They're essential if on that day the crew is short of something that they would count toward.
pub data Replacement is Json {
  needed_on: Date,
  firefighter_id: Int,
  name: Text,
  reason: Absence,
  is_essential: Bool,
}

// The crew had them the day before, or they're in it as it sets out, and now it can't count on
// them.
spec fn drops_out(tour: Tour, member: Member, day: Int) -> Bool {
  tour.days.has(day)
    and not is_present(tour, member, day)
    and if day == tour.days.first {
      not (member.plan.first()?.absence is some(:not_in_crew))
    } else {
      is_present(tour, member, day - 1)
    }
}

spec fn is_replacement_for(tour: Tour, member: Member, listed: Replacement) -> Bool {
  day = listed.needed_on.day_number()
  listed.firefighter_id == member.firefighter.id
    and listed.name == member.firefighter.name
    and drops_out(tour, member, day)
    and listed.is_essential == any need in tour.needs {
      is_qualified(member.firefighter, need, day) and not is_met(tour, need, day)
    }
}

spec fn lists_each_drop(tour: Tour, member: Member, end: Int, listed: [Replacement]) -> Bool {
  every day in tour.days.first..end {
    if drops_out(tour, member, day) {
      any each in listed {
        each.needed_on.day_number() == day and is_replacement_for(tour, member, each)
      }
    }
  }
}

// Whether this has each day on which a member drops out, and nothing else, earliest first.
pub spec fn lists_replacements(tour: Tour, listed: [Replacement]) -> Bool {
  (every each in listed {
    any member in tour.members { is_replacement_for(tour, member, each) }
  })
    and (every member in tour.members { lists_each_drop(tour, member, tour.days.last + 1, listed) })
    and every at in 1..listed.size { listed[at - 1].needed_on <= listed[at].needed_on }
}

// Someone who is replaced partway can work every day of their trip home, and couldn't have left a
// day later.
pub proof fn a_replacement_is_just_in_time(tour: Tour, member: Member, day: Int) {
  require drops_out(tour, member, day) and day > tour.days.first

  spec (leaves, stops) = (day - tour.days.first, day - tour.days.first + tour.travel.days_home)
  claim stops < member.plan.size and member.plan[stops].absence is not none
  claim every at in leaves..stops { member.plan[at].absence is none }
}

fn Tour.replacement(
  self,
  member: Member,
  day: DayNumber,
  reason: Absence,
  supplies: [Supply],
) -> Replacement {
  require @days.has(day)
  claim result.needed_on.day_number() == day
  claim if are_supplies(self, supplies) and drops_out(self, member, day) {
    is_replacement_for(self, member, result)
  }

  Replacement {
    needed_on: Date.from_day_number(day),
    firefighter_id: member.firefighter.id,
    name: member.firefighter.name,
    reason,
    is_essential: supplies.any(supply => {
      supply.available[day - @days.first] < supply.need.count
        and member.qualified_through(supply.need) is some(last)
        and day <= last
    }),
  }
}

fn Tour.replacements_for(self, member: Member, supplies: [Supply]) -> List<Replacement> {
  require member.plan.size == @days.last - @days.first + 1
  claim if are_supplies(self, supplies) {
    every each in result { is_replacement_for(self, member, each) }
  }

  claim if are_supplies(self, supplies) { lists_each_drop(self, member, @days.last + 1, result) }

  var found = List<Replacement>()
  var was_expected = not (member.plan.first()?.absence is some(:not_in_crew))
  for day in @days.first..@days.last + 1 {
    invariant was_expected
      == if day == @days.first {
        not (member.plan.first()?.absence is some(:not_in_crew))
      } else {
        is_present(self, member, day - 1)
      }

    absence = @absence(member, day)
    if was_expected and absence is some(reason) {
      found.push(@replacement(member, day, reason, supplies))
    }

    was_expected = absence is none
  }

  found
}

// Each day on which a member stops being available, earliest first. If they have to travel home,
// that's the day on which they set out.
pub fn Tour.replacements(self) -> List<Replacement> {
  claim lists_replacements(self, result)

  supplies = @supplies()
  @members
    .flat_map(member => @replacements_for(member, supplies))
    .sorted_by(replacement => replacement.needed_on)
}
