// Reads what's needed to judge some crews: what each requires, its members, and their histories.
import sql { Row }
import time { Date }
import server/db { Tx }
import ./access
import ./availability
import ./crew_types { CrewType }
import ./crews { Crew }
import ./duty { Limits }
import ./firefighters { Firefighter }
import ./history { Countable }
import ./readiness { Member, Need, Tour, Travel }
import ./records
import ./spans { Span }

pub data Person { firefighter: Firefighter, known: Countable }

// `people` has everyone who's a member on any of the days that it was read for, once each. Only
// this module can build or change one, so what `load` claims of the needs holds wherever it goes.
pub type Roster {
  pub readonly crew: Crew,
  pub readonly needs: List<Need>,
  pub readonly people: List<Person>,
}

// ## The rule, for claims

// Whether these are the type's size and each of its qualifications, and nothing else.
spec fn are_needs_of(crew_type: CrewType, needs: [Need]) -> Bool {
  needs.size == crew_type.required.value.size + 1
    and (any need in needs {
      need.qualification is none and need.count == crew_type.min_size
    })
    and every code, count in crew_type.required.value {
      any need in needs {
        need.qualification is some(needed) and needed == code and need.count == count
      }
    }
}

// Whether everyone's history goes back far enough to count from on `day`.
pub spec fn Roster.is_read_for(self, day: Int, limits: Limits) -> Bool {
  every person in @people { person.known.is_enough(day, limits) }
}

// They can work on `day`, and on each day that it would take them to get there and to get home.
pub spec fn Roster.can_send(
  self,
  person: Person,
  days: Span,
  travel: Travel,
  day: Int,
  limits: Limits,
) -> Bool {
  every away in max(day - travel.days_out, days.first)..min(day + travel.days_home, days.last) + 1 {
    availability.can_work(person.known, @crew.id, days, away, limits)
  }
}

// They go on each day that they can be sent for, and on the days that it takes to get there and
// home.
pub spec fn Roster.takes_along(
  self,
  person: Person,
  days: Span,
  travel: Travel,
  day: Int,
  limits: Limits,
) -> Bool {
  any counted in days.first..days.last + 1 {
    @can_send(person, days, travel, counted, limits)
      and counted - travel.days_out <= day <= counted + travel.days_home
  }
}

pub spec fn Roster.headcount(
  self,
  days: Span,
  travel: Travel,
  need: Need,
  day: Int,
  limits: Limits,
) -> Int {
  @people.count(person => {
    @can_send(person, days, travel, day, limits)
      and readiness.is_qualified(person.firefighter, need, day)
  })
}

pub spec fn Roster.is_complete(self, days: Span, travel: Travel, day: Int, limits: Limits) -> Bool {
  every need in @needs { @headcount(days, travel, need, day, limits) >= need.count }
}

// Whether the member is this person, with the plan that their records give.
spec fn Roster.is_plan_of(
  self,
  person: Person,
  member: Member,
  days: Span,
  limits: Limits,
) -> Bool {
  identical(member.firefighter, person.firefighter)
    and member.plan.size == days.last - days.first + 1
    and every at, day in member.plan {
      (day.absence is none)
          == availability.can_work(person.known, @crew.id, days, days.first + at, limits)
        and (day.absence is some(:not_in_crew))
          == not history.was_member(person.known.history, @crew.id, days.first + at)
    }
}

pub spec fn Roster.is_planned_by(self, tour: Tour, limits: Limits) -> Bool {
  tour.needs == @needs
    and tour.members.size == @people.size
    and every at, person in @people { @is_plan_of(person, tour.members[at], tour.days, limits) }
}

// ## Planning and reading

// These have to be among the days that the roster was read for.
pub fn Roster.tour(self, days: Span, travel: Travel, limits: Limits) -> Tour {
  require days.first <= days.last
  proved require @is_read_for(days.first, limits)
  claim result.days == days and result.travel == travel and @is_planned_by(result, limits)
  claim every day in days.first..days.last + 1 {
    readiness.is_complete(result, day) == @is_complete(days, travel, day, limits)
  }

  members = @people.map(person => Member {
    firefighter: person.firefighter,
    plan: availability.with_crew(person.known, @crew.id, days, limits),
  })

  Tour { days, travel, needs: @needs, members }
}

// The crew on a trip that's in its log.
pub fn Roster.recorded_tour(self, days: Span, travel: Travel) -> Tour {
  require days.first <= days.last
  claim result.days == days and result.travel == travel and result.needs == @needs
  claim result.members.size == @people.size and every n, member in result.members {
    identical(member.firefighter, @people[n].firefighter) and every at, day in member.plan {
      (day.absence is none)
        == availability.is_free_for(@people[n].known.history, @crew.id, days.first + at)
    }
  }

  members = @people.map(person => Member {
    firefighter: person.firefighter,
    plan: availability.as_recorded(person.known.history, @crew.id, days),
  })

  Tour { days, travel, needs: @needs, members }
}

fn needs_of(crew_type: CrewType) -> List<Need> {
  claim are_needs_of(crew_type, result)

  [Need { qualification: none, count: crew_type.min_size }]
    + crew_type.required.value.map((code, count) => Need { qualification: code, count })
}

data Seat is Row { crew_id: Int, firefighter: Firefighter }

pub fn load(edit tx: Tx, wanted: [Crew], days: Span, limits: Limits) -> List<Roster> {
  claim if succeeds {
    result.size == wanted.size and every at, roster in result {
      roster.crew == wanted[at] and roster.is_read_for(days.first, limits)
    }
  }

  // Each crew has the needs of its own type, as the database gave it.
  claim if succeeds {
    any Tx.all<CrewType>(_, _) returned found {
      every roster in result {
        any crew_type in found {
          crew_type.id == roster.crew.crew_type_id and are_needs_of(crew_type, roster.needs)
        }
      }
    }
  }

  (crew_ids, type_ids) = (wanted.map(crew => crew.id), wanted.map(crew => crew.crew_type_id))
  types = tx.all<CrewType>("select * from {access.crew_types()} where id = any({type_ids})")

  // Someone who leaves and comes back has two memberships, but one seat.
  (first, last) = (Date.from_day_number(days.first), Date.from_day_number(days.last))
  seats = tx.all<Seat>("""
    select distinct membership.crew_id, firefighter.id, firefighter.name, firefighter.qualifications
    from {access.memberships()} join {access.firefighters()}
      on firefighter.id = membership.firefighter_id
    where membership.crew_id = any({crew_ids})
      and membership.days && daterange({first}, {last}, '[]')
    order by firefighter.id
    """)

  firefighter_ids = Set.of(seats.map(seat => seat.firefighter.id)).keys()
  histories = records.histories_to_count(edit tx, firefighter_ids, days.first, limits)
  wanted.map(crew => {
    crew_type = types.first_where(each => each.id == crew.crew_type_id)
      else panic("a foreign key says that it exists")
    people = seats.filter(seat => seat.crew_id == crew.id).map(seat => Person {
      firefighter: seat.firefighter,
      known: histories.get(seat.firefighter.id) else panic("it was asked for"),
    })

    Roster { crew, needs: needs_of(crew_type), people }
  })
}
