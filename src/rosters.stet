// Reads what's needed to judge some crews: what each requires, its members, and their histories.
import sql { Row }
import time { Date }
import server/db { Tx }
import ./access
import ./availability
import ./crew_types { CrewType }
import ./crews { Crew }
import ./duty { Limits }
import ./firefighters { Firefighter }
import ./history { Countable, Span }
import ./readiness { Member, Need, Tour, Travel }
import ./records

pub data Person { firefighter: Firefighter, known: Countable }

// `people` has everyone who's a member on any of the days that it was read for, once each.
pub data Roster { crew: Crew, needs: List<Need>, people: List<Person> }

// These have to be among the days that the roster was read for.
pub fn Roster.tour(self, days: Span, travel: Travel, limits: Limits) -> Tour {
  require days.first <= days.last

  members = @people.map(person => Member {
    firefighter: person.firefighter,
    plan: availability.with_crew(person.known, @crew.id, days, limits),
  })

  Tour { days, travel, needs: @needs, members }
}

fn needs_of(crew_type: CrewType) -> List<Need> {
  [Need { qualification: none, count: crew_type.min_size }]
    + crew_type.required.value.map((code, count) => Need { qualification: code, count })
}

data Seat is Row { crew_id: Int, firefighter: Firefighter }

pub fn load(edit tx: Tx, wanted: [Crew], days: Span, limits: Limits) -> List<Roster> {
  (crew_ids, type_ids) = (wanted.map(crew => crew.id), wanted.map(crew => crew.crew_type_id))
  types = tx.all<CrewType>("select * from {access.crew_types()} where id = any({type_ids})")

  // Someone who leaves and comes back has two memberships, but one seat.
  (first, last) = (Date.from_day_number(days.first), Date.from_day_number(days.last))
  seats = tx.all<Seat>("""
    select distinct membership.crew_id, firefighter.id, firefighter.name, firefighter.qualifications
    from {access.memberships()} join {access.firefighters()}
      on firefighter.id = membership.firefighter_id
    where membership.crew_id = any({crew_ids})
      and membership.days && daterange({first}, {last}, '[]')
    order by firefighter.id
    """)

  firefighter_ids = Set.of(seats.map(seat => seat.firefighter.id)).keys()
  histories = records.histories_to_count(edit tx, firefighter_ids, days.first, limits)
  wanted.map(crew => {
    crew_type = types.first_where(each => each.id == crew.crew_type_id)
      else panic("a foreign key says that it exists")
    people = seats.filter(seat => seat.crew_id == crew.id).map(seat => Person {
      firefighter: seat.firefighter,
      known: histories.get(seat.firefighter.id) else panic("it was asked for"),
    })

    Roster { crew, needs: needs_of(crew_type), people }
  })
}
