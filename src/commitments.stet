// Reads the duty that's recorded for whole crews, by hand or by a booking, and isn't over. A crew
// isn't free for a trip on those days.
import sql { Row }
import time { Date }
import server/db { Tx }
import ./access
import ./crews { Crew }
import ./fields { Day }
import ./history { Activity }
import ./spans { Span }

data CommitmentRow is Row { crew_id: Int, booking_id: Int?, first_day: Day, last_day: Day }

data Commitment { crew_id: Int, booking_id: Int?, days: Span }

pub type Commitments { all: List<Commitment> }

pub fn load(edit tx: Tx, wanted: [Crew], now: Date) -> Commitments {
  rows = tx.all<CommitmentRow>("""
    select crew_id, booking_id, first_day, last_day from {access.entries()}
    where crew_id = any({wanted.map(crew => crew.id)}) and firefighter_id is null
      and activity <> {Activity.rest} and last_day >= {now}
    """)

  Commitments {
    all: rows.map(row => Commitment {
      crew_id: row.crew_id,
      booking_id: row.booking_id,
      days: Span.of_dates(row.first_day, row.last_day),
    }),
  }
}

// The crew has to be one of those that were read.
pub fn Commitments.days_of(self, crew_id: Int, without_booking: Int? = none) -> List<Span> {
  @all.filter_map(each => {
    is_left_out = without_booking is some(id) and each.booking_id == id
    if each.crew_id == crew_id and not is_left_out { each.days } else { none }
  })
}
