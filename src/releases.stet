// A dispatcher releases a booked crew early, which rewrites the booking's dates and its entries.
// released_rests.stet works out which of its rests have to stay.
import error
import sql { Row }
import time { Date }
import server/db { Tx }
import server/http
import server/verbs { Verbs }
import ./access { Dispatcher }
import ./booking_reports { Report }
import ./bookings { Booking, Details }
import ./fields { Day, NewLastDay }
import ./history { Activity }
import ./limits
import ./records
import ./released_rests
import ./spans { Span }
import ./trip_log
import ./worked_days { BookedEntry }

pub fn add_routes(edit router: http.Router<Text>) {
  router.change("PATCH /bookings/:id", release_crew)
}

fn release_crew(dispatcher: Dispatcher, edit tx: Tx, id: Int, new: NewLastDay) -> Report {
  before = bookings.find_to_change(dispatcher, edit tx, id)
  fields.check_order(before.details.first_day, new.last_day)
  if new.last_day > before.details.last_day {
    fail error.conflict("A release can't hold a crew longer.", code: "not_earlier")
  }

  released = Booking { id, details: Details { ..before.details, last_day: new.last_day } }
  if new.last_day < before.details.last_day {
    shorten_entries(dispatcher, edit tx, released)
    tx.save(access.bookings_for_dispatcher(dispatcher), before, released)
  }

  booking_reports.report_on(edit tx, released)
}

data Rest is Row { id: Int, firefighter_id: Int, first_day: Day, last_day: Day }

fn Rest.days(self) -> Span { Span.of_dates(@first_day, @last_day) }

// A rest that stays only in part keeps its entry for the first such stretch. Any other is `added`.
data RestChanges {
  gone: List<Int> = [],
  cut: List<(Int, Span)> = [],
  added: List<BookedEntry> = [],
}

fn rest_changes(edit tx: Tx, released: Booking) -> RestChanges {
  (id, crew_id, trip) = (released.id, released.details.crew_id, released.details.trip())
  rests = tx.all<Rest>("""
    select id, firefighter_id, first_day, last_day from {access.entries()}
    where booking_id = {id} and firefighter_id is not null order by id
    """)

  (by_person, in_force) = (rests.group_by(rest => rest.firefighter_id), limits.current(edit tx))
  histories =
    records.histories_to_count(edit tx, by_person.keys(), trip.first, in_force, without_booking: id)
  var changes = RestChanges {}
  for person, theirs in by_person {
    others = histories.get(person) else panic("it was asked for")
    left = released_rests.left_of(theirs.map(rest => rest.days()), others, crew_id, trip, in_force)
    for rest in theirs {
      parts = left.filter(days => days.overlaps(rest.days()))
      first = parts.first() else {
        changes.gone.push(rest.id)
        continue
      }

      if first != rest.days() { changes.cut.push((rest.id, first)) }
      for days in parts[1..] {
        changes.added.push(released.row(person, trip_log.own_rest(crew_id, days)))
      }
    }
  }

  changes
}

// Brings a booking's entries into line with its new, earlier `last_day`.
fn shorten_entries(dispatcher: Dispatcher, edit tx: Tx, released: Booking) {
  (id, last_day, trip) = (released.id, released.details.last_day, released.details.trip())
  (leaves_on, home_on) = (Date.from_day_number(trip.first), Date.from_day_number(trip.last))
  rests = rest_changes(edit tx, released)
  worked_days.change_booked_entries(dispatcher, edit tx, id, leaves_on, (same, rows) => {
    same.must_change("""
      update {rows} set last_day = {last_day}
      where booking_id = {id} and activity = {Activity.assignment}
      """)
    same.execute("""
      update {rows} set first_day = {last_day}::date + 1, last_day = {home_on}
      where booking_id = {id} and activity = {Activity.travel} and first_day > {last_day}
      """)

    same.execute("delete from {rows} where id = any({rests.gone})")
    for (rest_id, days) in rests.cut {
      (first, last) = (Date.from_day_number(days.first), Date.from_day_number(days.last))
      same.must_change(
        "update {rows} set first_day = {first}, last_day = {last} where id = {rest_id}"
      )
    }

    _ = same.insert_all(rows, rests.added)
  })
}
