// Reads bookings back, each with its warnings.
import format
import json { Json }
import tasks
import time { Date, DayNumber }
import server/db { Page, Tx }
import server/http { SignedIn }
import server/row_ids { Id }
import server/verbs { Verbs }
import ./access { Bookings }
import ./bookings { Booking, Details }
import ./commitments
import ./crews
import ./fields { Day, Paging }
import ./history
import ./limits
import ./rosters
import ./spans { Span }
import ./today
import ./warnings { Warnings }

pub fn add_routes(edit router: http.Router<Text>) {
  router.query("GET /bookings", list_bookings)
  router.query("GET /bookings/:id", show_booking)
}

pub data Report is Json {
  id: Id<Bookings>,
  details: format.Flat<Details>,
  leaves_on: Date,
  home_on: Date,
  warnings: format.Flat<Warnings>,
}

// A repeat of a release gets this reply until the booking is cancelled. Its incident is the
// booking's own, and its names are of firefighters, who are never deleted.
pub Report is row_ids.Searchable {
  skip details
  skip warnings
}

// These are all one crew's, so its records are read just once. The result is by booking.
fn warnings_of(
  edit tx: Tx,
  crew_id: Int,
  group: [Booking],
  now: DayNumber,
  pause: fn(),
) -> Map<Int, Warnings> {
  trips = group.map(booking => booking.details.trip())
  days = Span {
    first: trips.map(trip => trip.first).min() else panic("a group is never empty"),
    last: trips.map(trip => trip.last).max() else panic("a group is never empty"),
  }

  (crew, in_force) = (crews.find(edit tx, crew_id), limits.current(edit tx))
  roster = rosters.load(edit tx, [crew], days, in_force)[0]
  committed = commitments.load(edit tx, [crew], Date.from_day_number(now))
  var found = Map<Int, Warnings>()
  for at, booking in group {
    pause()
    prove every person in roster.people { person.known.is_enough(trips[at].first, in_force) } by {
      history.stays_enough(person.known, days.first, trips[at].first, in_force)
    }

    others = committed.days_of(crew_id, without_booking: booking.id)
    found[booking.id] =
      warnings.of_trip(roster, trips[at], booking.details.travel, others, now, in_force)
  }

  found
}

// `pause` is called before each one's warnings. A query yields there, which a change may not do.
fn reports(edit tx: Tx, wanted: [Booking], pause: fn()) -> List<Report> {
  now = today.date().day_number()
  not_over = wanted.filter(booking => booking.details.trip().last >= now)
  var found = Map<Int, Warnings>()
  for crew_id, group in not_over.group_by(booking => booking.details.crew_id) {
    for id, warned in warnings_of(edit tx, crew_id, group, now, pause) { found[id] = warned }
  }

  wanted.map(booking => Report {
    id: Id<Bookings>(booking.id),
    details: format.Flat(booking.details),
    leaves_on: Date.from_day_number(booking.details.trip().first),
    home_on: Date.from_day_number(booking.details.trip().last),
    warnings: format.Flat(found.get(booking.id) else Warnings {}),  // A trip that's over has none.
  })
}

// For a change's reply.
pub fn report_on(edit tx: Tx, booking: Booking) -> Report {
  reports(edit tx, [booking], () => {})[0]
}

fn let_others_run() { _ = tasks.yield_now() }

fn show_booking(_: SignedIn<Text>, edit tx: Tx, id: Int) -> Report {
  booking = bookings.find(edit tx, id)
  reports(edit tx, [booking], let_others_run)[0]
}

// `from` leaves out those that are home before it.
data Filter is http.Query { crew_id: Int? = none, from: Day? = none }

fn list_bookings(_: SignedIn<Text>, edit tx: Tx, filter: Filter, paging: Paging) -> Page<Report> {
  var rows = access.bookings()
  if filter.crew_id is some(crew_id) {
    _ = crews.find(edit tx, crew_id)
    rows = rows.where("crew_id = {crew_id}")
  }

  if filter.from is some(day) { rows = rows.where("last_day + days_home >= {day}") }
  page = tx.page<Booking>(rows, "id", paging.page())
  Page { items: reports(edit tx, page.items, let_others_run), next: page.next }
}
