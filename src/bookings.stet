// A dispatcher books a crew that would be offered, which puts its trip and rests in its log.
// They may release it early, or cancel it.
import error
import format
import json { Json }
import sql { Row }
import tasks
import time { Date, DayNumber }
import server/db { Page, Tx }
import server/http { Created, SignedIn }
import server/row_ids { Id }
import server/verbs { Verbs }
import ./access { Bookings, Dispatcher }
import ./commitments
import ./crews
import ./dispatch { Offer, Refusal }
import ./fields { Day, Name, NewLastDay, Paging }
import ./history { Activity, Entry, Span }
import ./limits
import ./readiness { Travel }
import ./records
import ./released_rests
import ./rosters
import ./today
import ./trip_log
import ./warnings { Warnings }
import ./worked_days { BookedEntry }

pub fn add_routes(edit router: http.Router<Text>) {
  router.query("GET /bookings", list_bookings)
  router.query("GET /bookings/:id", show_booking)
  router.change("POST /bookings", add_booking)
  router.change("PATCH /bookings/:id", release_crew)
  router.change("DELETE /bookings/:id", cancel_booking)
}

// The days are those at the incident.
data Details is Json, Row {
  crew_id: Int,
  incident: Text,
  first_day: Day,
  last_day: Day,
  travel: Travel,
}

fn Details.days(self) -> Span { Span.of_dates(@first_day, @last_day) }

fn Details.trip(self) -> Span { @travel.around(@days()) }

// ## Booking

fn Details.row(self, booking_id: Int, firefighter_id: Int?, entry: Entry) -> BookedEntry {
  BookedEntry {
    booking_id,
    crew_id: entry.crew_id,
    firefighter_id,
    activity: entry.activity,
    incident: if entry.activity == :assignment { @incident } else { none },
    first_day: Date.from_day_number(entry.days.first),
    last_day: Date.from_day_number(entry.days.last),
  }
}

// A repeat gets this reply until the booking is cancelled. Its names are of crews and firefighters,
// which are never deleted.
data Confirmation is Json { id: Id<Bookings>, offer: format.Flat<Offer> }
Confirmation is row_ids.Searchable { skip offer }

fn refused(reason: Refusal) -> error.Error {
  match reason {
    :too_late => error.conflict("The crew would have had to leave already.", code: "too_late")
    :committed => error.conflict("The crew has other duty on those days.", code: "committed")
    :incomplete => error.conflict("The crew wouldn't stay complete.", code: "incomplete")
  }
}

data NewBooking is Json {
  crew_id: Int,
  incident: Name,
  first_day: Day,
  last_day: Day,
  travel: Travel,
}

fn NewBooking.details(self) -> Details {
  NewBooking { crew_id, incident, first_day, last_day, travel } = self
  Details { crew_id, incident, first_day, last_day, travel }
}

fn add_booking(dispatcher: Dispatcher, edit tx: Tx, sent: NewBooking) -> Created<Confirmation> {
  new = sent.details()
  fields.check_assignment(new.first_day, new.last_day)
  if Day.of(Date.from_day_number(new.trip().last)) is none {
    fail error.bad_request("A trip has to get home by the end of 2099.", code: "home_too_late")
  }

  crew = crews.find(edit tx, new.crew_id)
  (in_force, now) = (limits.current(edit tx), today.date())
  committed = commitments.load(edit tx, [crew], now).days_of(crew.id)
  roster = rosters.load(edit tx, [crew], dispatch.days_to_read(new.days()), in_force)[0]
  verdict = dispatch.judge(roster, new.days(), new.travel, committed, now.day_number(), in_force)
  (offer, trip) = match take verdict {
    :offered(offer, trip) => (offer, trip)
    :unable(unable) => fail refused(unable.reason)
  }

  id = insert(dispatcher, edit tx, new)
  var entries =
    trip_log.crew_entries(crew.id, new.days(), new.travel).map(entry => new.row(id, none, entry))
  for at, person in roster.people {
    for rest in trip_log.rests_of(roster, trip, at, in_force) {
      entries.push(new.row(id, person.firefighter.id, rest))
    }
  }

  worked_days.add_booked_entries(dispatcher, edit tx, id, offer.leaves_on, entries)
  Created(Confirmation { id: Id<Bookings>(id), offer: format.Flat(offer) })
}

// Without `on conflict`, dispatchers who book one crew at once could deadlock on its constraint.
fn insert(dispatcher: Dispatcher, edit tx: Tx, new: Details) -> Int {
  tx.execute_one<Int>("""
    insert into {access.bookings_for_dispatcher(dispatcher)}
      (crew_id, incident, first_day, last_day, days_out, days_home)
    values (
      {new.crew_id}, {new.incident}, {new.first_day}, {new.last_day},
      {new.travel.days_out}, {new.travel.days_home})
    on conflict do nothing returning id
    """)
    else fail refused(:committed)
}

// ## Reading

data Booking is Row { id: Int, details: Details }

fn find(edit tx: Tx, id: Int) -> Booking {
  tx.find<Booking>(access.bookings(), id) else fail error.not_found("There's no such booking.")
}

// This locks the booking ahead of its entries, so that changes to it can't deadlock.
fn find_to_change(dispatcher: Dispatcher, edit tx: Tx, id: Int) -> Booking {
  tx.find_for_update<Booking>(access.bookings_for_dispatcher(dispatcher), id)
    else fail error.not_found("There's no such booking.")
}

data Report is Json {
  id: Id<Bookings>,
  details: format.Flat<Details>,
  leaves_on: Date,
  home_on: Date,
  warnings: format.Flat<Warnings>,
}

// A repeat is treated as for Confirmation.
Report is row_ids.Searchable {
  skip details
  skip warnings
}

// These are all one crew's, so its records are read just once. The result is by booking.
fn warnings_of(
  edit tx: Tx,
  crew_id: Int,
  booked: [Booking],
  now: DayNumber,
  pause: fn(),
) -> Map<Int, Warnings> {
  trips = booked.map(booking => booking.details.trip())
  days = Span {
    first: trips.map(trip => trip.first).min() else panic("a group is never empty"),
    last: trips.map(trip => trip.last).max() else panic("a group is never empty"),
  }

  (crew, in_force) = (crews.find(edit tx, crew_id), limits.current(edit tx))
  roster = rosters.load(edit tx, [crew], days, in_force)[0]
  committed = commitments.load(edit tx, [crew], Date.from_day_number(now))
  var found = Map<Int, Warnings>()
  for at, booking in booked {
    pause()
    prove every person in roster.people { person.known.is_enough(trips[at].first, in_force) } by {
      history.stays_enough(person.known, days.first, trips[at].first, in_force)
    }

    others = committed.days_of(crew_id, without_booking: booking.id)
    found[booking.id] =
      warnings.of_trip(roster, trips[at], booking.details.travel, others, now, in_force)
  }

  found
}

// `pause` is called before each one's warnings. A query yields there, which a change may not do.
fn reports(edit tx: Tx, wanted: [Booking], pause: fn()) -> List<Report> {
  now = today.date().day_number()
  not_over = wanted.filter(booking => booking.details.trip().last >= now)
  var found = Map<Int, Warnings>()
  for crew_id, booked in not_over.group_by(booking => booking.details.crew_id) {
    for id, warned in warnings_of(edit tx, crew_id, booked, now, pause) { found[id] = warned }
  }

  wanted.map(booking => Report {
    id: Id<Bookings>(booking.id),
    details: format.Flat(booking.details),
    leaves_on: Date.from_day_number(booking.details.trip().first),
    home_on: Date.from_day_number(booking.details.trip().last),
    warnings: format.Flat(found.get(booking.id) else Warnings {}),  // A trip that's over has none.
  })
}

fn let_others_run() { _ = tasks.yield_now() }

fn show_booking(_: SignedIn<Text>, edit tx: Tx, id: Int) -> Report {
  booking = find(edit tx, id)
  reports(edit tx, [booking], let_others_run)[0]
}

// `from` leaves out those that are home before it.
data Filter is http.Query { crew_id: Int? = none, from: Day? = none }

fn list_bookings(_: SignedIn<Text>, edit tx: Tx, filter: Filter, paging: Paging) -> Page<Report> {
  var rows = access.bookings()
  if filter.crew_id is some(crew_id) {
    _ = crews.find(edit tx, crew_id)
    rows = rows.where("crew_id = {crew_id}")
  }

  if filter.from is some(day) { rows = rows.where("last_day + days_home >= {day}") }
  page = tx.page<Booking>(rows, "id", paging.page())
  Page { items: reports(edit tx, page.items, let_others_run), next: page.next }
}

// ## Releasing

fn release_crew(dispatcher: Dispatcher, edit tx: Tx, id: Int, new: NewLastDay) -> Report {
  booked = find_to_change(dispatcher, edit tx, id)
  fields.check_order(booked.details.first_day, new.last_day)
  if new.last_day > booked.details.last_day {
    fail error.conflict("A release can't hold a crew longer.", code: "not_earlier")
  }

  released = Booking { id, details: Details { ..booked.details, last_day: new.last_day } }
  if new.last_day < booked.details.last_day {
    shorten_entries(dispatcher, edit tx, released)
    tx.save(access.bookings_for_dispatcher(dispatcher), booked, released)
  }

  reports(edit tx, [released], () => {})[0]
}

data Rest is Row { id: Int, firefighter_id: Int, first_day: Day, last_day: Day }

fn Rest.days(self) -> Span { Span.of_dates(@first_day, @last_day) }

// A rest that stays only in part keeps its entry for the first such stretch. Any other is `added`.
data RestChanges {
  gone: List<Int> = [],
  cut: List<(Int, Span)> = [],
  added: List<BookedEntry> = [],
}

fn rest_changes(edit tx: Tx, released: Booking) -> RestChanges {
  (id, crew_id, trip) = (released.id, released.details.crew_id, released.details.trip())
  rests = tx.all<Rest>("""
    select id, firefighter_id, first_day, last_day from {access.entries()}
    where booking_id = {id} and firefighter_id is not null order by id
    """)

  (by_person, in_force) = (rests.group_by(rest => rest.firefighter_id), limits.current(edit tx))
  histories =
    records.histories_to_count(edit tx, by_person.keys(), trip.first, in_force, without_booking: id)
  var changes = RestChanges {}
  for person, theirs in by_person {
    others = histories.get(person) else panic("it was asked for")
    left = released_rests.left_of(theirs.map(rest => rest.days()), others, crew_id, trip, in_force)
    for rest in theirs {
      parts = left.filter(days => days.overlaps(rest.days()))
      first = parts.first() else {
        changes.gone.push(rest.id)
        continue
      }

      if first != rest.days() { changes.cut.push((rest.id, first)) }
      for days in parts[1..] {
        entry = Entry { crew_id, is_own: true, is_by_hand: false, activity: :rest, days }
        changes.added.push(released.details.row(id, person, entry))
      }
    }
  }

  changes
}

// Brings a booking's entries into line with its new, earlier `last_day`.
fn shorten_entries(dispatcher: Dispatcher, edit tx: Tx, released: Booking) {
  (id, last_day, trip) = (released.id, released.details.last_day, released.details.trip())
  (leaves_on, home_on) = (Date.from_day_number(trip.first), Date.from_day_number(trip.last))
  rests = rest_changes(edit tx, released)
  worked_days.change_booked_entries(dispatcher, edit tx, id, leaves_on, (same, rows) => {
    same.must_change("""
      update {rows} set last_day = {last_day}
      where booking_id = {id} and activity = {Activity.assignment}
      """)
    same.execute("""
      update {rows} set first_day = {last_day}::date + 1, last_day = {home_on}
      where booking_id = {id} and activity = {Activity.travel} and first_day > {last_day}
      """)

    same.execute("delete from {rows} where id = any({rests.gone})")
    for (rest_id, days) in rests.cut {
      (first, last) = (Date.from_day_number(days.first), Date.from_day_number(days.last))
      same.must_change(
        "update {rows} set first_day = {first}, last_day = {last} where id = {rest_id}"
      )
    }

    _ = same.insert_all(rows, rests.added)
  })
}

// ## Cancelling

// A foreign key refuses to remove the booking while any of its entries is left.
fn cancel_booking(dispatcher: Dispatcher, edit tx: Tx, id: Int) {
  leaves_on = Date.from_day_number(find_to_change(dispatcher, edit tx, id).details.trip().first)
  worked_days.remove_booked_entries(dispatcher, edit tx, id, leaves_on)
  tx.must_change("delete from {access.bookings_for_dispatcher(dispatcher)} where id = {id}")
}
