// A dispatcher books a crew that would be offered, which puts its trip and rests in its log, or
// cancels the booking. booking_reports.stet reads one back, and releases.stet ends one early.
import error
import format
import json { Json }
import sql { Row }
import time { Date }
import server/db { Tx }
import server/http { Created }
import server/row_ids { Id }
import server/verbs { Verbs }
import ./access { Bookings, Dispatcher }
import ./commitments
import ./crews
import ./dispatch { Offer, Refusal }
import ./duty { Limits }
import ./fields { Day, Name }
import ./history { Entry }
import ./limits
import ./readiness { Tour, Travel }
import ./rosters { Roster }
import ./spans { Span }
import ./today
import ./trip_log
import ./worked_days { BookedEntry }

pub fn add_routes(edit router: http.Router<Text>) {
  router.change("POST /bookings", add_booking)
  router.change("DELETE /bookings/:id", cancel_booking)
}

// The days are those at the incident.
pub data Details is Json, Row {
  crew_id: Int,
  incident: Text,
  first_day: Day,
  last_day: Day,
  travel: Travel,
}

fn Details.days(self) -> Span { Span.of_dates(@first_day, @last_day) }

pub fn Details.trip(self) -> Span { @travel.around(@days()) }

pub data Booking is Row { id: Int, details: Details }

// One of its entries, as a row of the crew's log. With no `firefighter_id`, it's the whole crew's.
pub fn Booking.row(self, firefighter_id: Int?, entry: Entry) -> BookedEntry {
  BookedEntry {
    booking_id: @id,
    crew_id: entry.crew_id,
    firefighter_id,
    activity: entry.activity,
    incident: if entry.activity == :assignment { @details.incident } else { none },
    first_day: Date.from_day_number(entry.days.first),
    last_day: Date.from_day_number(entry.days.last),
  }
}

pub fn find(edit tx: Tx, id: Int) -> Booking {
  tx.find<Booking>(access.bookings(), id) else fail error.not_found("There's no such booking.")
}

// This locks the booking ahead of its entries, so that changes to it can't deadlock.
pub fn find_to_change(dispatcher: Dispatcher, edit tx: Tx, id: Int) -> Booking {
  tx.find_for_update<Booking>(access.bookings_for_dispatcher(dispatcher), id)
    else fail error.not_found("There's no such booking.")
}

// ## Booking

// A repeat gets this reply until the booking is cancelled. Its names are of crews and firefighters,
// which are never deleted.
data Confirmation is Json { id: Id<Bookings>, offer: format.Flat<Offer> }
Confirmation is row_ids.Searchable { skip offer }

fn refused(reason: Refusal) -> error.Error {
  match reason {
    :too_late => error.conflict("The crew would have had to leave already.", code: "too_late")
    :committed => error.conflict("The crew has other duty on those days.", code: "committed")
    :incomplete => error.conflict("The crew wouldn't stay complete.", code: "incomplete")
  }
}

// This differs from Details only in that its incident can't be blank. A saved one may be, from
// before that rule, and has to stay readable.
data NewBooking is Json {
  crew_id: Int,
  incident: Name,
  first_day: Day,
  last_day: Day,
  travel: Travel,
}

fn NewBooking.details(self) -> Details {
  NewBooking { crew_id, incident, first_day, last_day, travel } = self
  Details { crew_id, incident, first_day, last_day, travel }
}

fn add_booking(dispatcher: Dispatcher, edit tx: Tx, sent: NewBooking) -> Created<Confirmation> {
  new = sent.details()
  fields.check_assignment(new.first_day, new.last_day)
  if Day.of(Date.from_day_number(new.trip().last)) is none {
    fail error.bad_request("A trip has to get home by the end of 2099.", code: "home_too_late")
  }

  crew = crews.find(edit tx, new.crew_id)
  (in_force, now) = (limits.current(edit tx), today.date())
  committed = commitments.load(edit tx, [crew], now).days_of(crew.id)
  roster = rosters.load(edit tx, [crew], dispatch.days_to_read(new.days()), in_force)[0]
  verdict = dispatch.judge(roster, new.days(), new.travel, committed, now.day_number(), in_force)
  (offer, trip) = match take verdict {
    :offered(offer, trip) => (offer, trip)
    :unable(unable) => fail refused(unable.reason)
  }

  booking = Booking { id: insert(dispatcher, edit tx, new), details: new }
  rows = booking.entry_rows(roster, trip, in_force)
  worked_days.add_booked_entries(dispatcher, edit tx, booking.id, offer.leaves_on, rows)
  Created(Confirmation { id: Id<Bookings>(booking.id), offer: format.Flat(offer) })
}

// The whole crew's trip, and then each person's rests.
fn Booking.entry_rows(self, roster: Roster, trip: Tour, in_force: Limits) -> List<BookedEntry> {
  proved require roster.is_planned_by(trip, in_force) and trip.days.first <= trip.days.last

  legs = trip_log.crew_entries(@details.crew_id, @details.days(), @details.travel)
  var rows = legs.map(entry => @row(none, entry))
  for at, person in roster.people {
    for rest in trip_log.rests_of(roster, trip, at, in_force) {
      rows.push(@row(person.firefighter.id, rest))
    }
  }

  rows
}

// Without `on conflict`, dispatchers who book one crew at once could deadlock on its constraint.
fn insert(dispatcher: Dispatcher, edit tx: Tx, new: Details) -> Int {
  tx.execute_one<Int>("""
    insert into {access.bookings_for_dispatcher(dispatcher)}
      (crew_id, incident, first_day, last_day, days_out, days_home)
    values (
      {new.crew_id}, {new.incident}, {new.first_day}, {new.last_day},
      {new.travel.days_out}, {new.travel.days_home})
    on conflict do nothing returning id
    """)
    else fail refused(:committed)
}

// ## Cancelling

// A foreign key refuses to remove the booking while any of its entries is left.
fn cancel_booking(dispatcher: Dispatcher, edit tx: Tx, id: Int) {
  leaves_on = Date.from_day_number(find_to_change(dispatcher, edit tx, id).details.trip().first)
  worked_days.remove_booked_entries(dispatcher, edit tx, id, leaves_on)
  tx.must_change("delete from {access.bookings_for_dispatcher(dispatcher)} where id = {id}")
}
