// Shows what a booking's entries do to one of the crew's people.
part of trip_log

// What a booking adds for someone, and the rests that its offer listed for them.
pub data Added { trip: List<Entry>, rests: List<Entry>, needed: List<RestNeeded> }

// Whether `after` is their records once those are added. `crew_entries`, `rests_of` and `needed_by`
// each claim their part of this.
spec fn is_booked(
  roster: Roster,
  person: Person,
  tour: Tour,
  added: Added,
  after: History,
  limits: Limits,
) -> Bool {
  tour.days.first <= tour.days.last
    and after.stays == person.known.history.stays
    and after.entries == person.known.history.entries + added.trip + added.rests
    and is_the_trip(roster.crew.id, tour.days.first, tour.days.last, added.trip)
    and are_their_rests(roster, person, tour, added.needed, added.rests, limits)
    and offered_rests.lists_rests_of(person, roster.crew.id, tour.days, added.needed, limits)
}

// Whether they're on duty that was recorded by hand for the crew. A booking's rest can't excuse
// them from that, but a crew that has any on a trip's days is refused as `committed`.
spec fn is_kept(records: History, crew_id: Int, day: Int) -> Bool {
  warnings.is_on_duty_with(records, crew_id, day) and history.worked_by_hand(records, day)
}

// Their count on any day of duty is within the limit, or no further past it than before. On the
// trip's own duty it's within it, so a new booking has nobody in `over_limit`.
pub proof fn a_booking_takes_nobody_past_the_limit(
  roster: Roster,
  person: Person,
  tour: Tour,
  added: Added,
  after: Countable,
  day: Int,
  limits: Limits,
) {
  require is_booked(roster, person, tour, added, after.history, limits)
  require after.since == person.known.since <= tour.days.first <= day
    and history.worked(after.history, day)
  require every each in tour.days.first..tour.days.last + 1 {
    not is_kept(person.known.history, roster.crew.id, each)
  }

  claim duty.duty_count(after.past(day + 1), limits.rest_days)
    <= max(limits.max_duty_days, duty.duty_count(person.known.past(day + 1), limits.rest_days))
  claim if tour.days.has(day) { not warnings.is_over(after, roster.crew.id, day, limits) }

  spec (known, crew_id, trip) = (person.known, roster.crew.id, tour.days)
  prove every each in known.since..trip.first {
    history.kind_on(after.history, each) == history.kind_on(known.history, each)
  }

  prove every each in trip.first..day + 1 {
    offered_rests.keeps_to_the_offer(
      known, crew_id, trip, added.needed, after.history, each, limits,
    )
  } by {
    one_day_once_booked(roster, person, tour, added, after.history, each, limits)
  }

  offered_rests.keeping_to_the_offer_is_safe(
    person, crew_id, trip, added.needed, after.history, day, limits,
  )
  prove after.past(day + 1)
    == known.past(trip.first) + history.days_between(after.history, trip.first, day + 1)
  prove known.past(day + 1)
    == known.past(trip.first) + history.days_between(known.history, trip.first, day + 1)
}

// Whoever the offer counted on for a day counts toward it once it's booked, so a new booking has
// no shortages.
pub proof fn everyone_counted_on_goes(
  roster: Roster,
  person: Person,
  tour: Tour,
  added: Added,
  after: History,
  day: Int,
  limits: Limits,
) {
  require is_booked(roster, person, tour, added, after, limits)
  require tour.days.has(day) and roster.can_send(person, tour.days, tour.travel, day, limits)
  claim every away in day - tour.travel.days_out..day + tour.travel.days_home + 1 {
    if tour.days.has(away) { warnings.is_on_duty_with(after, roster.crew.id, away) }
  } by {
    one_day_once_booked(roster, person, tour, added, after, away, limits)
  }
}

// If the crew had no other duty for them on the trip's days, its rests take no recorded duty away.
pub proof fn a_booking_drops_no_duty(
  roster: Roster,
  person: Person,
  tour: Tour,
  added: Added,
  after: History,
  day: Int,
  limits: Limits,
) {
  require is_booked(roster, person, tour, added, after, limits)
  require not (tour.days.has(day)
    and warnings.is_on_duty_with(person.known.history, roster.crew.id, day))
  claim if history.worked(person.known.history, day) { history.worked(after, day) }

  one_day_once_booked(roster, person, tour, added, after, day, limits)
}

proof fn one_day_once_booked(
  roster: Roster,
  person: Person,
  tour: Tour,
  added: Added,
  after: History,
  day: Int,
  limits: Limits,
) {
  require is_booked(roster, person, tour, added, after, limits)

  spec (known, before, crew_id, trip) =
    (person.known, person.known.history, roster.crew.id, tour.days)
  spec goes = trip.has(day) and roster.takes_along(person, trip, tour.travel, day, limits)
  spec kept = trip.has(day) and is_kept(before, crew_id, day)
  claim if day < trip.first {
    history.kind_on(after, day) == history.kind_on(before, day)
  } else if not kept {
    offered_rests.keeps_to_the_offer(known, crew_id, trip, added.needed, after, day, limits)
  }

  claim if goes { availability.can_work(known, crew_id, trip, day, limits) }
  claim if trip.has(day) {
    warnings.is_on_duty_with(after, crew_id, day) == (goes or kept)
  }

  claim if history.worked(before, day)
      and not (trip.has(day) and warnings.is_on_duty_with(before, crew_id, day)) {
    history.worked(after, day)
  }

  if offered_rests.has_day(added.needed, day) {
    offered_rests.rests_fall_on_free_days(person, crew_id, trip, added.needed, day, limits)
  }

  prove covers(added.trip, day) == trip.has(day)
}
