// The rests that a booking records, and what they do.
import keys
import server/scenarios
import ./fixtures { add_crew, add_dispatcher, add_firefighter, agency, ann, bo, conflict, crew_of }
import ./fixtures { cy, day, duty_days, listed_bookings, trip_until, warnings_on, with_server }

with scenarios
with Keys, keys.KeyChecks = fixtures.test_keys()

// ## Who rests, and when

test "whoever stays behind or comes home early rests for the remainder of the trip" {
  with_server(() => {
    (crew, dee) = (crew_of(3), add_dispatcher())
    _ = crew.record("assignment", day(-6), day(-1), ann)
    _ = crew.record("assignment", day(-13), day(-1), cy)

    booked = crew.book(dee, 2, 13)
    expect booked.int_at("replacements.size") == 2
    for at, (who, on) in [(cy, 1), (ann, 8)] {
      expect booked.int_at("replacements.{at}.firefighter_id") == who
      expect booked.text_at("replacements.{at}.needed_on") == day(on)
    }

    expect crew.log()[2..] == trip_until(13) + ["#1 Ann rest 9..14", "#1 Cy rest 1..14"]
    expect duty_days(ann, day(8)) == 14 and duty_days(ann, day(14)) == 0
    expect duty_days(cy, day(1)) == 13
    expect warnings_on(1).is_empty()
  })
}

test "a booking records the rest that's needed before a later one" {
  with_server(() => {
    (crew, dee) = (crew_of(2), add_dispatcher())
    expect crew.book(dee, 18, 29).status() == 201 and crew.book(dee, 2, 13).status() == 201
    expect crew.log()[6..] == ["#2 Ann rest 15..16", "#2 Bo rest 15..16"]
    expect duty_days(ann, day(30)) == 14
    expect warnings_on(1).is_empty() and warnings_on(2).is_empty()
    expect listed_bookings("from={day(14)}") == [1, 2] and listed_bookings("from={day(15)}") == [1]
  })
}

test "rest days that overlap make one entry, and someone's own duty gets none" {
  with_server(() => {
    (crew, dee) = (crew_of(2), add_dispatcher())
    _ = crew.record("assignment", day(-10), day(-1), ann)
    _ = crew.record("assignment", day(8), day(9), ann)
    expect crew.book(dee, 2, 9).status() == 201
    expect crew.log()[5..] == ["#1 Ann rest 5..7", "#1 Ann rest 10..10"]
    expect duty_days(ann, day(10)) == 2
  })
}

// Ann could work on day 14, so the rest that she needs follows it. But she's come home by then.
test "rest days that touch make one entry, and someone who is resting already gets one too" {
  with_server(() => {
    (crew, dee) = (crew_of(3), add_dispatcher())
    _ = crew.record("travel", day(13), day(13), ann)
    _ = crew.record("assignment", day(20), day(24), ann)
    _ = crew.record("rest", day(1), day(2), bo)
    _ = add_crew("basin").kept_by(agency()).record("rest", day(3), day(4), bo)
    expect crew.book(dee, 2, 13).text_at("rests_needed.0.first_day") == day(15)
    expect crew.log()[6..] == ["#1 Ann rest 14..16", "#1 Bo rest 1..4"]
  })
}

test "a needed rest is recorded for someone who will have left the crew" {
  with_server(() => {
    (crew, dee) = (crew_of(2), add_dispatcher())
    _ = crew.end_membership(1, day(14))
    _ = crew.kept_by(agency()).record("assignment", day(17), day(20), ann)
    expect crew.book(dee, 2, 13).status() == 201
    expect crew.log()[1..] == trip_until(13) + ["#1 Ann rest 15..16"]
    expect duty_days(ann, day(20)) == 4
  })
}

test "a booking's rest keeps a leader from deleting that person's membership" {
  with_server(() => {
    (crew, dee) = (crew_of(2), add_dispatcher())
    membership = crew.join_for(add_firefighter("Cy"), 5, 6)
    expect crew.book(dee, 2, 13).status() == 201
    expect crew.log() == trip_until(13) + ["#1 Cy rest 5..6"]
    expect conflict(crew.remove_membership(membership)) == "has_entries"
    expect conflict(crew.end_entry(4, day(9))) == "part_of_booking"
  })
}

// ## Duty that's recorded by hand on those days

test "a crew that works through a booking's rest is on duty, apart from whoever its leader rests" {
  with_server(() => {
    (crew, dee) = (crew_of(2), add_dispatcher())
    _ = (crew.book(dee, 18, 29), crew.book(dee, 2, 13))
    kept = crew.record("assignment", day(15), day(16)).int_at("id")
    for who in [ann, bo] {
      expect duty_days(who, day(16)) == 16 and duty_days(who, day(30)) == 30
    }

    expect warnings_on(1) == ["Ann over on 17", "Bo over on 17"]

    expect crew.record("rest", day(15), day(16), ann).status() == 201
    expect duty_days(ann, day(16)) == 0 and duty_days(bo, day(16)) == 16
    expect warnings_on(1) == ["Bo over on 17"]

    expect crew.remove_entry(kept).status() == 204 and duty_days(bo, day(16)) == 0
    expect warnings_on(1).is_empty() and warnings_on(2).is_empty()
  })
}

test "whoever a booking leaves behind is on the duty that's recorded by hand for the whole crew" {
  with_server(() => {
    (crew, dee) = (crew_of(3), add_dispatcher())
    _ = crew.record("assignment", day(-14), day(-1), cy)
    _ = crew.book(dee, 2, 13)
    expect crew.log()[4] == "#1 Cy rest 1..14" and duty_days(cy, day(14)) == 0

    _ = crew.record("assignment", day(0), day(6))
    expect duty_days(cy, day(6)) == 21 and duty_days(cy, day(8)) == 0
    expect warnings_on(1) == ["Cy over on 1", "Ann over on 14", "Bo over on 14", "committed on 1"]
  })
}

test "a booking's rest holds someone who has moved to another crew, until that crew's duty wins" {
  with_server(() => {
    (crew, dee) = (crew_of(3), add_dispatcher())
    _ = crew.record("assignment", day(-14), day(-1), cy)
    _ = crew.book(dee, 2, 13)
    expect crew.log()[4] == "#1 Cy rest 1..14" and crew.end_membership(cy, day(4)).status() == 204

    basin = add_crew("basin")
    _ = basin.join(cy, day(5))
    expect conflict(basin.book(dee, 6, 9)) == "incomplete"
    forecast = dee.get("/crews/{basin.id}/forecast?from={day(5)}")
    expect forecast.int_at("complete_days") == 0
    expect forecast.text_at("replacements.0.reason") == "resting"

    expect basin.record("assignment", day(6), day(9)).status() == 201
    expect duty_days(cy, day(9)) == 4 and duty_days(cy, day(11)) == 0
  })
}

test "a day that was worked through a booking's rest is one that only the agency can take away" {
  with_server(() => {
    (crew, dee) = (crew_of(2), add_dispatcher())
    _ = (crew.book(dee, 18, 29), crew.book(dee, 2, 13))
    kept = crew.record("travel", day(15), day(15)).int_at("id")
    scenarios.wait(24h * 15)
    expect conflict(crew.remove_entry(kept)) == "already_worked"
    expect conflict(crew.record("rest", day(15), day(15), ann)) == "already_worked"
    expect crew.kept_by(agency()).record("rest", day(15), day(15), ann).status() == 201
    expect duty_days(ann, day(16)) == 0 and duty_days(bo, day(16)) == 15
  })
}
