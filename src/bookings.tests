// Booking a crew, and cancelling. trip_log.tests has the rests that a booking records.
import keys
import tasks
import server/db { Schema }
import server/scenarios
import server/test_db
import ./database
import ./main
import ./fixtures { TestCrew, add_crew, add_dispatcher, add_firefighter, agency, ann, booking_body }
import ./fixtures { conflict, crew_of, day, duty_days, listed_bookings, warnings_on, with_server }

with scenarios
with Keys, keys.KeyChecks = fixtures.test_keys()

// ## Booking

test "the reply is the offer with an id, and travel of zero days has no entry" {
  with_server(() => {
    crew = crew_of(2)
    offer = fixtures.propose(2, 3).json_at("offered.0")
    expect crew.book(agency(), 2, 3).body == "\{\"id\":1,{offer[1..]}"
    expect agency().post("/bookings", booking_body(crew.id, day(5), day(6), 0, 2)).status() == 201
    expect agency().post("/bookings", booking_body(crew.id, day(12), day(12), 3, 0)).status() == 201
    expect crew.log()[3..]
      == ["#2 assignment 5..6", "#2 travel 7..8", "#3 travel 9..11", "#3 assignment 12..12"]
  })
}

test "a booking's fields are checked as a proposal's or an entry's are" {
  with_server(() => {
    crew = add_crew("alpine")
    expect conflict(crew.book(agency(), 2, 3)) == "limits_not_set"
    fixtures.set_limits(14, 2)
    _ = crew.join(add_firefighter("Ann"), day(-30))

    body = booking_body(crew.id, day(20), day(21), 1, 1)
    for bad in [
      booking_body(crew.id, day(3), day(2), 1, 1),
      booking_body(crew.id, day(2), day(367), 1, 1),
      booking_body(crew.id, day(20), day(21), 15, 1),
      booking_body(crew.id, day(20), day(21), 1, -1),
      booking_body(crew.id, "2100-01-01", "2100-01-01", 0, 0),
      body.replace("Ridge Fire", ""),
      body.replace("Ridge Fire", `\u0000`),
      body.replace(`"incident":"Ridge Fire",`, ""),
    ] {
      expect agency().post("/bookings", bad).status() == 400
    }

    expect agency().post("/bookings", booking_body(9, day(2), day(3), 1, 1)).status() == 404
    expect crew.log().is_empty()
  })
}

test "a booking's days are checked before its crew is looked for" {
  with_server(() => {
    fixtures.set_limits(14, 2)
    dee = add_dispatcher()
    for (first_day, last_day, code) in [
      (day(3), day(2), "days_out_of_order"),
      (day(2), day(367), "too_long"),
      ("2098-12-31", "2099-12-31", "too_long"),
      ("2099-12-31", "2099-12-31", "home_too_late"),
    ] {
      reply = dee.post("/bookings", booking_body(9, first_day, last_day, 1, 1))
      expect reply.status() == 400 and reply.text_at("code") == code
    }

    expect dee.post("/bookings", booking_body(9, day(2), day(3), 1, 1)).status() == 404
  })
}

test "a trip has to get home on a day that an entry may have" {
  with_server(() => {
    (crew, dee) = (crew_of(2), add_dispatcher())
    late = dee.post("/bookings", booking_body(crew.id, "2099-12-30", "2099-12-30", 1, 2))
    expect late.status() == 400 and late.text_at("code") == "home_too_late"
    expect dee.post("/bookings", booking_body(crew.id, "2099-12-30", "2099-12-30", 1, 1)).status()
      == 201
    expect crew.log().size == 3
  })
}

test "nobody changes or removes a booking's entry, or adds one to it" {
  with_server(() => {
    (crew, dee) = (crew_of(2), add_dispatcher())
    expect crew.book(dee, 0, 3, travel: 0).status() == 201
    for keeper in [crew, crew.kept_by(agency())] {
      expect conflict(keeper.end_entry(1, day(2))) == "part_of_booking"
      expect conflict(keeper.remove_entry(1)) == "part_of_booking"
    }

    body = `{"activity":"rest","first_day":"2027-03-09","last_day":"2027-03-09","booking_id":1}`
    expect crew.leader.post("/crews/{crew.id}/entries", body).status() == 400
    expect crew.log() == ["#1 assignment 0..3"] and duty_days(ann, day(0)) == 1
  })
}

test "records from before there were bookings still count, and can still be changed" {
  inserts: [Sql] = [
    """
      insert into duty_limits (max_duty_days, rest_days) values (14, 2);
      insert into crew_type (name, min_size, required) values ('any', 1, '\{}');
      insert into crew (name, crew_type_id, leader_id) values ('alpine', 1, 1);
      insert into firefighter (name, qualifications) values ('Ann', '[]');
      insert into membership (crew_id, firefighter_id, first_day) values (1, 1, '2027-02-01');
      insert into entry (crew_id, activity, first_day, last_day)
        values (1, 'travel', '2027-03-03', '2027-03-03')
      """,
  ]

  test_db.run(main.main, database.Migrations.steps[..8], inserts: inserts, () => {
    crew = TestCrew { id: 1, leader: agency() }
    expect crew.log() == ["travel 2..2"] and conflict(crew.book(agency(), 2, 13)) == "committed"
    expect crew.remove_entry(1).status() == 204 and crew.book(agency(), 2, 13).status() == 201
  })
}

// ## Cancelling

test "cancelling removes a booking's entries, even a rest that a later booking relied on" {
  with_server(() => {
    (crew, dee) = (crew_of(2), add_dispatcher())
    _ = crew.record("assignment", day(-13), day(-1), ann)
    _ = crew.book(dee, 2, 4)
    _ = crew.book(dee, 11, 14)
    second: List<Text> = ["#2 travel 10..10", "#2 assignment 11..14", "#2 travel 15..15"]
    expect crew.log()[4] == "#1 Ann rest 1..5" and crew.log()[5..] == second

    expect dee.delete("/bookings/1").status() == 204
    expect dee.get("/bookings/1").status() == 404 and dee.delete("/bookings/1").status() == 404
    expect crew.log()[0] == "Ann assignment -13..-1" and crew.log()[1..] == second
    expect warnings_on(2) == ["Ann over on 11"]
    expect fixtures.propose(2, 4).int_at("offered.size") == 1
  })
}

test "only the agency cancels a booking that has left" {
  with_server(() => {
    (crew, dee) = (crew_of(2), add_dispatcher())
    _ = crew.book(dee, 0, 3, travel: 0)
    expect crew.leader.delete("/bookings/1").status() == 403
    expect conflict(dee.delete("/bookings/1")) == "already_worked"
    expect crew.log() == ["#1 assignment 0..3"]
    expect agency().delete("/bookings/1").status() == 204
    expect crew.log().is_empty() and duty_days(ann, day(0)) == 0

    // It's the day of leaving that matters, and not the first at the incident.
    _ = crew.book(dee, 2, 3)
    scenarios.wait(24h)
    expect conflict(dee.delete("/bookings/2")) == "already_worked"
  })
}

// ## Several callers at once, retries and failures

test "of eight dispatchers who book a crew at once, one gets it, and refusals record nothing" {
  with_server(() => {
    (crew, dee) = (crew_of(2), add_dispatcher())
    expect conflict(crew.book(dee, 2, 14)) == "incomplete"
    expect conflict(crew.book(dee, 0, 3)) == "too_late"
    expect crew.book(crew.leader, 2, 13).status() == 403
    expect crew.log().is_empty()

    replies = tasks.map_index(8, _ => crew.book(dee, 2, 13))
    [booked] = replies.filter(reply => reply.status() == 201) else panic("one gets it")
    expect replies.count(reply => reply.status() != 201 and conflict(reply) == "committed") == 7
    expect booked.text_at("leaves_on") == day(1) and booked.text_at("home_on") == day(14)

    id = booked.int_at("id")
    expect crew.log() == ["#{id} travel 1..1", "#{id} assignment 2..13", "#{id} travel 14..14"]
    expect agency().get("/crews/{crew.id}/entries").text_at("items.1.incident") == "Ridge Fire"
    expect duty_days(ann, day(14)) == 14
    expect conflict(crew.book(dee, 15, 16)) == "committed"
  })
}

// Each trip is within her limit, but the two together aren't.
test "two crews that share someone can't both count on her, if they're booked at once" {
  with_server(() => {
    fixtures.set_limits(14, 2)
    both = [add_crew("alpine"), add_crew("basin")]
    _ = both[0].join_for(add_firefighter("Ann"), -30, 10)
    _ = both[1].join(ann, day(11))
    replies = tasks.map_index(2, i => both[i].book(agency(), 2 + 10 * i, 9 + 10 * i))
    expect replies.count(reply => reply.status() == 201) == 1
    expect replies.any(reply => reply.status() != 201 and conflict(reply) == "incomplete")
    expect duty_days(ann, day(20)) == 10
  })
}

test "a booking is cancelled once, and a retry of its POST doesn't pretend that it stands" {
  with_server(() => {
    (crew, dee) = (crew_of(2), add_dispatcher())
    retrying = dee.with_header("idempotency-key", "k")
    _ = crew.book(retrying, 2, 3)
    statuses = tasks.map_index(3, _ => dee.delete("/bookings/1").status())
    expect statuses.sorted() == [204, 404, 404]
    expect crew.book(retrying, 2, 3).status() == 409 and crew.log().is_empty()
  })
}

// This runs many times, and something different goes wrong inside `simulate` each time.
test "whatever fails, a booking's entries are all in the log or none is, and a retry books once" {
  with_server(() => {
    (crew, dee) = (crew_of(2), add_dispatcher())
    retrying = dee.with_header("idempotency-key", "k")
    _ = crew.record("assignment", day(-6), day(-1), ann)
    _ = simulate(() => crew.book(retrying, 2, 13))
    expect crew.log().size == 1 + 4 * test_db.rows("select id from booking").size
    expect crew.book(retrying, 2, 13).status() == 201
    expect crew.log().size == 5
  })
}

test "whatever fails, a cancelled booking's entries are all in the log or none is" {
  with_server(() => {
    (crew, dee) = (crew_of(2), add_dispatcher())
    _ = crew.record("assignment", day(-6), day(-1), ann)
    _ = crew.book(dee, 2, 13)
    _ = simulate(() => dee.delete("/bookings/1"))
    expect crew.log().size == 1 + 4 * listed_bookings("").size
  })
}
