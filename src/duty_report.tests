import keys
import server/scenarios
import ./fixtures { add_crew, add_firefighter, agency, day, duty_days, with_server }

with scenarios
with Keys, keys.KeyChecks = fixtures.test_keys()

test "duty days follow a firefighter to another crew, until a full rest" {
  with_server(() => {
    fixtures.set_limits(14, 2)
    (alpine, basin, ann) = (add_crew("alpine"), add_crew("basin"), add_firefighter("Ann"))
    _ = alpine.join_for(ann, 0, 7)
    _ = alpine.record("travel", day(0), day(1))
    _ = alpine.record("assignment", day(1), day(19))
    _ = basin.join(ann, day(8))
    _ = basin.record("rest", day(6), day(8))  // She's there for only one of these.
    _ = basin.record("assignment", day(9), day(16))
    _ = basin.record("rest", day(17), day(18))

    expect duty_days(ann, day(8)) == 8
    expect duty_days(ann, day(17)) == 16
    expect duty_days(ann, day(18)) == 0

    report = agency().get("/firefighters/{ann}/duty?through=2027-03-18")
    expect report.int_at("days_left") == -2
    expect report.json_at("recent.29") == `{"day":"2027-03-18","kind":"rest"}`
    expect report.json_at("recent.11") == `{"day":"2027-02-28","kind":"unrecorded"}`
    expect agency().get("/firefighters/99/duty").status() == 404
  })
}

test "a count goes back as far as the last full rest, however long ago that was" {
  with_server(() => {
    fixtures.set_limits(14, 2)
    (alpine, ann) = (add_crew("alpine"), add_firefighter("Ann"))
    _ = alpine.join(ann, "2000-01-01")
    _ = alpine.record("assignment", "2000-01-01", "2000-01-03")
    _ = alpine.record("assignment", "2026-08-01", "2026-08-04")
    _ = alpine.record("travel", "2027-02-20", "2027-02-20")
    expect duty_days(ann, "2027-03-01") == 8 and duty_days(ann, "2099-12-31") == 8

    _ = alpine.record("rest", "2026-07-30", "2026-07-31")
    expect duty_days(ann, "2027-03-01") == 5

    // The first look back begins on the second of these days.
    _ = alpine.record("rest", "2026-12-30", "2026-12-31")
    expect duty_days(ann, "2027-03-01") == 1

    // Two days are no longer a full rest.
    fixtures.set_limits(14, 3)
    expect duty_days(ann, "2027-03-01") == 8 and duty_days(ann, "2000-01-01") == 1
  })
}

// The clock starts just after 09:00 UTC.
test "today is the date in the agency's time zone" {
  with_server(settings: ["TIME_ZONE=Pacific/Honolulu"], () => {
    fixtures.set_limits(14, 2)
    expect agency().get("/firefighters/{add_firefighter("Ann")}/duty").text_at("through")
      == "2027-02-28"
  })
}
