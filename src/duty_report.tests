import keys
import server/scenarios
import ./fixtures { add_crew, add_firefighter, agency, duty_days, with_server }

with scenarios
with Keys, keys.KeyChecks = fixtures.test_keys()

test "duty days follow a firefighter to another crew, until a full rest" {
  with_server(() => {
    fixtures.set_limits(14, 2)
    (alpine, basin, ann) = (add_crew("alpine"), add_crew("basin"), add_firefighter("Ann"))
    _ = alpine.end_membership(alpine.join(ann, "2027-03-01").int_at("id"), "2027-03-08")
    _ = alpine.record("travel", "2027-03-01", "2027-03-02")
    _ = alpine.record("assignment", "2027-03-02", "2027-03-20")
    _ = basin.join(ann, "2027-03-09")
    _ = basin.record("rest", "2027-03-07", "2027-03-09")  // She's there for only one of these.
    _ = basin.record("assignment", "2027-03-10", "2027-03-17")
    _ = basin.record("rest", "2027-03-18", "2027-03-19")

    expect duty_days(ann, "2027-03-09") == 8
    expect duty_days(ann, "2027-03-18") == 16
    expect duty_days(ann, "2027-03-19") == 0

    report = agency().get("/firefighters/{ann}/duty?through=2027-03-18")
    expect report.int_at("days_left") == -2
    expect report.json_at("recent.29") == `{"day":"2027-03-18","kind":"rest"}`
    expect report.json_at("recent.11") == `{"day":"2027-02-28","kind":"unrecorded"}`
    expect agency().get("/firefighters/99/duty").status() == 404
  })
}

test "a count goes back as far as the last full rest, however long ago that was" {
  with_server(() => {
    fixtures.set_limits(14, 2)
    (alpine, ann) = (add_crew("alpine"), add_firefighter("Ann"))
    _ = alpine.join(ann, "2000-01-01")
    _ = alpine.record("assignment", "2000-01-01", "2000-01-03")
    _ = alpine.record("assignment", "2026-08-01", "2026-08-04")
    _ = alpine.record("travel", "2027-02-20", "2027-02-20")
    expect duty_days(ann, "2027-03-01") == 8 and duty_days(ann, "2099-12-31") == 8

    _ = alpine.record("rest", "2026-07-30", "2026-07-31")
    expect duty_days(ann, "2027-03-01") == 5

    // The first look back begins on the second of these days.
    _ = alpine.record("rest", "2026-12-30", "2026-12-31")
    expect duty_days(ann, "2027-03-01") == 1

    // Two days are no longer a full rest.
    fixtures.set_limits(14, 3)
    expect duty_days(ann, "2027-03-01") == 8 and duty_days(ann, "2000-01-01") == 1
  })
}

// The clock starts just after 09:00 UTC.
test "today is the date in the agency's time zone" {
  with_server(settings: ["TIME_ZONE=Pacific/Honolulu"], () => {
    fixtures.set_limits(14, 2)
    expect agency().get("/firefighters/{add_firefighter("Ann")}/duty").text_at("through")
      == "2027-02-28"
  })
}
