import keys
import server/scenarios { Reply, anonymous }
import ./fixtures { TestCrew, add_crew, agency, crew_of, day, with_server }

with scenarios
with Keys, keys.KeyChecks = fixtures.test_keys()

// Afterward there's a row of each kind with the id 1.
fn booked_crew() -> TestCrew {
  crew = crew_of(1)
  expect crew.book(agency(), 2, 3).status() == 201
  crew
}

fn unknown_name(reply: Reply) -> Text {
  expect reply.status() == 400 and reply.text_at("code") == "unknown_name"
  reply.text_at("field")
}

test "a misspelt query is refused as a misspelt body is, and changes nothing" {
  with_server(() => {
    _ = booked_crew()
    expect unknown_name(agency().get("/crews/1/forecast?form={day(9)}")) == "form"
    expect unknown_name(agency().get("/firefighters/1/duty?thru={day(9)}")) == "thru"
    expect unknown_name(agency().get("/bookings?crew=1")) == "crew"
    expect unknown_name(agency().get("/limits?x=1")) == "x"
    expect unknown_name(agency().delete("/bookings/1?dry_run=1")) == "dry_run"
    expect agency().get("/bookings/1").status() == 200

    limits = `{"max_duty_days":9,"rest_days":9}`
    expect agency().put("/limits?x=1", limits).body
      == agency().put("/limits", limits.replace("}", `,"x":1}`)).body
    expect agency().get("/limits").int_at("rest_days") == 2
  })
}

test "a query's names are read as a route reads them, wherever they come" {
  with_server(() => {
    _ = booked_crew()
    for (query, name) in [
      ("limit=1&x", "x"),
      ("x=&y=1", "x"),
      ("From=", "From"),
      ("a%20b=?", "a b"),
    ] {
      expect unknown_name(agency().get("/forecasts?{query}")) == name
    }

    expect agency().get("/crews/1/forecast?&%66rom={day(9)}&").text_at("from") == day(9)
    expect agency().get("/limits?").status() == 200
    expect agency().call("HEAD", "/forecasts?limit=1", "").status() == 200
    expect agency().call("HEAD", "/forecasts?x=1", "").status() == 400
  })
}

test "pages, the health check and the refusals that come first are answered as usual" {
  with_server(() => {
    (crew, _) = (booked_crew(), add_crew("basin"))
    first_page = "/forecasts?from={day(9)}&limit=1"
    next = agency().get(first_page).text_at("next")
    expect agency().get("{first_page}&after={next}").text_at("items.0.name") == "basin"
    expect anonymous().get("/healthz?x=1").status() == 200

    expect anonymous().get("/limits?x=1").status() == 401
    expect crew.leader.get("/accounts?x=1").status() == 403
    expect agency().get("/nowhere?x=1").status() == 404
    expect agency().delete("/limits?x=1").status() == 405
  })
}

// This finds each route by itself, so it also covers any that's added later. No name takes "!", so
// a route that reads one refuses it too.
test "no route ignores a name in its query, and each takes just those that README.md gives it" {
  with_server(() => {
    _ = booked_crew()
    var taken = List<Text>()
    for (method, pattern) in scenarios.served_routes().sorted() {
      if pattern == "/healthz" { continue }
      path = pattern.replace(":crew_id", "1").replace(":id", "1")
      var names = List<Text>()
      for name in ["after", "limit", "crew_id", "from", "on", "through", "id", "last_day", "x"] {
        reply = agency().call(method, "{path}?{name}=!", "")
        expect reply.status() == 400 and reply.text_at("error").starts_with(name)
        if reply.contains("unknown_name") {
          expect unknown_name(reply) == name
        } else {
          names.push(name)
        }
      }

      if not names.is_empty() { taken.push("{method} {pattern} {names.join(" ")}") }
    }

    expect taken == [
      "GET /accounts after limit",
      "GET /bookings after limit crew_id from",
      "GET /crew-types after limit",
      "GET /crews after limit",
      "GET /crews/:crew_id/entries after limit",
      "GET /crews/:crew_id/memberships after limit on",
      "GET /crews/:id/forecast from",
      "GET /firefighters after limit",
      "GET /firefighters/:id/duty through",
      "GET /forecasts after limit from",
    ]
  })
}
