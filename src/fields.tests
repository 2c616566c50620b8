import json
import keys
import server/db { Schema }
import server/scenarios { Reply }
import server/test_db
import ./database
import ./fixtures { TestCrew, agency, crew_of, crew_type_body, day, with_server }
import ./main

with scenarios
with Keys, keys.KeyChecks = fixtures.test_keys()

// Sends the name to each route that takes one, and returns each reply with the field that it was
// in. `crew` has to be the first, with a member.
fn send_everywhere(name: Str, crew: TestCrew) -> List<(Text, Reply)> {
  firefighter = fixtures.firefighter_body(name, [])
  account = json.object().text("name", name).text("role", "leader").finish()
  (crew_type, new_crew) = (crew_type_body(name, 1, `{}`), fixtures.crew_body(name, 1, 2))
  entry = json.object()
    .text("activity", "assignment")
    .text("incident", name)
    .text("first_day", day(9))
    .text("last_day", day(9))
    .finish()
  booking = fixtures.booking_body(crew.id, day(2), day(3), 1, 1)
  [
    ("name", agency().post("/firefighters", firefighter)),
    ("name", agency().put("/firefighters/1", firefighter)),
    ("name", agency().post("/accounts", account)),
    ("name", agency().post("/crew-types", crew_type)),
    ("name", agency().put("/crew-types/1", crew_type)),
    ("name", agency().post("/crews", new_crew)),
    ("name", agency().put("/crews/1", new_crew)),
    ("incident", crew.leader.post("/crews/1/entries", entry)),
    ("incident", agency().post("/bookings", booking.replace(`"Ridge Fire"`, json.quote(name)))),
  ]
}

test "a name or an incident that's only white space is refused, as an empty one is" {
  with_server(() => {
    crew = crew_of(1)
    for blank in ["", " ", "\t\u{a0}", "\r\n", "\u{3000}\u{2028}", "\u{200b} "] {
      for (field, reply) in send_everywhere(blank, crew) {
        expect reply.status() == 400 and reply.text_at("field") == field
      }
    }
  })
}

test "any other is kept just as it was sent" {
  with_server(() => {
    crew = crew_of(1)

    // Each PUT of a crew or its type clashes with the name that was just posted.
    expect send_everywhere(" Ann ", crew).map(sent => sent.1.status())
      == [201, 204, 201, 201, 409, 201, 409, 201, 201]
    for (path, field) in [
      ("/firefighters/1", "name"),
      ("/firefighters/2", "name"),
      ("/accounts", "items.2.name"),
      ("/crew-types", "items.1.name"),
      ("/crews", "items.1.name"),
      ("/crews/1/entries", "items.0.incident"),
      ("/bookings/1", "incident"),
    ] {
      expect agency().get(path).text_at(field) == " Ann "
    }
  })
}

test "blank ones that were saved earlier are still read, and stop nothing from working" {
  inserts: [Sql] = [
    """
      insert into duty_limits (max_duty_days, rest_days) values (14, 2);
      insert into account (name, role) values (' ', 'leader');
      insert into crew_type (name, min_size, required) values (' ', 1, '\{}');
      insert into crew (name, crew_type_id, leader_id) values (' ', 1, 2);
      insert into firefighter (name, qualifications) values (' ', '[]');
      insert into membership (crew_id, firefighter_id, first_day) values (1, 1, '2027-02-01');
      insert into booking (crew_id, incident, first_day, last_day, days_out, days_home)
        values (1, ' ', '2027-03-03', '2027-03-06', 0, 0);
      insert into entry (booking_id, crew_id, activity, incident, first_day, last_day) values
        (null, 1, 'assignment', ' ', '2027-03-10', '2027-03-10'),
        (1, 1, 'assignment', ' ', '2027-03-03', '2027-03-06')
      """,
  ]

  test_db.run(main.main, database.Migrations.steps, inserts: inserts, () => {
    for (path, field) in [
      ("/firefighters", "items.0.name"),
      ("/accounts", "items.1.name"),
      ("/crew-types", "items.0.name"),
      ("/crews", "items.0.name"),
      ("/crews/1/forecast", "replacements.0.name"),
      ("/crews/1/entries", "items.0.incident"),
      ("/bookings", "items.0.incident"),
    ] {
      expect agency().get(path).text_at(field) == " "
    }

    crew = TestCrew { id: 1, leader: agency() }
    expect fixtures.propose(20, 21).text_at("offered.0.name") == " "
    expect crew.book(agency(), 20, 21).status() == 201
    expect crew.end_entry(1, day(10)).status() == 204 and crew.remove_entry(1).status() == 204
    expect fixtures.release(agency(), 1, 3).text_at("incident") == " "
    expect agency().delete("/bookings/1").status() == 204
  })
}

// The reply's status when the field has a size of `most`, and when it has one more.
fn at_and_past(most: Int, send: fn(Int) -> Reply) -> (Int, Int) {
  (send(most).status(), send(most + 1).status())
}

fn post_firefighter(name: Str, codes: [Text]) -> Reply {
  agency().post("/firefighters", fixtures.firefighter_body(name, codes))
}

fn post_crew_type(min_size: Int, codes: [Text]) -> Reply {
  required = json.encode(Map.of(codes, code => (code, 1)))
  agency().post("/crew-types", crew_type_body("{min_size} {codes.size}", min_size, required))
}

fn put_limits(max_duty_days: Int, rest_days: Int) -> Reply {
  agency().put("/limits", fixtures.limits_body(max_duty_days, rest_days))
}

fn distinct_codes(count: Int) -> List<Text> { List.filled_by(count, at => "Q{at}") }

test "each field takes its largest value, and no more" {
  with_server(() => {
    expect at_and_past(100, size => post_firefighter("é".repeat(size), [])) == (201, 400)
    expect at_and_past(16, size => post_firefighter("Ann", ["A".repeat(size)])) == (201, 400)
    expect at_and_past(100, size => post_firefighter("Ann", distinct_codes(size))) == (201, 400)
    expect at_and_past(200, size => post_crew_type(size, [])) == (201, 400)
    expect at_and_past(50, size => post_crew_type(1, distinct_codes(size))) == (201, 400)
    expect at_and_past(365, days => put_limits(days, 2)) == (204, 400)
    expect at_and_past(365, days => put_limits(14, days)) == (204, 400)
  })
}
