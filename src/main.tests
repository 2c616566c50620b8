import server/access_test { Customer }
import server/scenarios { anonymous, kill, set_peer, start }
import ./fixtures { add_account, add_crew, add_firefighter, agency, crew_body, crew_of }
import ./fixtures { with_server, with_token }

with scenarios
with Keys, KeyChecks = fixtures.test_keys()

test "only the agency hands out tokens, and a new token ends the last one" {
  with_server(() => {
    fixtures.set_limits(14, 2)
    lee = add_account("lee", "leader")
    expect lee.client.get("/limits").status() == 200 and anonymous().get("/limits").status() == 401
    expect lee.client.post("/accounts/{lee.id}/token", "").status() == 403
    expect agency().post("/accounts/{lee.id}/token", "").status() == 201
    expect lee.client.get("/limits").status() == 401
  })
}

test "ADMIN_TOKEN works beside the latest token that's issued for its account" {
  with_server(() => {
    first = agency().post("/accounts/1/token", "").text_at("token")
    second = agency().post("/accounts/1/token", "").text_at("token")
    expect with_token("first", first).get("/accounts").status() == 401
    expect with_token("second", second).get("/accounts").status() == 200
    expect agency().get("/accounts").status() == 200
  })
}

test "counts outlast a restart, and no crew is offered while the database is down" {
  with_server(() => {
    _ = crew_of(1).record("assignment", "2027-02-20", "2027-02-28")
    kill()
    start([])
    expect fixtures.duty_days(fixtures.ann, "2027-03-01") == 9

    set_peer("sql", :down)
    expect agency().post("/offers", proposal).status() == 503
  })
}

const proposal: Str =
  `{"first_day":"2027-03-02","last_day":"2027-03-03","travel":{"days_out":1,"days_home":1}}`

// This sends each write once, since the test would spend minutes guessing at one that works.
fn set_up_crew(name: Str) -> Customer {
  fixtures.set_limits(14, 2)
  (crew, person) = (add_crew(name), add_firefighter(name, ["CRWB", "EMT"]))
  _ = crew.end_membership(crew.join(person, "2027-03-02").int_at("id"), "2027-03-20")
  later = crew.join(person, "2027-04-01").int_at("id")
  _ = crew.leader.delete("/crews/{crew.id}/memberships/{later}")
  _ = crew.end_entry(
    crew.record("assignment", "2027-03-05", "2027-03-06").int_at("id"),
    "2027-03-07",
  )
  _ = crew.remove_entry(crew.record("rest", "2027-03-08", "2027-03-09").int_at("id"))

  (spare, required) = (add_account("{name} spare", "leader").id, `{"CRWB":1,"EMT":1}`)
  type_id = fixtures.add_crew_type("{name} spare", 1, required)
  _ = agency().put("/crew-types/{type_id}", fixtures.crew_type_body("{name} new", 2, required))
  other = agency().post("/crews", crew_body("{name} spare", type_id, spare)).int_at("id")
  _ = agency().put("/crews/{other}", crew_body("{name} new", type_id, spare))

  dispatcher = add_account("{name} dispatcher", "dispatcher").client
  trips = [crew.id, other].map(id => "\{\"crew_id\":{id},\"days_out\":0,\"days_home\":2}")
  _ = dispatcher.post(
    "/offers",
    "{proposal.trim_suffix("}")},\"travel_by_crew\":[{trips.join(",")}]}",
  )
  _ = fixtures.release(dispatcher, crew.book(dispatcher, 10, 12).int_at("id"), 11)
  _ = dispatcher.delete("/bookings/{crew.book(dispatcher, 14, 15).int_at("id")}")
  Customer {
    people: [agency(), crew.leader, dispatcher],
    refused: [
      (dispatcher, "POST PUT PATCH DELETE /* except /offers /bookings/*"),
      (crew.leader, "POST PUT PATCH DELETE /* except /crews/:crew_id/*"),
    ],
  }
}

// This finds each route by itself, so it also covers any that's added later.
test "a dispatcher writes only bookings, and a leader only a crew's records" {
  set_time_limit(5m)
  access_test.run(scene => with_server(scene), set_up_crew, [:shared("/*")])
}
