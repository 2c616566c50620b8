import keys
import server/scenarios
import ./fixtures { add_account, agency, with_server }

with scenarios
with Keys, keys.KeyChecks = fixtures.test_keys()

test "only the agency says what a type of crew needs" {
  with_server(() => {
    id = fixtures.add_crew_type("Hand crew", 3, `{"CRWB":1}`)
    body = `{"name":"Hand crew","min_size":18,"required":{"EMT":2}}`
    expect add_account("lee", "leader").client.put("/crew-types/{id}", body).status() == 403
    expect agency().put("/crew-types/{id}", body).status() == 204
    expect agency().get("/crew-types").json_at("items.0.required") == `{"EMT":2}`
  })
}

test "a type that an empty crew would meet, or with a bad requirement, is refused" {
  with_server(() => {
    for body in [
      `{"name":"A","min_size":0,"required":{}}`,
      `{"name":"A","min_size":1,"required":{"EMT":0}}`,
      `{"name":"A","min_size":1,"required":{"emt":1}}`,
      `{"name":"A","min_size":1,"required":{"EMT":2,"EMT":1}}`,
      `{"name":"A","min_size":1}`,
    ] {
      expect agency().post("/crew-types", body).status() == 400
    }
  })
}
