import keys
import server/scenarios
import ./fixtures { add_account, agency, with_server }

with scenarios
with Keys, keys.KeyChecks = fixtures.test_keys()

test "the agency registers a firefighter, and replaces their qualifications" {
  with_server(() => {
    id = fixtures.add_firefighter("Ann", ["CRWB", "EMT"])
    expect agency().get("/firefighters").int_at("items.0.qualifications.size") == 2

    details = `"name":"Ann Lee","qualifications":[{"code":"EMT","valid_through":"2027-06-30"}]`
    expect agency().put("/firefighters/{id}", "\{{details}}").status() == 204
    expect agency().get("/firefighters/{id}").body == "\{\"id\":{id},{details}}"
    expect agency().put("/firefighters/99", "\{{details}}").status() == 404
  })
}

test "a leader can't qualify anyone" {
  with_server(() => {
    (lee, id) = (add_account("lee", "leader").client, fixtures.add_firefighter("Ann"))
    body = `{"name":"Ann","qualifications":[{"code":"CRWB"}]}`
    expect lee.put("/firefighters/{id}", body).status() == 403
    expect lee.post("/firefighters", body).status() == 403
    expect lee.get("/firefighters/{id}").int_at("qualifications.size") == 0
  })
}

test "a misspelled code or an unlikely year is refused" {
  with_server(() => {
    for held in [`{"code":"emt"}`, `{"code":""}`, `{"code":"EMT","valid_through":"0027-06-30"}`] {
      body = "\{\"name\":\"Ann\",\"qualifications\":[{held}]}"
      expect agency().post("/firefighters", body).status() == 400
    }
  })
}
