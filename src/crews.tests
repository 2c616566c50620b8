import keys
import server/scenarios
import ./fixtures { add_account, agency, crew_body, with_server }

with scenarios
with Keys, keys.KeyChecks = fixtures.test_keys()

test "a crew has a name of its own, a type and a leader" {
  with_server(() => {
    type_id = fixtures.add_crew_type("Hand crew", 1)
    (lee, dee) = (add_account("lee", "leader"), add_account("dee", "dispatcher"))
    expect agency().post("/crews", crew_body("Alpine", 99, lee.id)).status() == 404
    expect agency().post("/crews", crew_body("Alpine", type_id, dee.id)).status() == 404
    expect lee.client.post("/crews", crew_body("Alpine", type_id, lee.id)).status() == 403

    id = agency().post("/crews", crew_body("Alpine", type_id, lee.id)).int_at("id")
    expect agency().post("/crews", crew_body("Alpine", type_id, lee.id)).status() == 409
    expect agency().put("/crews/{id}", crew_body("Basin", type_id, lee.id)).status() == 204
    expect dee.client.get("/crews").text_at("items.0.name") == "Basin"
  })
}

test "the agency can look up a leader's account, without its token" {
  with_server(() => {
    lee = add_account("lee", "leader")
    expect agency().get("/accounts").json_at("items.1") == `{"id":2,"name":"lee","role":"leader"}`
    expect lee.client.get("/accounts").status() == 403
  })
}
