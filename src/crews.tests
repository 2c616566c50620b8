import keys
import server/scenarios
import ./fixtures { add_account, agency, crew_body, crew_of, crew_type_body, day, with_server }

with scenarios
with Keys, keys.KeyChecks = fixtures.test_keys()

test "a crew has a name of its own, a type and a leader" {
  with_server(() => {
    type_id = fixtures.add_crew_type("Hand crew", 1)
    (lee, dee) = (add_account("lee", "leader"), add_account("dee", "dispatcher"))
    expect agency().post("/crews", crew_body("Alpine", 99, lee.id)).status() == 404
    expect agency().post("/crews", crew_body("Alpine", type_id, dee.id)).status() == 404
    expect lee.client.post("/crews", crew_body("Alpine", type_id, lee.id)).status() == 403

    id = agency().post("/crews", crew_body("Alpine", type_id, lee.id)).int_at("id")
    expect agency().post("/crews", crew_body("Alpine", type_id, lee.id)).status() == 409
    expect agency().put("/crews/{id}", crew_body("Basin", type_id, lee.id)).status() == 204
    expect dee.client.get("/crews").text_at("items.0.name") == "Basin"
  })
}

test "the agency can look up a leader's account, without its token" {
  with_server(() => {
    lee = add_account("lee", "leader")
    expect agency().get("/accounts").json_at("items.1") == `{"id":2,"name":"lee","role":"leader"}`
    expect lee.client.get("/accounts").status() == 403
  })
}

test "a crew's new leader keeps its records, and the old one no longer may" {
  with_server(() => {
    (crew, new) = (crew_of(2), add_account("new", "leader"))
    expect agency().put("/crews/{crew.id}", crew_body("alpine", 1, new.id)).status() == 204
    expect crew.kept_by(new.client).record("rest", day(1), day(1)).status() == 201
    expect crew.record("rest", day(1), day(1)).status() == 403

    rest = `{"activity":"rest","first_day":"2027-03-02","last_day":"2027-03-02"}`
    misspelt = crew.leader.post("/crews/{crew.id}/entries?x=1", rest)
    expect misspelt.status() == 400 and misspelt.text_at("code") == "unknown_name"
  })
}

test "a crew or a crew type that doesn't exist can't be replaced" {
  with_server(() => {
    (type_id, lee) = (fixtures.add_crew_type("Hand crew", 1), add_account("lee", "leader"))
    expect agency().put("/crews/9", crew_body("Alpine", type_id, lee.id)).status() == 404
    expect agency().put("/crew-types/9", crew_type_body("Engine", 1, `{}`)).status() == 404
  })
}
