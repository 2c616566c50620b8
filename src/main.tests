import server/scenarios { anonymous }
import ./fixtures { add_account, agency, with_server }

with scenarios
with Keys, KeyChecks = fixtures.test_keys()

test "only the agency hands out tokens, and a new token ends the last one" {
  with_server(() => {
    fixtures.set_limits(14, 2)
    lee = add_account("lee", "leader")
    expect lee.client.get("/limits").status() == 200 and anonymous().get("/limits").status() == 401
    expect lee.client.post("/accounts/{lee.id}/token", "").status() == 403
    expect agency().post("/accounts/{lee.id}/token", "").status() == 201
    expect lee.client.get("/limits").status() == 401
  })
}
