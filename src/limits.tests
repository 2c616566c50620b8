import keys
import server/scenarios
import ./fixtures { add_account, agency, with_server }

with scenarios
with Keys, keys.KeyChecks = fixtures.test_keys()

test "there are no limits until the agency sets them" {
  with_server(() => {
    expect agency().get("/limits").text_at("code") == "limits_not_set"
    fixtures.set_limits(14, 2)
    fixtures.set_limits(21, 3)
    expect agency().get("/limits").body == `{"max_duty_days":21,"rest_days":3}`
  })
}

test "limits come only from the agency, and are at least a day" {
  with_server(() => {
    for role in ["leader", "dispatcher"] {
      reply = add_account(role, role).client.put("/limits", `{"max_duty_days":99,"rest_days":1}`)
      expect reply.status() == 403
    }

    expect agency().put("/limits", `{"max_duty_days":14,"rest_days":0}`).status() == 400
    expect agency().put("/limits", `{"max_duty_days":0,"rest_days":2}`).status() == 400
  })
}
