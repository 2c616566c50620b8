// The agency sets one pair of duty limits for everybody.
import error
import server/db { Tx }
import server/http { SignedIn, Staff }
import server/verbs { Verbs }
import ./access
import ./duty { Limits }

pub fn add_routes(edit router: http.Router<Text>) {
  router.query("GET /limits", show_limits)
  router.change("PUT /limits", set_limits)
}

// There are no default limits, since a forecast on made-up ones would look like a real one.
pub fn current(edit tx: Tx) -> Limits {
  tx.one<Limits>("select * from {access.limits()}")
    else fail error.conflict("The agency hasn't set duty limits yet.", code: "limits_not_set")
}

fn show_limits(_: SignedIn<Text>, edit tx: Tx) -> Limits { current(edit tx) }

fn set_limits(agency: Staff<Text>, edit tx: Tx, new: Limits) {
  tx.execute("""
    insert into {access.limits_for_agency(agency)} (max_duty_days, rest_days)
    values ({new.max_duty_days}, {new.rest_days})
    on conflict (is_current) do update
    set max_duty_days = excluded.max_duty_days, rest_days = excluded.rest_days
    """)
}
