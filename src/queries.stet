// Refuses a query with a name that its route doesn't take. The library would skip it, so a misspelt
// name would get the answer to another question.
import error
import url
import server/http

// The fields of the `http.Query` records that each GET's handler takes. Other routes take none.
fn names_taken(method: Str, pattern: Str) -> List<Text> {
  if method is not "GET" | "HEAD" { return [] }
  match pattern {
    "/accounts" | "/crew-types" | "/crews" | "/firefighters" => ["after", "limit"]
    "/bookings" => ["after", "limit", "crew_id", "from"]
    "/crews/:crew_id/entries" => ["after", "limit"]
    "/crews/:crew_id/memberships" => ["after", "limit", "on"]
    "/crews/:id/forecast" => ["from"]
    "/firefighters/:id/duty" => ["through"]
    "/forecasts" => ["after", "limit", "from"]
    else => []
  }
}

// The library's usual order of refusals, with this one added before a route runs.
pub data KnownNamesOnly {}

pub KnownNamesOnly is http.Order<Text> {
  fn answer(self, edit arrived: http.Arrived<Text>, steps: http.OrderSteps<Text>) -> http.Response {
    arrived.require_path()
    route = arrived.require_route()
    taken = names_taken(route.method, arrived.pattern(route))
    (_, query) = arrived.request().target().cut('?')
    for param in url.parse_query(query else "") {
      if taken.has(param.name) { continue }
      arrived.require_caller()  // So 401, and a 403 for the caller's role, still come first.
      refusal = error.bad_request("isn't a known field", code: "unknown_name")
      fail error.with_field(refusal, param.name)
    }

    arrived.run(steps, route)
  }
}
