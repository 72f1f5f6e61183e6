// The library skips a query parameter that it doesn't know. A misspelled `search` would then match
// everything, and a delete would ignore what was meant to narrow it. So every request comes here
// first, and a route takes only the parameters that are listed for it.
import error
import url
import server/http

fn is_taken(route: Str, name: Str) -> Bool {
  match route {
    "GET /lookup" => name is "search" | "state" | "from" | "x" | "y" | "z" | "limit" | "after"
    "GET /endpoints" | "GET /keys" | "GET /labels" => name is "limit" | "after"
    else => false
  }
}

pub data OnlyKnown {}

pub OnlyKnown is http.Order<Text> {
  fn answer(self, edit arrived: http.Arrived<Text>, steps: http.OrderSteps<Text>) -> http.Response {
    found = arrived.require_route()
    arrived.require_caller()
    method = if found.method == "HEAD" { "GET" } else { found.method }
    (_, query) = arrived.request().target().cut('?')
    for given in url.parse_query(query else "") {
      if not is_taken("{method} {arrived.pattern(found)}", given.name) {
        refusal =
          error.bad_request("isn't one of this route's parameters", code: "unknown_parameter")
        fail error.with_field(refusal, given.name)
      }
    }

    arrived.run(steps, found)
  }
}
