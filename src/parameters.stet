// The library skips a query parameter that it doesn't know. A misspelled `search` would then match
// everything, and a delete would ignore what was meant to narrow it. So every request comes here
// first, and a route takes only the parameters that are listed for it.
import error
import url

fn is_taken(route: Str, name: Str) -> Bool {
  match route {
    "GET /lookup" => name is "search" | "state" | "from" | "x" | "y" | "z" | "limit" | "after"
    "GET /endpoints" | "GET /keys" | "GET /labels" => name is "limit" | "after"
    else => false
  }
}

pub fn refuse_unknown(route: Str, target: Str) {
  (_, query) = target.cut('?')
  for given in url.parse_query(query else "") {
    if not is_taken(route, given.name) {
      refusal = error.bad_request("isn't one of this route's parameters", code: "unknown_parameter")
      fail error.with_field(refusal, given.name)
    }
  }
}
