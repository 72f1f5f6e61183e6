// The steps that every request takes, whatever its route.
import server/http
import ./callers { Bearer }
import ./parameters

pub data Steps {}

pub Steps is http.Order<Bearer> {
  fn answer(
    self,
    edit arrived: http.Arrived<Bearer>,
    steps: http.OrderSteps<Bearer>,
  ) -> http.Response {
    found = arrived.require_route()
    arrived.require_caller()
    method = if found.method == "HEAD" { "GET" } else { found.method }
    parameters.refuse_unknown("{method} {arrived.pattern(found)}", arrived.request().target())

    caller = arrived.caller()
    arrived.run(steps, found) catch e {
      if caller is some(bearer) { bearer.check_token_if_it_gave_up(e) }
      fail e
    }
  }
}
