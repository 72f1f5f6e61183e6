// The steps that every request takes, whatever its route.
import server/http
import ./access { Bearer }
import ./parameters

pub data Steps {}

pub Steps is http.Order<Bearer> {
  fn answer(
    self,
    edit arrived: http.Arrived<Bearer>,
    steps: http.OrderSteps<Bearer>,
  ) -> http.Response {
    found = arrived.require_route()
    arrived.require_caller()
    method = if found.method == "HEAD" { "GET" } else { found.method }
    parameters.refuse_unknown("{method} {arrived.pattern(found)}", arrived.request().target())

    caller = arrived.caller()
    arrived.run(steps, found) catch e {
      // These end a wait before the transaction that would have checked the token. The library
      // gives the first, a 503, if it finds that a token has gone during a wait of over 3 s.
      if (e.cause is :not_started or e.status == 429) and caller is some(:key(token)) {
        token.check_alone()
      }

      fail e
    }
  }
}
