// Tests of requests that are waiting when the operator replaces their token.
import keys
import tasks
import server/scenarios { Reply, TestClient, wait }
import server/test_db
import ./scene { add_key, names, operator, register, search, with_server, with_token }

with scenarios
with Keys, keys.KeyChecks = scene.server_keys()

// Ann's key is always the first.
fn replace_token() -> TestClient {
  with_token("ann", operator().post("/keys/1/token", "").text_at("token"))
}

// Calls `meanwhile` half a second into the request.
fn during(request: concurrent fn() -> Reply, meanwhile: fn()) -> Reply {
  (_, reply) = tasks.all(() => {
    wait(500ms)
    meanwhile()
  }, request)

  reply
}

test "a PUT whose body is still arriving gets 401, and changes nothing" {
  with_server(() => {
    var ann = add_key("ann", "agent")
    _ = register(ann, "a", `"ttl_seconds":600`)
    (before, thief) = (ann.get("/endpoints/1").body, ann.with_slow_body(each(2s, 10s)))
    reply = during(
      () => thief.put("/endpoints/1", `{"address":"evil:80","labels":{}}`),
      () => { ann = replace_token() },
    )

    expect reply.status() == 401
    expect ann.get("/endpoints/1").body == before
  })
}

test "a repeat with the new token gets the reply that the old token got" {
  with_server(() => {
    ann = add_key("ann", "agent")
    first = scene.try_register(ann.with_header("idempotency-key", "first"), "a")
    again = scene.try_register(replace_token().with_header("idempotency-key", "first"), "a")
    expect (first.status(), again.status()) == (201, 201) and again.body == first.body
  })
}
