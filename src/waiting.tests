// Tests of requests that are waiting when the operator replaces their token. Ann's key has the
// id 1.
import error
import keys
import tasks
import server/db
import server/scenarios { Reply, TestClient, wait }
import server/test_db
import ./scene {
  add_key, hourly_rounds, names, operator, register, replace_token, search, with_server,
}

with scenarios
with Keys, keys.KeyChecks = scene.server_keys()

// Calls `meanwhile` half a second into the request.
fn during(request: concurrent fn() -> Reply, meanwhile: fn()) -> Reply {
  (_, reply) = tasks.all(() => {
    wait(500ms)
    meanwhile()
  }, request)

  reply
}

test "a PUT whose body is still arriving gets 401, and changes nothing" {
  with_server(() => {
    var ann = add_key("ann", "agent")
    _ = register(ann, "a", `"ttl_seconds":600`)
    (before, thief) = (ann.get("/endpoints/1").body, ann.with_slow_body(each(2s, 10s)))
    reply = during(
      () => thief.put("/endpoints/1", `{"address":"evil:80","labels":{}}`),
      () => { ann = replace_token("ann", 1) },
    )

    expect reply.status() == 401
    expect ann.get("/endpoints/1").body == before
  })
}

test "a repeat with the new token gets the reply that the old token got" {
  with_server(() => {
    ann = add_key("ann", "agent")
    first = scene.try_register(ann.with_header("idempotency-key", "first"), "a")
    again = scene.try_register(replace_token("ann", 1).with_header("idempotency-key", "first"), "a")
    expect (first.status(), again.status()) == (201, 201) and again.body == first.body
  })
}

// ## Every route, and every kind of wait

data Request { method: Text, path: Text, body: Text }

// The operator's routes refuse a key without waiting.
fn takes_a_key(pattern: Str) -> Bool {
  pattern is not "/healthz" | "/labels/:name" and not pattern.starts_with("/keys")
}

// Each of these would succeed for Ann.
fn every_request() -> List<Request> {
  routes = scenarios.served_routes().filter(((_, pattern)) => takes_a_key(pattern))
  routes.map(((method, pattern)) => Request {
    method,
    path: if pattern == "/lookup" { "/lookup?from=1" } else { pattern.replace(":id", "1") },
    body: match "{method} {pattern}" {
      "POST /endpoints" => `{"name":"evil","address":"evil:80"}`
      "PUT /endpoints/:id" => `{"address":"evil:80","labels":{}}`
      "POST /endpoints/:id/samples" => `{"samples":[{"to":2,"rtt_ms":900}]}`
      "POST /heartbeats" => `{"endpoints":[1,2]}`
      else => `{}`
    },
  })
}

fn set_up_ann() -> TestClient {
  ann = add_key("ann", "agent")
  (a, b) = (register(ann, "a", `"ttl_seconds":3600`), register(ann, "b", `"ttl_seconds":3600`))
  expect scene.report(ann, a, [(b, 5.0)]).int_at("recorded") == 1
  ann
}

fn saved_rows() -> List<List<Text?>> {
  test_db.rows("""
    select endpoint::text from endpoint union select spring::text from spring
    union select heartbeat::text from heartbeat order by 1
    """)
}

test "on every route, a request that's waiting for its body gets 401, and changes nothing" {
  with_server(settings: [hourly_rounds], () => {
    var ann = set_up_ann()
    (before, held_for) = (saved_rows(), each(2s, 5s))
    for sent in every_request() {
      thief = ann.with_slow_body(held_for)
      reply = during(
        () => thief.call(sent.method, sent.path, sent.body),
        () => ann = replace_token("ann", 1),
      )
      expect (sent, reply.status()) == (sent, 401)
    }

    expect saved_rows() == before
  })
}

// A request that reads either table keeps its connection, and any turn, until `meanwhile` returns.
fn with_tables_locked(meanwhile: fn() fails error.Error) {
  var database = test_db.of_scene()
  database.idle_transaction_timeout = none
  with db.Pool = db.new_pool(), db.Db = database {
    db.transaction_no_retry(tx => {
      _ = tx.execute_and_count("lock table label, endpoint")
      meanwhile()
    })
  }
}

// This stands for the operator's request to another copy.
fn replace_token_elsewhere() {
  with db.Pool = db.new_pool(), db.Db = test_db.of_scene() {
    _ = db.must_change("update api_key set token_hash = sha256(token_hash) where id = 1")
  }
}

fn after<R, E>(pause: Duration, f: fn() -> R fails E) -> R {
  _ = tasks.sleep(pause)
  f()
}

test "on every route, a request that's waiting for a connection gets 401, and changes nothing" {
  with_server(settings: [hourly_rounds, "SQL_POOL=4"], () => {
    _ = set_up_ann()
    before = saved_rows()
    for sent in every_request() {
      thief = replace_token("ann", 1)
      (_, _, reply) = tasks.all(
        () => with_tables_locked(() => after(1s, replace_token_elsewhere)),
        () => after(
          200ms,
          () => tasks.map_index(2, _ => operator().put("/labels/role", `{"kind":"text"}`)),
        ),
        () => after(500ms, () => thief.call(sent.method, sent.path, sent.body)),
      )

      expect (sent, reply.status()) == (sent, 401)
    }

    expect saved_rows() == before
  })
}

test "a lookup that's waiting for its turn gets 401, whether or not its turn comes" {
  with_server(settings: [hourly_rounds], () => {
    var ann = set_up_ann()
    thief = copy ann
    replaced_at = each(1s, 20.4s)  // Those that are waiting give up at 20.5 s.
    (_, running, waiting) = tasks.all(
      () => with_tables_locked(() => {
        ann = after(replaced_at, () => replace_token("ann", 1))
        _ = tasks.sleep(200ms)
      }),
      () => after(200ms, () => tasks.map_index(6, _ => search(thief, ""))),
      () => after(500ms, () => tasks.map_index(12, _ => search(thief, ""))),
    )

    expect running.all(reply => reply.status() == 200)
    expect waiting.map(reply => reply.status()) == List.filled(12, 401)
    expect names(search(ann, "")) == "a b"
  })
}

// A heartbeat is admitted in one transaction and saved in another, so it can wait in between.
test "a heartbeat that has been admitted gets 401, and renews nothing" {
  with_server(settings: [hourly_rounds], () => {
    thief = set_up_ann()
    before = saved_rows()
    (_, reply) = tasks.all(
      () => with_tables_locked(() => after(1s, replace_token_elsewhere)),
      () => after(500ms, () => scene.heartbeat(thief, [1, 2])),
    )

    expect reply.status() == 401 and saved_rows() == before
  })
}
