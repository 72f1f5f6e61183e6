// Helpers for the tests that run the real server beside an empty database, on a simulated network
// and clock.
import json
import keys { FakeKeys }
import sql
import server/db { Schema }
import server/scenarios { Reply, TestClient, as_user }
import server/test_db
import ./database
import ./main
import ./space { Vector }

const admin_token: Str = "the operator's token for tests"

// The test database accepts any client, so its password is empty.
pub fn server_keys() -> FakeKeys {
  FakeKeys.with_keys([("DATABASE_URL", "".bytes), ("ADMIN_TOKEN", admin_token.bytes)])
}

pub fn with_token(name: Str, token: Str) -> TestClient {
  as_user(name).with_header("authorization", "Bearer {token}")
}

pub fn operator() -> TestClient { with_token("operator", admin_token) }

pub fn add_key(name: Str, role: Str, rule: Str = "true") -> TestClient {
  body = json.object().put("name", name).put("role", role).put("rule", rule).finish()
  with_token(name, operator().post("/keys", body).text_at("token"))
}

pub fn set_rule(key_id: Int, rule: Str) -> Reply {
  operator().put("/keys/{key_id}/rule", json.object().put("rule", rule).finish())
}

// Returns a client that has the new token. That's also how to use a key that was inserted by SQL.
pub fn replace_token(name: Str, key_id: Int) -> TestClient {
  with_token(name, operator().post("/keys/{key_id}/token", "").text_at("token"))
}

// With this setting, one round runs at the start, and the next only if the clock moves an hour. So
// nothing moves during a test, and no round takes its connections, its faults or its time.
pub const hourly_rounds: Str = "ROUND_SECONDS=3600"

pub fn with_server(settings: [Str] = [], inserts: [Sql] = [], scene: fn()) {
  test_db.run(main.main, database.Migrations.steps, settings: settings, inserts: inserts, scene)
}

// `fields` has any more members of the request's JSON.
pub fn try_register(agent: TestClient, name: Str, fields: Str = "") -> Reply {
  more = if fields.is_empty() { "" } else { ",{fields}" }
  agent.post("/endpoints", "\{\"name\":\"{name}\",\"address\":\"{name}:80\"{more}}")
}

pub fn register(agent: TestClient, name: Str, fields: Str = "") -> Int {
  try_register(agent, name, fields).int_at("id")
}

// Sends a PUT with no labels, and with any more members in `fields`.
pub fn describe(agent: TestClient, id: Int, fields: Str = "") -> Reply {
  more = if fields.is_empty() { "" } else { ",{fields}" }
  agent.put("/endpoints/{id}", "\{\"address\":\"a:80\",\"labels\":\{}{more}}")
}

pub fn heartbeat(agent: TestClient, ids: [Int]) -> Reply {
  agent.post("/heartbeats", json.object().put("endpoints", ids).finish())
}

pub fn state_of(agent: TestClient, id: Int) -> Text {
  agent.get("/endpoints/{id}").text_at("state")
}

// Returns the member of a registration that places an endpoint.
pub fn at(x: F64, y: F64 = 0.0, z: F64 = 0.0) -> Text {
  "\"position\":{json.encode(Vector { x, y, z })}"
}

// Looks from the origin. `more` has any more of the query, such as "&limit=2".
pub fn search(client: TestClient, filter: Str, more: Str = "") -> Reply {
  client.get("/lookup?x=0&y=0&z=0&search={filter.percent_encode()}{more}")
}

// Returns the names that a lookup found, in order and with spaces between them.
pub fn names(reply: Reply) -> Text {
  List
    .filled_by(reply.int_at("items.size"), i => reply.text_at("items.{i}.endpoint.name"))
    .join(" ")
}

pub fn next_of(page: Reply) -> Text? { json.parse(page.body).at("next").opt_text() }

// Calls `between` before each page but the first.
pub fn every_page(client: TestClient, path: Str, between: fn() = do_nothing) -> List<Reply> {
  var pages: List<Reply> = [client.get(path)]
  while next_of(pages[pages.size - 1]) is some(next) {
    between()
    pages.push(client.get("{path}&after={next}"))
  }

  pages
}

pub fn do_nothing() {}

// Each of `samples` is a peer's id and a time.
pub fn report(agent: TestClient, from: Int, samples: [(Int, F64)]) -> Reply {
  items = samples.map(((to, rtt_ms)) => "\{\"to\":{to},\"rtt_ms\":{rtt_ms}}")
  agent.post("/endpoints/{from}/samples", "\{\"samples\":[{items.join(",")}]}")
}

// Returns the first column of a query's rows, as one text.
pub fn column(query: Sql, separator: Str = " ") -> Text {
  test_db.rows(query).map(row => row[0] else "null").join(separator)
}

// This goes first in `with_server`'s inserts. After `select make_busy('spring', 'delete')`, the
// database refuses to delete a spring, as if another transaction had always just changed it.
pub const define_make_busy: Sql = """
  create function conflict() returns trigger language plpgsql
  as $$ begin raise serialization_failure; end $$;
  create function make_busy(busy name, writes text) returns void language plpgsql
  as $$ begin
    execute format(
      'create trigger busy before %s on %I for each row execute function conflict()', writes, busy);
  end $$
  """

pub fn latest_round() -> Int {
  column("select max(round) from layout").to_int() else panic("there's always a layout")
}

// Returns just after a round has been saved, so what follows at once comes before the next.
pub fn finish_round() {
  before = latest_round()
  expect scenarios.becomes_true(1m, () => latest_round() > before)
}
