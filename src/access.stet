// Who is calling, and which rows they may reach. A statement takes each table from one of these
// functions, so a handler can't forget a rule.

import error
import json { Json }
import keys
import sql { Row }
import server/auth
import server/db { Tx }
import server/http { SignedIn, Staff }
import server/jobs_sql
import server/tables
import server/verbs

// ## Callers

// In order of rank, since the library knows a role by its number.
pub type Role = client | agent | operator
pub Role is Json
pub Role is Row

// What a request signed in with. That was before any wait for its body, its turn or a connection,
// so each transaction that acts for a key checks its token again.
pub type Bearer = operator | key(Token)
pub type Token { key_id: Int, hash: [u8; 32] }

// A key keeps this, and so its idempotency keys and its turns, when its token is replaced.
pub fn Bearer.account(self) -> Text {
  match self {
    :operator => "operator"
    :key(token) => "{token.key_id}"
  }
}

data TokenOwner is Row { id: Int, role: Role }

// The operator's token is a setting. Every other is stored, as its hash.
pub fn sign_in(request: http.SignInRequest, admin_token: keys.Key) -> auth.SignIn<Bearer> {
  proof = auth.verify_key("ADMIN_TOKEN", request.bearer(), admin_token) catch e {
    return auth.key_unavailable(e)
  }

  if proof is not none {
    return auth.by_proof_lookup_with_id(
      proof,
      _ => :found(Bearer.operator, Int(Role.operator)),
      Bearer.account,
    )
  }

  auth.by_hash_with_id(request.bearer(), hash => {
    owner = ApiKeys.whole().find_by_token<TokenOwner>("token_hash", hash) else return :unknown
    :found(Bearer.key(Token { key_id: owner.id, hash }), Int(owner.role))
  }, Bearer.account)
}

pub type Operator = Staff<Bearer>

pub check Agent { token: Token, pub readonly viewer: Viewer }

pub Agent is verbs.Caller<Bearer> {
  checks = ["agent"]
  fn admit(take by: SignedIn<Bearer>, _given: (), edit tx: Tx) -> Agent {
    if by.role != Int(Role.agent) { fail error.forbidden("Only an agent's key can do this.") }
    :key(token) = by.id else panic("the operator isn't an agent")
    Agent { token, viewer: token.check(edit tx) }
  }
}

pub fn Agent.key_id(self) -> Int { @token.key_id }

// Anyone who may look endpoints up.
pub check Viewer { pub readonly rule: Text }

pub Viewer is verbs.Caller<Bearer> {
  checks = ["token"]
  fn admit(take by: SignedIn<Bearer>, _given: (), edit tx: Tx) -> Viewer { viewer(by, edit tx) }
}

// Call it in the transaction that reads the endpoints, so that the rule is as new as they are.
pub fn viewer(caller: SignedIn<Bearer>, edit tx: Tx) -> Viewer {
  match caller.id {
    :operator => Viewer { rule: "true" }
    :key(token) => token.check(edit tx)
  }
}

data StoredKey is Row { rule: Text, has_token: Bool }

fn Token.stored_key(self) -> sql.Statement<StoredKey> {
  "select rule, (token_hash = {@hash}) is true as has_token from {current_keys()} where id = {@key_id}"
}

fn accept(found: StoredKey?) -> Viewer {
  key = found else fail error.new(401, code: "key_deleted")
  if not key.has_token { fail error.new(401, code: "token_replaced") }
  Viewer { rule: key.rule }
}

// These fail with 401 unless its key still has this token.
fn Token.check(self, edit tx: Tx) -> Viewer { accept(tx.one<StoredKey>(@stored_key())) }

pub fn Token.check_alone(self) { _ = accept(db.one<StoredKey>(@stored_key())) }

// ## Tables

pub type ApiKeys {}

ApiKeys is tables.Shared {
  name = "api_key"
  fixed = ["role"]
}

// A deleted key's rows stay until purge.stet has removed them, and nothing else reaches them.
fn current_keys() -> sql.Writable<ApiKeys, sql.Everyone> {
  ApiKeys.rows().where("purge_at is null")
}

fn deleted_keys() -> sql.Writable<ApiKeys, sql.Everyone> {
  ApiKeys.rows().where("purge_at is not null")
}

pub fn api_keys(_: Operator) -> sql.Writable<ApiKeys, sql.Everyone> { current_keys() }

pub type Labels {}
Labels is tables.Shared { name = "label" }

pub fn labels_to_read() -> sql.Rows<Labels> { Labels.rows().read_only() }

pub fn labels_to_declare(_: Operator) -> sql.Writable<Labels, sql.Everyone> { Labels.rows() }

pub type Endpoints {}

// x, y and z are where it was placed.
Endpoints is tables.Shared {
  name = "endpoint"
  fixed = ["agent_id", "x", "y", "z"]
}

// Every endpoint, up or down, but those of deleted keys.
fn registered_endpoints() -> sql.Writable<Endpoints, sql.Everyone> {
  Endpoints.rows().where("agent_id not in (select api_key.id from {deleted_keys()})")
}

pub fn Agent.endpoints(self) -> sql.Writable<Endpoints, sql.Everyone> {
  Endpoints.rows().restrict_to("agent_id = {@key_id()}")
}

pub type Heartbeats {}
Heartbeats is tables.Shared { name = "heartbeat" }

pub fn heartbeats() -> sql.Rows<Heartbeats> { Heartbeats.rows().read_only() }

// Locks those of `ids` that are this agent's, in order, and returns them and their heartbeats.
pub fn Agent.lock_to_renew(
  self,
  edit tx: Tx,
  ids: [Int],
) -> (List<Int>, sql.Writable<Heartbeats, sql.Everyone>) {
  own = tx.all<Int>(
    "select id from {@endpoints()} where id = any({ids}) order by id for no key update"
  )

  _ = @token.check(edit tx)  // A heartbeat's agent was admitted in an earlier transaction.
  (own, Heartbeats.rows().restrict_to("endpoint_id = any({own})"))
}

pub type Springs {}
Springs is tables.Shared { name = "spring" }

// Fails with 404 unless the endpoint is this agent's.
pub fn Agent.springs_from(
  self,
  edit tx: Tx,
  endpoint_id: Int,
) -> sql.Writable<Springs, sql.Everyone> {
  _ = error.found(tx.one<Int>("select id from {@endpoints()} where id = {endpoint_id}"))
  Springs.rows().restrict_to("from_id = {endpoint_id}")
}

pub type Layouts {}
Layouts is tables.Shared { name = "layout" }

pub fn layouts() -> sql.Rows<Layouts> { Layouts.rows().read_only() }

pub type Coordinates {}
Coordinates is tables.Shared { name = "coordinates" }

pub fn coordinates() -> sql.Rows<Coordinates> { Coordinates.rows().read_only() }

// ## Tables that package.stet keeps to one module each

// `stored` also has the endpoints of deleted keys.
pub data VisibilityTables { stored: sql.Rows<Endpoints>, registered: sql.Rows<Endpoints> }

// Everyone's endpoints, before any rule is applied.
pub fn for_visibility() -> VisibilityTables {
  VisibilityTables {
    stored: Endpoints.rows().read_only(),
    registered: registered_endpoints().read_only(),
  }
}

pub data RoundTables {
  endpoints: sql.Rows<Endpoints>,
  springs: sql.Rows<Springs>,
  layouts: sql.Writable<Layouts, sql.Everyone>,
  coordinates: sql.Writable<Coordinates, sql.Everyone>,
}

// Everyone's rows, with no caller.
pub fn for_rounds() -> RoundTables {
  RoundTables {
    endpoints: registered_endpoints().read_only(),
    springs: Springs.rows().read_only(),
    layouts: Layouts.rows(),
    coordinates: Coordinates.rows(),
  }
}

pub data PurgeTables {
  times: jobs_sql.Times<ApiKeys, tables.Nobody>,
  keys: sql.Writable<ApiKeys, sql.Everyone>,
  endpoints: sql.Writable<Endpoints, sql.Everyone>,
}

// What's left of deleted keys.
pub fn for_purge() -> PurgeTables {
  PurgeTables {
    times: jobs_sql.times(ApiKeys.whole(), "purge_at", key: "id"),
    keys: deleted_keys(),
    endpoints: Endpoints.rows().where("agent_id in (select api_key.id from {deleted_keys()})"),
  }
}

pub data RemovalTables {
  endpoints: sql.Writable<Endpoints, sql.Everyone>,
  stray_heartbeats: sql.Writable<Heartbeats, sql.Everyone>,
}

// Every agent's rows, with no caller.
pub fn for_removal() -> RemovalTables {
  RemovalTables {
    endpoints: registered_endpoints(),
    stray_heartbeats: Heartbeats.rows().where(
      "not exists (select 1 from {Endpoints.rows()} where endpoint.id = heartbeat.endpoint_id)"
    ),
  }
}
