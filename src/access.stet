// Which rows each caller and each job may reach. A statement takes each table from one of these
// functions, or from visibility.stet, so a handler can't forget a rule.
import error
import sql { Row }
import server/db { Tx }
import server/jobs_sql
import server/tables
import ./callers { Agent, Operator, Role }

// ## Tables for handlers

pub type ApiKeys {}

ApiKeys is tables.Shared {
  name = "api_key"
  fixed = ["role"]
}

// A deleted key's rows stay until purge.stet has removed them, and nothing else reaches them.
fn current_keys() -> sql.Writable<ApiKeys, sql.Everyone> {
  ApiKeys.rows().where("purge_at is null")
}

fn deleted_keys() -> sql.Writable<ApiKeys, sql.Everyone> {
  ApiKeys.rows().where("purge_at is not null")
}

pub fn api_keys(_: Operator) -> sql.Writable<ApiKeys, sql.Everyone> { current_keys() }

pub type Labels {}
Labels is tables.Shared { name = "label" }

pub fn labels_to_read() -> sql.Rows<Labels> { Labels.rows().read_only() }

pub fn labels_to_declare(_: Operator) -> sql.Writable<Labels, sql.Everyone> { Labels.rows() }

pub type Endpoints {}

// x, y and z are where it was placed.
Endpoints is tables.Shared {
  name = "endpoint"
  fixed = ["agent_id", "x", "y", "z"]
}

// Every endpoint, up or down, but those of deleted keys.
fn registered_endpoints() -> sql.Writable<Endpoints, sql.Everyone> {
  Endpoints.rows().where("agent_id not in (select api_key.id from {deleted_keys()})")
}

pub fn endpoints_of(agent: Agent) -> sql.Writable<Endpoints, sql.Everyone> {
  Endpoints.rows().restrict_to("agent_id = {agent.key_id()}")
}

pub type Heartbeats {}
Heartbeats is tables.Shared { name = "heartbeat" }

pub fn heartbeats() -> sql.Rows<Heartbeats> { Heartbeats.rows().read_only() }

// Locks those of `ids` that are this agent's, in order, and returns them and their heartbeats.
pub fn lock_to_renew(
  agent: Agent,
  edit tx: Tx,
  ids: [Int],
) -> (List<Int>, sql.Writable<Heartbeats, sql.Everyone>) {
  own = tx.all<Int>(
    "select id from {endpoints_of(agent)} where id = any({ids}) order by id for no key update"
  )

  (own, Heartbeats.rows().restrict_to("endpoint_id = any({own})"))
}

pub type Springs {}
Springs is tables.Shared { name = "spring" }

// Fails with 404 unless the endpoint is this agent's.
pub fn springs_from(
  agent: Agent,
  edit tx: Tx,
  endpoint_id: Int,
) -> sql.Writable<Springs, sql.Everyone> {
  _ = error.found(tx.one<Int>("select id from {endpoints_of(agent)} where id = {endpoint_id}"))
  Springs.rows().restrict_to("from_id = {endpoint_id}")
}

pub type Layouts {}
Layouts is tables.Shared { name = "layout" }

pub fn layouts() -> sql.Rows<Layouts> { Layouts.rows().read_only() }

pub type Coordinates {}
Coordinates is tables.Shared { name = "coordinates" }

pub fn coordinates() -> sql.Rows<Coordinates> { Coordinates.rows().read_only() }

// ## Tables that package.stet keeps to one module each

pub data TokenOwner is Row { id: Int, role: Role }

// These two are how callers.stet finds out who is calling.
pub fn find_token_owner(hash: [u8; 32]) -> TokenOwner? {
  ApiKeys.whole().find_by_token<TokenOwner>("token_hash", hash)
}

pub fn for_token_checks() -> sql.Rows<ApiKeys> { current_keys().read_only() }

// `stored` also has the endpoints of deleted keys.
pub data VisibilityTables { stored: sql.Rows<Endpoints>, registered: sql.Rows<Endpoints> }

// Everyone's endpoints, before any rule is applied.
pub fn for_visibility() -> VisibilityTables {
  VisibilityTables {
    stored: Endpoints.rows().read_only(),
    registered: registered_endpoints().read_only(),
  }
}

pub data RoundTables {
  endpoints: sql.Rows<Endpoints>,
  springs: sql.Rows<Springs>,
  layouts: sql.Writable<Layouts, sql.Everyone>,
  coordinates: sql.Writable<Coordinates, sql.Everyone>,
}

// Everyone's rows, with no caller.
pub fn for_rounds() -> RoundTables {
  RoundTables {
    endpoints: registered_endpoints().read_only(),
    springs: Springs.rows().read_only(),
    layouts: Layouts.rows(),
    coordinates: Coordinates.rows(),
  }
}

pub data PurgeTables {
  times: jobs_sql.Times<ApiKeys, tables.Nobody>,
  keys: sql.Writable<ApiKeys, sql.Everyone>,
  endpoints: sql.Writable<Endpoints, sql.Everyone>,
}

// What's left of deleted keys.
pub fn for_purge() -> PurgeTables {
  PurgeTables {
    times: jobs_sql.times(ApiKeys.whole(), "purge_at", key: "id"),
    keys: deleted_keys(),
    endpoints: Endpoints.rows().where("agent_id in (select api_key.id from {deleted_keys()})"),
  }
}

pub data RemovalTables {
  endpoints: sql.Writable<Endpoints, sql.Everyone>,
  stray_heartbeats: sql.Writable<Heartbeats, sql.Everyone>,
}

// Every agent's rows, with no caller.
pub fn for_removal() -> RemovalTables {
  RemovalTables {
    endpoints: registered_endpoints(),
    stray_heartbeats: Heartbeats.rows().where(
      "not exists (select 1 from {Endpoints.rows()} where endpoint.id = heartbeat.endpoint_id)"
    ),
  }
}
