// An endpoint that has a lease is up until its `expires_at`, and down from then on. The state isn't
// stored. Each statement works it out by the database's clock, so all copies agree on it at once.
import error
import json { Json }
import sql { Row }
import ./access { Endpoints }
import ./labels
import ./relaxation { Fraction }
import ./space { Position }

pub type TtlSeconds = Int where 1 <= it <= 86_400
pub type RemoveAfterSeconds = Int where 1 <= it <= 2_592_000

// An endpoint with no lease is never down, so its removal would never come.
pub fn check_terms(ttl_seconds: TtlSeconds?, remove_after_seconds: RemoveAfterSeconds?) {
  if remove_after_seconds is not none and ttl_seconds is none {
    fail error.with_field(error.bad_request("needs a ttl_seconds"), "remove_after_seconds")
  }
}

pub type State = up | down
pub State is Json
pub State is Row

// Which endpoints a lookup asks for.
pub table Wanted | states: List<State> {
  up             | [:up]
  down           | [:down]
  any            | [:up, :down]
}

pub Wanted is Json

// An endpoint with the state of its lease. `expires_at` is none if it has no lease.
pub data Leased is Row {
  id: Int,
  agent_id: Int,
  name: Text,
  address: Text,
  labels: json.AsText<labels.Values>,
  damping: Fraction?,
  placed: Position,
  ttl_seconds: TtlSeconds?,
  remove_after_seconds: RemoveAfterSeconds?,
  expires_at: Moment?,
  state: State,
}

// An endpoint's own `renewed_at` is from its registration or its last PUT.
//
// `now()` is when the transaction began, which is after its request came and before its snapshot
// was taken. So it sees every renewal that had been acknowledged by that time.
//
// The `offset` stops Postgres from testing a search on endpoints that aren't among these, where its
// time would tell a caller what the hidden ones hold. So to find a few, narrow `endpoints`. The
// lease is outside it, so that it's only worked out for the rows that need it.
pub fn of(endpoints: sql.Rows<Endpoints>) -> sql.Rows<Leased> {
  """
    select *, case when expires_at <= now() then 'down' else 'up' end as state
    from (
      select endpoint.*, case when ttl_seconds is not null then
        ttl_seconds * interval '1 second' + greatest(endpoint.renewed_at, (
          select heartbeat.renewed_at from {access.heartbeats()}
          where heartbeat.endpoint_id = endpoint.id))
      end as expires_at
      from (select * from {endpoints} offset 0) endpoint
    ) endpoint
    """
}
