// A layout is where one round left every endpoint. It never changes once it's saved. An endpoint
// that was registered after a layout has no coordinates in it, and counts as where it was placed.
import json { Json }
import sql { Row }
import server/db { Tx }
import ./access { Endpoints }
import ./labels
import ./leases { RemoveAfterSeconds, State, TtlSeconds }
import ./relaxation { Fraction }
import ./space { Position }

// How long a layout is kept once it's been replaced, for the lookups that are still paging it.
pub const kept_for = 5m

pub fn is_kept(edit tx: Tx, round: Int) -> Bool {
  tx.one<Int>("select round from {access.layouts()} where round = {round}") is not none
}

pub fn latest_round(edit tx: Tx) -> Int {
  tx.one<Int>("select round from {access.layouts()} where replaced_at is null")
    else panic("a layout is only replaced by adding the next")
}

// An endpoint as it is now, with its position and its samples as of one round.
pub data Located is Json, Row {
  id: Int,
  agent_id: Int,
  name: Text,
  address: Text,
  labels: json.AsText<labels.Values>,
  damping: Fraction?,
  position: Position,
  samples: Int,
  state: State,
  ttl_seconds: TtlSeconds?,
  remove_after_seconds: RemoveAfterSeconds?,
  expires_at: Moment?,
}

// As with `leases.of`, a search is only tested on `endpoints`, so to find a few, narrow those.
//
// The `limit` keeps this an index lookup for each endpoint. A recent round is never in the
// planner's statistics, so it would plan a plain join as if that round had one row.
pub fn locate(endpoints: sql.Rows<Endpoints>, round: Int) -> sql.Rows<Located> {
  """
    select endpoint.id, endpoint.agent_id, endpoint.name, endpoint.address, endpoint.labels,
      endpoint.damping, endpoint.state, endpoint.ttl_seconds, endpoint.remove_after_seconds,
      endpoint.expires_at,
      coalesce(moved.x, endpoint.x) as x,
      coalesce(moved.y, endpoint.y) as y,
      coalesce(moved.z, endpoint.z) as z,
      coalesce(moved.samples, 0) as samples
    from {leases.of(endpoints)} endpoint left join lateral (
      select * from {access.coordinates()}
      where coordinates.round = {round} and coordinates.endpoint_id = endpoint.id limit 1
    ) moved on true
    """
}
