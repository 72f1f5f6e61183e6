// An agent renews its endpoints' leases, many at a time.
//
// A heartbeat that's refused can cost an endpoint its lease, so this route isn't serializable like
// the others. There, it would conflict with anyone's registrations, and could lose every time while
// slow searches drew it out. It writes only its own table, because a change to an endpoint's row
// would make a PUT or a DELETE start again, for as long as heartbeats kept coming.
import json { Json }
import server/db { Tx }
import server/http
import server/verbs { Verbs }
import ./access
import ./callers { Agent, Bearer }

pub fn add_routes(edit router: http.Router<Bearer>) { router.write("POST /heartbeats", receive) }

type Ids = List<Int> where it.size <= 1000

data Heartbeat is Json { endpoints: Ids }

// `unknown` lists the ids that aren't this agent's, whether or not they're someone else's.
data Receipt is Json { renewed: Int, unknown: List<Int> }

fn receive(agent: Agent, new: Heartbeat) -> Receipt {
  ids = Set.of(new.endpoints).keys()
  own = Set.of(db.read_committed(tx => renew(agent, edit tx, ids)))
  Receipt { renewed: own.size, unknown: ids.filter(id => not own.has(id)) }
}

// Returns those of `ids` that are the agent's. One with no lease has nothing to save, since the PUT
// that gives it one renews it too.
fn renew(agent: Agent, edit tx: Tx, ids: [Int]) -> List<Int> {
  // The token may be replaced during the wait for the locks, so it's checked after that.
  claim before Tx.execute {
    access.lock_to_renew returned _
      and after access.lock_to_renew returned _ { Agent.check_token returned _ }
  }

  (own, heartbeats) = access.lock_to_renew(agent, edit tx, ids)
  agent.check_token(edit tx)
  tx.execute("""
    insert into {heartbeats} (endpoint_id, renewed_at)
    select id, clock_timestamp() from {access.endpoints_of(agent)}
    where id = any({own}) and ttl_seconds is not null
    on conflict (endpoint_id) do update set renewed_at = excluded.renewed_at
    """)

  own
}
