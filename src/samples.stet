// An agent reports the round-trip times that one of its endpoints measured to others.
import error
import json { Json }
import sql { Row }
import server/db { Tx }
import server/http
import server/row
import server/verbs { Verbs }
import ./access { Springs }
import ./callers { Agent, Bearer, Viewer }
import ./labels
import ./leases { State }
import ./springs { Latency, Spring }
import ./visibility

pub fn add_routes(edit router: http.Router<Bearer>) {
  router.change("POST /endpoints/:id/samples", report)
  router.change("DELETE /endpoints/:id/samples", withdraw)
}

const max_peers = 1000

data Sample { to: Int, rtt_ms: Latency }
type Samples = List<Sample> where it.size <= 1000

data Report is Json { samples: Samples }

// A peer may be removed at any time, and that shouldn't lose the rest of a report. So `unknown`
// lists those that don't exist or are hidden, whose samples weren't recorded. Nor were those to
// the peers in `down`, which are probably timeouts.
data Receipt is Json { recorded: Int, unknown: List<Int>, down: List<Int> }

data Peer is Row { id: Int, state: State }

fn report(agent: Agent, edit tx: Tx, id: Int, new: Report) -> Receipt {
  own = access.springs_from(agent, edit tx, id)
  peers = Set.of(new.samples.map(sample => sample.to)).keys()
  error.check(not peers.has(id), "An endpoint can't report a time to itself.")

  named = visibility.endpoints_among(agent.viewer, peers, labels.declared(edit tx))
  found = tx.all<Peer>("select id, state from {leases.of(named)}")
  up = Set.of(found.filter(peer => peer.state == :up).map(peer => peer.id))
  down = Set.of(found.filter(peer => peer.state == :down).map(peer => peer.id))
  samples = new.samples.filter(sample => up.has(sample.to))

  before = tx.all<Spring>("select * from {own} where to_id = any({up.keys()})")
  make_room(edit tx, own, agent.viewer, new_peers: up.size - before.size)
  _ = tx.insert_all(
    own,
    with_samples(before, id, samples),
    on_conflict: "(from_id, to_id) do update set rtt_ms = excluded.rtt_ms, samples = excluded.samples",
  )

  Receipt {
    recorded: samples.size,
    unknown: peers.filter(peer => not up.has(peer) and not down.has(peer)),
    down: peers.filter(peer => down.has(peer)),
  }
}

// Peers that have since been hidden give up their places when those are needed. If they kept them,
// a refusal would tell whether they still exist. A refusal undoes the delete. Peers that are down
// are still visible, and keep theirs.
fn make_room(
  edit tx: Tx,
  own: sql.Writable<Springs, sql.Everyone>,
  viewer: Viewer,
  new_peers: Int,
) {
  if has_room(edit tx, own, new_peers) { return }
  peers = tx.all<Int>("select to_id from {own}")
  known = labels.declared(edit tx)
  visible = tx.all<Int>("select id from {visibility.endpoints_among(viewer, peers, known)}")
  tx.execute("delete from {own} where to_id <> all({visible})")
  if not has_room(edit tx, own, new_peers) {
    fail error.conflict("An endpoint can only report to {max_peers} peers.", code: "quota")
  }
}

fn has_room(edit tx: Tx, own: sql.Writable<Springs, sql.Everyone>, new_peers: Int) -> Bool {
  row.required(tx.one<Int>("select count(*) from {own}")) + new_peers <= max_peers
}

fn with_samples(before: [Spring], from_id: Int, samples: [Sample]) -> List<Spring> {
  var by_peer = Map.of(before, spring => (spring.to_id, spring))
  for sample in samples {
    by_peer[sample.to] = match by_peer.get(sample.to) {
      some(spring) => spring.with_sample(sample.rtt_ms)
      none => Spring { from_id, to_id: sample.to, rtt_ms: sample.rtt_ms, samples: 1 }
    }
  }

  by_peer.values()
}

// Forgets all that this endpoint has reported. What others have measured to it stays.
fn withdraw(agent: Agent, edit tx: Tx, id: Int) {
  own = access.springs_from(agent, edit tx, id)
  tx.execute("delete from {own}")
}
