// Runs each lookup's search in the database, and keeps its turn for as long as that takes.
//
// A lookup whose caller hangs up, or that's out of time, only asks the database to stop its search,
// and soon gives up waiting for that. So each search's transaction holds an advisory lock on its
// turn's id. Postgres lets go of that when the transaction ends, however it ends.
import error
import tasks
import server/db { Tx }
import server/marks
import ./turns

type CutShort { why: error.Error }

// Like `db.snapshot`, but it first waits for the key's turn, or fails with 429.
pub fn run_in_turn<R: Owned>(key: Str, search: marks.Snapshot<Tx, R>) -> R {
  turns.run(key, turn => {
    db.snapshot(tx => {
      lock_and_disable_jit(edit tx, turn.id)
      search(edit tx) catch e {
        if e.status < 500 { fail e }  // A refusal leaves nothing running.
        fail CutShort { why: e }
      }
    }) catch CutShort(cut_short) {
      turn.abandon()
      fail cut_short.why
    }
  })
}

// With JIT, Postgres can take many seconds to compile a long search, and can't be stopped while it
// does. One statement does both jobs, to save a round trip.
fn lock_and_disable_jit(edit tx: Tx, turn_id: Int) {
  _ = tx.one<Int>("select 1 from pg_advisory_xact_lock({turn_id}), set_config('jit', 'off', true)")
}

// ## Searches that outlive their lookups

const pause = 100ms

// Runs in the background, and ends each abandoned turn once its search has stopped.
pub fn watch_abandoned() {
  while turns.wait_for_abandoned() is some(turn_ids) {
    // Until the database answers, they may still be running.
    turns.end_abandoned(stopped_among(turn_ids)) catch _ {}
    if tasks.sleep(pause) is not :woke { return }
  }
}

fn stopped_among(turn_ids: [Int]) -> List<Int> {
  db.all<Int>("select id from unnest({turn_ids}::int8[]) id where pg_try_advisory_xact_lock(id)")
}
