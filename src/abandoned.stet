// A lookup that's canceled or out of time only asks the database to stop its search, and soon gives
// up waiting for that. So its place stays taken until the database says that the search has ended.
//
// Each lookup's transaction holds an advisory lock on a random number, its mark. Postgres lets go
// of that when the transaction ends, however it ends.
import error
import tasks
import server/db { Tx }
import server/marks
import ./turns { Ticket }

const pause = 100ms

type CutShort { why: error.Error }

// Like `db.snapshot`, for a lookup that has its turn.
pub fn snapshot<R>(turn: Ticket, look_up: marks.Snapshot<Tx, R>) -> R {
  mark = Random.below(Int.max_value())
  db.snapshot(tx => {
    begin(edit tx, mark)
    look_up(edit tx) catch e {
      if e.status < 500 { fail e }  // A refusal leaves nothing running.
      fail CutShort { why: e }
    }
  }) catch CutShort(cut_short) {
    turn.abandon(mark)
    fail cut_short.why
  }
}

// JIT is turned off, since Postgres can take many seconds to compile a long search, and can't be
// stopped while it does.
fn begin(edit tx: Tx, mark: Int) {
  _ = tx.one<Int>("select 1 from pg_advisory_xact_lock({mark}), set_config('jit', 'off', true)")
}

pub fn run() {
  while turns.wait_for_abandoned() is some(waited_for) {
    free_places(waited_for) catch _ {}  // Until the database answers, they may still be running.
    if tasks.sleep(pause) is not :woke { return }
  }
}

fn free_places(waited_for: [Int]) {
  turns.free_abandoned(
    db.all<Int>(
      "select mark from unnest({waited_for}::int8[]) mark where pg_try_advisory_xact_lock(mark)"
    )
  )
}
