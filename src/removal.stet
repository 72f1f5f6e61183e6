// Deletes the endpoints that have been down for their `remove_after_seconds`. A whole fleet may
// fall due at once, which is too many for a transaction each, and too many springs for one.
//
// Every copy does this. They lock endpoints in order, as heartbeats do, so they take turns.
import sql { Row }
import tasks
import server/db { Tx }
import ./access
import ./leases

const pause = 5s
const endpoints_per_step = 50

pub fn run() {
  while tasks.sleep(pause) is :woke {
    sweep() catch e { Log.line("couldn't remove the endpoints that are due: {e}") }
  }
}

data Due is Row { id: Int }

fn due() -> sql.Rows<Due> {
  """
    select id from {leases.of(access.for_removal().endpoints.read_only())}
    where expires_at + remove_after_seconds * interval '1 second' <= now()
    """
}

fn sweep() {
  for batch in db.all<Int>("select id from {due()} order by id").chunks(endpoints_per_step) {
    db.read_committed(tx => remove_unless_renewed(edit tx, batch))
  }

  // However an endpoint is deleted, it leaves its last heartbeat behind.
  db.read_committed(tx => tx.execute("delete from {access.for_removal().stray_heartbeats}"))
}

// A renewal holds its endpoint's lock until it's saved. At read committed, the delete sees all that
// was saved before it had the locks, and a later renewal finds that the endpoint is gone.
fn remove_unless_renewed(edit tx: Tx, ids: [Int]) {
  endpoints = access.for_removal().endpoints
  _ = tx.all<Int>("select id from {endpoints} where id = any({ids}) order by id for update")
  tx.execute(
    "delete from {endpoints} where id in (select due.id from {due()} due where due.id = any({ids}))"
  )
}
