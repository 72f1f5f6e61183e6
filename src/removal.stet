// Deletes the endpoints that have been down for their `remove_after_seconds`. A whole fleet may
// fall due at once, which is too many for a transaction each, and too many springs for one.
//
// Every copy does this. They lock endpoints in order, as heartbeats do, so they take turns.
import sql { Row }
import tasks
import server/db { Tx }
import ./access { Endpoints }
import ./leases
import ./outage

const pause = 5s
const endpoints_per_step = 50

// Leases run on while agents can't renew them, so they get this long after a start or an outage.
const time_to_renew = 45s

pub fn run() { outage.between(keep_sweeping) }

fn keep_sweeping() {
  if tasks.sleep(time_to_renew) is not :woke { return }
  while tasks.sleep(pause) is :woke {
    sweep() catch e { Log.line("couldn't remove the endpoints that are due: {e}") }
  }
}

data Due is Row { id: Int }

fn due(among: sql.Rows<Endpoints>) -> sql.Rows<Due> {
  """
    select id from {leases.of(among.where("remove_after_seconds is not null"))}
    where expires_at + remove_after_seconds * interval '1 second' <= now()
    """
}

fn sweep() {
  tables = access.for_removal()
  ids = db.all<Int>("select id from {due(tables.endpoints.read_only())} order by id")
  for batch in ids.chunks(endpoints_per_step) {
    db.read_committed(
      tx => remove_unless_renewed(edit tx, tables.endpoints.where("id = any({batch})"))
    )
  }

  // However an endpoint is deleted, it leaves its last heartbeat behind.
  db.read_committed(tx => tx.execute("delete from {tables.stray_heartbeats}"))
}

// A renewal holds its endpoint's lock until it's saved. At read committed, the delete sees all that
// was saved before it had the locks, and a later renewal finds that the endpoint is gone.
fn remove_unless_renewed(edit tx: Tx, batch: sql.Writable<Endpoints, sql.Everyone>) {
  _ = tx.all<Int>("select id from {batch} order by id for update")
  tx.execute("delete from {batch} where id in (select due.id from {due(batch.read_only())} due)")
}
