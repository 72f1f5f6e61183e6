// Removes the rows of deleted keys. One key may have ten million springs, which is too many for a
// request or for one transaction, so they go in the background, a few endpoints at a time.
import server/db { Tx }
import ./access

const endpoints_per_step = 50

pub fn run() { access.for_purge().times.when_due(step) }

// An endpoint's springs go with it.
fn step(_owner: Text, edit tx: Tx, key: Str) {
  id = key.to_int() else panic("a key's id is a number")
  tables = access.for_purge()
  batch = tx.all<Int>(
    "select id from {tables.endpoints} where agent_id = {id} limit {endpoints_per_step}"
  )
  if batch.is_empty() {
    tx.must_change("delete from {tables.keys} where id = {id}")
  } else {
    tx.execute("delete from {tables.endpoints} where id = any({batch})")
    tx.must_change("update {tables.keys} set purge_at = now() where id = {id}")
  }
}
