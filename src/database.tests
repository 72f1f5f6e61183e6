import error
import keys
import server/scenarios
import server/test_db
import ./scene { add_key, register, with_server }

with scenarios
with Keys, keys.KeyChecks = scene.server_keys()

// No route sends these, so they stand for a mistake in one that's added later.
test "the database refuses a write that lookups or rounds couldn't live with" {
  with_server(() => {
    ann = add_key("ann", "agent")
    (a, b) = (register(ann, "a"), register(ann, "b"))
    _ = scene.report(ann, a, [(b, 5.0)])
    scene.finish_round()

    with db.Pool = db.new_pool(), db.Db = test_db.of_scene() {
      expect db.execute("update label set kind = 'text' where name = 'version'") fails error.Error {
        ..,
      }

      expect db.execute("delete from label where name = 'region'") fails error.Error { .. }
      expect db.execute("update coordinates set x = x + 1") fails error.Error { .. }
      expect db.execute("update spring set to_id = from_id") fails error.Error { .. }
      expect db.execute("update spring set samples = 0") fails error.Error { .. }
      for bad in [-0.5, 60_000.5] {
        expect db.execute("update spring set rtt_ms = {bad}") fails error.Error { .. }
      }

      expect db.execute("update spring set rtt_ms = 60000") == 1
    }
  })
}
