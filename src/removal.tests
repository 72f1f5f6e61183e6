import keys
import sql
import server/scenarios { kill, move_clock, start, wait }
import server/test_db
import ./scene {
  add_key, column, describe, heartbeat, hourly_rounds, register, report, state_of, try_register,
  with_server,
}

with scenarios
with Keys, keys.KeyChecks = scene.server_keys()

fn lease(ttl: Int, remove_after: Int) -> Text {
  "\"ttl_seconds\":{ttl},\"remove_after_seconds\":{remove_after}"
}

fn saved_names() -> Text { column("select name from endpoint order by id") }

// A copy that has just started removes nothing (outage.tests).
fn wait_for_sweeps() { wait(45s) }

test "an endpoint that stays down is removed with its samples, unless it's renewed first" {
  with_server(settings: [hourly_rounds], () => {
    wait_for_sweeps()
    ann = add_key("ann", "agent")
    (gone, saved) = (register(ann, "gone", lease(2, 5)), register(ann, "saved", lease(2, 5)))
    kept = register(ann, "kept", `"ttl_seconds":2`)
    (_, _) = (report(ann, gone, [(kept, 5.0)]), report(ann, kept, [(gone, 5.0), (saved, 5.0)]))
    expect test_db.rows("select 1 from spring").size == 3

    wait(4s)
    expect [gone, saved, kept].all(id => state_of(ann, id) == "down")
    expect try_register(ann, "gone").status() == 409
    for _ in 4..67 {
      expect heartbeat(ann, [saved]).int_at("renewed") == 1
      wait(1s)
    }

    expect ann.get("/endpoints/{gone}").status() == 404
    expect heartbeat(ann, [gone]).body == `{"renewed":0,"unknown":[1]}`
    expect test_db.rows("select from_id || '>' || to_id from spring") == [[some("3>2")]]
    expect try_register(ann, "gone").status() == 201
    expect state_of(ann, saved) == "up" and state_of(ann, kept) == "down"
  })
}

test "the time until removal counts from the end of the last lease" {
  with_server(settings: [hourly_rounds], () => {
    wait_for_sweeps()
    ann = add_key("ann", "agent")
    a = register(ann, "a", lease(100, 200))
    move_clock(290s)
    wait(6s)
    if each(false, true) { _ = heartbeat(ann, [a]) } else { _ = describe(ann, a, lease(100, 200)) }

    move_clock(290s)
    wait(9s)
    expect state_of(ann, a) == "down"
    expect scenarios.becomes_true(1m, () => saved_names() == "")
  })
}

test "a PUT replaces remove_after_seconds, and leaving it out clears it" {
  with_server(() => {
    ann = add_key("ann", "agent")
    (a, b) = (register(ann, "a", lease(1, 2_592_000)), register(ann, "b", lease(1, 1)))
    expect ann.get("/endpoints/{a}").int_at("remove_after_seconds") == 2_592_000
    expect describe(ann, a, lease(1, 1)).status() == 204
    expect describe(ann, b, each("", `"ttl_seconds":1`)).status() == 204
    expect not ann.get("/endpoints/{b}").contains("remove_after_seconds")
    wait(1m)
    expect saved_names() == "b"
  })
}

test "a remove_after_seconds that's out of range, or has no ttl_seconds, is refused" {
  with_server(() => {
    ann = add_key("ann", "agent")
    a = register(ann, "a", `"ttl_seconds":60`)
    for bad in [
      lease(5, 0),
      lease(5, 2_592_001),
      `"ttl_seconds":5,"remove_after_seconds":1.5`,
      `"remove_after_seconds":5`,
      `"ttl_seconds":null,"remove_after_seconds":5`,
    ] {
      for refused in [try_register(ann, "b", bad), describe(ann, a, bad)] {
        expect refused.status() == 400 and refused.text_at("field") == "remove_after_seconds"
      }
    }
  })
}

test "leases run on while the registry is stopped, and a whole fleet is then removed" {
  fleet: Sql = """
    insert into api_key (name, role, token_hash) values ('ann', 'agent', 'unused');
    insert into endpoint (agent_id, name, address, labels, x, y, z, ttl_seconds, remove_after_seconds)
    select 1, n::text, 'a:80', '\{}', 0, 0, 0, case when n = 77 then 86400 else 7200 end, 60
    from generate_series(1, 170) n
    """

  with_server(inserts: [fleet], () => {
    kill()
    move_clock(2h)
    start([])
    expect scenarios.becomes_true(1m, () => saved_names() == "77")
  })
}

test "removal goes on within a minute of the database coming back" {
  with_server(settings: [hourly_rounds], () => {
    _ = register(add_key("ann", "agent"), "a", lease(1, 1))
    scenarios.set_peer("sql", :down)
    wait(3m)
    scenarios.set_peer("sql", :ok)
    expect scenarios.becomes_true(1m, () => saved_names() == "")
  })
}

// This transaction stands for a heartbeat that's still being saved when a sweep finds both due.
test "a renewal that's under way saves an endpoint that's due" {
  with_server(settings: [hourly_rounds], () => {
    wait_for_sweeps()
    ann = add_key("ann", "agent")
    (a, _) = (register(ann, "a", lease(100, 1)), register(ann, "b", lease(100, 1)))
    with db.Pool = db.new_pool(), db.Db = test_db.of_scene() {
      db.transaction_no_retry(tx => {
        _ = tx.all<Int>("select id from endpoint where id = {a} for no key update")
        move_clock(102s)
        for _ in 0..6 {
          _ = tx.execute_and_count("delete from heartbeat")
          _ = tx.execute_and_count("insert into heartbeat values ({a}, clock_timestamp())")
          wait(1s)
        }
      })
    }

    wait(10s)
    expect saved_names() == "a" and state_of(ann, a) == "up"
  })
}

test "a deleted endpoint's heartbeat is forgotten, and no other's" {
  with_server(() => {
    wait_for_sweeps()
    (ann, bo) = (add_key("ann", "agent"), add_key("bo", "agent"))
    lasting = `"ttl_seconds":600`
    own = [
      register(ann, "kept", lasting),
      register(ann, "deleted", lasting),
      register(ann, "removed", lease(1, 1)),
    ]
    (_, _) = (heartbeat(ann, own), heartbeat(bo, [register(bo, "purged", lasting)]))
    expect test_db.rows("select 1 from heartbeat").size == 4

    (_, _) = (ann.delete("/endpoints/{own[1]}"), scene.operator().delete("/keys/2"))
    wait(15s)
    expect test_db.rows("select endpoint_id from heartbeat") == [[some("1")]]
  })
}
