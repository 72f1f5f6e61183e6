// Tests that agents have 45 seconds to renew their endpoints after an outage.
import keys
import server/db
import server/scenarios { kill, set_peer, start, wait }
import server/test_db
import ./scene { add_key, heartbeat, hourly_rounds, names, register, report, search, with_server }

with scenarios
with Keys, keys.KeyChecks = scene.server_keys()

type Outage = stopped | frozen | database_down | database_silent

// Returns as it ends.
fn Outage.last(self, time: Duration) {
  match self {
    :stopped => kill()
    :frozen => scenarios.main_host().pause(time)
    :database_down => set_peer("sql", :down)
    :database_silent => set_peer("sql", :stall)
  }

  wait(time)
  match self {
    :stopped => start([])
    :frozen => {}
    :database_down | :database_silent => set_peer("sql", :ok)
  }
}

test "after an outage, an agent has time to renew an endpoint, which keeps its samples" {
  with_server(() => {
    wait(45s)
    ann = add_key("ann", "agent")
    lease = `"ttl_seconds":30,"remove_after_seconds":5`
    (a, _, c) = (register(ann, "a", lease), register(ann, "b", lease), register(ann, "c"))
    expect report(ann, a, List.filled(8, (c, 5.0))).int_at("recorded") == 8
    each(Outage.stopped, Outage.database_down).last(40s)

    wait(10s)
    expect names(search(ann, "")) == "c"
    expect names(search(ann, "", "&state=down")).words().list().sorted() == ["a", "b"]

    wait(30s)
    expect heartbeat(ann, [a]).int_at("renewed") == 1
    expect names(search(ann, "", "&state=down")) == "b"
    scene.finish_round()
    expect ann.get("/endpoints/{a}").int_at("samples") == 8
    expect scenarios.becomes_true(1m, () => names(search(ann, `name = "b"`, "&state=any")) == "")
  })
}

const brief: Str = `"ttl_seconds":1,"remove_after_seconds":1`

fn endpoints_left() -> Int { test_db.rows("select 1 from endpoint").size }

fn expect_removal_to_wait() {
  wait(45s)
  expect endpoints_left() == 1
  expect scenarios.becomes_true(1m, () => endpoints_left() == 0)
}

// It begins during the wait that follows the start, or after that. A short one fits between sweeps.
test "whatever the outage, nothing is removed for 45 seconds, and what's due then goes" {
  set_time_limit(2m)
  with_server(settings: [hourly_rounds], () => {
    wait(each(20s, 50.5s))
    _ = register(add_key("ann", "agent"), "a", brief)
    each(Outage.all).last(each(4s, 40s))
    expect_removal_to_wait()
  })
}

test "a database that refuses connections for a second has been lost" {
  with_server(settings: [hourly_rounds], () => {
    wait(51s)
    _ = register(add_key("ann", "agent"), "a", brief)
    Outage.database_down.last(1s)
    expect_removal_to_wait()
  })
}

// Leaves an endpoint due, and a sweep waiting for its lock until `meanwhile` returns.
fn hold_up_a_sweep(meanwhile: fn()) {
  wait(45s)
  _ = register(add_key("ann", "agent"), "a", brief)
  var database = test_db.of_scene()
  database.idle_transaction_timeout = none
  with db.Pool = db.new_pool(), db.Db = database {
    db.transaction_no_retry(tx => {
      _ = tx.all<Int>("select id from endpoint for no key update")
      wait(10s)
      meanwhile()
    })
  }
}

test "a sweep that an outage interrupts doesn't go on afterwards" {
  with_server(settings: [hourly_rounds], () => {
    hold_up_a_sweep(() => Outage.frozen.last(10s))
    expect_removal_to_wait()
  })
}

test "a slow sweep isn't taken for an outage" {
  with_server(settings: [hourly_rounds], () => {
    hold_up_a_sweep(() => {})
    _ = register(add_key("bo", "agent"), "b", brief)
    expect scenarios.becomes_true(8s, () => endpoints_left() == 0)
  })
}

test "an agent's delete and the operator's don't wait" {
  with_server(() => {
    (ann, bo) = (add_key("ann", "agent"), add_key("bo", "agent"))
    (a, _) = (register(ann, "a", brief), register(bo, "b", brief))
    expect ann.delete("/endpoints/{a}").status() == 204 and endpoints_left() == 1
    expect scene.operator().delete("/keys/2").status() == 204
    expect scenarios.becomes_true(5s, () => endpoints_left() == 0)
  })
}
