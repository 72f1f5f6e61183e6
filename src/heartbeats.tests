import keys
import tasks
import server/scenarios { kill, start, wait }
import ./scene {
  add_key, describe, heartbeat, hourly_rounds, operator, register, state_of, with_server,
}

with scenarios
with Keys, keys.KeyChecks = scene.server_keys()

test "a heartbeat renews the agent's own endpoints, whatever its rule, and nobody else's" {
  with_server(() => {
    (ann, bob) = (add_key("ann", "agent", rule: "false"), add_key("bob", "agent"))
    (a, b) = (register(ann, "a", `"ttl_seconds":2`), register(ann, "b"))
    c = register(bob, "c", `"ttl_seconds":2`)
    wait(3s)
    expect heartbeat(ann, [a, 999_999, b, a, c, c]).body == `{"renewed":2,"unknown":[999999,3]}`
    expect state_of(ann, a) == "up" and state_of(bob, c) == "down"
    expect not ann.get("/endpoints/{b}").contains("expires_at")

    expect heartbeat(add_key("cy", "client"), [c]).status() == 403
    expect heartbeat(operator(), [c]).status() == 403
    expect state_of(bob, c) == "down"

    expect describe(bob, c).status() == 204
    scenarios.move_clock(48h)
    expect state_of(bob, c) == "up"
  })
}

test "a heartbeat has up to 1,000 ids" {
  with_server(() => {
    ann = add_key("ann", "agent")
    a = register(ann, "a", `"ttl_seconds":1`)
    wait(2s)
    expect heartbeat(ann, List.filled_by(1001, i => a + i)).status() == 400
    expect ann.post("/heartbeats", "\{}").status() == 400
    expect heartbeat(ann, []).body == `{"renewed":0,"unknown":[]}`
    expect state_of(ann, a) == "down"

    receipt = heartbeat(ann, List.filled_by(1000, i => a + i))
    expect receipt.int_at("renewed") == 1 and receipt.int_at("unknown.size") == 999
  })
}

test "an id that's repeated counts toward a heartbeat's 1,000, and is renewed once" {
  with_server(() => {
    ann = add_key("ann", "agent")
    a = register(ann, "a")
    expect heartbeat(ann, List.filled(1000, a)).body == `{"renewed":1,"unknown":[]}`
    expect heartbeat(ann, List.filled(1001, a)).status() == 400
  })
}

test "a body has up to 65,536 bytes" {
  with_server(() => {
    ann = add_key("ann", "agent")
    expect ann.post("/heartbeats", `{"endpoints":[]}`.pad_end(65_536)).status() == 200
    expect ann.post("/heartbeats", `{"endpoints":[]}`.pad_end(65_537)).status() == 413
  })
}

test "a lease runs from the last heartbeat, even one that reuses an idempotency key" {
  with_server(() => {
    ann = add_key("ann", "agent")
    a = register(ann, "a", `"ttl_seconds":10`)
    for _ in 0..2 {
      wait(6s)
      expect heartbeat(ann.with_header("idempotency-key", "k"), [a]).int_at("renewed") == 1
      expect ann.get("/endpoints/{a}").is_time_near("expires_at", 10s)
    }

    wait(9500ms)
    expect state_of(ann, a) == "up"
    wait(500ms)
    expect state_of(ann, a) == "down"
  })
}

test "a PUT's lease takes the place of an earlier heartbeat's, even if it's shorter" {
  with_server(() => {
    ann = add_key("ann", "agent")
    a = register(ann, "a", `"ttl_seconds":100`)
    _ = heartbeat(ann, [a])
    wait(5s)
    _ = describe(ann, a, `"ttl_seconds":2`)
    expect state_of(ann, a) == "up"
    wait(2s)
    expect state_of(ann, a) == "down"
  })
}

test "heartbeats, a PUT and a delete that come at once all take effect" {
  with_server(() => {
    ann = add_key("ann", "agent")
    lease = `"ttl_seconds":3`
    (a, b, c) = (register(ann, "a", lease), register(ann, "b", lease), register(ann, "c", lease))
    wait(4s)
    statuses = tasks.map_index(6, i => match i {
      2 => describe(ann, a, `"ttl_seconds":60`).status()
      3 => ann.delete("/endpoints/{c}").status()
      else => heartbeat(ann, if i % 2 == 0 { [a, b, c] } else { [c, b, a] }).status()
    })

    expect statuses == [200, 200, 204, 204, 200, 200]
    expect ann.get("/endpoints/{a}").is_time_near("expires_at", 60s) and state_of(ann, b) == "up"
    expect heartbeat(ann, [c]).body == `{"renewed":0,"unknown":[3]}`
  })
}

test "whatever fails, a heartbeat that's acknowledged is saved" {
  set_time_limit(2m)
  with_server(settings: [hourly_rounds], () => {
    ann = add_key("ann", "agent")
    a = register(ann, "a", `"ttl_seconds":600`)
    scenarios.move_clock(11m)
    reply = simulate(() => heartbeat(ann, [a]))
    kill()
    start([])
    if reply.end is :status(200) { expect state_of(ann, a) == "up" }
  })
}
