import json
import keys
import server/db
import server/scenarios { TestClient, kill, start }
import server/test_db
import ./scene {
  add_key, at, finish_round, hourly_rounds, names, register, report, search, with_server,
}
import ./space { Vector }

with scenarios
with Keys, keys.KeyChecks = scene.server_keys()

fn x_of(agent: TestClient, id: Int) -> Text {
  (agent.get("/endpoints/{id}").json_at("position.x").to_float()
    else panic("it's a number")).to_fixed(2)
}

fn position_of(agent: TestClient, id: Int) -> Vector {
  json.decode<Vector>(agent.get("/endpoints/{id}").json_at("position"))
}

fn is_at(agent: TestClient, id: Int, x: F64, y: F64) -> Bool {
  (position_of(agent, id) - Vector { x, y, z: 0.0 }).length() <= 0.01
}

// The spring is 80 ms too long, so each end's first full step is 20 ms.
test "rounds damp an endpoint until it has enough samples, and leave one that has none" {
  with_server(settings: ["MIN_SAMPLES=2", "DAMPING=0.1"], () => {
    finish_round()
    ann = add_key("ann", "agent")
    a = register(ann, "a")
    b = register(ann, "b", at(100.0) + `,"damping":0.5`)
    idle = register(ann, "idle", at(0.1, -0.2, 1e-7))
    placed = ann.get("/endpoints/{idle}").body

    _ = report(ann, a, [(b, 20.0)])
    finish_round()
    expect (x_of(ann, a), x_of(ann, b)) == ("2.00", "90.00")

    _ = report(ann, b, [(a, 20.0)])
    finish_round()
    expect (x_of(ann, a), x_of(ann, b)) == ("19.00", "73.00")
    expect ann.get("/endpoints").int_at("items.0.samples") == 2
    expect names(search(ann, "samples >= 2")) == "a b"
    expect ann.get("/endpoints/{idle}").body == placed

    // With its last peer gone, it has no samples again, and stays where it had got to.
    _ = ann.delete("/endpoints/{b}")
    finish_round()
    expect x_of(ann, a) == "19.00" and ann.get("/endpoints/{a}").int_at("samples") == 0
  })
}

test "lookups come to follow what was measured, and not where endpoints were placed" {
  with_server(settings: ["MIN_SAMPLES=1", "ROUND_SECONDS=1"], () => {
    ann = add_key("ann", "agent")
    home = register(ann, "home")
    (slow, fast) = (register(ann, "slow", at(5.0)), register(ann, "fast", at(0.0, 50.0)))
    expect names(search(ann, "")) == "home slow fast"

    _ = report(ann, home, [(slow, 90.0), (fast, 10.0)])
    for _ in 0..30 { finish_round() }
    own = ann.get("/endpoints/{home}")
    found = ann.get(
      "/lookup?" + ["x", "y", "z"].map(axis => "{axis}={own.json_at("position.{axis}")}").join("&")
    )
    expect names(found) == "home fast slow"
    expect found.json_at("items.2.predicted_ms").to_float() is some(ms) and (ms - 90.0).abs() < 0.1
  })
}

test "another agent's wild time doesn't send lookups to the far cache" {
  set_time_limit(2m)
  with_server(() => {
    finish_round()
    (ann, bo) = (add_key("ann", "agent"), add_key("bo", "agent"))
    web = register(ann, "web")
    near = register(ann, "near", at(10.0) + `,"labels":{"role":"cache"}`)
    far = register(ann, "far", at(-150.0) + `,"labels":{"role":"cache"}`)
    probe = register(bo, "probe", at(10.0, 40.0))
    for (a, b, rtt_ms) in [(web, near, 10.0), (web, far, 150.0), (near, far, 160.0)] {
      _ = report(ann, a, List.filled(8, (b, rtt_ms)))
      _ = report(ann, b, List.filled(8, (a, rtt_ms)))
    }

    expect report(bo, probe, [(near, 60_000.0)]).int_at("recorded") == 1
    finish_round()
    expect is_at(ann, near, 10.0, -5.0) and is_at(bo, probe, 10.0, 46.25)
    expect is_at(ann, web, 0.0, 0.0) and is_at(ann, far, -150.0, 0.0)

    caches = `role = "cache"`.percent_encode()
    for _ in 0..100 {
      finish_round()
      from = position_of(ann, web)
      found = ann.get("/lookup?x={from.x}&y={from.y}&z={from.z}&search={caches}")
      expect names(found) == "near far"
      expect found.json_at("items.0.predicted_ms").to_float() is some(ms) and ms < 35.0
    }
  })
}

fn samples_of(agent: TestClient, id: Int) -> Int { agent.get("/endpoints/{id}").int_at("samples") }

// Returns just after a round, with B down unless its lease is longer than a second.
fn set_up_corner(ann: TestClient, b_ttl_seconds: Int) -> (Int, Int, Int) {
  a = register(ann, "a")
  b = register(ann, "b", at(100.0) + ",\"ttl_seconds\":{b_ttl_seconds}")
  c = register(ann, "c", at(0.0, 50.0))
  scenarios.wait(1s)
  finish_round()
  (a, b, c)
}

test "a round leaves out a spring that has an end down, at both ends and for damping too" {
  with_server(() => {
    ann = add_key("ann", "agent")
    is_down = each(true, false)
    (a, b, c) = set_up_corner(ann, if is_down { 1 } else { 60 })
    _ = report(ann, b, List.filled(8, (a, 20.0)))
    _ = report(ann, a, List.filled(4, (c, 10.0)))
    finish_round()

    counts = [a, b, c].map(id => samples_of(ann, id))
    if is_down {
      expect is_at(ann, a, 0.0, 2.5) and is_at(ann, b, 100.0, 0.0) and counts == [4, 0, 4]
    } else {
      expect is_at(ann, a, 10.0, 5.0) and is_at(ann, b, 80.0, 0.0) and counts == [12, 8, 4]
    }

    expect is_at(ann, c, 0.0, 47.5)
  })
}

test "timeouts to a dead peer move nothing, and its springs count again once it's renewed" {
  with_server(() => {
    (ann, bo) = (add_key("ann", "agent"), add_key("bo", "agent", rule: `name != "b"`))
    (a, b, c) = set_up_corner(ann, 15)
    expect report(ann, a, List.filled(8, (b, 100.0))).int_at("recorded") == 8
    scenarios.wait(15s)
    expect report(ann, a, [(b, 60_000.0), (b, 60_000.0), (c, 50.0)]).body
      == `{"recorded":1,"unknown":[],"down":[2]}`

    expect report(bo, register(bo, "d", at(200.0)), [(b, 1.0)]).body
      == `{"recorded":0,"unknown":[2],"down":[]}`
    expect names(search(bo, "", "&state=any")) == "a c d"

    finish_round()
    expect [a, b, c].map(id => samples_of(ann, id)) == [1, 0, 1]
    _ = scene.heartbeat(ann, [b])
    finish_round()
    expect [a, b, c].map(id => samples_of(ann, id)) == [9, 8, 1]
    expect is_at(ann, a, 0.0, 0.0) and is_at(ann, b, 100.0, 0.0) and is_at(ann, c, 0.0, 50.0)
  })
}

// Each round halves this spring's error, so the position tells how many have been applied.
test "whatever fails, each round is applied whole and once" {
  set_time_limit(2m)
  with_server(settings: ["MIN_SAMPLES=1", hourly_rounds], () => {
    expect scenarios.becomes_true(1m, () => scene.latest_round() == 1)
    ann = add_key("ann", "agent")
    (a, b) = (register(ann, "a"), register(ann, "b", at(100.0)))
    _ = report(ann, a, [(b, 20.0)])

    simulate(() => {
      scenarios.move_clock(1h)
      scenarios.wait(2s)
    })

    expect scenarios.becomes_true(20m, () => scene.latest_round() == 2)
    expect (x_of(ann, a), x_of(ann, b)) == ("20.00", "80.00")
  })
}

test "positions outlast a restart, and rounds go on after it" {
  with_server(settings: ["MIN_SAMPLES=1"], () => {
    finish_round()
    ann = add_key("ann", "agent")
    (a, b) = (register(ann, "a"), register(ann, "b", at(100.0)))
    _ = report(ann, a, [(b, 20.0)])
    finish_round()

    kill()
    start([])
    expect x_of(ann, a) == "20.00"
    finish_round()
    expect x_of(ann, a) == "30.00"
  })
}

test "a restart with a shorter pause doesn't wait out the old one" {
  with_server(settings: ["ROUND_SECONDS=86400"], () => {
    expect scenarios.becomes_true(1m, () => scene.latest_round() == 1)
    kill()
    start(["ROUND_SECONDS=5"])
    expect scenarios.becomes_true(1m, () => scene.latest_round() > 1)
  })
}

// During a deploy, a copy with other settings may save a round after this one has started.
test "rounds keep to the server's own pause, whatever time was saved for the next" {
  (pause, saved) = (each(5s, 20s), each(-1h, 0s, 5s, 21s, 24h, 9000h))
  with_server(settings: ["ROUND_SECONDS={pause.seconds()}"], () => {
    finish_round()
    with db.Pool = db.new_pool(), db.Db = test_db.of_scene() {
      _ = db.must_change("update layout set relax_at = now() + {saved} where replaced_at is null")
    }

    first = scene.latest_round()
    expect scenarios.becomes_true(pause + 2s, () => scene.latest_round() == first + 1)
    scenarios.wait(pause - 2s)
    expect scene.latest_round() == first + 1
    expect scenarios.becomes_true(4s, () => scene.latest_round() == first + 2)
  })
}
