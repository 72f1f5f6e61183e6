import keys
import tasks
import server/scenarios
import ./scene { add_key, column, register, with_server }

with scenarios
with Keys, keys.KeyChecks = scene.server_keys()

fn saved_springs() -> Text {
  column(
    "select from_id || '>' || to_id || ' ' || rtt_ms || 'ms x' || samples from spring order by from_id, to_id",
    separator: ", ",
  )
}

test "samples to one peer are averaged, in a report and across reports" {
  with_server(() => {
    ann = add_key("ann", "agent")
    (a, b, c) = (register(ann, "a"), register(ann, "b"), register(ann, "c"))
    expect scene.report(ann, a, [(b, 10.0), (c, 5.0), (b, 20.0)]).body
      == `{"recorded":3,"unknown":[],"down":[]}`
    expect scene.report(ann, a, [(b, 60.0)]).status() == 200
    expect scene.report(ann, b, [(a, 0.0)]).status() == 200
    expect scene.report(ann, c, []).int_at("recorded") == 0
    expect saved_springs() == "1>2 30ms x3, 1>3 5ms x1, 2>1 0ms x1"

    expect ann.delete("/endpoints/{a}/samples").status() == 204
    expect saved_springs() == "2>1 0ms x1"
    expect ann.delete("/endpoints/{a}").status() == 204
    expect saved_springs() == ""
  })
}

test "a hidden peer is treated as one that doesn't exist" {
  with_server(() => {
    (ann, bo) = (add_key("ann", "agent", rule: `name != "hidden"`), add_key("bo", "agent"))
    (a, shown, hidden) = (register(ann, "a"), register(bo, "shown"), register(bo, "hidden"))
    receipt = scene.report(ann, a, [(hidden, 1.0), (shown, 2.0), (99, 3.0)])
    expect receipt.body == `{"recorded":1,"unknown":[3,99],"down":[]}`
    expect saved_springs() == "1>2 2ms x1"
  })
}

test "a report that's bad, or from another's endpoint, changes nothing" {
  with_server(() => {
    (ann, bo) = (add_key("ann", "agent"), add_key("bo", "agent"))
    (a, b) = (register(ann, "a"), register(bo, "b"))
    _ = scene.report(ann, a, [(b, 5.0)])
    for bad in [(a, 1.0), (b, -1.0), (b, 60_000.5)] {
      expect scene.report(ann, a, [(b, 1.0), bad]).status() == 400
    }

    expect scene.report(bo, a, [(b, 1.0)]).status() == 404
    expect bo.delete("/endpoints/{a}/samples").status() == 404
    expect scene.report(add_key("cy", "client"), a, [(b, 1.0)]).status() == 403
    expect saved_springs() == "1>2 5ms x1"
  })
}

test "a report has up to 1,000 samples, which count for both ends" {
  with_server(() => {
    scene.finish_round()
    ann = add_key("ann", "agent")
    (a, b) = (register(ann, "A"), register(ann, "B"))
    expect scene.report(ann, a, List.filled(1001, (b, 5.0))).status() == 400
    expect scene.report(ann, a, List.filled(1000, (b, 5.0))).int_at("recorded") == 1000
    scene.finish_round()
    expect [a, b].all(id => ann.get("/endpoints/{id}").int_at("samples") == 1000)
  })
}

test "reports that arrive at once are all counted" {
  with_server(() => {
    ann = add_key("ann", "agent")
    (a, b) = (register(ann, "a"), register(ann, "b"))
    expect tasks.map_index(4, _ => scene.report(ann, a, [(b, 5.0)]).status())
      == [200, 200, 200, 200]
    expect saved_springs() == "1>2 5ms x4"
  })
}

test "a retry under its key is counted once, even if a reply is lost" {
  with_server(() => {
    ann = add_key("ann", "agent")
    (a, b) = (register(ann, "a"), register(ann, "b"))
    retrying = ann.with_header("idempotency-key", "k")
    _ = simulate(only: [:lost_reply], () => scene.report(retrying, a, [(b, 5.0)]))
    expect scene.report(retrying, a, [(b, 5.0)]).status() == 200
    expect saved_springs() == "1>2 5ms x1"
  })
}

test "asking to forget one peer's samples is refused, and doesn't forget them all" {
  with_server(() => {
    ann = add_key("ann", "agent")
    (a, b, c) = (register(ann, "a"), register(ann, "b"), register(ann, "c"))
    _ = scene.report(ann, a, [(b, 5.0), (c, 6.0)])
    expect ann.delete("/endpoints/{a}/samples?to={b}").status() == 400
    expect saved_springs() == "1>2 5ms x1, 1>3 6ms x1"
  })
}

test "times to peers that are down aren't recorded, but times from them are" {
  with_server(() => {
    ann = add_key("ann", "agent")
    lease = `"ttl_seconds":2`
    (a, b, c) = (register(ann, "a"), register(ann, "b", lease), register(ann, "c", lease))
    _ = scene.report(ann, a, [(b, 5.0)])
    scenarios.wait(3s)

    expect scene.report(ann, a, [(c, 9.0), (99, 9.0), (b, 9.0), (c, 9.0)]).body
      == `{"recorded":0,"unknown":[99],"down":[3,2]}`
    expect scene.report(ann, b, [(a, 7.0), (c, 9.0)]).body
      == `{"recorded":1,"unknown":[],"down":[3]}`
    expect saved_springs() == "1>2 5ms x1, 2>1 7ms x1"

    _ = scene.heartbeat(ann, [b])
    expect scene.report(ann, a, [(b, 7.0)]).body == `{"recorded":1,"unknown":[],"down":[]}`
    expect saved_springs() == "1>2 6ms x2, 2>1 7ms x1"
  })
}
