// Tests that agents have 45 seconds to renew their endpoints after an outage.
import keys
import server/scenarios { kill, start, wait }
import ./scene { add_key, heartbeat, names, register, report, search, with_server }

with scenarios
with Keys, keys.KeyChecks = scene.server_keys()

test "after a restart, an agent has time to renew an endpoint, which keeps its samples" {
  with_server(() => {
    ann = add_key("ann", "agent")
    lease = `"ttl_seconds":30,"remove_after_seconds":5`
    (a, _, c) = (register(ann, "a", lease), register(ann, "b", lease), register(ann, "c"))
    expect report(ann, a, List.filled(8, (c, 5.0))).int_at("recorded") == 8
    kill()
    wait(40s)
    start([])

    wait(10s)
    expect names(search(ann, "")) == "c"
    expect names(search(ann, "", "&state=down")).words().list().sorted() == ["a", "b"]

    wait(30s)
    expect heartbeat(ann, [a]).int_at("renewed") == 1
    expect names(search(ann, "", "&state=down")) == "b"
    scene.finish_round()
    expect ann.get("/endpoints/{a}").int_at("samples") == 8
    expect scenarios.becomes_true(1m, () => names(search(ann, `name = "b"`, "&state=any")) == "")
  })
}
