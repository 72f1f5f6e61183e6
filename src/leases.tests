import keys
import sql
import server/db { Schema }
import server/scenarios { TestClient, wait }
import server/test_db
import ./database
import ./main
import ./scene { add_key, names, operator, register, search, state_of, try_register, with_server }

with scenarios
with Keys, keys.KeyChecks = scene.server_keys()

test "an endpoint is up for its ttl_seconds, and its agent still reaches it when it's down" {
  with_server(() => {
    ann = add_key("ann", "agent")
    (a, b) = (register(ann, "a", `"ttl_seconds":10`), register(ann, "b"))
    shown = ann.get("/endpoints/{a}")
    expect shown.int_at("ttl_seconds") == 10 and shown.is_time_near("expires_at", 10s)
    expect shown.text_at("expires_at").ends_with("Z")
    expect search(ann, "").json_at("items.0.endpoint") == shown.body

    lasting = ann.get("/endpoints/{b}")
    expect not lasting.contains("ttl_seconds") and not lasting.contains("expires_at")

    wait(9500ms)
    expect state_of(ann, a) == "up"
    wait(500ms)
    expect state_of(ann, a) == "down" and state_of(ann, b) == "up"
    expect ann.get("/endpoints").json_at("items.0") == shown.body.replace(`"up"`, `"down"`)
    expect ann.delete("/endpoints/{a}").status() == 204
  })
}

test "a PUT renews a lease, and replaces or clears it" {
  with_server(() => {
    ann = add_key("ann", "agent")
    a = register(ann, "a", each("", `"ttl_seconds":1`, `"ttl_seconds":86400`))
    wait(2s)
    expect scene.describe(ann, a, `"ttl_seconds":5`).status() == 204
    wait(4500ms)
    expect state_of(ann, a) == "up"
    wait(500ms)
    expect state_of(ann, a) == "down"

    expect scene.describe(ann, a, each("", `"ttl_seconds":null`)).status() == 204
    scenarios.move_clock(48h)
    shown = ann.get("/endpoints/{a}")
    expect shown.text_at("state") == "up"
    expect not shown.contains("ttl_seconds") and not shown.contains("expires_at")
  })
}

test "a POST or a PUT that's repeated under its idempotency key renews nothing" {
  with_server(() => {
    ann = add_key("ann", "agent")
    (b, lease) = (register(ann, "b"), `"ttl_seconds":2`)
    posting = ann.with_header("idempotency-key", "post")
    putting = ann.with_header("idempotency-key", "put")
    a = register(posting, "a", lease)
    expect scene.describe(putting, b, lease).status() == 204

    wait(3s)
    again = try_register(posting, "a", lease)
    expect again.status() == 201 and again.int_at("id") == a
    expect scene.describe(putting, b, lease).status() == 204
    expect state_of(ann, a) == "down" and state_of(ann, b) == "down"
  })
}

test "a ttl_seconds that isn't a whole number from 1 to 86,400 is refused" {
  with_server(() => {
    ann = add_key("ann", "agent")
    a = register(ann, "a")
    for bad in ["0", "-1", "1.5", "86401", `"5"`] {
      expect try_register(ann, "b", "\"ttl_seconds\":{bad}").status() == 400
      expect scene.describe(ann, a, "\"ttl_seconds\":{bad}").status() == 400
    }
  })
}

// These are the migrations from before there were leases.
const old_steps = 15

const old_rows: Sql = """
  insert into api_key (name, role, rule, token_hash) values ('ann', 'agent', 'true', 'a');
  insert into label values ('state', 'text');
  insert into endpoint (agent_id, name, address, labels, x, y, z)
  values (1, 'a', 'a:80', '\{"state":"down"}', 1, 0, 0), (1, 'b', 'b:80', '\{"state":"ok"}', 2, 0, 0);
  insert into spring values (1, 2, 30, 9);
  insert into coordinates values (0, 1, 10, 0, 0, 9), (0, 2, 40, 0, 0, 9)
  """

test "a database from before leases opens with every endpoint up, and keeps its label `state`" {
  test_db.run(main.main, database.Migrations.steps[..old_steps], inserts: [old_rows], () => {
    scene.finish_round()
    found = search(operator(), "")
    for i, x in [10.0, 40.0] {
      expect found.text_at("items.{i}.endpoint.state") == "up"
      expect found.int_at("items.{i}.endpoint.samples") == 9
      expect found.json_at("items.{i}.endpoint.position.x").to_float() == x
    }

    expect names(search(operator(), `state = "down"`)) == "a"
  })
}
