import keys
import tasks
import server/scenarios
import ./scene { add_key, operator, replace_token, try_register, with_server }

with scenarios
with Keys, keys.KeyChecks = scene.server_keys()

test "an agent registers, changes and removes an endpoint" {
  with_server(() => {
    ann = add_key("ann", "agent")
    id = scene.register(
      ann,
      "a",
      `"labels":{"role":"cache","version":3},"position":{"x":1.5,"y":-2,"z":0}`,
    )
    shown = ann.get("/endpoints/{id}")
    expect shown.text_at("name") == "a" and shown.text_at("address") == "a:80"
    expect shown.json_at("labels") == `{"role":"cache","version":3}`
    expect shown.json_at("position") == `{"x":1.5,"y":-2,"z":0}`

    expect ann.put("/endpoints/{id}", `{"address":"b:81","labels":{"version":4},"damping":0.5}`)
        .status()
      == 204
    listed = ann.get("/endpoints")
    expect listed.text_at("items.0.address") == "b:81"
      and listed.json_at("items.0.damping") == "0.5"
    expect listed.json_at("items.0.labels") == `{"version":4}`

    expect ann.delete("/endpoints/{id}").status() == 204
    expect ann.get("/endpoints/{id}").status() == 404
  })
}

test "only its own agent reaches an endpoint" {
  with_server(() => {
    (ann, bo) = (add_key("ann", "agent"), add_key("bo", "agent"))
    path = "/endpoints/{scene.register(ann, "a")}"
    expect bo.get("/endpoints").int_at("items.size") == 0 and bo.get(path).status() == 404
    expect bo.put(path, `{"address":"evil:80","labels":{}}`).status() == 404
    expect bo.delete(path).status() == 404
    expect try_register(add_key("cy", "client"), "c").status() == 403
    expect try_register(operator(), "c").status() == 403

    // A name is only taken among one agent's endpoints, so it gives nothing away.
    expect try_register(bo, "a").status() == 201
    expect ann.get(path).text_at("address") == "a:80"
  })
}

test "a bad label, position or damping is refused" {
  with_server(() => {
    ann = add_key("ann", "agent")
    for fields in [
      `"labels":{"colour":"red"}`,
      `"labels":{"version":"3"}`,
      `"labels":{"version":1e16}`,
      `"labels":{"role":null}`,
      `"labels":{"role":"a\u0000"}`,
      `"position":{"x":100001,"y":0,"z":0}`,
      `"position":{"x":"NaN","y":0,"z":0}`,
      `"position":{"x":1}`,
      `"damping":1.01`,
      `"damping":-0.1`,
    ] {
      expect try_register(ann, "a", fields).status() == 400
    }

    id = scene.register(ann, "a")
    expect ann.put("/endpoints/{id}", `{"address":"a","labels":{"role":1}}`).status() == 400
  })
}

// How many characters each of a registration's values has. By default, they have the most allowed.
data Lengths { name: Size = 200, address: Size = 1000, region: Size = 200, version: Size = 40 }

fn Lengths.registration(self) -> Text {
  (name, address) = ("é".repeat(@name), "é".repeat(@address))
  values = "\{\"region\":\"{"é".repeat(@region)}\",\"version\":{"9".repeat(@version)}}"
  "\{\"name\":\"{name}\",\"address\":\"{address}\",\"labels\":{values}}"
}

test "the longest name, address and labels read back exactly, and one more character is refused" {
  with_server(() => {
    ann = add_key("ann", "agent")
    added = ann.post("/endpoints", Lengths {}.registration())
    expect added.status() == 201
    shown = ann.get("/endpoints/{added.int_at("id")}")
    expect shown.text_at("name") == "é".repeat(200)
    expect shown.text_at("address") == "é".repeat(1000)
    expect shown.text_at("labels.region") == "é".repeat(200)
    expect shown.json_at("labels.version") == "9".repeat(40)

    for bad in [
      Lengths { name: 201 },
      Lengths { address: 1001 },
      Lengths { region: 201 },
      Lengths { version: 41 },
      Lengths { name: 0 },
      Lengths { address: 0 },
    ] {
      expect ann.post("/endpoints", bad.registration()).status() == 400
    }
  })
}

test "when one name is registered twice at once, only one gets it" {
  with_server(() => {
    ann = add_key("ann", "agent")
    expect tasks.map_index(2, _ => try_register(ann, "a").status()).sorted() == [201, 409]
  })
}

test "an agent's last place goes to just one of two who ask at once" {
  nearly_full: Sql = """
    insert into api_key (name, role, token_hash) values ('ann', 'agent', 'to be replaced');
    insert into endpoint (agent_id, name, address, labels, x, y, z)
    select 1, n::text, 'a:80', '\{}', 0, 0, 0 from generate_series(1, 9999) n
    """

  with_server(inserts: [nearly_full], () => {
    ann = replace_token("ann", 1)
    expect tasks.map_index(2, i => try_register(ann, "new {i}").status()).sorted() == [201, 409]
    expect try_register(add_key("bo", "agent"), "own").status() == 201
  })
}
