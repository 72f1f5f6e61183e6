import keys
import sql
import server/scenarios { anonymous }
import ./scene { add_key, names, operator, register, report, search, with_server, with_token }

with scenarios
with Keys, keys.KeyChecks = scene.server_keys()

test "only the operator hands out keys" {
  with_server(() => {
    body = `{"name":"ann","role":"agent","rule":"true"}`
    expect operator().post("/keys", body).status() == 201
    expect add_key("bo", "agent").post("/keys", body).status() == 403
    expect with_token("eve", "a token that was made up").post("/keys", body).status() == 401
    expect anonymous().post("/keys", body).status() == 401
  })
}

test "no key is an operator's" {
  with_server(() => {
    expect operator().post("/keys", `{"name":"ann","role":"operator","rule":"true"}`).status()
      == 400
  })
}

test "the operator lists the keys, without their tokens" {
  with_server(() => {
    ann = add_key("ann", "agent")
    expect operator().get("/keys").json_at("items")
      == `[{"id":1,"name":"ann","role":"agent","rule":"true"}]`
    expect ann.get("/keys").status() == 403
  })
}

test "the list of keys comes in pages, which leave out a deleted key" {
  with_server(() => {
    for name in ["ann", "bo", "cy"] { _ = add_key(name, "client") }
    expect operator().delete("/keys/2").status() == 204

    first = operator().get("/keys?limit=1")
    expect first.int_at("items.size") == 1 and first.int_at("items.0.id") == 1
    second = operator().get("/keys?limit=1&after={first.text_at("next")}")
    expect second.int_at("items.size") == 1 and second.int_at("items.0.id") == 3
    expect not second.contains(`"next"`)
  })
}

// A key that still works gets 403 from the operator's routes, and one that doesn't gets 401.
test "a token stops working once it's replaced, or its key is deleted" {
  with_server(() => {
    first = add_key("ann", "client")
    expect first.post("/keys/1/token", "").status() == 403
    second = scene.replace_token("ann", 1)
    expect first.get("/keys").status() == 401 and second.delete("/keys/1").status() == 403

    expect operator().delete("/keys/1").status() == 204
    expect second.get("/keys").status() == 401 and operator().delete("/keys/1").status() == 404
  })
}

// This stands for millions of springs. Deleting those takes so long that a report always changes
// one first, and the database then refuses the delete in this way.
const springs_are_busy: Sql = "select make_busy('spring', 'delete')"

test "a key is deleted even while its springs are too busy to delete" {
  with_server(inserts: [scene.define_make_busy, springs_are_busy], () => {
    ann = add_key("ann", "agent")
    (a, b) = (register(ann, "a"), register(ann, "b"))
    _ = report(ann, a, [(b, 5.0)])
    expect operator().delete("/keys/1").status() == 204
    expect report(ann, a, [(b, 5.0)]).status() == 401
  })
}

// No row can be changed or deleted in any of the service's tables but api_key, including those
// that are added later.
const all_but_keys_are_busy: Sql = """
  select make_busy(tablename, 'update or delete') from pg_tables
  where schemaname = 'public' and tablename <> 'api_key' and not starts_with(tablename, 'st_')
  """

// An agent chooses how many rows it has and how busy they are, so the operator can't wait on those.
test "each way to cut a key off works at once, without changing any row that the key has made" {
  with_server(inserts: [scene.define_make_busy, all_but_keys_are_busy], () => {
    (ann, bo) = (add_key("ann", "agent"), add_key("bo", "agent"))
    (a, b) = (register(ann, "a"), register(bo, "b"))
    expect report(ann, a, [(b, 5.0)]).status() == 200 and report(bo, b, [(a, 5.0)]).status() == 200

    match each("rule", "token", "delete") {
      "rule" => {
        expect scene.set_rule(1, "false").status() == 204
        expect names(search(ann, "")) == ""
      }
      "token" => {
        expect operator().post("/keys/1/token", "").status() == 201
        expect search(ann, "").status() == 401
      }
      else => {
        expect operator().delete("/keys/1").status() == 204
        expect search(ann, "").status() == 401 and ann.get("/labels").status() == 401
        expect names(search(bo, "")) == "b" and names(search(operator(), "")) == "b"
        expect report(bo, b, [(a, 5.0)]).body == `{"recorded":0,"unknown":[1],"down":[]}`

        // Nothing brings it back.
        expect operator().get("/keys").int_at("items.size") == 1
        expect operator().post("/keys/1/token", "").status() == 404
        expect scene.set_rule(1, "true").status() == 404
      }
    }
  })
}
