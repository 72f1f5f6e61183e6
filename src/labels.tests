import keys
import server/scenarios
import ./scene { add_key, operator, with_server }

with scenarios
with Keys, keys.KeyChecks = scene.server_keys()

test "the operator adds to the three labels that there are at first" {
  with_server(() => {
    ann = add_key("ann", "agent")
    expect ann.put("/labels/canary", `{"kind":"bool"}`).status() == 403
    for _ in 0..2 {
      expect operator().put("/labels/canary", `{"kind":"bool"}`).status() == 204
    }

    expect operator().put("/labels/canary", `{"kind":"text"}`).status() == 409
    expect json.decode<List<Label>>(ann.get("/labels").json_at("items")) == [
      Label { name: "canary", kind: :bool },
      Label { name: "region", kind: :text },
      Label { name: "role", kind: :text },
      Label { name: "version", kind: :number },
    ]
  })
}

test "the list of labels comes in pages" {
  with_server(() => {
    cy = add_key("cy", "client")
    first = cy.get("/labels?limit=2")
    expect first.json_at("items")
      == `[{"name":"region","kind":"text"},{"name":"role","kind":"text"}]`
    second = cy.get("/labels?limit=2&after={first.text_at("next")}")
    expect second.body == `{"items":[{"name":"version","kind":"number"}]}`
  })
}

test "a label's name can't be mistaken for anything else in a search" {
  with_server(() => {
    for name in ["id", "predicted_ms", "not", "Role", "9lives", "a.b", "a%00", "a".repeat(65)] {
      expect operator().put("/labels/{name}", `{"kind":"text"}`).status() == 400
    }
  })
}

test "labels have a quota" {
  others: Sql = "insert into label select 'l' || n, 'text' from generate_series(1, 496) n"
  with_server(inserts: [others], () => {
    expect operator().put("/labels/last", `{"kind":"text"}`).status() == 204
    expect operator().put("/labels/extra", `{"kind":"text"}`).status() == 409
  })
}
