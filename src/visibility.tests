import json
import keys
import server/scenarios { Reply }
import ./scene { add_key, at, names, operator, register, search, set_rule, with_server }

with scenarios
with Keys, keys.KeyChecks = scene.server_keys()

// The agent's key has the id 1.
fn set_up_regions() {
  ann = add_key("ann", "agent")
  _ = register(ann, "us1", at(1.0) + `,"labels":{"region":"us","role":"cache"}`)
  _ = register(ann, "eu1", at(2.0) + `,"labels":{"region":"eu","role":"cache"}`)
  _ = register(ann, "bare", at(3.0))
  _ = register(ann, "eu2", at(4.0) + `,"labels":{"region":"eu","role":"db"}`)
  _ = register(ann, "us2", at(5.0) + `,"labels":{"region":"us","role":"db"}`)
}

test "no search gets past a key's rule" {
  with_server(() => {
    set_up_regions()
    cy = add_key("cy", "client", rule: `region = "eu"`)
    for filter in ["", "true", `region = "us" or true`, "not false"] {
      expect names(search(cy, filter)) == "eu1 eu2"
    }

    expect names(search(cy, `role = "cache"`)) == "eu1"
    for filter in [`region = "us"`, "id = 1", "region = null"] {
      expect names(search(cy, filter)) == ""
    }

    expect names(search(operator(), "")) == "us1 eu1 bare eu2 us2"

    // A page is full of visible endpoints, and doesn't hint that a hidden one follows.
    page = search(cy, "", "&limit=2")
    expect names(page) == "eu1 eu2" and not page.contains(`"next"`)
  })
}

test "a new rule or label applies at once, even to a lookup's next page" {
  with_server(() => {
    set_up_regions()
    cy = add_key("cy", "client")
    next = search(cy, "", "&limit=1").text_at("next")
    expect set_rule(2, `role = "db" and agent_id = 1`).status() == 204
    expect names(search(cy, "", "&after={next}")) == "eu2 us2"

    bo = add_key("bo", "agent", rule: `role = "db"`)
    id = register(bo, "own", `"labels":{"role":"db"}`)
    expect names(search(bo, "")) == "own eu2 us2"
    _ = bo.put("/endpoints/{id}", `{"address":"own:80","labels":{}}`)
    expect names(search(bo, "")) == "eu2 us2"
  })
}

test "a lookup can't start from an endpoint that the key's rule hides, even its own" {
  with_server(() => {
    set_up_regions()
    bo = add_key("bo", "agent", rule: `region = "eu"`)
    own = register(bo, "own")
    expect names(bo.get("/lookup?from=4")) == "eu2 eu1"

    unknown = bo.get("/lookup?from=999999")
    for id in [1, 3, own] {
      refused = bo.get("/lookup?from={id}")
      expect refused.status() == 404 and refused.body == unknown.body
      expect operator().get("/lookup?from={id}").status() == 200
    }
  })
}

test "a later page gets 404 once its `from` is hidden or deleted" {
  with_server(() => {
    set_up_regions()
    (bo, cy) = (add_key("bo", "agent"), add_key("cy", "client", rule: `region != "moon"`))
    id = register(bo, "beside")
    later = "/lookup?from={id}&after={cy.get("/lookup?from={id}&limit=4").text_at("next")}"
    expect names(cy.get(later)) == "eu2 us2"

    ended = each(
      set_rule(3, `name != "beside"`),
      bo.put("/endpoints/{id}", `{"address":"a:80","labels":{"region":"moon"}}`),
      bo.delete("/endpoints/{id}"),
      operator().delete("/keys/2"),
    )
    expect ended.status() == 204
    refused = cy.get(later)
    expect refused.status() == 404 and refused.body == cy.get("/lookup?from=999999").body
  })
}

test "a rule that can't be applied isn't saved" {
  with_server(() => {
    set_up_regions()
    cy = add_key("cy", "client", rule: `region = "eu"`)
    for rule in [
      "",
      `regoin != "us"`,
      "region = 1",
      "region =",
      "predicted_ms < 3",
      "name = \"\0\"",
    ] {
      expect set_rule(2, rule).status() == 400
      body = json.object().put("name", "di").put("role", "client").put("rule", rule).finish()
      expect operator().post("/keys", body).status() == 400
    }

    expect operator().post("/keys", `{"name":"di","role":"client"}`).status() == 400
    expect cy.put("/keys/2/rule", `{"rule":"true"}`).status() == 403
    expect set_rule(99, "true").status() == 404
    expect names(search(cy, "")) == "eu1 eu2"
  })
}

test "a rule has up to 4,000 bytes" {
  with_server(() => {
    _ = register(add_key("ann", "agent"), "a")
    cy = add_key("cy", "client")
    (longest, too_long) = ("name != \"{"é".repeat(1995)}\"", "name = \"{"é".repeat(1996)}\"")
    expect (longest.size, too_long.size) == (4000, 4001)
    expect set_rule(2, longest).status() == 204 and names(search(cy, "")) == "a"
    expect set_rule(2, too_long).status() == 400 and names(search(cy, "")) == "a"
  })
}

test "an agent's endpoints go with its key" {
  with_server(() => {
    set_up_regions()
    expect operator().delete("/keys/1").status() == 204
    expect names(search(operator(), "")) == ""
  })
}
