import json
import keys
import server/scenarios { Reply, TestClient, anonymous, kill, move_clock, start }
import server/test_db
import ./scene {
  add_key, at, every_page, finish_round, hourly_rounds, names, operator, register, report,
  with_server,
}

with scenarios
with Keys, keys.KeyChecks = scene.server_keys()

// Returns a client, once an agent has registered five endpoints.
fn set_up_fleet() -> TestClient {
  ann = add_key("ann", "agent")
  _ = register(ann, "far", at(30.0, 40.0) + `,"labels":{"role":"cache","version":10}`)
  _ = register(ann, "old", at(1.0) + `,"labels":{"role":"cache","version":2.5}`)
  _ = register(ann, "near", at(2.0, -3.0, 6.0) + `,"labels":{"role":"cache","version":3}`)
  _ = register(ann, "db", at(-7.0) + `,"labels":{"role":"db","version":3,"region":"eu-west"}`)
  _ = register(ann, "bare", at(0.0, 0.0, 9.0))
  add_key("cy", "client")
}

test "a lookup has the endpoints that match, nearest first" {
  with_server(() => {
    cy = set_up_fleet()
    found = scene.search(cy, `role = "cache" and version >= 3`)
    expect names(found) == "near far"
    expect found.json_at("items.0.predicted_ms") == "7"
      and found.json_at("items.1.predicted_ms") == "50"
    expect found.text_at("items.0.endpoint.address") == "near:80"

    expect names(scene.search(cy, "")) == "old near db bare far"
    expect names(cy.get("/lookup?x=30&y=40&z=1&limit=2")) == "far old"
    expect names(cy.get("/lookup?x=0&y=0&z=8&limit=2")) == "bare near"
    expect anonymous().get("/lookup?x=0&y=0&z=0").status() == 401
  })
}

test "a search can use labels, an endpoint's own fields and the prediction" {
  with_server(() => {
    cy = set_up_fleet()
    expect names(scene.search(cy, `region starts_with "eu" or version in (2.5, 10)`))
      == "old db far"
    expect names(scene.search(cy, `role != "cache"`)) == "db bare"
    expect names(scene.search(cy, `version = null`)) == "bare"
    expect names(scene.search(cy, `predicted_ms <= 7 and not address = "old:80"`)) == "near db"
    expect names(scene.search(cy, `name = "x' or '1'='1"`)) == ""

    _ = operator().put("/labels/canary", `{"kind":"bool"}`)
    _ = register(add_key("bo", "agent"), "bird", `"labels":{"canary":true}`)
    expect names(scene.search(cy, "canary")) == "bird"
  })
}

test "a bad lookup is refused" {
  with_server(() => {
    cy = set_up_fleet()
    for filter in [
      `colour = "red"`,
      `version = "3"`,
      `role =`,
      `role = $me`,
      `agent.name = "ann"`,
    ] {
      expect scene.search(cy, filter).status() == 400
    }

    for query in ["x=0&y=0", "x=NaN&y=0&z=0", "x=0&y=100001&z=0"] {
      expect cy.get("/lookup?{query}").status() == 400
    }

    for more in ["&limit=0", "&limit=101", "&after=nonsense", "&state=dead", "&state="] {
      expect scene.search(cy, "", more).status() == 400
    }
  })
}

test "a refusal names the coordinate that's missing or wrong" {
  with_server(() => {
    cy = add_key("cy", "client")
    expect cy.get("/lookup?x=0&y=0").body == `{"error":"z: it is needed","field":"z"}`
    expect cy.get("/lookup").body == `{"error":"x: it is needed","field":"x"}`
    expect cy.get("/lookup?x=&y=0&z=0").body == `{"error":"x: it has to be a number","field":"x"}`
    expect cy.get("/lookup?x=0&y=1e9&z=0").body
      == `{"error":"y: it must be within 100000 of 0","field":"y"}`
  })
}

test "a parameter that's misspelled or repeated is refused, and not skipped" {
  with_server(() => {
    cy = set_up_fleet()
    is_db = `role = "db"`.percent_encode()
    for name in ["serach", "Search", "search[]", "search ", "afer", "limt", ""] {
      refused = cy.get("/lookup?x=0&y=0&z=0&{name.percent_encode()}={is_db}")
      expect refused.status() == 400 and refused.text_at("code") == "unknown_parameter"
    }

    expect cy.get("/lookup?serach&x=0&y=0&z=0").text_at("field") == "serach"
    expect cy.get("/lookup?x=0&y=0&z=0&search={is_db}&search=").status() == 400

    // A client's library may escape a name, leave a value empty or add a last `&`.
    expect names(cy.get("/lookup?%73earch={is_db}&after=&limit=9&z=0&y=0&x=0&")) == "db"
  })
}

test "a position that's too near to square doesn't break a lookup" {
  with_server(() => {
    ann = add_key("ann", "agent")
    _ = register(ann, "tiny", at(1e-200, 5e-324))
    expect names(scene.search(ann, "")) == "tiny"
    expect names(ann.get("/lookup?x=0&y=0&z=1e-200")) == "tiny"
  })
}

// The distance is the square root of 0.14, which a cursor has to keep to the last bit.
test "ties go by id, across pages too" {
  with_server(() => {
    ann = add_key("ann", "agent")
    for name in ["e", "d", "c", "b", "a"] { _ = register(ann, name, at(0.1, 0.2, 0.3)) }
    _ = register(ann, "first", at(0.3))
    for limit in 1..=6 {
      pages = every_page(ann, "/lookup?x=0&y=0&z=0&limit={limit}")
      expect pages.map(names).join(" ") == "first e d c b a"
    }
  })
}

// In the first round, "a" is pulled out past "c", and "d" is pushed in past "b".
fn set_up_upheaval() -> TestClient {
  finish_round()
  ann = add_key("ann", "agent")
  ids = [("a", 1.0), ("b", 15.0), ("c", 20.0), ("d", 35.0), ("e", 400.0)].map(
    ((name, x)) => register(ann, name, at(x))
  )
  _ = report(ann, ids[0], [(ids[4], 0.0)])
  _ = report(ann, ids[3], [(ids[4], 680.0)])
  ann
}

test "paging neither repeats nor skips while rounds reorder the endpoints" {
  with_server(settings: ["MIN_SAMPLES=1"], () => {
    ann = set_up_upheaval()
    pages = every_page(ann, "/lookup?x=0&y=0&z=0&limit={each(1, 2)}", between: finish_round)
    expect pages.map(names).join(" ") == "a b c d e"
    expect names(scene.search(ann, "")) != "a b c d e"
  })
}

test "endpoints that come and go between pages don't disturb the rest" {
  with_server(settings: ["MIN_SAMPLES=1"], () => {
    ann = set_up_upheaval()
    next = scene.search(ann, "", "&limit=2").text_at("next")
    _ = ann.delete("/endpoints/2")
    _ = register(ann, "before", at(0.0))
    _ = report(ann, register(ann, "later", at(30.0)), [(3, 9000.0)])
    finish_round()
    kill()
    start([])
    expect names(scene.search(ann, "", "&after={next}")) == "c later d e"
  })
}

test "a page is refused if its `after` came from another search" {
  with_server(() => {
    cy = set_up_fleet()
    next = scene.search(cy, `role = "cache"`, "&limit=2").text_at("next")

    // Each of these finds "old", which is before that place and would be skipped.
    for other in ["", "version < 3", `role = "cache" or true`] {
      refused = scene.search(cy, other, "&after={next}")
      expect refused.status() == 400 and refused.text_at("code") == "search_changed"
    }

    expect cy.get("/lookup?x=0&y=0&z=0&after={next}").text_at("code") == "search_changed"

    // The page's size may change, and so may how the search is escaped.
    expect names(cy.get("/lookup?x=0&y=0&z=0&search=role+%3d+%22cache%22&limit=7&after={next}"))
      == "far"
  })
}

test "a page is refused once its positions are gone, or if it's from elsewhere" {
  with_server(settings: ["MIN_SAMPLES=1"], () => {
    ann = set_up_upheaval()
    next = scene.search(ann, "", "&limit=2").text_at("next")
    expect ann.get("/lookup?x=1&y=0&z=0&after={next}").text_at("code") == "position_changed"

    finish_round()
    move_clock(290s)
    finish_round()
    expect names(scene.search(ann, "", "&after={next}")) == "c d e"

    move_clock(10s)
    finish_round()
    expect scene.search(ann, "", "&after={next}").status() == 410
    expect test_db.rows("select 1 from coordinates where round <= 1").is_empty()
  })
}

// ## Endpoints that are down

fn names_in(client: TestClient, state: Str) -> Text {
  names(scene.search(client, "", "&state={state}"))
}

test "an endpoint leaves lookups when its lease ends, and a heartbeat brings it back at once" {
  with_server(settings: [hourly_rounds], () => {
    ann = add_key("ann", "agent")
    near = register(ann, "near", at(10.0) + `,"ttl_seconds":2`)
    far = register(ann, "far", at(150.0))
    expect names(scene.search(ann, "")) == "near far"

    scenarios.wait(3s)
    match each("nothing", "restart", "report") {
      "restart" => {
        kill()
        start([])
      }
      "report" => {
        expect report(ann, near, [(far, 140.0)]).int_at("recorded") == 1
      }
      else => {}
    }

    first = scene.search(ann, "", "&limit=1")
    expect names(first) == "far" and not first.contains(`"next"`)
    expect names(scene.search(ann, "")) == "far" and names(scene.search(operator(), "")) == "far"
    expect ["up", "down", "any"].map(state => names_in(ann, state)) == ["far", "near", "near far"]
    expect scene.search(ann, "", "&state=down").text_at("items.0.endpoint.state") == "down"

    expect scene.heartbeat(ann, [near]).body == `{"renewed":1,"unknown":[]}`
    expect names(scene.search(ann, "")) == "near far" and names_in(ann, "down") == ""
  })
}

test "later pages go by who is up now, and can't ask for another state" {
  with_server(() => {
    ann = add_key("ann", "agent")
    for i, ttl in [10, 100, 10, 100, 100, 5] {
      _ = register(ann, "{i + 1}", at(F64(i + 1)) + ",\"ttl_seconds\":{ttl}")
    }

    scenarios.wait(6s)
    first = scene.search(ann, "", "&limit=2")
    expect names(first) == "1 2"

    scenarios.wait(5s)
    _ = scene.heartbeat(ann, [6])
    after_first = "&limit=2&after={first.text_at("next")}"
    second = scene.search(ann, "", after_first + each("", "&state=up"))
    expect names(second) == "4 5"
    expect names(scene.search(ann, "", "&limit=2&after={second.text_at("next")}")) == "6"

    for other in ["any", "down"] {
      refused = scene.search(ann, "", "{after_first}&state={other}")
      expect refused.status() == 400 and refused.text_at("code") == "state_changed"
    }

    next = scene.search(ann, "", "&limit=1&state=down").text_at("next")
    expect scene.search(ann, "", "&after={next}").text_at("code") == "state_changed"
  })
}

test "a lease gives searches and rules no new name, so its names can be labels" {
  with_server(() => {
    ann = add_key("ann", "agent")
    name = each("state", "ttl_seconds", "remove_after_seconds", "expires_at")
    filter = "{name} = \"down\""
    expect scene.search(ann, "{name} = null").status() == 400

    expect operator().put("/labels/{name}", `{"kind":"text"}`).status() == 204
    _ = register(ann, "labeled", "\"labels\":\{\"{name}\":\"down\"}")
    _ = register(ann, "dead", `"ttl_seconds":1`)
    scenarios.wait(2s)
    expect names(scene.search(ann, filter, "&state=any")) == "labeled"
    expect names_in(add_key("cy", "client", rule: filter), "any") == "labeled"
  })
}

// ## Starting from an endpoint

// Returns an agent, and the ids of its "web" and "c1".
fn set_up_web() -> (TestClient, Int, Int) {
  ann = add_key("ann", "agent")
  web = register(ann, "web", at(10.0) + `,"labels":{"role":"web"}`)
  caches = [("c1", at(13.0, 4.0)), ("c2", at(0.0)), ("c3", at(10.0, 0.0, 12.0))].map(
    ((name, position)) => register(ann, name, position + `,"labels":{"role":"cache"}`)
  )
  (ann, web, caches[0])
}

// Returns each name that a lookup found, with its prediction.
fn predictions(reply: Reply) -> Text {
  List
    .filled_by(reply.int_at("items.size"), i => {
      ms = json.decode<F64>(reply.json_at("items.{i}.predicted_ms"))
      "{reply.text_at("items.{i}.endpoint.name")} {ms.to_fixed(2)}"
    })
    .join(", ")
}

test "any key that names an endpoint gets what its position would give" {
  with_server(settings: [hourly_rounds], () => {
    (_, web, _) = set_up_web()
    caches = `role = "cache"`.percent_encode()
    for caller in [add_key("cy", "client"), add_key("bo", "agent"), operator()] {
      found = caller.get("/lookup?from={web}&search={caches}")
      expect predictions(found) == "c1 5.00, c2 10.00, c3 12.00"
      expect found.body == caller.get("/lookup?x=10&y=0&z=0&search={caches}").body
    }

    expect anonymous().get("/lookup?from={web}").status() == 401
  })
}

test "the named endpoint is listed like any other, and a search measures from it" {
  with_server(settings: [hourly_rounds], () => {
    (_, web, _) = set_up_web()
    cy = add_key("cy", "client")
    expect predictions(cy.get("/lookup?from={web}")) == "web 0.00, c1 5.00, c2 10.00, c3 12.00"
    others = `name != "web" and predicted_ms <= 10`.percent_encode()
    expect names(cy.get("/lookup?from={web}&search={others}")) == "c1 c2"
  })
}

test "later pages have to repeat `from`" {
  with_server(settings: [hourly_rounds], () => {
    (ann, web, c1) = set_up_web()
    first = ann.get("/lookup?from={web}&limit=2")
    next = first.text_at("next")
    second = ann.get("/lookup?from={web}&limit=2&after={next}")
    expect names(first) == "web c1" and names(second) == "c2 c3" and not second.contains(`"next"`)

    twin = register(ann, "twin", at(10.0))
    by_position = ann.get("/lookup?x=10&y=0&z=0&limit=2").text_at("next")
    for query in [
      "from={c1}&after={next}",
      "from={twin}&after={next}",
      "from=999999&after={next}",
      "x=10&y=0&z=0&after={next}",
      "from={web}&after={by_position}",
    ] {
      refused = ann.get("/lookup?limit=2&{query}")
      expect refused.status() == 400 and refused.text_at("code") == "from_changed"
    }
  })
}

test "a lookup can start from an endpoint that's down, and doesn't renew it" {
  with_server(settings: [hourly_rounds], () => {
    (ann, _, _) = set_up_web()
    id = register(ann, "old", at(0.0, 0.0, 3.0) + `,"ttl_seconds":1`)
    scenarios.wait(2s)
    others = "c2 3.00, web 10.44, c3 13.45, c1 13.93"
    expect predictions(ann.get("/lookup?from={id}")) == others
    found = ann.get("/lookup?from={id}&state=any")
    expect predictions(found) == "old 0.00, {others}"
    expect found.text_at("items.0.endpoint.state") == "down" and scene.state_of(ann, id) == "down"

    expect ann.delete("/endpoints/{id}").status() == 204
    expect ann.get("/lookup?from={id}").status() == 404
  })
}

test "a `from` that's unknown, malformed or sent with a coordinate is refused" {
  with_server(settings: [hourly_rounds], () => {
    (ann, web, _) = set_up_web()
    for id in ["999999", "0", "-1", "9223372036854775807", "99999999999999999999"] {
      expect ann.get("/lookup?from={id}").status() == 404
    }

    for from in ["abc", "1.5", "", "%201", "1%00", "99999999999999999999.5", "{web}&from={web}"] {
      refused = ann.get("/lookup?from={from}")
      expect refused.status() == 400 and refused.text_at("field") == "from"
    }

    for more in ["x=0", "y=0", "z=0", "x=", "x=10&y=0&z=0"] {
      expect ann.get("/lookup?from={web}&{more}").status() == 400
    }

    for query in ["", "?x=0&y=0", "?y=0&z=0", "?x=0&z=0", "?from=&x=0&y=0&z=0"] {
      expect ann.get("/lookup{query}").status() == 400
    }
  })
}

// Endpoint 1 is "a". Either that or "new" moves in the round after the first page.
test "later pages rank from where the endpoint was for the first, until that round is gone" {
  with_server(settings: ["MIN_SAMPLES=1"], () => {
    ann = set_up_upheaval()
    from = each(1, register(ann, "new", at(1.0)))
    _ = report(ann, from, [(5, 0.0)])
    next = ann.get("/lookup?from={from}&limit=1").text_at("next")
    later = "/lookup?from={from}&after={next}"
    before = ann.get(later)
    expect predictions(before).ends_with("b 14.00, c 19.00, d 34.00, e 399.00")

    finish_round()
    kill()
    start([])
    expect ann.get(later).body == before.body
    expect not predictions(ann.get("/lookup?from={from}")).contains("b 14.00")

    move_clock(301s)
    finish_round()
    expect ann.get(later).status() == 410
  })
}

test "an endpoint at the edge of the space, or too near to square, can be named" {
  with_server(() => {
    ann = add_key("ann", "agent")
    spots = [(1e5, -1e5, 1e5), (-1e5, 1e5, -1e5), (1e-200, 5e-324, -0.0), (0.1 + 0.2, 5e-7, 1.5e-6)]
    ids = spots.map(((x, y, z)) => register(ann, "at {x.to_fixed(1)}", at(x, y, z)))
    for i, (x, y, z) in spots {
      found = ann.get("/lookup?from={ids[i]}")
      expect found.int_at("items.0.endpoint.id") == ids[i]
        and found.json_at("items.0.predicted_ms") == "0"
      expect found.body == ann.get("/lookup?x={x}&y={y}&z={z}").body
    }
  })
}

test "the same request follows its endpoint as rounds move it" {
  with_server(settings: ["ROUND_SECONDS=1"], () => {
    ann = add_key("ann", "agent")
    (a, b) = (register(ann, "A"), register(ann, "B", at(100.0)))
    _ = register(ann, "C", at(-30.0))
    expect predictions(ann.get("/lookup?from={a}")) == "A 0.00, C 30.00, B 100.00"

    finish_round()
    _ = report(ann, a, List.filled(8, (b, 20.0)))
    for _ in 0..20 { finish_round() }
    expect predictions(ann.get("/lookup?from={a}")) == "A 0.00, B 20.00, C 70.00"
  })
}
