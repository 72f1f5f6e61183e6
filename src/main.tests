// Tests of the whole server against a plain model of a lookup, and of every route's access.
import json
import random { Rng }
import server/access_test { Customer }
import server/scenarios { TestClient }
import ./scene { add_key, at, operator, register, report, with_server }

with scenarios
with Keys, keys.KeyChecks = scene.server_keys()

// ## A model of a lookup
// It shares no code with the server. Sites are on a small grid, so that many are tied.

data Spot { x: Int, y: Int, z: Int }
data Site { id: Int, spot: Spot, region: Text?, version: Int? }

fn any_spot(edit rng: Rng) -> Spot { Spot { x: rng.below(3), y: rng.below(3), z: rng.below(3) } }

fn squared_distance(a: Spot, b: Spot) -> Int {
  (a.x - b.x).pow(2) + (a.y - b.y).pow(2) + (a.z - b.z).pow(2)
}

const regions: List<Text> = ["eu", "us", "it's"]

fn add_site(edit rng: Rng, agent: TestClient, name: Str) -> Site {
  spot = any_spot(edit rng)
  region: Text? = regions.get(rng.below(4))
  version: Int? = if rng.chance(0.8) { rng.below(12) } else { none }

  var given = List<Text>()
  if region is some(text) { given.push("\"region\":\"{text}\"") }
  if version is some(number) { given.push("\"version\":{number}") }
  fields = "{at(F64(spot.x), F64(spot.y), F64(spot.z))},\"labels\":\{{given.join(",")}}"
  Site { id: register(agent, name, fields), spot, region, version }
}

// A filter's text, and whether each site passes it.
data Condition { text: Text, passes: List<Bool> }

fn any_comparison(edit rng: Rng, sites: [Site]) -> Condition {
  (region, n) = (regions[rng.below(3)], rng.below(12))
  match rng.below(6) {
    0 => Condition {
      text: "region = \"{region}\"",
      passes: sites.map(site => site.region == region),
    }
    1 => Condition {
      text: "region != \"{region}\"",
      passes: sites.map(site => site.region != region),
    }
    2 => Condition {
      text: "version >= {n}",
      passes: sites.map(site => site.version is some(v) and v >= n),
    }
    3 => Condition {
      text: "version < {n}",
      passes: sites.map(site => site.version is some(v) and v < n),
    }
    4 => Condition { text: "version = null", passes: sites.map(site => site.version is none) }
    else => Condition { text: "id > {n}", passes: sites.map(site => site.id > n) }
  }
}

fn any_condition(edit rng: Rng, sites: [Site], depth: Int) -> Condition {
  if depth == 0 { return any_comparison(edit rng, sites) }
  a = any_condition(edit rng, sites, rng.below(depth))
  b = any_condition(edit rng, sites, depth - 1)
  match rng.below(4) {
    0 => Condition { text: "not ({a.text})", passes: a.passes.map(passes => not passes) }
    1 => Condition {
      text: "({a.text}) and ({b.text})",
      passes: List.filled_by(sites.size, i => a.passes[i] and b.passes[i]),
    }
    else => Condition {
      text: "({a.text}) or {b.text}",
      passes: List.filled_by(sites.size, i => a.passes[i] or b.passes[i]),
    }
  }
}

fn ids_on_every_page(client: TestClient, search: Str, from: Spot, limit: Int) -> List<Int> {
  path = "/lookup?x={from.x}&y={from.y}&z={from.z}&limit={limit}&search={search.percent_encode()}"
  var ids = List<Int>(), after = ""
  loop {
    page = client.get("{path}&after={after}")
    for i in 0..page.int_at("items.size") { ids.push(page.int_at("items.{i}.endpoint.id")) }
    after = json.parse(page.body).at("next").opt_text() else return ids
    expect page.int_at("items.size") == limit
  }
}

test "lookups match the model, for random rules, searches and page sizes" {
  set_time_limit(2m)
  with_server(() => {
    var rng = random.new(each(0..3)), total = 0
    (ann, cy) = (add_key("ann", "agent"), add_key("cy", "client"))
    sites = List.filled_by(30, i => add_site(edit rng, ann, "site {i}"))
    for _ in 0..40 {
      (rule, search) = (any_condition(edit rng, sites, 2), any_condition(edit rng, sites, 3))
      from = any_spot(edit rng)
      expect operator().put("/keys/2/rule", json.object().put("rule", rule.text).finish()).status()
        == 204

      var wanted = List<Site>()
      for i, site in sites {
        if rule.passes[i] and search.passes[i] { wanted.push(site) }
      }

      wanted.sort_by(site => (squared_distance(site.spot, from), site.id))
      expect ids_on_every_page(cy, search.text, from, 1 + rng.below(9))
        == wanted.map(site => site.id)
      total += wanted.size
    }

    expect 200 < total < 1000  // Of 1200, so plenty were found and plenty were left out.
  })
}

// ## Access

// Each team has an agent and a client, whose rules only show the team's own region.
fn set_up_team(name: Str) -> Customer {
  rule = "region = \"{name}\""
  (agent, client) =
    (add_key("{name} agent", "agent", rule), add_key("{name} client", "client", rule))
  _ = operator().put("/labels/canary", `{"kind":"bool"}`)
  _ = operator().put("/labels/version", `{"kind":"number"}`)

  // With no damping to copy, the test makes one up that it then takes for an id.
  given = "\"damping\":0.5,\"labels\":\{\"region\":\"{name}\",\"version\":3.5,\"canary\":true}"
  ids = [1, 2].map(n => register(agent, "{name}-{n}", given))
  _ = agent.put("/endpoints/{ids[0]}", "\{\"address\":\"{name}:81\",{given}}")
  _ = report(agent, ids[0], [(ids[1], 0.0)])
  _ = agent.get("/endpoints?after={agent.get("/endpoints?limit=1").text_at("next")}")
  _ = scene.search(client, "", "&after={scene.search(client, "", "&limit=1").text_at("next")}")
  Customer {
    people: [agent, client],
    staff: [operator()],
    staff_only: ["/keys/*", "PUT /labels/:name"],
  }
}

// This finds each route by itself, and fails if one team can see or change the other's data.
test "each route keeps teams apart" {
  set_time_limit(5m)
  access_test.run(scene => with_server(scene), set_up_team, [:shared("GET /labels")])
}
