// Tests of the whole server against a plain model of a lookup, and of every route's access.
import json
import random { Rng }
import server/access_test { Customer }
import server/scenarios { TestClient }
import ./model { Condition, Field, Operator, Site }
import ./scene { add_key, finish_round, operator, register, report, set_rule, with_server }
import ./space { Vector }

with scenarios
with Keys, keys.KeyChecks = scene.server_keys()

// ## Lookups

data Shown is json.Json { id: Int, position: Vector, samples: Int, state: Text }
data Found is json.Json { endpoint: Shown, predicted_ms: F64 }
data FoundPage is json.Json { items: List<Found>, next: Text? }

fn Site.as_found(self) -> Found {
  samples = @number(:samples).to_int() else panic("it's a count")
  Found {
    endpoint: Shown {
      id: @id,
      position: @position,
      samples,
      state: if @is_down { "down" } else { "up" },
    },
    predicted_ms: @number(:predicted_ms),
  }
}

// Checks every page of a lookup, and calls `between` before each but the first.
fn expect_pages(client: TestClient, path: Str, limit: Int, wanted: [Site], between: fn()) {
  var after = "", done = 0
  loop {
    reply = client.get("{path}&after={after}")
    expect reply.status() == 200
    page = json.decode<FoundPage>(reply.body)
    expect page.items == wanted[done..].first_items(limit).map(site => site.as_found())
    done += page.items.size

    // There's a `next` just when there's more to see, so it never hints at a hidden endpoint.
    expect (page.next is not none) == (done < wanted.size)
    after = page.next else return
    between()
  }
}

fn passing(sites: [Site], rule: Condition, search: Condition) -> List<Site> {
  sites.filter(site => rule.ids.has(site.id) and search.ids.has(site.id))
}

const client_key_id = 3

// Rounds move about half of the sites, and the rest stay tied on their grid.
fn set_up_fleet(edit rng: Rng) -> (List<TestClient>, TestClient, List<Site>) {
  finish_round()
  agents: List<TestClient> = [add_key("ann", "agent"), add_key("bo", "agent")]
  client = add_key("cy", "client")
  var sites = model.add_sites(edit rng, agents, 30)
  model.add_springs(edit rng, agents, sites[..15], 25)
  finish_round()
  model.follow_round(edit sites, agents)
  (agents, client, sites)
}

test "lookups match the model, for random rules, searches and page sizes, while rounds run" {
  set_time_limit(2m)
  with_server(settings: ["MIN_SAMPLES=4"], () => {
    var rng = random.new(each(0..3)), total = 0, reordered = 0
    var (agents, cy, sites) = set_up_fleet(edit rng)
    for _ in 0..40 {
      (from, limit) = (model.any_spot(edit rng), 1 + rng.below(9))
      ranked = model.ranked(sites, from)
      rule = model.any_condition(edit rng, ranked, model.rule_fields(), 2)
      search = model.any_condition(edit rng, ranked, Field.all, 3)
      expect set_rule(client_key_id, rule.text).status() == 204

      wanted = passing(ranked, rule, search)
      expect_pages(cy, model.lookup_path(search.text, from, limit), limit, wanted, () => {
        if rng.chance(0.2) {
          model.add_springs(edit rng, agents, sites[..15], 2)
          finish_round()
        }
      })

      model.follow_round(edit sites, agents)
      now = passing(model.ranked(sites, from), rule, search)
      if now.map(site => site.id) != wanted.map(site => site.id) { reordered += 1 }
      total += wanted.size
    }

    expect 200 < total < 1000  // Of 1200, so plenty were found and plenty were left out.
    expect reordered >= 3
  })
}

test "lookups match the model in each state, when some endpoints are down" {
  set_time_limit(2m)
  with_server(settings: ["ROUND_SECONDS=30"], () => {
    var rng = random.new(11), paged = Set<model.Asked>()
    var (agents, cy, sites) = set_up_fleet(edit rng)
    model.add_leases(edit rng, agents, edit sites)
    for _ in 0..10 {
      (from, limit) = (model.any_spot(edit rng), 1 + rng.below(5))
      finish_round()
      model.follow_round(edit sites, agents)
      ranked = model.ranked(sites, from)
      rule = model.any_condition(edit rng, ranked, model.rule_fields(), 2)
      search = model.any_condition(edit rng, ranked, Field.all, 2)
      expect set_rule(client_key_id, rule.text).status() == 204

      for asked in model.Asked.all {
        wanted = passing(ranked, rule, search).filter(site => asked.has(site))
        path = model.lookup_path(search.text, from, limit) + asked.query
        expect_pages(cy, path, limit, wanted, () => paged.add(asked))
      }
    }

    expect paged == Set.of(model.Asked.all)
  })
}

test "a lookup from an endpoint matches the model of its position, while rounds move it" {
  set_time_limit(2m)
  with_server(settings: ["MIN_SAMPLES=4"], () => {
    var rng = random.new(each(0..2)), hidden = 0, down = 0, moved = 0
    var (agents, cy, sites) = set_up_fleet(edit rng)
    model.add_leases(edit rng, agents, edit sites)
    for _ in 0..40 {
      finish_round()
      model.follow_round(edit sites, agents)
      (named, limit) = (copy sites[rng.below(20)], 1 + rng.below(5))
      ranked = model.ranked(sites, named.position)
      rule = model.any_condition(edit rng, ranked, model.rule_fields(), 2)
      search = model.any_condition(edit rng, ranked, Field.all, 2)
      asked = model.Asked.all[rng.below(model.Asked.all.size)]
      expect set_rule(client_key_id, rule.text).status() == 204

      path = model.lookup_path_from(search.text, named.id, limit) + asked.query
      if not rule.ids.has(named.id) {
        expect cy.get(path).status() == 404
        hidden += 1
        continue
      }

      by_position = cy.get(model.lookup_path(search.text, named.position, limit) + asked.query)
      expect cy.get(path).json_at("items") == by_position.json_at("items")

      wanted = passing(ranked, rule, search).filter(site => asked.has(site))
      expect_pages(cy, path, limit, wanted, () => if rng.chance(0.5) { finish_round() })

      model.follow_round(edit sites, agents)
      if sites.any(site => site.id == named.id and site.position != named.position) { moved += 1 }
      if named.is_down { down += 1 }
    }

    expect hidden >= 3 and down >= 3 and moved >= 3
  })
}

// In a larger filter, the other parts could hide a wrong one.
test "each comparison of each field matches the model, in a search and in a rule" {
  set_time_limit(2m)
  with_server(settings: ["MIN_SAMPLES=4", "ROUND_SECONDS=30"], () => {
    var rng = random.new(7), telling = Set<Operator>()
    (_, cy, sites) = set_up_fleet(edit rng)
    from = model.any_spot(edit rng)
    ranked = model.ranked(sites, from)
    for field in Field.all {
      for operator in field.operators() {
        for _ in 0..if operator.is_for_text_alone { 8 } else { 2 } {
          filter = model.any_comparison(edit rng, ranked, field, operator)
          wanted = ranked.filter(site => filter.ids.has(site.id))
          if 0 < wanted.size < sites.size { telling.add(operator) }
          expect_pages(
            scene.operator(),
            model.lookup_path(filter.text, from, 30),
            30,
            wanted,
            () => {},
          )
          if field.is_for_rules {
            expect set_rule(client_key_id, filter.text).status() == 204
            expect_pages(cy, model.lookup_path("", from, 30), 30, wanted, () => {})
          }
        }
      }
    }

    expect telling == Set.of(Operator.all)
  })
}

// ## Access

// Each team has an agent and a client, whose rules only show the team's own region.
fn set_up_team(name: Str) -> Customer {
  rule = "region = \"{name}\""
  (agent, client) =
    (add_key("{name} agent", "agent", rule), add_key("{name} client", "client", rule))
  _ = operator().put("/labels/canary", `{"kind":"bool"}`)
  _ = operator().put("/labels/version", `{"kind":"number"}`)

  // With no damping to copy, the test makes one up that it then takes for an id.
  lease = `"ttl_seconds":86400,"remove_after_seconds":60`
  given =
    "\"damping\":0.5,{lease},\"labels\":\{\"region\":\"{name}\",\"version\":3.5,\"canary\":true}"
  ids = [1, 2].map(n => register(agent, "{name}-{n}", given))
  _ = agent.put("/endpoints/{ids[0]}", "\{\"address\":\"{name}:81\",{given}}")
  _ = report(agent, ids[0], [(ids[1], 0.0)])
  _ = scene.heartbeat(agent, ids)
  _ = agent.get("/endpoints?after={agent.get("/endpoints?limit=1").text_at("next")}")
  _ = scene.search(client, "", "&after={scene.search(client, "", "&limit=1").text_at("next")}")
  beside = "/lookup?from={ids[0]}&search=true&state=any&limit=1"
  _ = client.get("{beside}&after={client.get(beside).text_at("next")}")
  Customer {
    people: [agent, client],
    staff: [operator()],
    staff_only: ["/keys/*", "PUT /labels/:name"],
  }
}

// This finds each route by itself, and fails if one team can see or change the other's data.
test "each route keeps teams apart" {
  set_time_limit(5m)
  access_test.run(scene => with_server(scene), set_up_team, [:shared("GET /labels")])
}
