// A key has to be sent the same bytes whether or not the endpoints that its rule hides exist.
import keys
import random { Rng }
import sql
import server/scenarios { Reply, TestClient }
import server/test_db
import server/two_worlds
import ./model { Field, Site }
import ./scene {
  add_key, at, every_page, finish_round, hourly_rounds, next_of, operator, register, replace_token,
  report, search, with_server,
}
import ./space

with scenarios
with Keys, keys.KeyChecks = scene.server_keys()

// ## Any route

// This finds each route by itself, so it also covers those that are added later.
test "no route tells whether there are hidden endpoints" {
  set_time_limit(5m)
  two_worlds.run(
    scene => with_server(scene),
    worlds => {
      finish_round()
      (ann, bo) = (add_key("ann", "agent", rule: `region != "us"`), add_key("bo", "agent"))
      (own, peer) = (register(ann, "own", at(2.0)), register(ann, "peer", at(4.0)))
      hidden = [3.0, 5.0].map(x => register(bo, "at {x}", at(x) + `,"labels":{"region":"us"}`))
      _ = report(bo, hidden[0], [(hidden[1], 50.0)])

      // They're registered in both worlds, since ids come from one counter (NOTES.md).
      _ = worlds.secretly(owner: operator(), outsiders: [ann], () => operator().delete("/keys/2"))

      _ = report(ann, own, [(peer, 1.0), (hidden[0], 9.0)])
      _ = ann.put("/endpoints/{hidden[0]}", `{"address":"a:80","labels":{}}`)
      _ = ann.put("/endpoints/{own}", `{"address":"a:80","labels":{}}`)
      _ = scene.heartbeat(ann, [own, hidden[0]])
      finish_round()
      _ = every_page(ann, model.lookup_path("", space.zero, 1))
      for id in [own, hidden[0]] { _ = every_page(ann, model.lookup_path_from("", id, 1)) }
      _ = register(ann, "at 3")
    },
  )
}

// ## Drawn fleets

// These try to make the database fail on a hidden row, or to be refused for one.
const probes: [Str] = [
  "name like region",
  "version > predicted_ms",
  "version < 1e999",
  "predicted_ms < 1e400",
  `version = "3"`,
  "agent.name = null",
]

// Makes the same requests each time, and returns all that they were sent.
fn replies(
  seed: Int,
  agent: TestClient,
  own: Int,
  sites: [Site],
  later_pages: [Text],
) -> List<Text> {
  var rng = random.new(seed), all = List<Reply>()
  for site in sites {
    all.push(report(agent, own, [(site.id, 3.0)]))
    all.push(report(agent, own, [(site.id, 3.0), (own, 3.0)]))
    all.push(report(agent, site.id, [(own, 3.0)]))
    all.push(scene.heartbeat(agent, [site.id, own]))
    all.push(agent.get("/endpoints/{site.id}"))
    all.push(agent.put("/endpoints/{site.id}", `{"address":"a:80","labels":{}}`))
    all.push(agent.delete("/endpoints/{site.id}/samples"))
    all.push(agent.delete("/endpoints/{site.id}"))
    all.append(every_page(agent, model.lookup_path_from("", site.id, 4) + "&state=any"))
    all.push(agent.get(model.lookup_path_from(probes[site.id % probes.size], site.id, 4)))
  }

  all.push(report(agent, own, sites.map(site => (site.id, 3.0))))
  for path in later_pages { all.push(agent.get(path)) }
  for probe in probes { all.push(search(agent, probe)) }
  for _ in 0..10 {
    from = model.any_spot(edit rng)
    filter = model.any_condition(edit rng, model.ranked(sites, from), Field.all, rng.below(3))
    path = model.lookup_path(filter.text, from, 1 + rng.below(3))
    for asked in model.Asked.all { all.append(every_page(agent, path + asked.query)) }
  }

  all.map(reply => "{reply.status()} {reply.body}")
}

test "no page, receipt or refusal changes when the hidden endpoints are deleted" {
  set_time_limit(2m)
  with_server(settings: [hourly_rounds], () => {
    (seed, has_leases) = (each(0..4), each(false, true))
    var rng = random.new(seed)
    expect scenarios.becomes_true(1m, () => scene.latest_round() == 1)
    agents = [add_key("ann", "agent"), add_key("bo", "agent")]
    var sites = model.add_sites(edit rng, agents, 12)
    model.add_springs(edit rng, agents, sites, 8)
    if has_leases { model.add_leases(edit rng, agents, edit sites) }
    scenarios.move_clock(1h)
    expect scenarios.becomes_true(1m, () => scene.latest_round() == 2)

    rule = List
        .filled_by(20, _ => model.any_condition(edit rng, sites, model.rule_fields(), 2))
        .first_where(drawn => 4 <= drawn.ids.size <= 8)
      else panic("many rules hide about half")
    outsider = add_key("cy", "agent", rule.text)
    own = register(outsider, "own")

    // A cursor that's from a key which sees more, or is forged, may be at a hidden endpoint, or
    // start from one.
    by_position = model.lookup_path("", space.zero, 1)
    var later_pages = every_page(operator(), by_position)
      .filter_map(next_of)
      .map(next => "{by_position}&after={next}")
    for site in sites {
      path = model.lookup_path_from("", site.id, 1)
      later_pages.push("{path}&after={operator().get(path).text_at("next")}")
    }

    before = replies(seed, outsider, own, sites, later_pages)
    for site in sites.filter(site => not rule.ids.has(site.id)) {
      expect agents[site.agent_id - 1].delete("/endpoints/{site.id}").status() == 204
    }

    expect replies(seed, outsider, own, sites, later_pages) == before
    expect before.count(reply => reply.contains(`"next"`)) >= 10
  })
}

// ## The quota of peers

// Endpoint 1 is Ann's, and reports to 2 to 1001. Those are Bo's, as are 1002 and 1003.
const at_peer_quota: Sql = """
  insert into api_key (name, role, rule, token_hash)
  values ('ann', 'agent', 'region != "us"', 'a'), ('bo', 'agent', 'true', 'b');
  insert into endpoint (agent_id, name, address, labels, x, y, z)
  select least(n, 2), 'site ' || n, 'a:80', '\{}', n, 0, 0 from generate_series(1, 1003) n;
  insert into spring select 1, n, 10, 1 from generate_series(2, 1001) n
  """

fn count_springs() -> Int { test_db.rows("select 1 from spring").size }

test "a peer that's now hidden frees its place in the quota, as one that's deleted does" {
  with_server(inserts: [at_peer_quota], () => {
    (ann, bo) = (replace_token("ann", 1), replace_token("bo", 2))
    expect report(ann, 1, [(1002, 5.0)]).text_at("code") == "quota"
    expect bo.put("/endpoints/2", `{"address":"a:80","labels":{"region":"us"}}`).status() == 204
    if each(false, true) { expect bo.delete("/endpoints/2").status() == 204 }

    // Its samples are kept until a report that's accepted needs their place.
    kept = count_springs()
    expect report(ann, 1, [(3, 5.0), (2, 5.0)]).body == `{"recorded":1,"unknown":[2],"down":[]}`
    expect report(ann, 1, [(1002, 5.0), (1003, 5.0)]).text_at("code") == "quota"
    expect count_springs() == kept

    expect report(ann, 1, [(1002, 5.0)]).body == `{"recorded":1,"unknown":[],"down":[]}`
    expect report(ann, 1, [(1003, 5.0)]).text_at("code") == "quota"
    expect count_springs() == 1000
  })
}

test "a peer that's down keeps its place in the quota, and a time to one doesn't need a place" {
  with_server(inserts: [at_peer_quota], () => {
    (ann, bo) = (replace_token("ann", 1), replace_token("bo", 2))
    for id in [2, 1003] { _ = scene.describe(bo, id, `"ttl_seconds":1`) }
    scenarios.wait(2s)
    expect report(ann, 1, [(1002, 5.0)]).text_at("code") == "quota"
    expect report(ann, 1, [(1003, 5.0), (2, 5.0), (3, 5.0)]).body
      == `{"recorded":1,"unknown":[],"down":[1003,2]}`
    expect count_springs() == 1000
  })
}
