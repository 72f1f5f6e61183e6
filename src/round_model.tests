// Compares each saved round with a plain model, on drawn fleets. The model is written from
// README.md and NOTES.md, and shares no arithmetic with the server.
import json
import keys
import random { Rng }
import sql
import server/scenarios { TestClient }
import server/test_db
import ./scene { add_key, at, finish_round, latest_round, register, report, with_server }
import ./space

with scenarios
with Keys, keys.KeyChecks = scene.server_keys()

type Point = [F64; 3]

data Node { id: Int, agent: Int, point: Point, damping: F64?, is_down: Bool = false }

// Every time that one endpoint has reported to another, in order.
data Link { from: Int, to: Int, times: List<F64> }

data Fleet {
  min_samples: Int,
  damping: F64,
  nodes: List<Node> = [],
  links: List<Link> = [],
  registered: Int = 0,
}

fn distance(a: Point, b: Point) -> F64 {
  ((a[0] - b[0]).powi(2) + (a[1] - b[1]).powi(2) + (a[2] - b[2]).powi(2)).sqrt()
}

fn Link.length(self) -> F64 {
  first = @times.first_items(8)
  var length = first.sum() / F64(first.size)
  for time in @times[first.size..] { length = (7.0 * length + time) / 8.0 }
  length
}

// The model's springs don't lean, so `slack` is the most that a microsecond's lean could change.
data Forecast { point: Point, samples: Int, slack: F64 }

fn Fleet.is_down(self, id: Int) -> Bool { @nodes.any(node => node.id == id and node.is_down) }

fn Fleet.forecast(self, node: Node) -> Forecast {
  pulling = @links.filter(link => not @is_down(link.from) and not @is_down(link.to))
  own = pulling.filter(link => link.from == node.id or link.to == node.id)
  samples = own.sum(link => link.times.size)
  fraction = if samples >= @min_samples { 1.0 } else { node.damping else @damping }

  var point = node.point, slack = 0.0
  for link in own {
    other = @nodes.first_where(peer => peer.id == link.from + link.to - node.id)
      else panic("a link goes with either of its ends")
    apart = distance(node.point, other.point)
    error = link.length() - apart
    force = if error > 100.0 { 100.0 } else if error < -100.0 { -100.0 } else { error }
    push = force / F64(own.size) / 4.0 * fraction
    for axis in 0..3 {
      point[axis] += push * (node.point[axis] - other.point[axis]) / apart
    }

    slack += push.abs() * (0.001 / apart + 1e-9)
  }

  Forecast { point, samples, slack }
}

// ## Drawn changes, made to both the server and the model

fn any_damping(edit rng: Rng) -> F64? { [0.0, 1.0, rng.float(), rng.float()].get(rng.below(7)) }

fn damping_member(damping: F64?) -> Text { "\"damping\":{json.encode(damping)}" }

fn Fleet.add_node(edit self, edit rng: Rng, agents: [TestClient]) {
  point = [rng.float() * 200.0 - 100.0, rng.float() * 200.0 - 100.0, rng.float() * 200.0 - 100.0]
  (agent, damping) = (rng.below(agents.size), any_damping(edit rng))
  @registered += 1
  fields = "{at(point[0], point[1], point[2])},{damping_member(damping)}"
  id = register(agents[agent], "node {@registered}", fields)
  @nodes.push(Node { id, agent, point, damping })
}

fn Fleet.add_times(edit self, edit rng: Rng, agent: TestClient, from: Int) {
  to = rng.choice(@nodes.filter(node => node.id != from).map(node => node.id)) else return
  count = if rng.chance(0.1) { 10 } else { 1 + rng.below(3) }
  times = List.filled_by(count, _ => rng.float() * 300.0)
  recorded = report(agent, from, times.map(time => (to, time))).int_at("recorded")
  expect recorded == (if @is_down(to) { 0 } else { count })
  if @is_down(to) { return }
  match @links.find_where(link => link.from == from and link.to == to) {
    some(i) => @links[i].times.extend(times)
    none => @links.push(Link { from, to, times })
  }
}

fn Fleet.change(edit self, edit rng: Rng, agents: [TestClient]) {
  i = rng.below(@nodes.size)
  (id, agent) = (@nodes[i].id, agents[@nodes[i].agent])
  match rng.below(10) {
    0 => {
      expect agent.delete("/endpoints/{id}").status() == 204
      _ = @nodes.remove(i)
      @links.retain(link => link.from != id and link.to != id)
      @add_node(edit rng, agents)
    }
    1 => {
      expect agent.delete("/endpoints/{id}/samples").status() == 204
      @links.retain(link => link.from != id)
    }
    2 => {
      @nodes[i].damping = any_damping(edit rng)
      @nodes[i].is_down = false
      body = "\{\"address\":\"a:80\",\"labels\":\{},{damping_member(@nodes[i].damping)}}"
      expect agent.put("/endpoints/{id}", body).status() == 204
    }
    else => @add_times(edit rng, agent, id)
  }
}

// Gives one node a lease that runs out within a second, or one that outlasts the test.
fn Fleet.change_lease(edit self, edit rng: Rng, agents: [TestClient]) {
  edit node = @nodes[rng.below(@nodes.size)]
  node.is_down = not node.is_down
  fields = "{damping_member(node.damping)},\"ttl_seconds\":{if node.is_down { 1 } else { 3600 }}"
  expect scene.describe(agents[node.agent], node.id, fields).status() == 204
}

// ## The tests

type Case = idle | own_damping | server_damping | one_short | at_minimum | over_minimum

fn Fleet.case_of(self, node: Node, samples: Int) -> Case {
  if samples == 0 { return :idle }
  if samples == @min_samples - 1 { return :one_short }
  if samples == @min_samples { return :at_minimum }
  if samples > @min_samples { return :over_minimum }
  if node.damping is none { :server_damping } else { :own_damping }
}

// Lets one round run, and returns which case each endpoint was.
fn Fleet.check_round(edit self, agents: [TestClient]) -> List<Case> {
  forecasts = @nodes.map(node => @forecast(node))
  finish_round()
  for i, forecast in forecasts {
    shown = agents[@nodes[i].agent].get("/endpoints/{@nodes[i].id}")
    position = json.decode<space.Vector>(shown.json_at("position"))
    @nodes[i].point = [position.x, position.y, position.z]
    expect shown.int_at("samples") == forecast.samples

    // With no samples, or a damping of 0, there's no slack at all.
    expect distance(@nodes[i].point, forecast.point) <= forecast.slack
  }

  List.filled_by(@nodes.size, i => @case_of(@nodes[i], forecasts[i].samples))
}

test "each saved round matches the model, as drawn fleets change" {
  set_time_limit(2m)
  (seed, min_samples, damping) =
    each((1, 8, 0.25), (2, 5, 0.7), (3, 4, 0.0), (4, 1, 0.5), (5, 0, 0.1))
  with_server(settings: ["MIN_SAMPLES={min_samples}", "DAMPING={damping}"], () => {
    var rng = random.new(seed), fleet = Fleet { min_samples, damping }, seen = Set<Case>()
    finish_round()
    first = latest_round()
    agents = [add_key("ann", "agent"), add_key("bo", "agent")]
    for _ in 0..14 { fleet.add_node(edit rng, agents) }
    for _ in 0..10 {
      for _ in 0..5 { fleet.change(edit rng, agents) }
      seen.extend(fleet.check_round(agents))
    }

    expect latest_round() == first + 10
    expect Case.all.all(case => seen.has(case)) or min_samples <= 1
  })
}

test "each saved round matches the model, as endpoints go down and come back" {
  set_time_limit(2m)
  with_server(settings: ["MIN_SAMPLES=5"], () => {
    var rng = random.new(each(1, 2)), fleet = Fleet { min_samples: 5, damping: 0.25 }, left_out = 0
    finish_round()
    agents = [add_key("ann", "agent"), add_key("bo", "agent")]
    for _ in 0..8 { fleet.add_node(edit rng, agents) }
    for _ in 0..12 {
      for _ in 0..5 { fleet.change(edit rng, agents) }
      fleet.change_lease(edit rng, agents)
      scenarios.wait(1s)
      left_out += fleet.links.count(link => fleet.is_down(link.from) != fleet.is_down(link.to))
      _ = fleet.check_round(agents)
    }

    expect left_out >= 20
  })
}

test "a round counts every spring, when they come in many batches" {
  mesh: Sql = """
    insert into api_key (name, role, token_hash) values ('ann', 'agent', 'unused');
    insert into endpoint (agent_id, name, address, labels, x, y, z)
    select 1, n::text, 'a:80', '\{}', n, 0, 0 from generate_series(1, 100) n;
    insert into spring select a.id, b.id, 10, a.id from endpoint a, endpoint b where a.id <> b.id
    """

  with_server(inserts: [mesh], () => {
    finish_round()
    counts = test_db.rows("select samples from coordinates where round = 1 order by endpoint_id")

    // Endpoint n reported n samples to each of the 99 others, and they reported 5050 - n to it.
    expect counts.map(row => row[0]?.to_int() else 0)
      == List.filled_by(100, i => 98 * (i + 1) + 5050)
  })
}
