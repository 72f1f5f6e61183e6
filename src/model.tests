// A plain model of searches, rules and ranking, and drawn inputs for it. It's written from
// README.md and NOTES.md, and shares no code with the server or the filters library.
import json
import random { Rng }
import server/scenarios { TestClient }
import ./scene { at, register, report }
import ./space { Vector }

// ## Sites

type Value = text(Text) | number(F64) | flag(Bool)

pub type Kind = text | number | flag

pub table Field | kind: Kind | is_label: Bool | is_for_rules: Bool {
  id            | :number    | false          | true
  agent_id      | :number    | false          | true
  address       | :text      | false          | true
  region        | :text      | true           | true
  version       | :number    | true           | true
  canary        | :flag      | true           | true
  samples       | :number    | false          | false
  predicted_ms  | :number    | false          | false
}

// A label that it doesn't have is missing from `values`.
pub data Site {
  id: Int,
  agent_id: Int,
  position: Vector,
  values: Map<Field, Value>,
  is_down: Bool = false,
}

// Sites begin on a small grid, so that many are tied.
pub fn any_spot(edit rng: Rng) -> Vector {
  Vector { x: F64(rng.below(3)), y: F64(rng.below(3)), z: F64(rng.below(3)) }
}

// These have both cases, and what's special to SQL, to `like` and to a search's quotes.
const texts: List<Text> = [
  "eu",
  "EU",
  "eu-west",
  "eu_west",
  "us",
  "it's",
  "100%",
  `a\`,
  `"us"`,
  "é",
  "É",
  "",
]

const numbers: List<F64> = [-1.0, 0.0, 1.0, 2.0, 2.5, 3.0, 10.0]

fn any_value(edit rng: Rng, kind: Kind) -> Value {
  match kind {
    :text => :text(texts[rng.below(texts.size)])
    :number => :number(numbers[rng.below(numbers.size)])
    :flag => :flag(rng.chance(0.5))
  }
}

// JSON and a search write these values alike.
fn Value.written(self) -> Text {
  match self {
    :text(text) => "\"{text.replace(`\`, `\\`).replace(`"`, `\"`)}\""
    :number(number) => "{number}"
    :flag(flag) => "{flag}"
  }
}

// The agents' keys have the ids 1, 2 and so on, and their rules show everything.
pub fn add_sites(edit rng: Rng, agents: [TestClient], count: Size) -> List<Site> {
  expect scene.operator().put("/labels/canary", `{"kind":"bool"}`).status() == 204
  List.filled_by(count, i => add_site(edit rng, agents, "site-{i}"))
}

fn add_site(edit rng: Rng, agents: [TestClient], name: Str) -> Site {
  var values = Map<Field, Value>()
  for field in Field.all {
    if field.is_label and rng.chance(0.8) { values[field] = any_value(edit rng, field.kind) }
  }

  labels = values.map((field, value) => "\"{field.name}\":{value.written()}").join(",")
  (agent_id, position) = (1 + rng.below(agents.size), any_spot(edit rng))
  fields = "{at(position.x, position.y, position.z)},\"labels\":\{{labels}}"
  id = register(agents[agent_id - 1], name, fields)

  values[:id] = :number(F64(id))
  values[:agent_id] = :number(F64(agent_id))
  values[:address] = :text("{name}:80")
  values[:samples] = :number(0.0)
  Site { id, agent_id, position, values }
}

// Reports times between some pairs of these sites.
pub fn add_springs(edit rng: Rng, agents: [TestClient], sites: [Site], count: Size) {
  for _ in 0..count {
    [from, to] = rng.sample(sites, 2) else return
    times = List.filled_by(1 + rng.below(3), _ => (to.id, rng.float() * 8.0))
    expect report(agents[from.agent_id - 1], from.id, times).int_at("recorded") == times.size
  }
}

// Gives a third of the sites a lease that has run out, and another third one that hasn't.
pub fn add_leases(edit rng: Rng, agents: [TestClient], edit sites: List<Site>) {
  for edit site in sites {
    ttl_seconds = [1, 86_400].get(rng.below(3)) else continue
    site.is_down = ttl_seconds == 1
    (agent, path) = (agents[site.agent_id - 1], "/endpoints/{site.id}")
    shown = agent.get(path)
    same = "\"address\":{shown.json_at("address")},\"labels\":{shown.json_at("labels")}"
    expect agent.put(path, "\{{same},\"ttl_seconds\":{ttl_seconds}}").status() == 204
  }

  scenarios.wait(1s)
}

// Each is how a query asks, and then whether it's given those that are up and those that are down.
pub table Asked | query: Str    | has_up: Bool | has_down: Bool {
  unsaid        | ""            | true         | false
  up            | "&state=up"   | true         | false
  down          | "&state=down" | false        | true
  either        | "&state=any"  | true         | true
}

pub fn Asked.has(self, site: Site) -> Bool {
  if site.is_down { @has_down } else { @has_up }
}

data Placed is json.Json { id: Int, position: Vector, samples: Int }

// Takes in the latest round, as each agent is shown it. round_model.tests checks that it's right.
pub fn follow_round(edit sites: List<Site>, agents: [TestClient]) {
  placed = agents.flat_map(
    agent => json.decode<List<Placed>>(agent.get("/endpoints?limit=100").json_at("items"))
  )
  for edit site in sites {
    now = placed.first_where(one => one.id == site.id) else panic("its agent lists it")
    site.position = now.position
    site.values[:samples] = :number(F64(now.samples))
  }
}

// Each axis counts to the nearest nanosecond.
fn Site.distance(self, from: Vector) -> F64 {
  apart = [@position.x - from.x, @position.y - from.y, @position.z - from.z]
  apart.sum(ms => (ms * 1e6).round_half_even().powi(2)).sqrt() / 1e6
}

// Returns the sites with their predictions, nearest first and then by id.
pub fn ranked(sites: [Site], from: Vector) -> List<Site> {
  var all = sites.sorted_by(site => (site.distance(from), site.id))
  for edit site in all { site.values[:predicted_ms] = :number(site.distance(from)) }
  all
}

pub fn Site.number(self, field: Field) -> F64 {
  some(:number(number)) = @values.get(field) else panic("every site has it")
  number
}

// ## Filters

pub table Operator | word: Str     | is_for_text_alone: Bool {
  equal            | "="           | false
  unequal          | "!="          | false
  less             | "<"           | false
  at_most          | "<="          | false
  greater          | ">"           | false
  at_least         | ">="          | false
  among            | "in"          | false
  not_among        | "not in"      | false
  is_null          | "= null"      | false
  is_not_null      | "!= null"     | false
  contains         | "contains"    | true
  starts_with      | "starts_with" | true
  like             | "like"        | true
  not_like         | "not like"    | true
}

pub fn Field.operators(self) -> List<Operator> {
  Operator.all.filter(operator => @kind == :text or not operator.is_for_text_alone)
}

fn is_less(a: Value, b: Value) -> Bool {
  match (a, b) {
    (:text(x), :text(y)) => x < y
    (:number(x), :number(y)) => x < y
    (:flag(x), :flag(y)) => y and not x
    else => panic("only values of one kind are compared")
  }
}

fn Value.folded(self) -> Text {
  :text(text) = self else panic("only texts are matched")
  text.lower_ascii()
}

fn is_like(text: [Char], pattern: [Char]) -> Bool {
  first = pattern.first() else return text.is_empty()
  if first == '%' {
    return is_like(text, pattern[1..]) or (not text.is_empty() and is_like(text[1..], pattern))
  }

  not text.is_empty() and (first == '_' or first == text[0]) and is_like(text[1..], pattern[1..])
}

// Only `in` and `not in` use more than the first of `given`.
fn Operator.holds(self, found: Value?, given: [Value]) -> Bool {
  value = found else return self is :unequal | :not_among | :not_like | :is_null
  match self {
    :equal => value == given[0]
    :unequal => value != given[0]
    :less => is_less(value, given[0])
    :at_most => not is_less(given[0], value)
    :greater => is_less(given[0], value)
    :at_least => not is_less(value, given[0])
    :among => given.has(value)
    :not_among => not given.has(value)
    :is_null => false
    :is_not_null => true
    :contains => value.folded().contains(given[0].folded())
    :starts_with => value.folded().starts_with(given[0].folded())
    :like => is_like(value.folded().char_list(), given[0].folded().char_list())
    :not_like => not Operator.like.holds(found, given)
  }
}

// A filter's text, and the ids of the sites that pass it.
pub data Condition { text: Text, ids: Set<Int> }

fn condition(take text: Text, sites: [Site], passes: fn(Site) -> Bool) -> Condition {
  Condition { text, ids: Set.of(sites.filter(passes).map(site => site.id)) }
}

const patterns: List<Text> = [
  "e",
  "U",
  "%",
  "_",
  "e%",
  "%s_",
  "eu_west",
  `\`,
  `%\`,
  "é",
  "S%-1_:80",
  "-2",
]

// It's usually a value that some site has, so that `<` and `<=` differ.
fn any_operand(edit rng: Rng, sites: [Site], field: Field, operator: Operator) -> Value {
  if operator.is_for_text_alone and rng.chance(0.7) {
    return :text(patterns[rng.below(patterns.size)])
  }

  if rng.chance(0.2) { return any_value(edit rng, field.kind) }
  sites[rng.below(sites.size)].values.get(field) else any_value(edit rng, field.kind)
}

pub fn any_comparison(edit rng: Rng, sites: [Site], field: Field, operator: Operator) -> Condition {
  given = List.filled_by(1 + rng.below(3), _ => any_operand(edit rng, sites, field, operator))
  operand = match operator {
    :among | :not_among => " ({given.map(value => value.written()).join(", ")})"
    :is_null | :is_not_null => ""
    else => " {given[0].written()}"
  }

  // A bool label by itself is short for `= true`.
  text = "{field.name} {operator.word}{operand}".replace("canary = true", "canary")
  condition(text, sites, site => operator.holds(site.values.get(field), given))
}

pub fn rule_fields() -> List<Field> { Field.all.filter(field => field.is_for_rules) }

pub fn any_condition(edit rng: Rng, sites: [Site], fields: [Field], depth: Int) -> Condition {
  if depth == 0 {
    field = fields[rng.below(fields.size)]
    operators = field.operators()
    return any_comparison(edit rng, sites, field, operators[rng.below(operators.size)])
  }

  a = any_condition(edit rng, sites, fields, rng.below(depth))
  b = any_condition(edit rng, sites, fields, depth - 1)
  match rng.below(4) {
    0 => condition("not ({a.text})", sites, site => not a.ids.has(site.id))
    1 => Condition { text: "({a.text}) and ({b.text})", ids: a.ids.intersection(b.ids) }
    else => Condition { text: "({a.text}) or {b.text}", ids: a.ids.union(b.ids) }
  }
}

pub fn lookup_path(search: Str, from: Vector, limit: Int) -> Text {
  "/lookup?x={from.x}&y={from.y}&z={from.z}&limit={limit}&search={search.percent_encode()}"
}

pub fn lookup_path_from(search: Str, id: Int, limit: Int) -> Text {
  "/lookup?from={id}&limit={limit}&search={search.percent_encode()}"
}
