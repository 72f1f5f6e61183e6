// One round of relaxation. Every force is worked out from where the endpoints were when the round
// began, and then they all move at once.
import sql { Row }
import ./leases { State }
import ./space { Position, Vector }
import ./springs { Spring }

pub type Fraction = F64 where 0.0 <= it <= 1.0, "must be 0 to 1"

// An endpoint with fewer than `min_samples` takes only the fraction `damping` of its full step,
// unless it has a fraction of its own.
pub data Settings { min_samples: Int, damping: Fraction }

// An endpoint, as a round finds it.
pub data Start is Row { id: Int, position: Position, damping: Fraction?, state: State = :up }

// An endpoint, as a round leaves it.
pub data Outcome is Row { endpoint_id: Int, position: Position, samples: Int }

// ## One endpoint

// Both ends of a spring move, so a pair closes half of its error in a round. More than a half here
// would overshoot.
const step_share = 0.25

// No mean of forces comes near this.
type Step = Vector where it.is_within(1e6)

// What the springs on one endpoint add up to.
type Load { force: Vector = space.zero, springs: Int = 0, samples: Int = 0 }
  // Each spring adds at most 100 ms, and some rounding.
  claim @springs >= 0
  claim if @springs <= 1_000_000_000 { @force.length() <= F64(@springs) * 100.002 }

fn Load.add(edit self, force: Vector, samples: springs.SampleCount) {
  proved require force.length() <= 100.0001

  proof if @springs <= 1_000_000_000 { space.sum_is_no_longer(@force, force) }
  @force += force
  @springs += 1
  @samples += samples
}

// It's a share of the mean force and not of the sum, so that many springs don't make it unstable.
fn Load.full_step(self) -> Step {
  claim if @springs <= 1_000_000_000 { result.length() <= 25.0006 }

  if @springs == 0 { space.zero } else { @force / F64(@springs) * step_share }
}

// This allows a picosecond for rounding.
spec fn moves_at_most(from: Vector, to: Vector, step: Vector, fraction: F64) -> Bool {
  (to.x - from.x).abs() <= fraction * step.x.abs() + 1e-9
    and (to.y - from.y).abs() <= fraction * step.y.abs() + 1e-9
    and (to.z - from.z).abs() <= fraction * step.z.abs() + 1e-9
}

// It takes just that fraction of the step, unless the edge of the space stops it.
spec fn moves_by(from: Vector, to: Vector, step: Vector, fraction: F64) -> Bool {
  to.x == (from.x + step.x * fraction).clamp(-100_000.0, 100_000.0)
    and to.y == (from.y + step.y * fraction).clamp(-100_000.0, 100_000.0)
    and to.z == (from.z + step.z * fraction).clamp(-100_000.0, 100_000.0)
}

// A move that's no further along any axis is no longer.
proof fn move_is_short(from: Vector, to: Vector, step: Vector, fraction: Fraction) {
  require step.length() <= 25.0006, moves_at_most(from, to, step, fraction)

  claim (to - from).length() <= 25.0 * fraction + 0.001

  (move, most) = (to - from, step * fraction)
  prove step.is_within(26.0)
  prove most.length() <= 25.0 * fraction + 0.00061
  prove move.x * move.x <= most.x * most.x + 6e-8 * fraction + 1e-17
  prove move.y * move.y <= most.y * most.y + 6e-8 * fraction + 1e-17
  prove move.z * move.z <= most.z * most.z + 6e-8 * fraction + 1e-17
}

fn moved(from: Position, full_step: Step, fraction: Fraction) -> Position {
  claim moves_at_most(from, result, full_step, fraction)
  claim moves_at_most(from, result, full_step, 1.0)
  claim moves_by(from, result, full_step, fraction)
  claim if full_step.length() <= 25.0006 {
    (result - from).length() <= 25.0 * fraction + 0.001
  } by {
    move_is_short(from, result, full_step, fraction)
  }

  space.nearest_inside(from + full_step * fraction)
}

fn Start.outcome(self, full_step: Step, samples: Int, settings: Settings) -> Outcome {
  claim result.endpoint_id == @id and result.samples == samples
  claim @is_moved_to(result.position, full_step, samples, settings)
  claim if samples == 0 { identical(result.position, @position) }
  claim if samples < settings.min_samples {
    moves_at_most(@position, result.position, full_step, @damping else settings.damping)
  }

  // However the settings are chosen, nothing is thrown past its full step.
  claim moves_at_most(@position, result.position, full_step, 1.0)
  claim if full_step.length() <= 25.0006 {
    (result.position - @position).length() <= 25.0 * @fraction_of_step(samples, settings) + 0.001
  }

  if samples == 0 {
    return Outcome { endpoint_id: @id, position: @position, samples }
  }

  fraction = if samples < settings.min_samples { @damping else settings.damping } else { 1.0 }
  Outcome { endpoint_id: @id, position: moved(@position, full_step, fraction), samples }
}

// ## All of them

type Body { start: Start, load: Load = Load {} }

// Springs are added one by one, so a round's memory depends only on the number of endpoints.
// `starts` and `springs` are all that it has been given, and only proofs have those.
pub type Round {
  bodies: Map<Int, Body>,
  pub readonly starts: ProofOnly<List<Start>>,
  pub readonly springs: ProofOnly<List<Spring>> = proof_only([]),
}
  // There's a body for each start, in order, and none has moved.
  claim @bodies.size == @starts.size
  claim every i, entry in @bodies.entry_list() {
    entry.key == @starts[i].id and identical(entry.value.start, @starts[i])
  }
  claim every id: Int { identical(@bodies.get(id)?.start, start_of(id, @starts)) }
  // Each one's load is that of its own springs.
  claim every id, body in @bodies {
    body.load.samples == sample_count(id, @starts, @springs)
      and body.load.springs == spring_count(id, @starts, @springs)
      and identical(body.load.force, total_force(id, @starts, @springs))
  }

pub fn Round.new(starts: [Start]) -> Round {
  claim identical(result.starts, starts) and result.springs.is_empty()

  bodies = Map.of(starts, start => (start.id, Body { start }))
  if bodies.size != starts.size { panic("no two endpoints have the same id") }
  Round { bodies, starts: proof_only(starts) }
}

// If an end was down when the round began, or was registered since, the spring waits for another.
pub fn Round.add(edit self, spring: Spring) {
  claim identical(@starts, old @starts) and identical(@springs, old @springs + [spring])

  // No endpoint moves yet, and only the spring's own ends gain samples.
  claim every id, before in old @bodies {
    @bodies.get(id) is some(after)
      and identical(after.start, before.start)
      and (id == spring.from_id or id == spring.to_id or identical(after.load, before.load))
  }

  @springs = proof_only(@springs + [spring])
  from = @bodies.get(spring.from_id) else return
  to = @bodies.get(spring.to_id) else return
  if from.start.state == :down or to.start.state == :down { return }
  force = spring.force(from.start.position, to.start.position)
  @bodies[spring.from_id].load.add(force, spring.samples)
  @bodies[spring.to_id].load.add(-force, spring.samples)
}

pub fn Round.outcomes(self, settings: Settings) -> List<Outcome> {
  claim is_one_round(@starts, @springs, settings, result)

  // An endpoint that no spring touches has no samples, and stays exactly where it is.
  claim every i, start in @starts {
    if @springs.all(spring => spring.from_id != start.id and spring.to_id != start.id) {
      result[i].samples == 0 and identical(result[i].position, start.position)
    }
  }

  // The same goes for one that's down, whatever was reported from it or to it.
  claim every i, start in @starts {
    if start.state == :down {
      result[i].samples == 0 and identical(result[i].position, start.position)
    }
  }

  // No reported time moves an endpoint over 25 ms, or over its damping fraction of that. Rounding
  // grows with the number of its springs, and a microsecond covers it for a billion of them.
  claim every i, start in @starts {
    if spring_count(start.id, @starts, @springs) <= 1_000_000_000 {
      (result[i].position - start.position).length()
        <= 25.0 * start.fraction_of_step(result[i].samples, settings) + 0.001
    }
  }

  @bodies.values()
    .map(body => body.start.outcome(body.load.full_step(), body.load.samples, settings))
}

// ## What a whole round has to do
// The code above doesn't call any of these, so a slip in it doesn't change them.

// Every endpoint has one outcome, in order. Its count and its full step come from its own springs.
pub spec fn is_one_round(
  starts: [Start],
  springs: [Spring],
  settings: Settings,
  outcomes: [Outcome],
) -> Bool {
  outcomes.size == starts.size and every i, start in starts {
    outcomes[i].endpoint_id == start.id
      and outcomes[i].samples == sample_count(start.id, starts, springs)
      and start.is_moved_to(
        outcomes[i].position,
        full_step_of(start.id, starts, springs),
        outcomes[i].samples,
        settings,
      )
  }
}

// It says both what the move is, and that it's never too far.
spec fn Start.is_moved_to(
  self,
  to: Vector,
  full_step: Vector,
  samples: Int,
  settings: Settings,
) -> Bool {
  if samples == 0 { return identical(to, @position) }
  fraction = @fraction_of_step(samples, settings)
  moves_by(@position, to, full_step, fraction) and moves_at_most(@position, to, full_step, fraction)
}

spec fn Start.fraction_of_step(self, samples: Int, settings: Settings) -> F64 {
  if samples >= settings.min_samples { 1.0 } else { @damping else settings.damping }
}

spec fn start_of(id: Int, starts: [Start]) -> Start? { starts.first_where(start => start.id == id) }

spec fn is_up(id: Int, starts: [Start]) -> Bool {
  start_of(id, starts) is some(start) and start.state == :up
}

// How many of the spring's ends are on this endpoint. It's 0 unless the round found both ends up.
spec fn ends_on(id: Int, starts: [Start], spring: Spring) -> Int {
  if not is_up(spring.from_id, starts) or not is_up(spring.to_id, starts) { return 0 }
  (if spring.from_id == id { 1 } else { 0 }) + (if spring.to_id == id { 1 } else { 0 })
}

spec fn spring_count(id: Int, starts: [Start], springs: [Spring]) -> Int {
  springs.sum(spring => ends_on(id, starts, spring))
}

spec fn sample_count(id: Int, starts: [Start], springs: [Spring]) -> Int {
  springs.sum(spring => ends_on(id, starts, spring) * spring.samples)
}

// Floats round as they're added, so this goes in the order that the springs came.
spec fn total_force(id: Int, starts: [Start], springs: [Spring]) -> Vector {
  last = springs.last() else return space.zero
  var total = total_force(id, starts, springs[..springs.size - 1])
  from = start_of(last.from_id, starts) else return total
  to = start_of(last.to_id, starts) else return total
  if from.state != :up or to.state != :up { return total }
  if last.from_id == id { total = total + last.force(from.position, to.position) }
  if last.to_id == id { total = total + -last.force(from.position, to.position) }
  total
}

spec fn full_step_of(id: Int, starts: [Start], springs: [Spring]) -> Vector {
  count = spring_count(id, starts, springs)
  if count == 0 { space.zero } else { total_force(id, starts, springs) / F64(count) * 0.25 }
}
