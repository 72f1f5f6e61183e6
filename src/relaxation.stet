// One round of relaxation. Every force is worked out from where the endpoints were when the round
// began, and then they all move at once.
import sql { Row }
import ./space { Position, Vector }
import ./springs { Spring }

pub type Fraction = F64 where 0.0 <= it <= 1.0, "must be 0 to 1"

// An endpoint with fewer than `min_samples` takes only the fraction `damping` of its full step,
// unless it has a fraction of its own.
pub data Settings { min_samples: Int, damping: Fraction }

// An endpoint, as a round finds it.
pub data Start is Row { id: Int, position: Position, damping: Fraction? }

// An endpoint, as a round leaves it.
pub data Outcome is Row { endpoint_id: Int, position: Position, samples: Int }

// ## One endpoint

// Both ends of a spring move, so a pair closes half of its error in a round. More than a half here
// would overshoot.
const step_share = 0.25

// No mean of forces is larger, since no latency or distance is.
type Step = Vector where it.is_within(1e6)

// What the springs on one endpoint add up to.
type Load { force: Vector = space.zero, springs: Int = 0, samples: Int = 0 }

fn Load.add(edit self, force: Vector, samples: springs.SampleCount) {
  @force += force
  @springs += 1
  @samples += samples
}

// It's a share of the mean force and not of the sum, so that many springs don't make it unstable.
fn Load.full_step(self) -> Step {
  if @springs == 0 { space.zero } else { @force / F64(@springs) * step_share }
}

// This allows a picosecond for rounding.
spec fn moves_at_most(from: Vector, to: Vector, step: Vector, fraction: F64) -> Bool {
  (to.x - from.x).abs() <= fraction * step.x.abs() + 1e-9
    and (to.y - from.y).abs() <= fraction * step.y.abs() + 1e-9
    and (to.z - from.z).abs() <= fraction * step.z.abs() + 1e-9
}

fn moved(from: Position, full_step: Step, fraction: Fraction) -> Position {
  claim moves_at_most(from, result, full_step, fraction)
  claim moves_at_most(from, result, full_step, 1.0)

  space.nearest_inside(from + full_step * fraction)
}

fn Start.outcome(self, full_step: Step, samples: Int, settings: Settings) -> Outcome {
  claim result.endpoint_id == @id and result.samples == samples
  claim if samples == 0 { identical(result.position, @position) }
  claim if samples < settings.min_samples {
    moves_at_most(@position, result.position, full_step, @damping else settings.damping)
  }

  // However the settings are chosen, nothing is thrown past its full step.
  claim moves_at_most(@position, result.position, full_step, 1.0)

  if samples == 0 {
    return Outcome { endpoint_id: @id, position: @position, samples }
  }

  fraction = if samples < settings.min_samples { @damping else settings.damping } else { 1.0 }
  Outcome { endpoint_id: @id, position: moved(@position, full_step, fraction), samples }
}

// ## All of them

type Body { start: Start, load: Load = Load {} }

// Springs are added one by one, so a round's memory depends only on the number of endpoints.
pub type Round { bodies: Map<Int, Body> }

pub fn Round.new(starts: [Start]) -> Round {
  Round { bodies: Map.of(starts, start => (start.id, Body { start })) }
}

// If an end was registered after the round began, the spring waits for the next one.
pub fn Round.add(edit self, spring: Spring) {
  // No endpoint moves yet, and only the spring's own ends gain samples.
  claim every id, before in old @bodies {
    @bodies.get(id) is some(after)
      and identical(after.start, before.start)
      and (id == spring.from_id or id == spring.to_id or identical(after.load, before.load))
  }

  from = @bodies.get(spring.from_id) else return
  to = @bodies.get(spring.to_id) else return
  force = spring.force(from.start.position, to.start.position)
  @bodies[spring.from_id].load.add(force, spring.samples)
  @bodies[spring.to_id].load.add(-force, spring.samples)
}

pub fn Round.outcomes(self, settings: Settings) -> List<Outcome> {
  @bodies.values()
    .map(body => body.start.outcome(body.load.full_step(), body.load.samples, settings))
}
