// A measured latency is a spring between two endpoints, whose length at rest is that latency.
import math { tau }
import random
import sql { Row }
import ./space { Position, Vector }

pub type Latency = F64 where 0.0 <= it <= 60_000.0, "must be 0 to 60000"
pub type SampleCount = Int where it >= 1

// All that `from_id` has measured to `to_id`.
pub data Spring is Row { from_id: Int, to_id: Int, rtt_ms: Latency, samples: SampleCount }

const smoothing = 8

// The length is the mean of the first eight samples, and each later one counts for an eighth. So
// one spike doesn't count for much, but a lasting change is followed.
pub fn Spring.with_sample(self, rtt_ms: Latency) -> Spring {
  claim result.from_id == @from_id and result.to_id == @to_id and result.samples == @samples + 1
  claim min(@rtt_ms, rtt_ms) - 1e-9 <= result.rtt_ms <= max(@rtt_ms, rtt_ms) + 1e-9

  samples = @samples + 1
  Spring { ..self, samples, rtt_ms: @rtt_ms + (rtt_ms - @rtt_ms) / F64(min(samples, smoothing)) }
}

// There's no telling which time is wrong, so no one spring may pull or push harder than this.
const max_force_ms = 100.0

// Returns the force on the `from` end, and the other end feels its opposite.
pub fn Spring.force(self, from: Position, to: Position) -> Vector {
  // It's as large as the error in the predicted latency, up to 100 ms. It pushes the ends apart if
  // they're too near, and otherwise pulls them together.
  spec error = @rtt_ms - (from - to).length()
  claim (result.length() - min(error.abs(), 100.0)).abs() <= 1e-6
  claim follows(result, from - to, error > 0.0, ignoring: 2.0 * tilt_ms)

  offset = from - to
  along(tilted(offset, @tilt()), (@rtt_ms - offset.length()).clamp(-max_force_ms, max_force_ms))
}

// The vector never goes against `line`, or if not `is_forward`, never with it. That leaves out any
// axis where the line is no longer than `ignoring`.
spec fn follows(vector: Vector, line: Vector, is_forward: Bool, ignoring: F64) -> Bool {
  (line.x.abs() <= ignoring or has_sign(vector.x, (line.x > 0.0) == is_forward))
    and (line.y.abs() <= ignoring or has_sign(vector.y, (line.y > 0.0) == is_forward))
    and (line.z.abs() <= ignoring or has_sign(vector.z, (line.z > 0.0) == is_forward))
}

spec fn has_sign(value: F64, is_positive: Bool) -> Bool {
  if is_positive { value >= 0.0 } else { value <= 0.0 }
}

const tilt_ms = 0.001

type Tilt = Vector where it.is_within(tilt_ms)
type Direction = Vector where it.is_within(1e6) and it.length() >= tilt_ms / 2.0

// Of the tilt's two signs, this one can't cancel the offset, so there's always a direction.
fn tilted(offset: Vector, tilt: Tilt) -> Direction {
  require offset.is_within(2.0 * space.reach)

  claim keeps_side(result.x, offset.x)
    and keeps_side(result.y, offset.y)
    and keeps_side(result.z, offset.z)

  if offset.dot(tilt) < 0.0 { offset - tilt } else { offset + tilt }
}

spec fn keeps_side(after: F64, before: F64) -> Bool {
  before.abs() <= 2.0 * tilt_ms or (after.abs() > 0.0 and (after > 0.0) == (before > 0.0))
}

fn along(direction: Direction, size: F64) -> Vector {
  require size.abs() <= 1e6

  claim (result.length() - size.abs()).abs() <= 1e-6
  claim follows(result, direction, size > 0.0, ignoring: 0.0)

  direction / direction.length() * size
}

// Endpoints at one point have no direction to part in, and those on one line could never leave it.
// So each pair's spring leans a microsecond off its line, in a direction that their ids decide.
fn Spring.tilt(self) -> Tilt {
  var rng = random.stream(min(@from_id, @to_id), max(@from_id, @to_id))
  (z, angle) = (2.0 * rng.float() - 1.0, tau * rng.float())
  radius = (1.0 - z * z).sqrt()
  tilt = Vector { x: radius * angle.cos(), y: radius * angle.sin(), z } * tilt_ms

  // The springs from A to B and from B to A have to agree about which way A goes.
  if @from_id < @to_id { tilt } else { -tilt }
}
