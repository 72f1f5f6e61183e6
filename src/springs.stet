// A measured latency is a spring between two endpoints, whose length at rest is that latency.
import math { tau }
import random
import sql { Row }
import ./space { Position, Vector }

pub type Latency = F64 where 0.0 <= it <= 60_000.0, "must be 0 to 60000"
pub type SampleCount = Int where it >= 1

// All that `from_id` has measured to `to_id`.
pub data Spring is Row { from_id: Int, to_id: Int, rtt_ms: Latency, samples: SampleCount }

const smoothing = 8

// The length is the mean of the first eight samples, and each later one counts for an eighth. So
// one spike doesn't count for much, but a lasting change is followed.
pub fn Spring.with_sample(self, rtt_ms: Latency) -> Spring {
  samples = @samples + 1
  Spring { ..self, samples, rtt_ms: @rtt_ms + (rtt_ms - @rtt_ms) / F64(min(samples, smoothing)) }
}

// Returns the force on the `from` end, and the other end feels its opposite. It's as large as the
// error in the predicted latency.
pub fn Spring.force(self, from: Position, to: Position) -> Vector {
  offset = from - to
  tilt = @tilt()

  // Of its two signs, this one can't cancel the offset, so there's always a direction.
  direction = if offset.dot(tilt) < 0.0 { offset - tilt } else { offset + tilt }
  direction / direction.length() * (@rtt_ms - offset.length())
}

const tilt_ms = 0.001

// Endpoints at one point have no direction to part in, and those on one line could never leave it.
// So each pair's spring leans a microsecond off its line, in a direction that their ids decide.
fn Spring.tilt(self) -> Vector {
  var rng = random.stream(min(@from_id, @to_id), max(@from_id, @to_id))
  (z, angle) = (2.0 * rng.float() - 1.0, tau * rng.float())
  radius = (1.0 - z * z).sqrt()
  tilt = Vector { x: radius * angle.cos(), y: radius * angle.sin(), z } * tilt_ms

  // The springs from A to B and from B to A have to agree about which way A goes.
  if @from_id < @to_id { tilt } else { -tilt }
}
