fn spring(rtt_ms: Latency, from_id: Int = 1, to_id: Int = 2) -> Spring {
  Spring { from_id, to_id, rtt_ms, samples: 1 }
}

fn is_near(a: Vector, b: Vector) -> Bool { (a - b).length() < 0.001 }

const fifty_away = Vector { x: 30.0, y: 40.0, z: 0.0 }

test "a spring pulls when it's stretched, and pushes when it's squeezed" {
  expect is_near(spring(40.0).force(space.zero, fifty_away), Vector { x: 6.0, y: 8.0, z: 0.0 })
  expect is_near(spring(55.0).force(space.zero, fifty_away), Vector { x: -3.0, y: -4.0, z: 0.0 })
  expect spring(50.0).force(space.zero, fifty_away) == space.zero
}

test "ends that are at one point are pushed apart" (from_id: Int, to_id: Int) {
  force = spring(20.0, from_id, to_id).force(fifty_away, fifty_away)
  expect (force.length() - 20.0).abs() < 1e-9
}

test "the two springs of a pair agree about each end" {
  other = each(space.zero, fifty_away)
  expect spring(20.0, 1, 2).force(space.zero, other) == -spring(20.0, 2, 1).force(other, space.zero)
}

test "an end that's placed to cancel the tilt still has a direction" {
  force = spring(20.0).force(space.zero, spring(20.0).tilt())
  expect (force.length() - 19.999).abs() < 1e-9
}

// The claims only cover calls that return, and one spring that panicked would stop every round.
test "every spring has a force, however near or far its ends are" (
  from_id: Int,
  to_id: Int,
  rtt_ms: Latency,
) {
  one = spring(rtt_ms, from_id, to_id)
  corner = Vector { x: space.reach, y: -space.reach, z: space.reach }
  speck = Vector { x: 5e-324, y: -1e-200, z: 0.0 }
  places = [space.zero, speck, one.tilt(), -one.tilt(), one.tilt() * 0.5, corner, -corner]
  for from in places {
    for to in places { expect one.force(from, to).length() <= 100.0 + 1e-9 }
  }
}

test "a spring's length is the mean of its first samples, and then follows the latest" {
  var measured = spring(10.0).with_sample(20.0).with_sample(60.0)
  expect measured == Spring { from_id: 1, to_id: 2, rtt_ms: 30.0, samples: 3 }

  for _ in 0..100 { measured = measured.with_sample(30.0) }
  expect measured.with_sample(110.0).rtt_ms == 40.0
}

test "a sample never takes a spring past it" (before: Latency, sample: Latency, count: u8) {
  after = Spring { ..spring(before), samples: Int(count) + 1 }.with_sample(sample).rtt_ms
  expect min(before, sample) <= after <= max(before, sample)
}
