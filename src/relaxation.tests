import random

const usual = Settings { min_samples: 8, damping: 0.25 }

fn on_x_axis(id: Int, x: F64, damping: Fraction? = none) -> Start {
  Start { id, position: Vector { x, y: 0.0, z: 0.0 }, damping }
}

fn spring(from_id: Int, to_id: Int, rtt_ms: springs.Latency, samples: Int = 8) -> Spring {
  Spring { from_id, to_id, rtt_ms, samples }
}

fn relax(starts: [Start], all: [Spring], settings: Settings = usual) -> List<Outcome> {
  var round = Round(starts)
  for one in all { round.add(one) }
  round.outcomes(settings)
}

fn xs(outcomes: [Outcome]) -> Text {
  outcomes.map(outcome => outcome.position.x.to_fixed(3)).join(" ")
}

// The spring is 80 ms too long, so each end's full step is 20 ms.
test "an endpoint is damped until it has the minimum of samples" {
  pair = [on_x_axis(1, 0.0), on_x_axis(2, 100.0)]
  expect xs(relax(pair, [spring(1, 2, 20.0, samples: each(1, 7))])) == "5.000 95.000"
  expect xs(relax(pair, [spring(1, 2, 20.0, samples: each(8, 9))])) == "20.000 80.000"
}

test "an endpoint's own damping takes the place of the server's" {
  pair = [on_x_axis(1, 0.0, damping: 0.5), on_x_axis(2, 100.0, damping: 0.0)]
  expect xs(relax(pair, [spring(1, 2, 20.0, samples: 7)])) == "10.000 100.000"
  expect xs(relax(pair, [spring(1, 2, 20.0, samples: 8)])) == "20.000 80.000"
}

test "samples add up over an endpoint's springs, and forces are averaged" {
  starts = [on_x_axis(1, 0.0), on_x_axis(2, 100.0), on_x_axis(3, 200.0), on_x_axis(4, 7.0)]
  outcomes = relax(starts, [spring(1, 2, 20.0, samples: 4), spring(3, 1, 40.0, samples: 4)])
  expect outcomes.map(outcome => outcome.samples) == [8, 4, 4, 0]
  expect xs(outcomes) == "22.500 95.000 193.750 7.000"
}

fn on_plane(id: Int, x: F64, y: F64) -> Start {
  Start { id, position: Vector { x, y, z: 0.0 }, damping: none }
}

fn are_at(outcomes: [Outcome], places: [(F64, F64)]) -> Bool {
  outcomes.size == places.size and every i, (x, y) in places {
    (outcomes[i].position - Vector { x, y, z: 0.0 }).length() <= 0.01
  }
}

test "a force is limited by its length, at both ends, and damping takes a fraction of that" {
  pair = [on_plane(1, 0.0, 0.0), on_plane(2, 300.0, 400.0)]
  expect are_at(relax(pair, [spring(1, 2, 10.0)]), [(15.0, 20.0), (285.0, 380.0)])
  expect are_at(relax(pair, [spring(1, 2, 10.0, samples: 1)]), [(3.75, 5.0), (296.25, 395.0)])
}

test "each spring's force is limited before the mean is taken" {
  starts = [on_plane(1, 0.0, 0.0), on_plane(2, 1000.0, 0.0), on_plane(3, 0.0, 50.0)]
  outcomes = relax(starts, [spring(1, 2, 10.0), spring(1, 3, 10.0)])
  expect are_at(outcomes, [(12.5, 5.0), (975.0, 0.0), (0.0, 40.0)])
}

test "a push grows with the error until that's 100 ms" {
  pair = [on_x_axis(1, 0.0), on_x_axis(2, 10.0)]
  expect xs(relax(pair, [spring(1, 2, 109.0)])) == "-24.750 34.750"
  expect xs(relax(pair, [spring(1, 2, each(110.0, 111.0, 60_000.0))])) == "-25.000 35.000"
}

test "an endpoint with no samples stays, even if there's no minimum" {
  outcomes = relax([on_x_axis(1, 0.1)], [spring(1, 99, 5.0)], Settings { ..usual, min_samples: 0 })
  expect outcomes == [Outcome { endpoint_id: 1, position: on_x_axis(1, 0.1).position, samples: 0 }]
}

test "the edge of the space stops an endpoint" {
  pair = [on_x_axis(1, 99_999.0), on_x_axis(2, 99_000.0)]
  expect xs(relax(pair, [spring(1, 2, 4999.0)])) == "100000.000 98975.000"
}

// Ends may be at one point, near each other or at the edges, and a few ids share all the springs.
test "whatever is reported, a round moves nothing over 25 ms, or its damping fraction of that" (
  seed: Int,
  times: List<springs.Latency>,
  damping: Fraction,
) {
  var rng = random.new(seed)
  spread = each(0.0, 300.0, 2.0 * space.reach)
  starts = List.filled_by(5, id => Start {
    id,
    position: (Vector { x: rng.float(), y: rng.float(), z: rng.float() } - 0.5) * spread,
    damping: if id == 0 { rng.float() } else { none },
  })

  all = times.map(rtt_ms => {
    from_id = rng.below(5)
    spring(from_id, (from_id + 1 + rng.below(4)) % 5, rtt_ms, samples: 1 + rng.below(8))
  })

  for id, outcome in relax(starts, all, Settings { ..usual, damping }) {
    fraction = if outcome.samples < 8 { starts[id].damping else damping } else { 1.0 }
    expect (outcome.position - starts[id].position).length() <= 25.0 * fraction + 1e-9
  }
}

// Returns the largest error in any prediction, after so many rounds.
fn worst_error(take first: List<Start>, all: [Spring], rounds: Int) -> F64 {
  var starts = first
  for _ in 0..rounds {
    starts = relax(starts, all)
      .map(outcome => Start { id: outcome.endpoint_id, position: outcome.position, damping: none })
  }

  var worst = 0.0
  for one in all {
    predicted = (starts[one.from_id].position - starts[one.to_id].position).length()
    worst = max(worst, (predicted - one.rtt_ms).abs())
  }

  worst
}

test "a link that's really slow is still learned" {
  (rounds, apart) = each((1, 60.0), (10, 510.0), (30, 610.0))
  error = worst_error([on_x_axis(0, 0.0), on_x_axis(1, 10.0)], [spring(0, 1, 610.0)], rounds)
  expect (610.0 - error - apart).abs() <= 0.01
}

test "endpoints that were placed on a line leave it to form a triangle" {
  starts = [on_x_axis(0, 0.0), on_x_axis(1, 10.0), on_x_axis(2, 20.0)]
  expect worst_error(starts, [spring(0, 1, 30.0), spring(1, 2, 30.0), spring(2, 0, 30.0)], 200)
    < 0.01
}

// Most layouts settle in a few hundred rounds, but the last of these is slow to unfold. Springs
// don't promise this of every layout, since a few come to rest with an error left.
test "twenty sites that begin at the origin come to predict their latencies" {
  var rng = random.new(each(0..5)), all = List<Spring>()
  sites = List.filled_by(20, _ => Vector { x: rng.float(), y: rng.float(), z: rng.float() } * 200.0)
  for a in 0..20 {
    for b in 0..a { all.push(spring(a, b, (sites[a] - sites[b]).length())) }
  }

  expect worst_error(List.filled_by(20, id => on_x_axis(id, 0.0)), all, 3000) < 0.1
}
