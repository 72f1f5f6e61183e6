import sim

with Turns = Line(16)

// A lookup that `key` sends at the time `at`, and that runs for `takes` once it has its turn.
data Call { key: Int, at: Duration = 0s, takes: Duration }

// How long a call waited, and whether it then ran or got 429.
data Visit { waited: Duration, ran: Bool }

fn visit(call: Call) -> Visit {
  _ = tasks.sleep(call.at)
  sent = Clock.monotonic()
  run("{call.key}", _ => {
    waited = Clock.monotonic() - sent
    _ = tasks.sleep(call.takes)
    Visit { waited, ran: true }
  }) catch error.Error { status: 429, .. } {
    Visit { waited: Clock.monotonic() - sent, ran: false }
  }
}

fn visit_all(calls: [Call]) -> List<Visit> { tasks.map(calls, call => visit(call)) }

fn seconds_waited(visits: [Visit]) -> List<Int> { visits.map(one => one.waited.seconds()) }

// Each key sends twelve slow searches, a little after the key before it.
fn flood(keys: Size) -> List<Call> {
  List.filled_by(keys * 12, i => Call { key: i / 12, at: 1ms * (i / 12), takes: 29s })
}

const newcomer = Call { key: 99, at: 1s, takes: 10ms }

test "one key on a quiet server runs six at a time" {
  visits = visit_all(List.filled(13, Call { key: 1, takes: 2s }))
  expect seconds_waited(visits).sorted() == [0, 0, 0, 0, 0, 0, 2, 2, 2, 2, 2, 2, 4]
}

test "it takes six keys to make a newcomer wait, and it then gets 429 after 20 seconds" {
  expect visit_all(flood(5) + [newcomer]).last() == Visit { waited: 0s, ran: true }
  expect visit_all(flood(6) + [newcomer]).last() == Visit { waited: 20s, ran: false }
}

test "a lookup waits 20 seconds in all, behind its own key's and then behind the others'" {
  visits = visit_all(flood(6) + List.filled(6, newcomer) + [Call { ..newcomer, at: 2s }])
  expect visits.all(one => one.waited == if one.ran { 0s } else { 20s })
  expect visits.count(one => one.ran) == 11
}

test "a burst of quick lookups is answered in full while five keys flood the server" {
  visits = visit_all(flood(5) + List.filled(300, newcomer))
  expect visits.last_items(300).all(one => one.ran and one.waited < 3s)
}

test "a turn that comes free goes to the key that has the fewest" {
  first = List.filled_by(6, i => Call { key: 1, takes: if i < 2 { 5s } else { 29s } })
  later = [(1, 1s), (2, 2s), (2, 3s)].map(((key, at)) => Call { key, at, takes: 29s })
  expect seconds_waited(visit_all(first + later).last_items(3)) == [20, 0, 2]
}

test "among keys that have as many, it goes to the lookup that has waited longest" {
  first = List.filled_by(11, key => Call { key, takes: if key == 0 { 10s } else { 29s } })
  later = List.filled_by(8, i => Call { key: 50 - i, at: 1s * (i + 1), takes: 1s })
  expect seconds_waited(visit_all(first + later).last_items(8)) == List.filled(8, 9)
}

type Ending = returns | fails_in_turn | panics | is_canceled

test "however lookups end, running or waiting, their turns come back" {
  ending = each(Ending.all)
  if ending is :panics { sim.allow_panics(96) }
  _ = tasks.map(
    flood(8),
    call => tasks.isolated(() => {
      tasks.limit_waits(if ending is :is_canceled { 50ms } else { forever }, () => {
        run("{call.key}", _ => {
          _ = tasks.sleep(1s)
          if ending is :fails_in_turn { fail error.not_found() }
          if ending is :panics { panic("a lookup has a bug") }
        })
      }) catch _ {}
    }) catch _ {},
  )

  expect visit_all(flood(6)).count(one => one.waited == 0s) == 11
}

// Turns that shared an id would start together, and a search would wait for another's lock.
test "no two turns have the same id" {
  ids = tasks.map_index(12, i => run("{i % 3}", turn => {
    _ = tasks.sleep(7s)
    turn.id
  }))

  expect Set.of(ids).size == 12
}

// Returns its id.
fn abandon_a_turn(key: Str) -> Int {
  run(key, turn => {
    turn.abandon()
    turn.id
  })
}

test "an abandoned search counts for its key until it's freed, with any size of pool" {
  with Turns = Line(each(16, 256)) {
    ids = List.filled_by(6, _ => abandon_a_turn("1"))
    expect wait_for_abandoned()?.size == 6
    expect not visit(Call { key: 1, takes: 1s }).ran and visit(newcomer).ran

    end_abandoned(ids[..2])
    expect seconds_waited(visit_all(List.filled(3, Call { key: 1, takes: 2s }))).sorted()
      == [0, 0, 2]
  }
}

test "abandoned searches count for the copy, and a waiting lookup starts when one is freed" {
  ids = List.filled_by(11, key => abandon_a_turn("{key}"))
  (waiter, _) = tasks.all(
    () => visit(newcomer),
    () => {
      _ = tasks.sleep(8s)
      end_abandoned([ids[3]])
    },
  )

  expect waiter == Visit { waited: 7s, ran: true }
}

type DrawnKey = Int where 0 <= it < 15
type Seconds = Int where 0 <= it <= 30

test "whatever is sent, lookups leave connections free, and five keys don't hold up a sixth" (
  bursts: List<(DrawnKey, Seconds, Seconds)>,
) {
  keys = each(5, 15)
  calls = bursts.first_items(20).flat_map(((key, at, takes)) => {
    List.filled(4, Call { key: key % keys, at: 1s * at, takes: 1s * takes })
  })

  probes = List.filled_by(30, i => Call { ..newcomer, at: 2s * i + 500ms })
  all = calls + probes
  visits = visit_all(all)
  for probe in probes {
    var running = List<Int>()
    for i, call in all {
      began = call.at + visits[i].waited
      if visits[i].ran and began <= probe.at < began + call.takes { running.push(call.key) }
    }

    expect running.size <= 11 and running.all(key => running.count(other => other == key) <= 6)
  }

  expect visits.all(one => if one.ran { one.waited <= 20s } else { one.waited == 20s })
  expect keys > 5 or visits[calls.size..].all(one => one.waited == 0s)
}

test "with any size of pool, lookups leave a connection for other transactions" {
  for connections in 4..=256 { expect 1 <= Line(connections).counts.size < connections - 2 }
}
