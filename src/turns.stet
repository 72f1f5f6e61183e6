// A large search can hold a database connection for many seconds. So a lookup waits for its turn
// before it takes one, and lookups together never have them all.
//
// A turn is waiting until turn_counts.stet has room for it, and is then running. It usually ends
// with its lookup. But if the database may still be working on the search, the turn is abandoned,
// and counts until searches.stet sees that the search has stopped. It has the same id throughout.
import error
import settings
import tasks
import server/slots
import ./turn_counts { TurnCounts }

const longest_wait = 20s

// Unless it has been abandoned, a turn ends however its lookup does, even if it hadn't started.
pub unique type Turn { pub readonly id: Int } cleanup Turns.leave(id)

// Runs `look_up` when the key's turn comes, or fails with 429. To keep the line short, only as many
// of a key's lookups join it as could run.
pub fn run<R: Owned>(key: Str, look_up: fn(Turn) -> R fails error.Error) -> R {
  deadline = Clock.monotonic() + longest_wait
  slots.run_when_free("lookups by {key}", () => turn_counts.most_per_key, longest_wait, () => {
    turn = Turns.join(key)
    has_started = turn_started.derive(turn.id)
      .wait_until(deadline - Clock.monotonic(), () => Turns.is_running(turn.id))
    if not has_started { fail busy() }
    look_up(turn)
  }) else fail busy()
}

fn busy() -> error.Error {
  error.new(429, "Too many lookups are under way.", code: "busy")
}

// ## Abandoned turns

// Has this turn go on counting after its lookup has ended, until `end_abandoned` is given its id.
pub fn Turn.abandon(self) { Turns.abandon(@id) }

// Waits until there are some, and returns their ids, or none at shutdown.
pub fn wait_for_abandoned() -> List<Int>? {
  if not turn_abandoned.wait_until(() => not Turns.abandoned_ids().is_empty()) { return none }
  Turns.abandoned_ids()
}

pub fn end_abandoned(ids: [Int]) { Turns.end_abandoned(ids) }

// ## The line that all keys share

pub locked port Turns = Line { join, is_running, leave, abandon, abandoned_ids, end_abandoned }

const turn_started = tasks.Notify.new()
const turn_abandoned = tasks.Notify.new()

type Waiter { id: Int, key: Text }

// The maps have each turn's key, by its id, and `counts` covers both of them.
pub type Line {
  waiting: List<Waiter> = [],
  running: Map<Int, Text> = Map(),
  abandoned: Map<Int, Text> = Map(),
  counts: TurnCounts,
  last_id: Int,
}

// The database library has 16 connections unless SQL_POOL says otherwise, and keeps two of them
// from transactions. Lookups may have four fifths of the rest.
pub fn Line.new(connections: Size, last_id: Int = 0) -> Line {
  require connections >= 4

  Line { counts: TurnCounts((connections - 2) * 4 / 5), last_id }
}

// Copies lock their turns' ids in one database, so each counts up from a random number.
pub fn line_from_settings() -> Line {
  Line(settings.int("SQL_POOL", min: 4, max: 256) else 16, last_id: Random.below(1 << 62))
}

fn Line.join(edit self, key: Str) -> Turn {
  @last_id += 1
  @waiting.push(Waiter { id: @last_id, key })
  @start_waiters()
  Turn { id: @last_id }
}

fn Line.is_running(self, id: Int) -> Bool { @running.has(id) }

fn Line.leave(edit self, id: Int) {
  @waiting.retain(waiter => waiter.id != id)
  if @running.swap_remove(id) is some(key) { @give_back(key) }
}

fn Line.abandon(edit self, id: Int) {
  if @running.swap_remove(id) is some(key) {
    @abandoned[id] = key
    turn_abandoned.wake_all()
  }
}

fn Line.abandoned_ids(self) -> List<Int> { @abandoned.keys() }

fn Line.end_abandoned(edit self, ids: [Int]) {
  for id in ids {
    if @abandoned.swap_remove(id) is some(key) { @give_back(key) }
  }
}

fn Line.give_back(edit self, key: Str) {
  @counts.give_back(key)
  @start_waiters()
}

// The key with the fewest turns goes first, and then whoever has waited longest. If there's no room
// for that one, there's none for the others.
fn Line.start_waiters(edit self) {
  while @waiting.find_min_by(waiter => (@counts.held_by(waiter.key), waiter.id)) is some(next) {
    if not @counts.try_take(@waiting[next].key) { return }
    waiter = @waiting.remove(next)
    @running[waiter.id] = waiter.key
    turn_started.derive(waiter.id).wake_all()
  }
}
