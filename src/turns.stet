// A large search can hold a database connection for many seconds. So a lookup waits for its turn
// before it takes one, and lookups together never have them all.
import error
import settings
import tasks
import server/slots
import ./places { Places }

const longest_wait = 20s

// Runs `look_up` when the key's turn comes, or fails with 429. To keep the line short, only as many
// of a key's lookups join it as could run.
pub fn run<R: Owned>(key: Str, look_up: fn(Ticket) -> R fails error.Error) -> R {
  deadline = Clock.monotonic() + longest_wait
  slots.run_when_free("lookups by {key}", () => places.most_per_key, longest_wait, () => {
    ticket = Turns.join(key)
    has_started = started.derive(ticket.number)
      .wait_until(deadline - Clock.monotonic(), () => Turns.is_running(ticket.number))
    if not has_started { fail busy() }
    look_up(ticket)
  }) else fail busy()
}

fn busy() -> error.Error {
  error.new(429, "Too many lookups are under way.", code: "busy")
}

// ## Searches that outlive their lookups

// Keeps this lookup's place taken, even once it has ended, until `free_abandoned` is given `mark`.
pub fn Ticket.abandon(self, mark: Int) { Turns.abandon(@number, mark) }

// Waits until some places are kept in that way, and returns their marks, or none at shutdown.
pub fn wait_for_abandoned() -> List<Int>? {
  if not left_behind.wait_until(() => not Turns.abandoned_marks().is_empty()) { return none }
  Turns.abandoned_marks()
}

pub fn free_abandoned(marks: [Int]) { Turns.free(marks) }

// ## The line that all keys share

pub locked port Turns = Line { join, is_running, leave, abandon, abandoned_marks, free }

const started = tasks.Notify.new()
const left_behind = tasks.Notify.new()

// A lookup leaves the line however it ends, and whether or not it had started.
pub unique type Ticket { number: Int } cleanup Turns.leave(number)

type Waiter { number: Int, key: Text }

pub type Line {
  places: Places,
  running: Map<Int, Text> = Map(),
  abandoned: Map<Int, Text> = Map(),  // each one's key, by its mark
  waiting: List<Waiter> = [],
  joined: Int = 0,
}

// The database library has 16 connections unless SQL_POOL says otherwise, and keeps two of them
// from transactions. Lookups may have four fifths of the rest.
pub fn Line.new(connections: Size) -> Line {
  require connections >= 4

  Line { places: Places((connections - 2) * 4 / 5) }
}

pub fn line_from_settings() -> Line { Line(settings.int("SQL_POOL", min: 4, max: 256) else 16) }

fn Line.join(edit self, key: Str) -> Ticket {
  @joined += 1
  @waiting.push(Waiter { number: @joined, key })
  @start_waiters()
  Ticket { number: @joined }
}

fn Line.is_running(self, number: Int) -> Bool { @running.has(number) }

fn Line.leave(edit self, number: Int) {
  @waiting.retain(waiter => waiter.number != number)
  if @running.swap_remove(number) is some(key) { @give_back(key) }
}

fn Line.abandon(edit self, number: Int, mark: Int) {
  if @running.swap_remove(number) is some(key) {
    @abandoned[mark] = key
    left_behind.wake_all()
  }
}

fn Line.abandoned_marks(self) -> List<Int> { @abandoned.keys() }

fn Line.free(edit self, marks: [Int]) {
  for mark in marks {
    if @abandoned.swap_remove(mark) is some(key) { @give_back(key) }
  }
}

fn Line.give_back(edit self, key: Str) {
  @places.give_back(key)
  @start_waiters()
}

// The key with the fewest running goes first, and then whoever has waited longest. If there's no
// place for that one, there's none for the others.
fn Line.start_waiters(edit self) {
  while @waiting.find_min_by(waiter => (@places.held_by(waiter.key), waiter.number)) is some(next) {
    if not @places.try_take(@waiting[next].key) { return }
    waiter = @waiting.remove(next)
    @running[waiter.number] = waiter.key
    started.derive(waiter.number).wake_all()
  }
}
