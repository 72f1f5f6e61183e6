// Notices when this copy loses its database. Other work can't tell, since it may be slow for
// reasons of its own, or be between statements for the whole of an outage.
import tasks
import server/db

const pause = 250ms

// This also counts time for which the copy itself was frozen.
const longest_silence = 3s

const answered = tasks.Notify.new()

// Starts `work` each time that the database is reached, and cancels it when that's lost.
pub fn between(work: concurrent fn()) {
  while tasks.sleep(pause) is :woke {
    if is_answering() { _ = tasks.race(ask_until_refused, wait_for_silence, work) }
  }
}

fn is_answering() -> Bool {
  _ = tasks.limit_waits(longest_silence, () => db.one<Int>("select 1")) catch _ { return false }
  true
}

fn ask_until_refused() {
  while tasks.sleep(pause) is :woke and is_answering() { answered.wake_all() }
}

// A statement that's out of time takes a while to fail, so this doesn't wait for one.
fn wait_for_silence() {
  while answered.wait(longest_silence) is :woke {}
}
