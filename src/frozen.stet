// Postgres ends a frozen copy's transaction once it's idle. But one whose copy froze partway
// through sending its statements isn't idle, and would keep a round locked for as long as the
// freeze lasts. So every copy looks out for such sessions, and ends them.
import tasks
import server/db
import ./rounds

const pause = 5s

// A stall may be noticed a pause late, and its locks have to be gone by the time of the takeover.
const longest_stall = rounds.takeover_after - pause

pub fn run() {
  while tasks.sleep(pause) is :woke {
    ended = end_stalled_sessions() catch e {
      Log.line("couldn't look for copies that have frozen in a round: {e}")
      continue
    }

    if ended > 0 {
      Log.line("ended the session of a copy that has frozen in a round")
    }
  }
}

// A round locks its layout, and its job's row in the library's st_call.
fn end_stalled_sessions() -> Int {
  db.all<Bool>("""
    select pg_terminate_backend(stalled.pid)
    from pg_stat_activity stalled join pg_stat_activity own using (datid, usesysid)
    where own.pid = pg_backend_pid()
      and stalled.state = 'active' and stalled.wait_event_type = 'Client'
      and stalled.state_change < own.state_change - {longest_stall}
      and exists (
        select 1 from pg_locks
        where pg_locks.pid = stalled.pid and mode in ('RowShareLock', 'RowExclusiveLock')
          and relation in (to_regclass('layout'), to_regclass('st_call')))
    """).size
}
