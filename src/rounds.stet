// Runs relaxation rounds on a schedule. The latest layout says when it's due to be relaxed, and one
// replica then works out the next. That's done outside any transaction, so a long round holds up
// no report, and no report makes it start again.
import settings
import sql { Row }
import tasks
import server/db { Tx }
import server/jobs
import server/jobs_sql
import ./access
import ./layouts
import ./relaxation { Outcome, Round, Start }
import ./springs { Spring }

// How long a copy may be silent in a round before another takes that round over. This has to leave
// room within the 30 seconds that README.md promises.
pub const takeover_after = 20s

pub data Schedule { pause: Duration, relaxation: relaxation.Settings }

pub fn schedule_from_settings() -> Schedule {
  Schedule {
    pause: Duration.from_seconds(settings.int("ROUND_SECONDS", min: 1, max: 86_400) else 5),
    relaxation: relaxation.Settings {
      min_samples: settings.int("MIN_SAMPLES", min: 0) else 8,
      damping: settings.float("DAMPING", min: 0.0, max: 1.0) else 0.25,
    },
  }
}

data Layout is Row { round: Int }

// A time that's more than a pause away was saved under other settings, and isn't waited for.
fn due_layout() -> sql.Writable<access.Layouts, sql.Everyone> {
  pause = settings.Given<Schedule>.get().pause
  access.for_rounds().layouts
    .where("replaced_at is null and (relax_at <= now() or relax_at > now() + {pause})")
}

pub fn run() {
  jobs_sql.run_due(
    "relaxation",
    due_layout,
    due: none,
    once_per: "round",
    begin,
    job => relax(job.value),
    save,
    jobs.Options {
      waits: [1s, 5s, 30s],
      lease: takeover_after,
      try_timeout: 10m,
      limits: tasks.Limits { cpu: :total(5m) },
    },
    key: "round",
  )
}

// A round that was cut short saved nothing, so it's simply done again.
fn begin(edit _tx: Tx, layout: Layout, _was_cut_short: Bool) -> Int? { layout.round }

fn relax(last_round: Int) -> List<Outcome> {
  // It returns one round of all that it read, under the server's settings.
  claim if succeeds {
    any load(number) returned round {
      any settings.Given<Schedule>.get() returned schedule {
        number == last_round
          and relaxation.is_one_round(round.starts, round.springs, schedule.relaxation, result)
      }
    }
  }

  load(last_round).outcomes(settings.Given<Schedule>.get().relaxation)
}

fn load(last_round: Int) -> Round {
  claim if succeeds {
    any db.all<Start>(_) returned starts { identical(result.starts, starts) }
  }

  tables = access.for_rounds()
  located = layouts.locate(tables.endpoints, last_round)
  var round = Round(db.all<Start>("select id, x, y, z, damping, state from {located}"))
  db.each_batch<Spring>("select * from {tables.springs}", batch => add_batch(edit round, batch))
  round
}

fn add_batch(edit round: Round, batch: [Spring]) {
  claim identical(round.starts, old round.starts)
  claim identical(round.springs, old round.springs + batch)

  for spring in batch { round.add(spring) }
}

data Coordinates is Row { round: Int, outcome: Outcome }

// A round's number is its layout's key, so the database would refuse to apply one twice.
fn save(edit tx: Tx, found: Layout?, outcomes: List<Outcome>) {
  last = found else panic("the latest layout is never deleted")
  round = last.round + 1
  tables = access.for_rounds()
  pause = settings.Given<Schedule>.get().pause

  tx.must_change("update {tables.layouts} set replaced_at = now() where round = {last.round}")
  tx.execute("insert into {tables.layouts} (round, relax_at) values ({round}, now() + {pause})")
  _ = tx.insert_all(tables.coordinates, outcomes.map(outcome => Coordinates { round, outcome }))
  tx.execute("delete from {tables.layouts} where replaced_at < now() - {layouts.kept_for}")
}
