// The queue of runs, which worker.stet does in the background. A recording that's waiting has
// exactly one job, which is saved with it, so it survives a restart and any copy of the server can
// take it.
import error
import json { Json }
import sql { Row }
import server/auth { Owner }
import server/db { Tx }
import server/jobs_sql
import ./access { Recordings }
import ./results { HeardDigit, Status }
import ./thresholds { Thresholds }

// A recording's runs are counted from 1.
pub data Run { recording_id: Int, number: Int }
pub Run is Json { is_saved = true }

// Testers take turns in the queue, so one's large rerun doesn't hold up another's upload.
pub data Runs {}

pub Runs is jobs_sql.Queue<Owner> {
  name = "detection"
  Value = Run
}

pub fn begin_first(edit tx: Tx, tester: Owner, recording_id: Int) {
  claim queue(_, tester, Run { recording_id, number: 1 }) called

  queue(edit tx, tester, Run { recording_id, number: 1 })
}

data Progress is Row { id: Int, run: Int, status: Status }

// Begins a new run of each of these recordings, and returns how many there are. The old result goes
// at once, so a result always belongs to the thresholds beside it.
pub fn rerun(
  edit tx: Tx,
  tester: Owner,
  recordings: sql.Writable<Recordings>,
  limits: Thresholds,
) -> Int {
  // Each recording whose last run had ended gets a job for its next, and no other does.
  claim if succeeds {
    any Tx.all<Progress>(_, _) returned rows {
      result == rows.size
        and queue.calls.size == rows.count(row => row.status != :waiting)
        and every row in rows {
          if row.status != :waiting {
            any queue(_, owner, run) returned _ { owner == tester and run.recording_id == row.id }
          }
        }
    }
  }

  // The lock keeps `worker.save` from ending a job that this is counting on.
  before =
    tx.all<Progress>("select id, run, status from {recordings} order by id for no key update")
  tx.execute("""
    update {recordings}
    set run = run + 1, thresholds = {json.AsText(limits)}, status = {Status.waiting},
      heard = null, digits = null, differences = null, near_misses = null
    """)

  // One that was already waiting has a job, which will go on to the new run.
  for at, recording in before {
    invariant queue.calls.size == before[..at].count(row => row.status != :waiting)
    invariant every row in before[..at] {
      if row.status != :waiting {
        any queue(_, owner, run) returned _ { owner == tester and run.recording_id == row.id }
      }
    }

    if recording.status != :waiting {
      queue(edit tx, tester, Run { recording_id: recording.id, number: recording.run + 1 })
    }
  }

  before.size
}

// Replaces a recording's label, within its run. The old explanation goes at once, and the digits
// stay.
pub fn correct(edit tx: Tx, tester: Owner, recording_id: Int, expected: Str) {
  // It gets a job for the same run exactly when it was `done` with some other label.
  claim if succeeds {
    any lock(_, _, locked_id) returned some(latest) {
      locked_id == recording_id
        and if latest.status is :done and latest.expected != expected {
          queue.calls.size == 1
            and queue(_, tester, Run { recording_id, number: latest.run }) called
        } else {
          queue never called
        }
    }
  }

  // The same label writes nothing.
  claim before Tx.must_change(_, _) {
    any lock(_, _, _) returned some(latest) { latest.expected != expected }
  }

  before = error.found(lock(edit tx, tester, recording_id))
  if before.expected == expected { return }

  // One that's waiting has a job, which will go on to the new label. One that ended with no digits
  // has nothing to explain.
  status = if before.status is :done { Status.waiting } else { before.status }
  tx.must_change("""
    update {access.recordings(tester)}
    set expected = {expected}, status = {status}, differences = null, near_misses = null
    where id = {recording_id}
    """)
  if before.status is :done {
    queue(edit tx, tester, Run { recording_id, number: before.run })
  }
}

pub data Latest is Row {
  id: Int,
  run: Int,
  status: Status,
  expected: Text,
  digits: json.AsText<List<HeardDigit>>?,
}

pub fn lock(edit tx: Tx, tester: Owner, recording_id: Int) -> Latest? {
  tx.find_for_update<Latest>(access.recordings(tester), recording_id)
}

pub fn queue(edit tx: Tx, tester: Owner, run: Run) { Runs {}.add(edit tx, tester, run) }
