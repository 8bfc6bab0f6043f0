// Runs the detector in the background. A recording that's waiting has exactly one job, which is
// saved with it, so it survives a restart and any copy of the server can take it.
import cores
import error
import json { Json }
import sql { Row }
import tasks
import server/auth { Owner }
import server/db { Tx }
import server/jobs
import server/jobs_sql
import ./access { Recordings }
import ./findings { Explanation, Finding }
import ./results { HeardDigit, Status }
import ./thresholds { Thresholds }
import ./wav { Channel }

// A recording's runs are counted from 1.
data Run { recording_id: Int, number: Int }
Run is Json { is_saved = true }

// Testers take turns in the queue, so one's large rerun doesn't hold up another's upload.
data Runs {}

Runs is jobs_sql.Queue<Owner> {
  name = "detection"
  Value = Run
}

pub fn begin_first(edit tx: Tx, tester: Owner, recording_id: Int) {
  claim queue(_, tester, Run { recording_id, number: 1 }) called

  queue(edit tx, tester, Run { recording_id, number: 1 })
}

data Progress is Row { id: Int, run: Int, status: Status }

// Begins a new run of each of these recordings, and returns how many there are. The old result goes
// at once, so a result always belongs to the thresholds beside it.
pub fn rerun(
  edit tx: Tx,
  tester: Owner,
  recordings: sql.Writable<Recordings>,
  limits: Thresholds,
) -> Int {
  // Each recording whose last run had ended gets a job for its next, and no other does.
  claim if succeeds {
    any Tx.all<Progress>(_, _) returned rows {
      result == rows.size
        and queue.calls.size == rows.count(row => row.status != :waiting)
        and every row in rows {
          if row.status != :waiting {
            any queue(_, owner, run) returned _ { owner == tester and run.recording_id == row.id }
          }
        }
    }
  }

  // The lock keeps `save` from ending a job that this is counting on.
  before =
    tx.all<Progress>("select id, run, status from {recordings} order by id for no key update")
  tx.execute("""
    update {recordings}
    set run = run + 1, thresholds = {json.AsText(limits)}, status = {Status.waiting},
      heard = null, digits = null, differences = null, near_misses = null
    """)

  // One that was already waiting has a job, which will go on to the new run.
  for at, recording in before {
    invariant queue.calls.size == before[..at].count(row => row.status != :waiting)
    invariant every row in before[..at] {
      if row.status != :waiting {
        any queue(_, owner, run) returned _ { owner == tester and run.recording_id == row.id }
      }
    }

    if recording.status != :waiting {
      queue(edit tx, tester, Run { recording_id: recording.id, number: recording.run + 1 })
    }
  }

  before.size
}

// Replaces a recording's label, within its run. The old explanation goes at once, and the digits
// stay.
pub fn correct(edit tx: Tx, tester: Owner, recording_id: Int, expected: Str) {
  // It gets a job for the same run exactly when it was `done` with some other label.
  claim if succeeds {
    any lock(_, _, locked_id) returned some(latest) {
      locked_id == recording_id
        and if latest.status is :done and latest.expected != expected {
          queue.calls.size == 1
            and queue(_, tester, Run { recording_id, number: latest.run }) called
        } else {
          queue never called
        }
    }
  }

  // The same label writes nothing.
  claim before Tx.must_change(_, _) {
    any lock(_, _, _) returned some(latest) { latest.expected != expected }
  }

  before = error.found(lock(edit tx, tester, recording_id))
  if before.expected == expected { return }

  // One that's waiting has a job, which will go on to the new label. One that ended with no digits
  // has nothing to explain.
  status = if before.status is :done { Status.waiting } else { before.status }
  tx.must_change("""
    update {access.recordings(tester)}
    set expected = {expected}, status = {status}, differences = null, near_misses = null
    where id = {recording_id}
    """)
  if before.status is :done {
    queue(edit tx, tester, Run { recording_id, number: before.run })
  }
}

pub fn work() {
  // A recording that crashes the detector, or the server, mustn't be tried forever.
  patience = jobs.Options { give_up: :after_tries(10) }
  Runs {}.run(
    :exact,
    (tester: Owner, job: jobs.Job<Run>) => {
      jobs_sql.unless_given_up(job, patience, () => listen(tester, job.value.recording_id))
    },
    save,
    jobs.Options {
      give_up: :not_ever,  // so that `save` can mark the recording as failed
      max_concurrent: 3,   // Each holds a whole recording in memory.
      try_timeout: 5m,
      limits: tasks.Limits { cpu: :total(1m) },
    },
  )
}

data Source is Row {
  run: Int,
  channel: Channel?,
  expected: Text,
  thresholds: json.AsText<Thresholds>,
  content: List<u8>,
}

data Answer { run: Int, expected: Text, finding: Finding }

// Does the recording's latest run, which may be later than the job's. Returns none if it was
// deleted.
fn listen(tester: Owner, recording_id: Int) -> Answer? {
  // The answer is labeled with the run and the expected digits that its finding is for.
  claim before findings.of_file(file, channel, limits, expected) {
    last db.one<Source>(_) returned some(stored)
      and file == stored.content
      and (channel, limits) == (stored.channel, stored.thresholds.value)
      and expected == stored.expected.bytes
  }

  claim if succeeds {
    any db.one<Source>(_) returned row {
      if row is some(stored) {
        result is some(answer) and answer.run == stored.run and answer.expected == stored.expected
      } else {
        result is none
      }
    }
  }

  source = try db.one<Source>("""
    select recording.run, recording.channel, recording.expected, recording.thresholds, file.content
    from {access.recordings(tester)} recording
    join {access.audio_files(tester)} file on file.recording_id = recording.id
    where recording.id = {recording_id}
    """)

  finding = cores.compute(() => {
    findings.of_file(source.content, source.channel, source.thresholds.value, source.expected.bytes)
  }) catch e {
    fail jobs.give_up(error.other("the stored audio of recording {recording_id} {e.message}"))
  }

  Answer {
    run: source.run,
    expected: source.expected,
    finding: finding else fail error.unavailable("it was interrupted"),
  }
}

fn save(tester: Owner, edit tx: Tx, job: Run, outcome: jobs_sql.Outcome<Answer?>) {
  // An answer is stored only in the job's recording, while that's locked and still at the answer's
  // run and label. So an earlier run never overwrites a later one. Nor are digits ever replaced.
  claim before store(_, owner, id, finding) {
    owner == tester
      and (any lock(_, _, locked_id) returned some(latest) {
        locked_id == job.recording_id
          and id == latest.id
          and latest.digits is none
          and match outcome {
            :answered(found) =>
              found == some(Answer { run: latest.run, expected: latest.expected, finding })
            :unknown => latest.run == job.number and finding is :failed
          }
      })
  }

  // Digits that were kept get an explanation only from an answer for their own run and latest
  // label.
  claim before store_explanation(_, owner, id, explanation) {
    owner == tester
      and (any lock(_, _, locked_id) returned some(latest) {
        locked_id == job.recording_id
          and id == latest.id
          and latest.digits is some(kept)
          and match outcome {
            :answered(found) => found is some(answer)
              and (answer.run, answer.expected) == (latest.run, latest.expected)
              and explanation == explanation_if_heard_alike(kept.value, answer.finding)
            :unknown => latest.run == job.number and explanation is none
          }
      })
  }

  // Unless the recording was deleted, it gets its result or else another job, and never both.
  claim if succeeds {
    if outcome is :answered(none) or (lock returned none) {
      store never called and store_explanation never called and queue never called
    } else {
      store.calls.size + store_explanation.calls.size + queue.calls.size == 1
    }
  }

  // It gets another job only if the answer is out of date, and that job is for its latest run.
  claim before queue(_, owner, next) {
    owner == tester
      and (any lock(_, _, _) returned some(latest) {
        next == Run { ..job, number: latest.run } and match outcome {
          :answered(found) =>
            found is some(stale) and (stale.run != latest.run or stale.expected != latest.expected)
          :unknown => job.number != latest.run
        }
      })
  }

  // It was deleted.
  latest = lock(edit tx, tester, job.recording_id) else return

  answer = match outcome {
    :answered(found) => found else return
    :unknown => Answer { run: job.number, expected: latest.expected, finding: :failed }
  }

  // If a rerun or a correction was asked for meanwhile, this answer is out of date.
  if latest.run != answer.run or latest.expected != answer.expected {
    return queue(edit tx, tester, Run { ..job, number: latest.run })
  }

  // A recording that already has its digits was only corrected.
  if latest.digits is some(kept) {
    return store_explanation(
      edit tx,
      tester,
      latest.id,
      explanation_if_heard_alike(kept.value, answer.finding),
    )
  }

  store(edit tx, tester, latest.id, answer.finding)
}

// A finding explains the digits that were kept only if it has the same ones.
fn explanation_if_heard_alike(kept: [HeardDigit], finding: Finding) -> Explanation? {
  claim if finding is :digits(found, explanation) and findings.are_heard_alike(found, kept) {
    result == some(explanation)
  } else {
    result is none
  }

  :digits(found, explanation) = finding else return none
  if findings.are_same_digits(found, kept) { explanation } else { none }
}

data Latest is Row {
  id: Int,
  run: Int,
  status: Status,
  expected: Text,
  digits: json.AsText<List<HeardDigit>>?,
}

fn lock(edit tx: Tx, tester: Owner, recording_id: Int) -> Latest? {
  tx.find_for_update<Latest>(access.recordings(tester), recording_id)
}

fn queue(edit tx: Tx, tester: Owner, run: Run) { Runs {}.add(edit tx, tester, run) }

fn store(edit tx: Tx, tester: Owner, recording_id: Int, finding: Finding) {
  changes: sql.Assign<Recordings> = match finding {
    :digits(digits, explanation) => {
      heard = digits.map(each => each.digit).join("")
      """
        status = {Status.done}, heard = {heard}, digits = {json.AsText(digits)},
          differences = {json.AsText(explanation.differences)},
          near_misses = {json.AsText(explanation.near_misses)}
        """
    }
    :too_many_digits => "status = {Status.too_many_digits}"
    :failed => "status = {Status.failed}"
  }

  tx.must_change("update {access.recordings(tester)} set {changes} where id = {recording_id}")
}

fn store_explanation(edit tx: Tx, tester: Owner, recording_id: Int, explanation: Explanation?) {
  var changes: sql.Assign<Recordings> = "status = {Status.done}"
  if explanation is some(found) {
    changes.add(
      "differences = {json.AsText(found.differences)}, near_misses = {json.AsText(found.near_misses)}"
    )
  }

  tx.must_change("update {access.recordings(tester)} set {changes} where id = {recording_id}")
}
