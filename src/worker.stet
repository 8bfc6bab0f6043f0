// Does the jobs that runs.stet has queued, and stores their results.
import cores
import error
import json
import sql { Row }
import tasks
import server/auth { Owner }
import server/db { Tx }
import server/jobs
import server/jobs_sql { Queue }
import ./access { Recordings }
import ./findings { Explanation, Finding }
import ./results { HeardDigit, Status }
import ./runs { Run, Runs, lock, queue }
import ./thresholds { Thresholds }
import ./wav { Channel }

pub fn work() {
  // A recording that crashes the detector, or the server, mustn't be tried forever.
  patience = jobs.Options { give_up: :after_tries(10) }
  Runs {}.run(
    :exact,
    (tester: Owner, job: jobs.Job<Run>) => {
      jobs_sql.unless_given_up(job, patience, () => listen(tester, job.value.recording_id))
    },
    save,
    jobs.Options {
      give_up: :not_ever,  // so that `save` can mark the recording as failed
      max_concurrent: 3,   // Each holds a whole recording in memory.
      try_timeout: 5m,
      limits: tasks.Limits { cpu: :total(1m) },
    },
  )
}

data Source is Row {
  run: Int,
  channel: Channel?,
  expected: Text,
  thresholds: json.AsText<Thresholds>,
  content: List<u8>,
}

data Answer { run: Int, expected: Text, finding: Finding }

// Does the recording's latest run, which may be later than the job's. Returns none if it was
// deleted.
fn listen(tester: Owner, recording_id: Int) -> Answer? {
  // The answer is labeled with the run and the expected digits that its finding is for.
  claim before findings.of_file(file, channel, limits, expected) {
    last db.one<Source>(_) returned some(stored)
      and file == stored.content
      and (channel, limits) == (stored.channel, stored.thresholds.value)
      and expected == stored.expected.bytes
  }

  claim if succeeds {
    any db.one<Source>(_) returned row {
      if row is some(stored) {
        result is some(answer) and answer.run == stored.run and answer.expected == stored.expected
      } else {
        result is none
      }
    }
  }

  source = try db.one<Source>("""
    select recording.run, recording.channel, recording.expected, recording.thresholds, file.content
    from {access.recordings(tester)} recording
    join {access.audio_files(tester)} file on file.recording_id = recording.id
    where recording.id = {recording_id}
    """)

  finding = cores.compute(() => {
    findings.of_file(source.content, source.channel, source.thresholds.value, source.expected.bytes)
  }) catch e {
    fail jobs.give_up(error.other("the stored audio of recording {recording_id} {e.message}"))
  }

  Answer {
    run: source.run,
    expected: source.expected,
    finding: finding else fail error.unavailable("it was interrupted"),
  }
}

fn save(tester: Owner, edit tx: Tx, job: Run, outcome: jobs_sql.Outcome<Answer?>) {
  // An answer is stored only in the job's recording, while that's locked and still at the answer's
  // run and label. So an earlier run never overwrites a later one.
  claim before store(_, owner, id, update) {
    owner == tester
      and (any lock(_, _, locked_id) returned some(latest) {
        locked_id == job.recording_id and id == latest.id and match outcome {
          :answered(found) => found is some(answer)
            and (answer.run, answer.expected) == (latest.run, latest.expected)
            and update == update_for(answer.finding, latest.digits?.value)
          :unknown =>
            latest.run == job.number and update == update_for(:failed, latest.digits?.value)
        }
      })
  }

  // Unless the recording was deleted, it gets its result or else another job, and never both.
  claim if succeeds {
    if outcome is :answered(none) or (lock returned none) {
      store never called and queue never called
    } else {
      store.calls.size + queue.calls.size == 1
    }
  }

  // It gets another job only if the answer is out of date, and that job is for its latest run.
  claim before queue(_, owner, next) {
    owner == tester
      and (any lock(_, _, _) returned some(latest) {
        next == Run { ..job, number: latest.run } and match outcome {
          :answered(found) =>
            found is some(stale) and (stale.run != latest.run or stale.expected != latest.expected)
          :unknown => job.number != latest.run
        }
      })
  }

  // It was deleted.
  latest = lock(edit tx, tester, job.recording_id) else return

  answer = match outcome {
    :answered(found) => found else return
    :unknown => Answer { run: job.number, expected: latest.expected, finding: :failed }
  }

  // If a rerun or a correction was asked for meanwhile, this answer is out of date.
  if latest.run != answer.run or latest.expected != answer.expected {
    return queue(edit tx, tester, Run { ..job, number: latest.run })
  }

  store(edit tx, tester, latest.id, update_for(answer.finding, latest.digits?.value))
}

// What a job writes to its recording. A part that's none is left as it is.
data Update { status: Status, digits: List<HeardDigit>? = none, explanation: Explanation? = none }

// A recording that has `kept` its digits was only corrected.
fn update_for(take finding: Finding, kept: List<HeardDigit>?) -> Update {
  // A new run gets just what was found.
  claim if kept is none {
    match finding {
      :digits(digits, explanation) => result == Update { status: :done, digits, explanation }
      :too_many_digits => result == Update { status: :too_many_digits }
      :failed => result == Update { status: :failed }
    }
  }

  // Digits are never replaced, and they're explained exactly when they've been heard again.
  claim if kept is some(digits) {
    if finding is :digits(found, explanation) and findings.are_heard_alike(found, digits) {
      result == Update { status: :done, explanation }
    } else {
      result == Update { status: :done }
    }
  }

  match take finding {
    :digits(digits, explanation) => {
      old_digits = kept else return Update { status: :done, digits, explanation }
      is_heard_again = findings.are_same_digits(digits, old_digits)
      Update { status: :done, explanation: if is_heard_again { explanation } else { none } }
    }
    :too_many_digits | :failed if kept is not none => Update { status: :done }
    :too_many_digits => Update { status: :too_many_digits }
    :failed => Update { status: :failed }
  }
}

fn store(edit tx: Tx, tester: Owner, recording_id: Int, update: Update) {
  var changes: sql.Assign<Recordings> = "status = {update.status}"
  if update.digits is some(digits) {
    heard = digits.map(each => each.digit).join("")
    changes.add("heard = {heard}, digits = {json.AsText(digits)}")
  }

  if update.explanation is some(explanation) {
    changes.add("differences = {json.AsText(explanation.differences)}")
    changes.add("near_misses = {json.AsText(explanation.near_misses)}")
  }

  tx.must_change("update {access.recordings(tester)} set {changes} where id = {recording_id}")
}
