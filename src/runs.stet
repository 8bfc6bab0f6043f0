// Runs the detector in the background, on each recording that's waiting. The recording's row is the
// job, so it survives a restart, and any copy of the server can take it.
import cores
import error
import json { Json }
import sql { Row }
import tasks
import server/auth { Owner }
import server/db { Tx }
import server/jobs
import server/jobs_sql
import ./access
import ./detector
import ./keypad
import ./thresholds { Thresholds }
import ./wav { Channel }

// Only a run that's `done` has digits.
pub type Status = waiting | done | too_many_digits | failed
pub Status is Json
pub Status is Row

pub data HeardDigit { digit: Text, start_ms: Int, end_ms: Int }
pub HeardDigit is Json { is_saved = true }

// A recording's latest run. `run` counts them from 1.
data Run is Row {
  id: Int,
  run: Int,
  tries: Int,
  channel: Channel?,
  thresholds: json.AsText<Thresholds>,
}

data Outcome { run: Int, digits: List<HeardDigit>? }

// Begins a new run of each of these recordings, in place of any that's under way, and returns how
// many there are. The old result goes at once, so a result always belongs to the thresholds beside
// it.
pub fn rerun(edit tx: Tx, recordings: sql.Writable<access.Recordings>, limits: Thresholds) -> Int {
  tx.execute_and_count("""
    update {recordings}
    set run = run + 1, thresholds = {json.AsText(limits)}, status = {Status.waiting}, tries = 0,
      heard = null, digits = null
    """)
}

// A recording that crashes the detector, or the server, mustn't be tried forever.
const max_tries = 10

pub fn work() {
  jobs_sql.run_due_as_owner(
    "detection",
    access.waiting_recordings,
    none,
    once_per: "run",
    begin,
    listen,
    save,
    // Each holds a whole recording in memory.
    jobs.Options { max_concurrent: 3, try_timeout: 5m, limits: tasks.Limits { cpu: :total(1m) } },
  )
}

fn begin(tester: Owner, edit tx: Tx, waiting: Run, _was_cut_short: Bool) -> Run? {
  recordings = access.recordings(tester)
  if waiting.tries >= max_tries {
    tx.must_change("update {recordings} set status = {Status.failed} where id = {waiting.id}")
    return none
  }

  tx.must_change("update {recordings} set tries = tries + 1 where id = {waiting.id}")
  waiting
}

// Returns none if the recording has been deleted.
fn listen(tester: Owner, job: jobs.Job<Run>) -> Outcome? {
  wanted = job.value
  file = try db.one<List<u8>>(
    "select content from {access.audio_files(tester)} where recording_id = {wanted.id}"
  )
  cores.compute(() => Outcome { run: wanted.run, digits: digits_in(file, wanted) })
    else fail error.unavailable("the detection was interrupted")
}

// Returns none if there are too many.
fn digits_in(file: [u8], wanted: Run) -> List<HeardDigit>? {
  audio = wav.parse(file) catch e { panic("an upload was checked, but now it {e.message}") }
  found = detector.detect(audio, wanted.channel, wanted.thresholds.value)
  if found.size > keypad.max_digits { return none }
  found.map(digit => HeardDigit {
    digit: "{Char(digit.key.symbol())}",
    start_ms: digit.start_ms,
    end_ms: digit.end_ms,
  })
}

fn save(tester: Owner, edit tx: Tx, latest: Run?, answer: Outcome?) {
  (some(recording), some(outcome)) = (latest, answer) else return

  // If a rerun was asked for meanwhile, this answer is out of date, and the row is still waiting.
  if recording.run != outcome.run { return }

  result: sql.Assign<access.Recordings> = if outcome.digits is some(digits) {
    heard = digits.map(each => each.digit).join("")
    "status = {Status.done}, heard = {heard}, digits = {json.AsText(digits)}"
  } else {
    "status = {Status.too_many_digits}"
  }

  tx.must_change("update {access.recordings(tester)} set {result} where id = {recording.id}")
}
