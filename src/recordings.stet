// The routes for recordings.
import error
import format
import json { Json }
import multipart
import sql { Row }
import server/auth { Owner }
import server/db { Page, Tx }
import server/http { Accepted, Created, SignedIn }
import server/owned
import server/row
import server/row_ids { Id }
import server/verbs { Verbs }
import ./access { Recordings, Writer }
import ./keypad
import ./lines
import ./results { Difference, HeardDigit, NearMiss, Status }
import ./runs
import ./thresholds { Thresholds }
import ./upload
import ./writes

pub fn add_routes(edit router: http.Router<Text>) {
  router.with(
    http.Options { max_body: upload.max_form_bytes, memory: 512 << 20, cpu: 2s },
    group => {
      writes.add(edit group, "POST /lines/:id/recordings", add_recording)
    },
  )

  router.query("GET /recordings", list_recordings)
  router.query("GET /recordings/:id", show_recording)
  writes.add(edit router, "PATCH /recordings/:id", correct_recording)
  writes.add(edit router, "DELETE /recordings/:id", delete_recording)
  writes.add(edit router, "POST /recordings/:id/rerun", rerun_recording)
  writes.add(edit router, "POST /lines/:id/rerun", rerun_line)
}

const max_recordings_per_tester = 100_000
const max_bytes_per_tester = 10 << 30

data Summary is Row {
  id: Id<Recordings>,
  line_id: Int,
  name: Text,
  uploaded_at: Moment,
  duration_ms: Int,
  channel: Int?,
  expected: Text,
  run: Int,
  status: Status,
  heard: Text?,
  is_flagged: Bool?,
}

Summary is Json { writes_null = true }

data Recording is Row {
  summary: Summary,
  thresholds: json.AsText<Thresholds>,
  digits: json.AsText<List<HeardDigit>>?,
  differences: json.AsText<List<Difference>>?,
  near_misses: json.AsText<List<NearMiss>>?,
}

data Report {
  summary: format.Flat<Summary>,
  thresholds: Thresholds,
  digits: List<HeardDigit>?,
  differences: List<Difference>?,
  near_misses: List<NearMiss>?,
}

Report is Json { writes_null = true }

fn add_recording(
  tester: Writer,
  edit tx: Tx,
  id: Int,
  sent: http.Later<multipart.Form>,
) -> Created<Summary> {
  // An upload that's accepted has a job, in the same transaction.
  claim if succeeds {
    runs.begin_first(_, tester.owner, result.value.id.value) called
  }

  form = upload.read_form(sent)
  line = lines.find(edit tx, tester.owner, id)
  new = upload.from_form(form)
  check_quota(edit tx, tester.owner, new.file.size)

  added = row.required(tx.execute_one<Summary>("""
    insert into {access.recordings(tester.owner)}
      (line_id, name, duration_ms, channel, expected, thresholds)
    values ({line.id}, {new.name}, {new.duration_ms}, {new.channel}, {new.expected}, {line.thresholds})
    returning *
    """))
  tx.execute("""
    insert into {access.audio_files(tester.owner)} (recording_id, size_bytes, content)
    values ({added.id}, {new.file.size}, {new.file})
    """)
  runs.begin_first(edit tx, tester.owner, added.id.value)
  Created(added)
}

data Usage is Row { files: Int, bytes: Int }

fn check_quota(edit tx: Tx, tester: Owner, more_bytes: Size) {
  used = row.required(tx.one<Usage>("""
    select count(*) as files, coalesce(sum(size_bytes), 0) as bytes from {access.audio_files(tester)}
    """))
  if used.files >= max_recordings_per_tester or used.bytes + more_bytes > max_bytes_per_tester {
    fail error.conflict(
      "you have no room for this recording, so delete some first",
      code: "over_quota",
    )
  }
}

data Filter is http.Query { line_id: Int? = none, status: Status? = none, is_flagged: Bool? = none }

// The newest come first.
fn list_recordings(
  tester: SignedIn<Text>,
  edit tx: Tx,
  filter: Filter,
  wanted: owned.Wanted<100>,
) -> Page<Summary> {
  var rows = access.recordings(tester.owner()).read_only()
  if filter.line_id is some(line_id) { rows = rows.where("line_id = {line_id}") }
  if filter.status is some(status) { rows = rows.where("status = {status}") }
  if filter.is_flagged is some(is_flagged) { rows = rows.where("is_flagged = {is_flagged}") }
  tx.page<Summary>(rows, "id desc", wanted.page())
}

fn show_recording(tester: SignedIn<Text>, edit tx: Tx, id: Int) -> Report {
  found = error.found(tx.find<Recording>(access.recordings(tester.owner()), id))
  Report {
    summary: format.Flat(found.summary),
    thresholds: found.thresholds.value,
    digits: found.digits?.value,
    differences: found.differences?.value,
    near_misses: found.near_misses?.value,
  }
}

data Correction is Json { expected: Text }

fn correct_recording(tester: Writer, edit tx: Tx, id: Int, correction: Correction) -> Summary {
  // A label is passed on unchanged, and only if an upload could have it.
  claim before runs.correct(_, _, _, label) { keypad.is_sequence(label) }
  claim if succeeds {
    runs.correct(_, tester.owner, id, correction.expected) returned _
  }

  upload.check_label(correction.expected)
  runs.correct(edit tx, tester.owner, id, correction.expected)
  row.required(tx.find<Summary>(access.recordings(tester.owner), id))
}

// The foreign key deletes its audio too.
fn delete_recording(tester: Writer, edit tx: Tx, id: Int) {
  tx.must_change("delete from {access.recordings(tester.owner)} where id = {id}")
}

data Queued is Json { recordings: Int }

// A rerun uses the thresholds that the line has when it's asked for.
fn rerun_recording(tester: Writer, edit tx: Tx, id: Int) -> Accepted<Queued> {
  claim if succeeds { runs.rerun(_, tester.owner, _, _) returned _ }

  recordings = access.recordings(tester.owner)
  line_id = error.found(tx.one<Int>("select line_id from {recordings} where id = {id}"))
  limits = lines.find(edit tx, tester.owner, line_id).thresholds.value
  Accepted(Queued {
    recordings: runs.rerun(edit tx, tester.owner, recordings.where("id = {id}"), limits),
  })
}

fn rerun_line(tester: Writer, edit tx: Tx, id: Int) -> Accepted<Queued> {
  claim if succeeds { runs.rerun(_, tester.owner, _, _) returned _ }

  limits = lines.find(edit tx, tester.owner, id).thresholds.value
  on_line = access.recordings(tester.owner).where("line_id = {id}")
  Accepted(Queued { recordings: runs.rerun(edit tx, tester.owner, on_line, limits) })
}
