// Helpers for the tests that call the server, which `with_server` in ../main.tests runs.
import json
import multipart
import sql
import server/db
import server/scenarios { Reply, TestClient, anonymous, as_user, becomes_true }
import server/test_db
import ../access
import ../results { HeardDigit }
import ../sounds { dialed, mono_file }

// ## Testers and their lines

pub fn credentials(name: Str) -> Text {
  json.object().put("name", name).put("password", "the password of {name}").finish()
}

pub fn sign_up(name: Str) -> TestClient {
  as_user(name).with_login(anonymous().post("/signup", credentials(name)))
}

pub fn log_in(name: Str) -> TestClient {
  as_user(name).with_login(anonymous().post("/login", credentials(name)))
}

pub fn id_of(name: Str) -> Text { anonymous().post("/login", credentials(name)).text_at("id") }

// Returns the line's path.
pub fn add_line(tester: TestClient, name: Str = "Support") -> Text {
  "/lines/{tester.post("/lines", json.object().put("name", name).finish()).int_at("id")}"
}

pub const lower_threshold: Str = `{"thresholds":{"min_level_db":-55}}`

// ## Uploads and corrections

pub fn form_of(parts: [multipart.Part]) -> multipart.EncodedForm {
  multipart.encode(parts) catch e { panic("the form is well made: {e}") }
}

pub fn post_form(tester: TestClient, line: Str, form: multipart.EncodedForm) -> Reply {
  tester.with_header("content-type", form.content_type)
    .call_with_bytes("POST", "{line}/recordings", form.body)
}

pub fn send_form(tester: TestClient, line: Str, parts: [multipart.Part]) -> Reply {
  post_form(tester, line, form_of(parts))
}

pub fn send_file(tester: TestClient, line: Str, file: [u8], expected: Str) -> Reply {
  send_form(tester, line, [
    :file("file", "{tester.name}.wav", "audio/wav", file),
    :field("expected", expected),
  ])
}

pub fn send_channel(
  tester: TestClient,
  line: Str,
  file: [u8],
  channel: Int,
  expected: Str,
) -> Reply {
  send_form(tester, line, [
    :field("channel", "{channel}"),
    :field("expected", expected),
    :file("file", "a", "", file),
  ])
}

pub fn path_of(recording: Reply) -> Text { "/recordings/{recording.int_at("id")}" }

// Returns the recording's path.
pub fn add_recording(tester: TestClient, line: Str, samples: [F64], expected: Str) -> Text {
  path_of(send_file(tester, line, mono_file(samples), expected))
}

// The default thresholds miss its digit.
pub fn add_quiet_recording(tester: TestClient, line: Str) -> Text {
  add_recording(tester, line, dialed("9", db: -50.0), "9")
}

pub fn correct(tester: TestClient, recording: Str, expected: Str) -> Reply {
  tester.patch(recording, json.object().put("expected", expected).finish())
}

// ## Reports

// Waits for the recording's run to end, and returns its report.
pub fn result_of(tester: TestClient, recording: Str) -> Reply {
  expect becomes_true(2m, () => tester.get(recording).text_at("status") != "waiting")
  tester.get(recording)
}

pub fn digit_at(report: Reply, path: Str) -> (Text, Int, Int) {
  (report.text_at("{path}.digit"), report.int_at("{path}.start_ms"), report.int_at("{path}.end_ms"))
}

pub fn differences_in(report: Reply) -> Text {
  List
    .filled_by(report.int_at("differences.size"), at => {
      fields = ["kind", "position", "expected", "heard", "at_ms"]
      "({fields[..].map(field => report.json_at("differences.{at}.{field}").replace("\"", "")).join(", ")})"
    })
    .join(" ")
}

pub fn has_empty_lists(report: Reply) -> Bool {
  report.json_at("differences") == "[]" and report.json_at("near_misses") == "[]"
}

pub fn has_no_lists(report: Reply) -> Bool {
  report.json_at("differences") == "null" and report.json_at("near_misses") == "null"
}

// ## Going straight to the database

// A recording that has its result has no job.
pub fn has_one_job_for_each_waiting() -> Bool {
  test_db.rows("""
    select id from recording
    where (status = 'waiting')::int
      <> (select count(*) from st_jobs where (value::jsonb ->> 'recording_id')::bigint = recording.id)
    """)
    .is_empty()
}

pub fn replace_stored_audio(name: Str, content: [u8]) {
  with db.Pool = db.new_pool(), db.Db = test_db.of_scene() {
    _ = db.must_change(
      "update {access.audio_files(test_db.owner(id_of(name)))} set content = {content}"
    )
  }
}

// Makes a change to Ann's recordings that no route would, and says whether the database took it.
pub fn try_update(changes: sql.Assign<access.Recordings>) -> Bool {
  recordings = access.recordings(test_db.owner(id_of("ann")))
  with db.Pool = db.new_pool(), db.Db = test_db.of_scene() {
    _ = db.must_change("update {recordings} set {changes}") catch _ { return false }
  }

  true
}

// Leaves her recording of 120 ms waiting for a run that has no job.
pub fn try_restart() -> Bool {
  try_update("""
    run = run + 1, status = 'waiting', heard = null, digits = null, differences = null, near_misses = null
    """)
}

pub fn try_result(heard: Str, digits: [(Str, Int, Int)]) -> Bool {
  expect try_restart()
  listed = digits.map(((digit, start_ms, end_ms)) => HeardDigit { digit, start_ms, end_ms })
  try_update("status = 'done', heard = {heard}, digits = {json.AsText(listed)}")
}
