// These tests run the real server beside an empty database, on a simulated network and clock.
import json
import tasks
import server/access_test { Customer }
import server/db { Schema }
import server/request_search
import server/scenarios { Reply, TestClient, anonymous, becomes_true, kill, start, wait }
import server/test_db
import server/two_worlds
import ./sounds { dialed, mono_file, plain_call, quiet_call, silence }
import ./thresholds { Thresholds }
import ./scenes/steps {
  add_line, add_quiet_recording, add_recording, correct, differences_in, digit_at, has_empty_lists,
  has_no_lists, has_one_job_for_each_waiting, id_of, log_in, lower_threshold, replace_stored_audio,
  result_of, send_file, sign_up, try_restart, try_result, try_update,
}

with main

pub fn with_server(scene: fn()) { test_db.run(main, database.Migrations.steps, scene) }

// ## Corrections

// Returns the report, once the new label has been explained.
fn corrected(tester: TestClient, recording: Str, expected: Str) -> Reply {
  expect correct(tester, recording, expected).status() == 200
  result_of(tester, recording)
}

// Whether the reports agree on all that a correction has to leave alone.
fn is_same_run(before: Reply, after: Reply) -> Bool {
  ["id", "uploaded_at", "run", "thresholds", "heard", "digits"].all(
    field => before.json_at(field) == after.json_at(field)
  )
}

test "correcting a mistyped label clears the flag, and keeps the run and its place in the list" {
  with_server(() => {
    ann = sign_up("ann")
    line = add_line(ann)
    recording = add_recording(ann, line, plain_call(), "43#")
    _ = result_of(ann, add_recording(ann, line, dialed("1"), "1"))
    before = result_of(ann, recording)
    expect ann.get("/recordings?is_flagged=true").int_at("items.0.id") == before.int_at("id")

    reply = correct(ann, recording, "42#")
    expect reply.status() == 200 and reply.int_at("id") == before.int_at("id")
    expect reply.text_at("expected") == "42#" and reply.text_at("heard") == "42#"

    after = result_of(ann, recording)
    expect after.json_at("is_flagged") == "false" and has_empty_lists(after)
    expect after.int_at("run") == 1 and is_same_run(before, after)
    expect ann.get("/recordings?is_flagged=true").int_at("items.size") == 0
    expect correct(ann, recording, "42#").body == ann.get("/recordings").json_at("items.1")
  })
}

test "a label that's corrected to nothing makes every digit extra" {
  with_server(() => {
    ann = sign_up("ann")
    recording = add_recording(ann, add_line(ann), plain_call(), "42#")
    _ = result_of(ann, recording)
    report = corrected(ann, recording, "")
    expect report.json_at("is_flagged") == "true"
    expect differences_in(report)
      == "(extra, 1, null, 4, 120) (extra, 1, null, 2, 360) (extra, 1, null, #, 600)"
  })
}

fn has_quiet_two_as_near_miss(report: Reply) -> Bool {
  report.int_at("near_misses.size") == 1
    and digit_at(report, "near_misses.0") == ("2", 360, 480)
    and report.json_at("near_misses.0.needs") == `{"min_level_db":-46.32}`
}

test "each new label gets its own differences and near misses" {
  with_server(() => {
    ann = sign_up("ann")
    recording = add_recording(ann, add_line(ann), quiet_call(), "4#")
    before = result_of(ann, recording)
    expect before.json_at("is_flagged") == "false"

    first = corrected(ann, recording, "42#")
    expect first.json_at("is_flagged") == "true" and has_quiet_two_as_near_miss(first)
    expect differences_in(first) == "(missing, 2, 2, null, 240)"

    second = corrected(ann, recording, "45#")
    expect differences_in(second) == "(missing, 2, 5, null, 240)"
    expect second.json_at("near_misses") == "[]"
    expect second.int_at("run") == 1 and is_same_run(before, second)
  })
}

test "a correction keeps its run's thresholds, and a rerun keeps the new label" {
  with_server(() => {
    ann = sign_up("ann")
    line = add_line(ann)
    recording = add_recording(ann, line, quiet_call(), "4#")
    _ = result_of(ann, recording)
    _ = ann.patch(line, `{"thresholds":{"min_level_db":-50}}`)
    report = corrected(ann, recording, "42#")
    expect report.text_at("heard") == "4#" and report.json_at("thresholds.min_level_db") == "-40.00"
    expect has_quiet_two_as_near_miss(report)

    _ = ann.post("{recording}/rerun", "")
    rerun = result_of(ann, recording)
    expect rerun.int_at("run") == 2 and rerun.text_at("heard") == "42#"
    expect rerun.json_at("is_flagged") == "false"
  })
}

test "a correction that's refused, or has the same label, changes nothing" {
  with_server(() => {
    ann = sign_up("ann")
    recording = add_recording(ann, add_line(ann), plain_call(), "43#")
    before = result_of(ann, recording).body
    for (body, status) in [
      (`{"expected": "4 2"}`, 400),
      (`{"expected": "42a"}`, 400),
      (`{"expected": null}`, 400),
      (`{"expected": 42}`, 400),
      (`{}`, 400),
      (`{"expected": "42#", "channel": 1}`, 400),
      (`{"expected": "43#"}`, 200),
    ] {
      expect ann.patch(recording, body).status() == status and ann.get(recording).body == before
    }

    too_long = correct(ann, recording, "1".repeat(10_001))
    expect too_long.status() == 400 and too_long.contains("expected: has to be")
    expect ann.get(recording).body == before and has_one_job_for_each_waiting()
    expect corrected(ann, recording, "1".repeat(10_000)).int_at("differences.size") == 10_000
  })
}

test "a recording that's deleted, or another tester's, can't be corrected" {
  with_server(() => {
    ann = sign_up("ann")
    recording = add_recording(ann, add_line(ann), plain_call(), "43#")
    before = result_of(ann, recording).body
    expect correct(sign_up("bob"), recording, "42#").status() == 404
    expect ann.get(recording).body == before
    expect ann.delete(recording).status() == 204 and correct(ann, recording, "42#").status() == 404
  })
}

test "a correction of a recording whose audio was damaged keeps its digits" {
  with_server(() => {
    ann = sign_up("ann")
    recording = add_recording(ann, add_line(ann), dialed("7"), "7")
    before = result_of(ann, recording)
    replace_stored_audio("ann", "damaged")
    after = corrected(ann, recording, "8")
    expect after.text_at("status") == "done" and after.json_at("is_flagged") == "true"
    expect is_same_run(before, after) and has_no_lists(after)
  })
}

test "a run that ended with no digits only gets its new label" {
  status: Str = each("failed", "too_many_digits")
  with_server(() => {
    ann = sign_up("ann")
    recording = add_recording(ann, add_line(ann), dialed("7"), "8")
    _ = result_of(ann, recording)
    expect try_restart() and try_update("status = {status}")

    report = corrected(ann, recording, "7")
    expect report.text_at("status") == status and report.text_at("expected") == "7"
    expect report.json_at("is_flagged") == "true" and report.json_at("heard") == "null"
    expect has_one_job_for_each_waiting()
  })
}

// Today's detector hears a 7 from 0 to 60 ms.
test "a correction keeps an earlier version's digits, and explains them if they're still heard" {
  (heard, end_ms, is_explained) = each(("7", 60, true), ("7", 48, false), ("4", 60, false))
  with_server(() => {
    ann = sign_up("ann")
    recording = add_recording(ann, add_line(ann), dialed("7"), "4")
    _ = result_of(ann, recording)
    expect try_result(heard, [(heard, 0, end_ms)])
    before = ann.get(recording)
    expect corrected(ann, recording, "4").body == before.body

    after = corrected(ann, recording, "8")
    expect is_same_run(before, after) and after.json_at("digits.0.low_db") == "null"
    expect after.text_at("status") == "done" and after.json_at("is_flagged") == "true"
    expect if is_explained {
      differences_in(after) == "(wrong, 1, 8, 7, 0)"
    } else {
      has_no_lists(after)
    }
  })
}

test "a run or an explanation that's under way goes on to the new label" {
  (is_rerun, delay) = (each(false, true), 1ms * each(0..8))
  with_server(() => {
    ann = sign_up("ann")
    line = add_line(ann)
    recording = add_recording(ann, line, quiet_call(), "45#")
    before = result_of(ann, recording)

    // Every label here is flagged, so the database wouldn't notice the wrong one's explanation.
    _ = if is_rerun { ann.post("{recording}/rerun", "") } else { correct(ann, recording, "46#") }
    wait(delay)
    report = corrected(ann, recording, "42#")
    expect differences_in(report) == "(missing, 2, 2, null, 240)"
    expect has_quiet_two_as_near_miss(report) and has_one_job_for_each_waiting()
    expect report.json_at("digits") == before.json_at("digits")
  })
}

test "corrections and a rerun at once leave the last label with the rerun's result" {
  with_server(() => {
    ann = sign_up("ann")
    line = add_line(ann)
    recording = add_quiet_recording(ann, line)
    _ = result_of(ann, recording)
    _ = ann.patch(line, lower_threshold)
    statuses = tasks.map_index(5, i => match i {
      2 => ann.post("{recording}/rerun", "").status()
      else => correct(ann, recording, "{i}").status()
    })

    expect statuses == [200, 200, 202, 200, 200] and has_one_job_for_each_waiting()
    report = result_of(ann, recording)
    expect report.int_at("run") == 2
    expect differences_in(report) == "(wrong, 1, {report.text_at("expected")}, 9, 0)"
  })
}

test "whatever fails, a correction that was accepted is explained, and the digits stay" {
  set_time_limit(5m)
  with_server(() => {
    ann = sign_up("ann")
    recording = add_recording(ann, add_line(ann), dialed("7"), "8")
    before = result_of(ann, recording)
    asked = simulate(() => {
      reply = correct(ann, recording, "9")
      wait(1s)
      reply
    })

    expect becomes_true(2m, () => ann.get(recording).end is :status(200))
    expect has_one_job_for_each_waiting() and is_same_run(before, ann.get(recording))
    after = result_of(ann, recording)
    was_saved = after.text_at("expected") == "9"
    expect was_saved or (asked.end is not :status(200) and after.body == before.body)
    expect is_same_run(before, after)
    expect differences_in(after) == "(wrong, 1, {after.text_at("expected")}, 7, 0)"
  })
}

// ## Sharing the server

// Holds Ann's lock for two seconds, as a rerun of a large line does.
fn hold_up_writes(ann_id: Str) {
  with db.Pool = db.new_pool(), db.Db = test_db.of_scene() {
    db.transaction_no_retry(tx => {
      tx.lock(test_db.owner(ann_id))
      _ = tx.one<Int>("select 1")
      wait(2s)
    })
  }
}

// Returns how long Bob takes to read and to write, when he begins as Ann's writes are held up.
fn time_to_tune(bob: TestClient, line: Str) -> Duration {
  wait(500ms)
  began = Clock.monotonic()
  expect bob.get(line).status() == 200 and bob.patch(line, lower_threshold).status() == 200
  Clock.monotonic() - began
}

type Write =
  | add_line
  | tune_line
  | delete_line
  | upload
  | correct
  | delete_recording
  | rerun
  | rerun_line

// There are more of them than the server has connections to the database.
test "one tester's queue of writes doesn't hold up another tester" {
  write = each(Write.all)
  with_server(() => {
    (ann, bob, ann_id) = (sign_up("ann"), sign_up("bob"), id_of("ann"))
    (line, spare, bobs_line) = (add_line(ann), add_line(ann, "Spare"), add_line(bob))
    recording = add_recording(ann, line, silence(12), "")
    (_, statuses, taken) = tasks.all(
      () => hold_up_writes(ann_id),
      () => tasks.map_index(24, i => {
        wait(100ms)
        reply = match write {
          :add_line => ann.post("/lines", json.object().put("name", "Line {i}").finish())
          :tune_line => ann.patch(line, lower_threshold)
          :delete_line => ann.delete(spare)
          :upload => send_file(ann, line, mono_file(silence(12)), "")
          :correct => correct(ann, recording, "{i}")
          :delete_recording => ann.delete(recording)
          :rerun => ann.post("{recording}/rerun", "")
          :rerun_line => ann.post("{line}/rerun", "")
        }

        reply.status()
      }),
      () => time_to_tune(bob, bobs_line),
    )

    expect taken < 500ms

    // Her own writes only wait, and none is turned away.
    if write is :delete_line | :delete_recording {
      expect statuses.sorted() == List.filled(1, 204) + List.filled(23, 404)
    } else {
      expect statuses.all(status => 200 <= status <= 202)
    }
  })
}

// ## Against a model

type Tester = ann | bob
type RecordingIndex = Int where 0 <= it < 3

// The keys that are dialed, and those that are expected.
table Sequence | text: Str {
  nothing      | ""
  one          | "1"
  twice        | "11"
  two          | "1#"
}

// A quiet recording is heard only by a line that's been tuned to be sensitive.
data LabeledCall { dialed: Sequence, expected: Sequence, is_quiet: Bool }

// A `RecordingIndex` may name the other tester's recording.
type Action =
  | upload(Tester, LabeledCall)
  | tune(Tester, is_sensitive: Bool)
  | rerun(Tester, RecordingIndex)
  | rerun_line(Tester)
  | correct(Tester, RecordingIndex, Sequence)
  | delete(Tester, RecordingIndex)
  | crash
  | pause

type Actions = List<Action> where it.size <= 12

data Kept {
  path: Text,
  owner: Tester,
  call: LabeledCall,
  run: Int,
  is_sensitive: Bool,
  // Its label has changed during this run.
  is_corrected: Bool = false,
}

fn Kept.heard(self) -> Str {
  if @call.is_quiet and not @is_sensitive { "" } else { @call.dialed.text }
}

fn Kept.begin_run(edit self, is_sensitive: Bool) {
  @run += 1
  @is_sensitive = is_sensitive
  @is_corrected = false
}

fn Kept.relabel(edit self, expected: Sequence) {
  if expected != @call.expected { @is_corrected = true }
  @call.expected = expected
}

// Applies the report's differences to its label.
fn mended_label(report: Reply) -> Text {
  var digits = report.text_at("expected").bytes.map(digit => "{Char(digit)}")
  for at in reverse 0..report.int_at("differences.size") {
    (kind, place) =
      (report.text_at("differences.{at}.kind"), report.int_at("differences.{at}.position") - 1)
    if kind != "extra" {
      expect digits.remove(place) == report.text_at("differences.{at}.expected")
    }

    if kind != "missing" {
      digits.insert(place, report.text_at("differences.{at}.heard"))
    }
  }

  digits.join("")
}

// Whenever it's read, a report is of the latest run and label, and has that run's result or none.
fn Kept.check(self, report: Reply) {
  expect report.int_at("run") == @run and report.text_at("expected") == @call.expected.text
  expect report.json_at("thresholds.min_level_db")
    == if @is_sensitive { "-55.00" } else { "-40.00" }
  if report.text_at("status") == "waiting" {
    expect report.json_at("heard") == "null"
      or (@is_corrected and report.text_at("heard") == @heard())
    expect report.json_at("is_flagged") == "null" and has_no_lists(report)
  } else {
    expect report.text_at("status") == "done" and report.text_at("heard") == @heard()
    expect report.json_at("is_flagged") == "{@heard() != @call.expected.text}"
    expect has_empty_lists(report) == (@heard() == @call.expected.text) and not has_no_lists(report)
    expect mended_label(report) == @heard()
  }
}

test "the server agrees with a plain list of recordings" (
  first: [LabeledCall; 2],
  actions: Actions,
) {
  set_time_limit(5m)
  with_server(() => {
    clients = [sign_up("ann"), sign_up("bob")]
    lines_of = clients[..].map(client => add_line(client))
    var model = List<Kept>(), is_sensitive = [false, false]
    openers: List<Action> = [:upload(:ann, first[0]), :upload(:bob, first[1])]
    for action in openers + actions {
      match action {
        :upload(owner, call) => {
          sound =
            silence(50) + dialed(call.dialed.text, db: if call.is_quiet { -50.0 } else { -12.0 })
          path = add_recording(clients[Int(owner)], lines_of[Int(owner)], sound, call.expected.text)
          model.push(Kept { path, owner, call, run: 1, is_sensitive: is_sensitive[Int(owner)] })
        }
        :tune(who, wanted) => {
          body = if wanted { lower_threshold } else { `{"thresholds":{"min_level_db":-40}}` }
          expect clients[Int(who)].patch(lines_of[Int(who)], body).status() == 200
          is_sensitive[Int(who)] = wanted
        }
        :rerun(who, pick) => if edit model.get(pick) is some(kept) {
          status = clients[Int(who)].post("{kept.path}/rerun", "").status()
          expect status == if kept.owner == who { 202 } else { 404 }
          if kept.owner == who { kept.begin_run(is_sensitive[Int(who)]) }
        }
        :rerun_line(who) => {
          expect clients[Int(who)].post("{lines_of[Int(who)]}/rerun", "").int_at("recordings")
            == model.count(kept => kept.owner == who)
          for edit kept in model {
            if kept.owner == who { kept.begin_run(is_sensitive[Int(who)]) }
          }
        }
        :correct(who, pick, expected) => if edit model.get(pick) is some(kept) {
          status = correct(clients[Int(who)], kept.path, expected.text).status()
          expect status == if kept.owner == who { 200 } else { 404 }
          if kept.owner == who { kept.relabel(expected) }
        }
        :delete(who, pick) => if model.get(pick) is some(kept) {
          expect clients[Int(who)].delete(kept.path).status()
            == if kept.owner == who { 204 } else { 404 }
          if kept.owner == who { model.remove(pick) }
        }
        :crash => {
          kill()
          start([])
        }
        :pause => wait(1s)
      }

      expect has_one_job_for_each_waiting()
      if action is :pause | :crash {
        for kept in model { kept.check(clients[Int(kept.owner)].get(kept.path)) }
      }
    }

    for kept in model { kept.check(result_of(clients[Int(kept.owner)], kept.path)) }
    for who in Tester.all {
      own = model.filter(kept => kept.owner == who)
      expect clients[Int(who)].get("/recordings").int_at("items.size") == own.size
      expect clients[Int(who)].get("/recordings?is_flagged=true").int_at("items.size")
        == own.count(kept => kept.heard() != kept.call.expected.text)
    }
  })
}

// ## The database's rules

test "the database refuses a result that misspells its digits, or has one outside the recording" {
  with_server(() => {
    ann = sign_up("ann")
    _ = result_of(ann, add_recording(ann, add_line(ann), dialed("7"), "7"))
    expect try_result("*#", [("*", 0, 60), ("#", 60, 120)]) and try_result("", [])

    expect not try_result("7", [("8", 0, 60)])
    expect not try_result("7", [("7", 0, 30), ("7", 60, 90)])
    expect not try_result("7", [])
    expect not try_result("7", [("7", -1, 60)])
    expect not try_result("7", [("7", 60, 60)])
    expect not try_result("77", [("7", 0, 30), ("7", 60, 121)])
  })
}

test "the database refuses to overwrite a result, to go back a run, or to change what was uploaded" {
  with_server(() => {
    ann = sign_up("ann")
    _ = result_of(ann, add_recording(ann, add_line(ann), dialed("7"), "8"))
    expect not try_update(
      "status = 'failed', heard = null, digits = null, differences = null, near_misses = null"
    )
    expect not try_update("run = run + 1")

    expect try_restart()
    expect not try_update("run = run - 1")
    expect not try_update("thresholds = {json.AsText(Thresholds { min_blocks: 9 })}")
    expect not try_update("channel = 1")
    expect not try_update("duration_ms = 121")
    expect try_update("status = 'failed'")
  })
}

// Leaves her recording with this label, waiting for an explanation that has no job.
fn try_relabel(expected: Str) -> Bool {
  try_update("expected = {expected}, status = 'waiting', differences = null, near_misses = null")
}

test "the database takes a new label only with the same digits, and without the old explanation" {
  with_server(() => {
    ann = sign_up("ann")
    _ = result_of(ann, add_recording(ann, add_line(ann), dialed("7"), "8"))
    expect not try_update("expected = '9'") and not try_relabel("8")

    expect try_relabel("9")
    expect not try_update("expected = '7', heard = null, digits = null")
    expect not try_update(
      "expected = '7', thresholds = {json.AsText(Thresholds { min_blocks: 9 })}"
    )
    expect not try_update("expected = '7', run = run + 1, heard = null, digits = null")
    expect not try_update("expected = '7', status = 'done'")
    expect try_relabel("7")
  })
}

test "the database lets only a rerun change the digits of a recording that was corrected" {
  with_server(() => {
    ann = sign_up("ann")
    _ = result_of(ann, add_recording(ann, add_line(ann), dialed("7"), "8"))
    expect try_relabel("9")
    expect not try_update("status = 'done', heard = '', digits = '[]'")
    expect not try_update("status = 'done', digits = jsonb_set(digits, array['0', 'low_db'], '-1')")
    expect not try_update("status = 'failed', heard = null, digits = null")
    expect not try_update("status = 'failed'")
    expect not try_update("run = run + 1")
    expect try_update("status = 'done'")

    // A run's own digits come only as it ends.
    expect try_restart()
    expect not try_update("heard = '', digits = '[]'") and not try_update("status = 'done'")
  })
}

test "the database refuses an explanation that outlasts its run, or disagrees with the flag" {
  with_server(() => {
    ann = sign_up("ann")
    _ = result_of(ann, add_recording(ann, add_line(ann), dialed("7"), "7"))
    expect not try_update("run = run + 1, status = 'waiting', heard = null, digits = null")

    expect try_restart()
    expect not try_update(
      "status = 'done', heard = '', digits = '[]', differences = '[]', near_misses = '[]'"
    )
    expect not try_update("status = 'done', heard = '', digits = '[]', differences = '[1]'")
    expect try_update(
      "status = 'done', heard = '', digits = '[]', differences = '[1]', near_misses = '[]'"
    )
  })
}

// ## Access

fn set_up_tester(name: Str) -> Customer {
  tester = sign_up(name)
  line = add_line(tester, name)
  _ = tester.patch(line, `{"thresholds":{"min_blocks":2}}`)
  _ = add_line(tester, "{name} spare")
  _ = tester.get("/lines?after={tester.get("/lines?limit=1").text_at("next")}")
  for digits in ["1", "2"] {
    recording = add_recording(tester, line, dialed(digits), "1")
    wait(2s)
    _ = tester.get(recording)
  }

  _ = tester.get("/recordings?after={tester.get("/recordings?limit=1").text_at("next")}")
  Customer { people: [tester, log_in(name)] }
}

// This finds each route by itself, and fails if one tester can see or change another's data.
test "each route keeps testers apart" {
  set_time_limit(5m)
  access_test.run(with_server, set_up_tester, [
    // Two testers may give their own lines the same name.
    :shared_input("POST /lines", "name"),
  ])
}

test "nothing that Bob is sent depends on what Ann's line and recording hold" {
  set_time_limit(5m)
  two_worlds.run(with_server, worlds => {
    (ann, bob) = (sign_up("ann"), sign_up("bob"))
    _ = add_recording(bob, add_line(bob, "Sales"), dialed("1"), "1")
    _ = worlds.secretly_either(
      owner: ann,
      outsiders: [bob, anonymous()],
      () => result_of(ann, add_recording(ann, add_line(ann, "Sales"), dialed("1"), "1")),
      () => {
        line = add_line(ann, "Fraud desk")
        _ = ann.patch(line, lower_threshold)
        result_of(ann, add_recording(ann, line, dialed("4321"), "99"))
      },
    )
    worlds.also_get(["/recordings?is_flagged=true", "/recordings?limit=1", "/lines?limit=1"])
  })
}

// Ids are counted across all testers, so he can tell how many things others have added (NOTES.md).
test "Bob can't tell that Ann has a line or a recording, but for the ids of his next ones" {
  set_time_limit(5m)
  two_worlds.run(
    with_server,
    worlds => {
      (ann, bob) = (sign_up("ann"), sign_up("bob"))
      _ = result_of(bob, add_recording(bob, add_line(bob, "Sales"), dialed("1"), "1"))
      _ = worlds.secretly(
        owner: ann,
        outsiders: [bob, anonymous()],
        () => result_of(ann, add_recording(ann, add_line(ann), dialed("42"), "1")),
      )
      worlds.also_get(["/recordings?is_flagged=true", "/recordings?limit=1", "/lines?limit=1"])
    },
    except: ["POST /lines", "POST /lines/:id/recordings"],
  )
}

test "no request gets a 500, or breaks one of the database's rules" (seed: request_search.Seed) {
  set_time_limit(5m)
  request_search.run(with_server, seed, set_up_tester, requests: 200)
}
