// These tests run the real server beside an empty database, on a simulated network and clock.
import json
import server/access_test { Customer }
import server/db { Schema }
import server/request_search
import server/scenarios { Reply, anonymous, kill, start, wait }
import server/test_db
import server/two_worlds
import ./sounds { dialed, silence }
import ./thresholds { Thresholds }
import ./scenes/steps {
  add_line, add_recording, correct, has_empty_lists, has_no_lists, has_one_job_for_each_waiting,
  log_in, lower_threshold, result_of, sign_up, try_restart, try_result, try_update,
}

with main

pub fn with_server(scene: fn()) { test_db.run(main, database.Migrations.steps, scene) }

// ## Against a model

type Tester = ann | bob
type RecordingIndex = Int where 0 <= it < 3

// The keys that are dialed, and those that are expected.
table Sequence | text: Str {
  nothing      | ""
  one          | "1"
  twice        | "11"
  two          | "1#"
}

// A quiet recording is heard only by a line that's been tuned to be sensitive.
data LabeledCall { dialed: Sequence, expected: Sequence, is_quiet: Bool }

// A `RecordingIndex` may name the other tester's recording.
type Action =
  | upload(Tester, LabeledCall)
  | tune(Tester, is_sensitive: Bool)
  | rerun(Tester, RecordingIndex)
  | rerun_line(Tester)
  | correct(Tester, RecordingIndex, Sequence)
  | delete(Tester, RecordingIndex)
  | crash
  | pause

type Actions = List<Action> where it.size <= 12

data Kept {
  path: Text,
  owner: Tester,
  call: LabeledCall,
  run: Int,
  is_sensitive: Bool,
  // Its label has changed during this run.
  is_corrected: Bool = false,
}

fn Kept.heard(self) -> Str {
  if @call.is_quiet and not @is_sensitive { "" } else { @call.dialed.text }
}

fn Kept.begin_run(edit self, is_sensitive: Bool) {
  @run += 1
  @is_sensitive = is_sensitive
  @is_corrected = false
}

fn Kept.relabel(edit self, expected: Sequence) {
  if expected != @call.expected { @is_corrected = true }
  @call.expected = expected
}

// Applies the report's differences to its label.
fn mended_label(report: Reply) -> Text {
  var digits = report.text_at("expected").bytes.map(digit => "{Char(digit)}")
  for at in reverse 0..report.int_at("differences.size") {
    (kind, place) =
      (report.text_at("differences.{at}.kind"), report.int_at("differences.{at}.position") - 1)
    if kind != "extra" {
      expect digits.remove(place) == report.text_at("differences.{at}.expected")
    }

    if kind != "missing" {
      digits.insert(place, report.text_at("differences.{at}.heard"))
    }
  }

  digits.join("")
}

// Whenever it's read, a report is of the latest run and label, and has that run's result or none.
fn Kept.check(self, report: Reply) {
  expect report.int_at("run") == @run and report.text_at("expected") == @call.expected.text
  expect report.json_at("thresholds.min_level_db")
    == if @is_sensitive { "-55.00" } else { "-40.00" }
  if report.text_at("status") == "waiting" {
    expect report.json_at("heard") == "null"
      or (@is_corrected and report.text_at("heard") == @heard())
    expect report.json_at("is_flagged") == "null" and has_no_lists(report)
  } else {
    expect report.text_at("status") == "done" and report.text_at("heard") == @heard()
    expect report.json_at("is_flagged") == "{@heard() != @call.expected.text}"
    expect has_empty_lists(report) == (@heard() == @call.expected.text) and not has_no_lists(report)
    expect mended_label(report) == @heard()
  }
}

test "the server agrees with a plain list of recordings" (
  first: [LabeledCall; 2],
  actions: Actions,
) {
  set_time_limit(5m)
  with_server(() => {
    clients = [sign_up("ann"), sign_up("bob")]
    lines_of = clients[..].map(client => add_line(client))
    var model = List<Kept>(), is_sensitive = [false, false]
    openers: List<Action> = [:upload(:ann, first[0]), :upload(:bob, first[1])]
    for action in openers + actions {
      match action {
        :upload(owner, call) => {
          sound =
            silence(50) + dialed(call.dialed.text, db: if call.is_quiet { -50.0 } else { -12.0 })
          path = add_recording(clients[Int(owner)], lines_of[Int(owner)], sound, call.expected.text)
          model.push(Kept { path, owner, call, run: 1, is_sensitive: is_sensitive[Int(owner)] })
        }
        :tune(who, wanted) => {
          body = if wanted { lower_threshold } else { `{"thresholds":{"min_level_db":-40}}` }
          expect clients[Int(who)].patch(lines_of[Int(who)], body).status() == 200
          is_sensitive[Int(who)] = wanted
        }
        :rerun(who, pick) => if edit model.get(pick) is some(kept) {
          status = clients[Int(who)].post("{kept.path}/rerun", "").status()
          expect status == if kept.owner == who { 202 } else { 404 }
          if kept.owner == who { kept.begin_run(is_sensitive[Int(who)]) }
        }
        :rerun_line(who) => {
          expect clients[Int(who)].post("{lines_of[Int(who)]}/rerun", "").int_at("recordings")
            == model.count(kept => kept.owner == who)
          for edit kept in model {
            if kept.owner == who { kept.begin_run(is_sensitive[Int(who)]) }
          }
        }
        :correct(who, pick, expected) => if edit model.get(pick) is some(kept) {
          status = correct(clients[Int(who)], kept.path, expected.text).status()
          expect status == if kept.owner == who { 200 } else { 404 }
          if kept.owner == who { kept.relabel(expected) }
        }
        :delete(who, pick) => if model.get(pick) is some(kept) {
          expect clients[Int(who)].delete(kept.path).status()
            == if kept.owner == who { 204 } else { 404 }
          if kept.owner == who { model.remove(pick) }
        }
        :crash => {
          kill()
          start([])
        }
        :pause => wait(1s)
      }

      expect has_one_job_for_each_waiting()
      if action is :pause | :crash {
        for kept in model { kept.check(clients[Int(kept.owner)].get(kept.path)) }
      }
    }

    for kept in model { kept.check(result_of(clients[Int(kept.owner)], kept.path)) }
    for who in Tester.all {
      own = model.filter(kept => kept.owner == who)
      expect clients[Int(who)].get("/recordings").int_at("items.size") == own.size
      expect clients[Int(who)].get("/recordings?is_flagged=true").int_at("items.size")
        == own.count(kept => kept.heard() != kept.call.expected.text)
    }
  })
}

// ## The database's rules

test "the database refuses a result that misspells its digits, or has one outside the recording" {
  with_server(() => {
    ann = sign_up("ann")
    _ = result_of(ann, add_recording(ann, add_line(ann), dialed("7"), "7"))
    expect try_result("*#", [("*", 0, 60), ("#", 60, 120)]) and try_result("", [])

    expect not try_result("7", [("8", 0, 60)])
    expect not try_result("7", [("7", 0, 30), ("7", 60, 90)])
    expect not try_result("7", [])
    expect not try_result("7", [("7", -1, 60)])
    expect not try_result("7", [("7", 60, 60)])
    expect not try_result("77", [("7", 0, 30), ("7", 60, 121)])
  })
}

test "the database refuses to overwrite a result, to go back a run, or to change what was uploaded" {
  with_server(() => {
    ann = sign_up("ann")
    _ = result_of(ann, add_recording(ann, add_line(ann), dialed("7"), "8"))
    expect not try_update(
      "status = 'failed', heard = null, digits = null, differences = null, near_misses = null"
    )
    expect not try_update("run = run + 1")

    expect try_restart()
    expect not try_update("run = run - 1")
    expect not try_update("thresholds = {json.AsText(Thresholds { min_blocks: 9 })}")
    expect not try_update("channel = 1")
    expect not try_update("duration_ms = 121")
    expect try_update("status = 'failed'")
  })
}

// Leaves her recording with this label, waiting for an explanation that has no job.
fn try_relabel(expected: Str) -> Bool {
  try_update("expected = {expected}, status = 'waiting', differences = null, near_misses = null")
}

test "the database takes a new label only with the same digits, and without the old explanation" {
  with_server(() => {
    ann = sign_up("ann")
    _ = result_of(ann, add_recording(ann, add_line(ann), dialed("7"), "8"))
    expect not try_update("expected = '9'") and not try_relabel("8")

    expect try_relabel("9")
    expect not try_update("expected = '7', heard = null, digits = null")
    expect not try_update(
      "expected = '7', thresholds = {json.AsText(Thresholds { min_blocks: 9 })}"
    )
    expect not try_update("expected = '7', run = run + 1, heard = null, digits = null")
    expect not try_update("expected = '7', status = 'done'")
    expect try_relabel("7")
  })
}

test "the database lets only a rerun change the digits of a recording that was corrected" {
  with_server(() => {
    ann = sign_up("ann")
    _ = result_of(ann, add_recording(ann, add_line(ann), dialed("7"), "8"))
    expect try_relabel("9")
    expect not try_update("status = 'done', heard = '', digits = '[]'")
    expect not try_update("status = 'done', digits = jsonb_set(digits, array['0', 'low_db'], '-1')")
    expect not try_update("status = 'failed', heard = null, digits = null")
    expect not try_update("status = 'failed'")
    expect not try_update("run = run + 1")
    expect try_update("status = 'done'")

    // A run's own digits come only as it ends.
    expect try_restart()
    expect not try_update("heard = '', digits = '[]'") and not try_update("status = 'done'")
  })
}

test "the database refuses an explanation that outlasts its run, or disagrees with the flag" {
  with_server(() => {
    ann = sign_up("ann")
    _ = result_of(ann, add_recording(ann, add_line(ann), dialed("7"), "7"))
    expect not try_update("run = run + 1, status = 'waiting', heard = null, digits = null")

    expect try_restart()
    expect not try_update(
      "status = 'done', heard = '', digits = '[]', differences = '[]', near_misses = '[]'"
    )
    expect not try_update("status = 'done', heard = '', digits = '[]', differences = '[1]'")
    expect try_update(
      "status = 'done', heard = '', digits = '[]', differences = '[1]', near_misses = '[]'"
    )
  })
}

// ## Access

fn set_up_tester(name: Str) -> Customer {
  tester = sign_up(name)
  line = add_line(tester, name)
  _ = tester.patch(line, `{"thresholds":{"min_blocks":2}}`)
  _ = add_line(tester, "{name} spare")
  _ = tester.get("/lines?after={tester.get("/lines?limit=1").text_at("next")}")
  for digits in ["1", "2"] {
    recording = add_recording(tester, line, dialed(digits), "1")
    wait(2s)
    _ = tester.get(recording)
  }

  _ = tester.get("/recordings?after={tester.get("/recordings?limit=1").text_at("next")}")
  Customer { people: [tester, log_in(name)] }
}

// This finds each route by itself, and fails if one tester can see or change another's data.
test "each route keeps testers apart" {
  set_time_limit(5m)
  access_test.run(with_server, set_up_tester, [
    // Two testers may give their own lines the same name.
    :shared_input("POST /lines", "name"),
  ])
}

test "nothing that Bob is sent depends on what Ann's line and recording hold" {
  set_time_limit(5m)
  two_worlds.run(with_server, worlds => {
    (ann, bob) = (sign_up("ann"), sign_up("bob"))
    _ = add_recording(bob, add_line(bob, "Sales"), dialed("1"), "1")
    _ = worlds.secretly_either(
      owner: ann,
      outsiders: [bob, anonymous()],
      () => result_of(ann, add_recording(ann, add_line(ann, "Sales"), dialed("1"), "1")),
      () => {
        line = add_line(ann, "Fraud desk")
        _ = ann.patch(line, lower_threshold)
        result_of(ann, add_recording(ann, line, dialed("4321"), "99"))
      },
    )
    worlds.also_get(["/recordings?is_flagged=true", "/recordings?limit=1", "/lines?limit=1"])
  })
}

// Ids are counted across all testers, so he can tell how many things others have added (NOTES.md).
test "Bob can't tell that Ann has a line or a recording, but for the ids of his next ones" {
  set_time_limit(5m)
  two_worlds.run(
    with_server,
    worlds => {
      (ann, bob) = (sign_up("ann"), sign_up("bob"))
      _ = result_of(bob, add_recording(bob, add_line(bob, "Sales"), dialed("1"), "1"))
      _ = worlds.secretly(
        owner: ann,
        outsiders: [bob, anonymous()],
        () => result_of(ann, add_recording(ann, add_line(ann), dialed("42"), "1")),
      )
      worlds.also_get(["/recordings?is_flagged=true", "/recordings?limit=1", "/lines?limit=1"])
    },
    except: ["POST /lines", "POST /lines/:id/recordings"],
  )
}

test "no request gets a 500, or breaks one of the database's rules" (seed: request_search.Seed) {
  set_time_limit(5m)
  request_search.run(with_server, seed, set_up_tester, requests: 200)
}
