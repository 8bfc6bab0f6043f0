// Correcting a recording's label.
import tasks
import server/scenarios { Reply, TestClient, becomes_true, wait }
import ../main { with_server }
import ../sounds { dialed, plain_call, quiet_call }
import ../thresholds
import ./steps {
  add_line, add_quiet_recording, add_recording, correct, differences_in, digit_at, has_empty_lists,
  has_no_lists, has_one_job_for_each_waiting, lower_threshold, replace_stored_audio, result_of,
  sign_up, try_restart, try_result, try_update,
}

with main

// Returns the report, once the new label has been explained.
fn corrected(tester: TestClient, recording: Str, expected: Str) -> Reply {
  expect correct(tester, recording, expected).status() == 200
  result_of(tester, recording)
}

// Whether the reports agree on all that a correction has to leave alone.
fn is_same_run(before: Reply, after: Reply) -> Bool {
  ["id", "uploaded_at", "run", "thresholds", "heard", "digits"].all(
    field => before.json_at(field) == after.json_at(field)
  )
}

fn has_quiet_two_as_near_miss(report: Reply) -> Bool {
  report.int_at("near_misses.size") == 1
    and digit_at(report, "near_misses.0") == ("2", 360, 480)
    and report.json_at("near_misses.0.needs") == `{"min_level_db":-46.32}`
}

test "correcting a mistyped label clears the flag, and keeps the run and its place in the list" {
  with_server(() => {
    ann = sign_up("ann")
    line = add_line(ann)
    recording = add_recording(ann, line, plain_call(), "43#")
    _ = result_of(ann, add_recording(ann, line, dialed("1"), "1"))
    before = result_of(ann, recording)
    expect ann.get("/recordings?is_flagged=true").int_at("items.0.id") == before.int_at("id")

    reply = correct(ann, recording, "42#")
    expect reply.status() == 200 and reply.int_at("id") == before.int_at("id")
    expect reply.text_at("expected") == "42#" and reply.text_at("heard") == "42#"

    after = result_of(ann, recording)
    expect after.json_at("is_flagged") == "false" and has_empty_lists(after)
    expect after.int_at("run") == 1 and is_same_run(before, after)
    expect ann.get("/recordings?is_flagged=true").int_at("items.size") == 0
    expect correct(ann, recording, "42#").body == ann.get("/recordings").json_at("items.1")
  })
}

test "a label that's corrected to nothing makes every digit extra" {
  with_server(() => {
    ann = sign_up("ann")
    recording = add_recording(ann, add_line(ann), plain_call(), "42#")
    _ = result_of(ann, recording)
    report = corrected(ann, recording, "")
    expect report.json_at("is_flagged") == "true"
    expect differences_in(report)
      == "(extra, 1, null, 4, 120) (extra, 1, null, 2, 360) (extra, 1, null, #, 600)"
  })
}

test "each new label gets its own differences and near misses" {
  with_server(() => {
    ann = sign_up("ann")
    recording = add_recording(ann, add_line(ann), quiet_call(), "4#")
    before = result_of(ann, recording)
    expect before.json_at("is_flagged") == "false"

    first = corrected(ann, recording, "42#")
    expect first.json_at("is_flagged") == "true" and has_quiet_two_as_near_miss(first)
    expect differences_in(first) == "(missing, 2, 2, null, 240)"

    second = corrected(ann, recording, "45#")
    expect differences_in(second) == "(missing, 2, 5, null, 240)"
    expect second.json_at("near_misses") == "[]"
    expect second.int_at("run") == 1 and is_same_run(before, second)
  })
}

test "a correction keeps its run's thresholds, and a rerun keeps the new label" {
  with_server(() => {
    ann = sign_up("ann")
    line = add_line(ann)
    recording = add_recording(ann, line, quiet_call(), "4#")
    _ = result_of(ann, recording)
    _ = ann.patch(line, `{"thresholds":{"min_level_db":-50}}`)
    report = corrected(ann, recording, "42#")
    expect report.text_at("heard") == "4#" and report.json_at("thresholds.min_level_db") == "-40.00"
    expect has_quiet_two_as_near_miss(report)

    _ = ann.post("{recording}/rerun", "")
    rerun = result_of(ann, recording)
    expect rerun.int_at("run") == 2 and rerun.text_at("heard") == "42#"
    expect rerun.json_at("is_flagged") == "false"
  })
}

test "a correction that's refused, or has the same label, changes nothing" {
  with_server(() => {
    ann = sign_up("ann")
    recording = add_recording(ann, add_line(ann), plain_call(), "43#")
    before = result_of(ann, recording).body
    for (body, status) in [
      (`{"expected": "4 2"}`, 400),
      (`{"expected": "42a"}`, 400),
      (`{"expected": null}`, 400),
      (`{"expected": 42}`, 400),
      (`{}`, 400),
      (`{"expected": "42#", "channel": 1}`, 400),
      (`{"expected": "43#"}`, 200),
    ] {
      expect ann.patch(recording, body).status() == status and ann.get(recording).body == before
    }

    too_long = correct(ann, recording, "1".repeat(10_001))
    expect too_long.status() == 400 and too_long.contains("expected: has to be")
    expect ann.get(recording).body == before and has_one_job_for_each_waiting()
    expect corrected(ann, recording, "1".repeat(10_000)).int_at("differences.size") == 10_000
  })
}

test "a recording that's deleted, or another tester's, can't be corrected" {
  with_server(() => {
    ann = sign_up("ann")
    recording = add_recording(ann, add_line(ann), plain_call(), "43#")
    before = result_of(ann, recording).body
    expect correct(sign_up("bob"), recording, "42#").status() == 404
    expect ann.get(recording).body == before
    expect ann.delete(recording).status() == 204 and correct(ann, recording, "42#").status() == 404
  })
}

test "a correction of a recording whose audio was damaged keeps its digits" {
  with_server(() => {
    ann = sign_up("ann")
    recording = add_recording(ann, add_line(ann), dialed("7"), "7")
    before = result_of(ann, recording)
    replace_stored_audio("ann", "damaged")
    after = corrected(ann, recording, "8")
    expect after.text_at("status") == "done" and after.json_at("is_flagged") == "true"
    expect is_same_run(before, after) and has_no_lists(after)
  })
}

test "a run that ended with no digits only gets its new label" {
  status: Str = each("failed", "too_many_digits")
  with_server(() => {
    ann = sign_up("ann")
    recording = add_recording(ann, add_line(ann), dialed("7"), "8")
    _ = result_of(ann, recording)
    expect try_restart() and try_update("status = {status}")

    report = corrected(ann, recording, "7")
    expect report.text_at("status") == status and report.text_at("expected") == "7"
    expect report.json_at("is_flagged") == "true" and report.json_at("heard") == "null"
    expect has_one_job_for_each_waiting()
  })
}

// Today's detector hears a 7 from 0 to 60 ms.
test "a correction keeps an earlier version's digits, and explains them if they're still heard" {
  (heard, end_ms, is_explained) = each(("7", 60, true), ("7", 48, false), ("4", 60, false))
  with_server(() => {
    ann = sign_up("ann")
    recording = add_recording(ann, add_line(ann), dialed("7"), "4")
    _ = result_of(ann, recording)
    expect try_result(heard, [(heard, 0, end_ms)])
    before = ann.get(recording)
    expect corrected(ann, recording, "4").body == before.body

    after = corrected(ann, recording, "8")
    expect is_same_run(before, after) and after.json_at("digits.0.low_db") == "null"
    expect after.text_at("status") == "done" and after.json_at("is_flagged") == "true"
    expect if is_explained {
      differences_in(after) == "(wrong, 1, 8, 7, 0)"
    } else {
      has_no_lists(after)
    }
  })
}

test "a run or an explanation that's under way goes on to the new label" {
  (is_rerun, delay) = (each(false, true), 1ms * each(0..8))
  with_server(() => {
    ann = sign_up("ann")
    line = add_line(ann)
    recording = add_recording(ann, line, quiet_call(), "45#")
    before = result_of(ann, recording)

    // Every label here is flagged, so the database wouldn't notice the wrong one's explanation.
    _ = if is_rerun { ann.post("{recording}/rerun", "") } else { correct(ann, recording, "46#") }
    wait(delay)
    report = corrected(ann, recording, "42#")
    expect differences_in(report) == "(missing, 2, 2, null, 240)"
    expect has_quiet_two_as_near_miss(report) and has_one_job_for_each_waiting()
    expect report.json_at("digits") == before.json_at("digits")
  })
}

test "corrections and a rerun at once leave the last label with the rerun's result" {
  with_server(() => {
    ann = sign_up("ann")
    line = add_line(ann)
    recording = add_quiet_recording(ann, line)
    _ = result_of(ann, recording)
    _ = ann.patch(line, lower_threshold)
    statuses = tasks.map_index(5, i => match i {
      2 => ann.post("{recording}/rerun", "").status()
      else => correct(ann, recording, "{i}").status()
    })

    expect statuses == [200, 200, 202, 200, 200] and has_one_job_for_each_waiting()
    report = result_of(ann, recording)
    expect report.int_at("run") == 2
    expect differences_in(report) == "(wrong, 1, {report.text_at("expected")}, 9, 0)"
  })
}

test "whatever fails, a correction that was accepted is explained, and the digits stay" {
  set_time_limit(5m)
  with_server(() => {
    ann = sign_up("ann")
    recording = add_recording(ann, add_line(ann), dialed("7"), "8")
    before = result_of(ann, recording)
    asked = simulate(() => {
      reply = correct(ann, recording, "9")
      wait(1s)
      reply
    })

    expect becomes_true(2m, () => ann.get(recording).end is :status(200))
    expect has_one_job_for_each_waiting() and is_same_run(before, ann.get(recording))
    after = result_of(ann, recording)
    was_saved = after.text_at("expected") == "9"
    expect was_saved or (asked.end is not :status(200) and after.body == before.body)
    expect is_same_run(before, after)
    expect differences_in(after) == "(wrong, 1, {after.text_at("expected")}, 7, 0)"
  })
}
