// What the database refuses by itself, whatever the server sends it.
import json
import ../main { with_server }
import ../sounds { dialed }
import ../thresholds { Thresholds }
import ./steps { add_line, add_recording, result_of, sign_up, try_restart, try_result, try_update }

with main

// Leaves her recording with this label, waiting for an explanation that has no job.
fn try_relabel(expected: Str) -> Bool {
  try_update("expected = {expected}, status = 'waiting', differences = null, near_misses = null")
}

test "the database refuses a result that misspells its digits, or has one outside the recording" {
  with_server(() => {
    ann = sign_up("ann")
    _ = result_of(ann, add_recording(ann, add_line(ann), dialed("7"), "7"))
    expect try_result("*#", [("*", 0, 60), ("#", 60, 120)]) and try_result("", [])

    expect not try_result("7", [("8", 0, 60)])
    expect not try_result("7", [("7", 0, 30), ("7", 60, 90)])
    expect not try_result("7", [])
    expect not try_result("7", [("7", -1, 60)])
    expect not try_result("7", [("7", 60, 60)])
    expect not try_result("77", [("7", 0, 30), ("7", 60, 121)])
  })
}

test "the database refuses to overwrite a result, to go back a run, or to change what was uploaded" {
  with_server(() => {
    ann = sign_up("ann")
    _ = result_of(ann, add_recording(ann, add_line(ann), dialed("7"), "8"))
    expect not try_update(
      "status = 'failed', heard = null, digits = null, differences = null, near_misses = null"
    )
    expect not try_update("run = run + 1")

    expect try_restart()
    expect not try_update("run = run - 1")
    expect not try_update("thresholds = {json.AsText(Thresholds { min_blocks: 9 })}")
    expect not try_update("channel = 1")
    expect not try_update("duration_ms = 121")
    expect try_update("status = 'failed'")
  })
}

test "the database takes a new label only with the same digits, and without the old explanation" {
  with_server(() => {
    ann = sign_up("ann")
    _ = result_of(ann, add_recording(ann, add_line(ann), dialed("7"), "8"))
    expect not try_update("expected = '9'") and not try_relabel("8")

    expect try_relabel("9")
    expect not try_update("expected = '7', heard = null, digits = null")
    expect not try_update(
      "expected = '7', thresholds = {json.AsText(Thresholds { min_blocks: 9 })}"
    )
    expect not try_update("expected = '7', run = run + 1, heard = null, digits = null")
    expect not try_update("expected = '7', status = 'done'")
    expect try_relabel("7")
  })
}

test "the database lets only a rerun change the digits of a recording that was corrected" {
  with_server(() => {
    ann = sign_up("ann")
    _ = result_of(ann, add_recording(ann, add_line(ann), dialed("7"), "8"))
    expect try_relabel("9")
    expect not try_update("status = 'done', heard = '', digits = '[]'")
    expect not try_update("status = 'done', digits = jsonb_set(digits, array['0', 'low_db'], '-1')")
    expect not try_update("status = 'failed', heard = null, digits = null")
    expect not try_update("status = 'failed'")
    expect not try_update("run = run + 1")
    expect try_update("status = 'done'")

    // A run's own digits come only as it ends.
    expect try_restart()
    expect not try_update("heard = '', digits = '[]'") and not try_update("status = 'done'")
  })
}

test "the database refuses an explanation that outlasts its run, or disagrees with the flag" {
  with_server(() => {
    ann = sign_up("ann")
    _ = result_of(ann, add_recording(ann, add_line(ann), dialed("7"), "7"))
    expect not try_update("run = run + 1, status = 'waiting', heard = null, digits = null")

    expect try_restart()
    expect not try_update(
      "status = 'done', heard = '', digits = '[]', differences = '[]', near_misses = '[]'"
    )
    expect not try_update("status = 'done', heard = '', digits = '[]', differences = '[1]'")
    expect try_update(
      "status = 'done', heard = '', digits = '[]', differences = '[1]', near_misses = '[]'"
    )
  })
}
