// A report's measurements, differences and near misses.
import server/scenarios { Reply, TestClient }
import ../main { with_server }
import ../sounds { dialed, key_tones, one_key, quiet_two, silence, tones }
import ./steps {
  add_line, add_recording, differences_in, digit_at, has_empty_lists, has_no_lists, path_of,
  result_of, sign_up, try_restart, try_update,
}

with main

// Returns the report on these presses, after 120 ms of silence, on a new line.
fn report_on(tester: TestClient, presses: [F64], expected: Str) -> Reply {
  line = add_line(tester, "Line {tester.get("/lines").int_at("items.size")}")
  result_of(tester, add_recording(tester, line, silence(120) + presses, expected))
}

test "each digit has its levels and its purity" {
  with_server(() => {
    ann = sign_up("ann")
    expect report_on(ann, dialed("42#", ms: 120), "42#").json_at("digits.0")
      == `{"digit":"4","start_ms":120,"end_ms":240,"low_db":-12.23,"high_db":-12.09,"purity_percent":98}`

    echoed = report_on(ann, one_key('4') + one_key('4', -32.0) + one_key('2'), "42")
    expect echoed.text_at("heard") == "442" and echoed.json_at("digits.1.low_db") == "-32.23"
  })
}

test "a flagged recording is mended by sending its near miss's needs" {
  with_server(() => {
    ann = sign_up("ann")
    line = add_line(ann)
    recording = add_recording(ann, line, silence(120) + quiet_two(), "42#")
    flagged = result_of(ann, recording)
    expect flagged.text_at("heard") == "4#"
    expect flagged.json_at("differences")
      == `[{"kind":"missing","position":2,"expected":"2","heard":null,"at_ms":240}]`
    expect flagged.int_at("near_misses.size") == 1
    expect digit_at(flagged, "near_misses.0") == ("2", 360, 480)
    expect flagged.json_at("near_misses.0.low_db") == "-46.09"
    expect flagged.json_at("near_misses.0.high_db") == "-46.11"
    needs = flagged.json_at("near_misses.0.needs")
    expect needs == `{"min_level_db":-46.32}`

    expect ann.patch(line, "\{\"thresholds\":{needs}}").status() == 200
    expect ann.get(recording).body == flagged.body
    _ = ann.post("{recording}/rerun", "")
    mended = result_of(ann, recording)
    expect mended.text_at("heard") == "42#" and mended.json_at("is_flagged") == "false"
    expect has_empty_lists(mended)

    _ = ann.patch(line, `{"thresholds":{"min_level_db":-46.31}}`)
    _ = ann.post("{recording}/rerun", "")
    expect result_of(ann, recording).text_at("heard") == "4#"
    expect ann.get(recording).json_at("near_misses.0.needs") == needs
    expect not ann.get("/recordings").contains("differences")
  })
}

test "a repeat that's just too quiet is a near miss, and its needs mend it" {
  repeat = tones(key_tones('5', -39.0, -39.0), 120) + silence(30) + one_key('5', -41.0)
  with_server(() => {
    ann = sign_up("ann")
    expect has_empty_lists(report_on(ann, repeat, "5"))

    flagged = report_on(ann, repeat, "55")
    expect flagged.text_at("heard") == "5" and digit_at(flagged, "digits.0") == ("5", 120, 240)
    expect differences_in(flagged) == "(missing, 2, 5, null, 240)"
    expect flagged.int_at("near_misses.size") == 1
    expect digit_at(flagged, "near_misses.0") == ("5", 276, 384)
    needs = flagged.json_at("near_misses.0.needs")
    expect needs == `{"min_level_db":-41.17}`

    recording = path_of(flagged)
    _ = ann.patch("/lines/{flagged.int_at("line_id")}", "\{\"thresholds\":{needs}}")
    _ = ann.post("{recording}/rerun", "")
    expect result_of(ann, recording).text_at("heard") == "55"
  })
}

test "a repeat that a long gap joins to its neighbor is flagged, and has no near miss" {
  with_server(() => {
    ann = sign_up("ann")
    line = add_line(ann)
    _ = ann.patch(line, `{"thresholds":{"min_gap_ms":200}}`)
    report = result_of(ann, add_recording(ann, line, silence(120) + dialed("55", ms: 120), "55"))
    expect report.text_at("heard") == "5" and digit_at(report, "digits.0") == ("5", 120, 480)
    expect report.json_at("is_flagged") == "true" and report.json_at("near_misses") == "[]"
  })
}

test "each difference has its place, its digits and its time" {
  with_server(() => {
    ann = sign_up("ann")
    expect has_empty_lists(report_on(ann, dialed("42#", ms: 120), "42#"))
    expect has_empty_lists(report_on(ann, quiet_two(), "4#"))
    swapped = dialed("213", ms: 120)
    for (presses, expected, listed, near_misses) in [
      (quiet_two(), "45#", "(missing, 2, 5, null, 240)", 0),
      (quiet_two(), "4#2", "(missing, 3, 2, null, 720)", 0),
      (quiet_two(), "14#", "(missing, 1, 1, null, 0)", 0),
      (one_key('4') + one_key('2', -60.0) + one_key('#'), "42#", "(missing, 2, 2, null, 240)", 0),
      (one_key('4') + one_key('4', -32.0) + one_key('2'), "42", "(extra, 2, null, 4, 360)", 0),
      (one_key('1') + one_key('1', -46.0) + one_key('1'), "111", "(missing, 3, 1, null, 720)", 1),
      (swapped, "123", "(wrong, 1, 1, 2, 120) (wrong, 2, 2, 1, 360)", 0),
      (
        swapped,
        "",
        "(extra, 1, null, 2, 120) (extra, 1, null, 1, 360) (extra, 1, null, 3, 600)",
        0,
      ),
    ] {
      report = report_on(ann, presses, expected)
      expect differences_in(report) == listed and report.int_at("near_misses.size") == near_misses
    }
  })
}

test "a result from before there were explanations has nulls for them, until it's rerun" {
  with_server(() => {
    ann = sign_up("ann")
    recording = add_recording(ann, add_line(ann), dialed("7"), "8")
    _ = result_of(ann, recording)
    old_digits: Str = `[{"digit":"7","start_ms":0,"end_ms":60}]`
    expect try_restart()
      and try_update("status = 'done', heard = '7', digits = {old_digits}::jsonb")

    report = ann.get(recording)
    expect has_no_lists(report) and report.json_at("is_flagged") == "true"
    expect report.json_at("digits")
      == `[{"digit":"7","start_ms":0,"end_ms":60,"low_db":null,"high_db":null,"purity_percent":null}]`

    _ = ann.post("{recording}/rerun", "")
    expect differences_in(result_of(ann, recording)) == "(wrong, 1, 8, 7, 0)"
  })
}
