// What an upload's first run reports. ../detector.tests tries the detector on many more sounds.
import ../main { with_server }
import ../sounds {
  Tone, dialed, key_tones, mono_file, one_key, plain_call, silence, stereo_file, tones,
  with_dropout,
}
import ../thresholds
import ./steps {
  add_line, add_recording, digit_at, has_no_lists, path_of, replace_stored_audio, result_of,
  send_channel, send_file, sign_up,
}

with main

test "a recording's digits are reported with their times" {
  with_server(() => {
    ann = sign_up("ann")
    added = send_file(ann, add_line(ann), mono_file(silence(120) + dialed("4#")), "4#")
    expect added.text_at("status") == "waiting" and added.json_at("is_flagged") == "null"

    report = result_of(ann, path_of(added))
    expect report.text_at("status") == "done" and report.text_at("heard") == "4#"
    expect report.int_at("digits.size") == 2
    expect digit_at(report, "digits.0") == ("4", 120, 180)
      and digit_at(report, "digits.1") == ("#", 240, 300)
  })
}

test "a recording is flagged exactly when its digits differ" {
  with_server(() => {
    ann = sign_up("ann")
    line = add_line(ann)
    for (keys, expected) in [
      ("12", "12"),
      ("", ""),
      ("12", "21"),
      ("12", "1"),
      ("1", "11"),
      ("", "1"),
      ("1", ""),
    ] {
      report = result_of(ann, add_recording(ann, line, silence(50) + dialed(keys), expected))
      expect report.text_at("heard") == keys
        and report.json_at("is_flagged") == "{keys != expected}"
    }

    expect ann.get("/recordings?is_flagged=true").int_at("items.size") == 5
    expect ann.get("/recordings?is_flagged=false").int_at("items.size") == 2
    expect ann.get("/recordings").int_at("items.size") == 7
    expect ann.get("/recordings?status=waiting").int_at("items.size") == 0
  })
}

test "a press that's near a limit is reported once, and a real repeat twice" {
  (star, five) = (tones(key_tones('*', -10.0, -18.0), 200), tones(key_tones('5'), 100))
  flat_four = [Tone { hertz: 770.0, db: -10.0 }, Tone { hertz: 1194.0, db: -18.0 }]
  dial_tone = [Tone { hertz: 350.0, db: -20.0 }, Tone { hertz: 440.0, db: -20.0 }]
  (samples, keys) = each(
    (with_dropout(star, 98, 8), "*"),
    (tones(flat_four, 300), "4"),
    (tones(key_tones('1', -39.9, -39.9), 500), "1"),
    (star + silence(40) + star, "**"),
    (five + tones(key_tones('5', -50.0, -50.0), 100) + five, "55"),
    (five + tones(dial_tone, 60) + five, "55"),
    (tones(key_tones('5', -10.0, -22.0), 300), ""),
    (tones(key_tones('5', -41.0, -41.0), 300), ""),
  )

  with_server(() => {
    ann = sign_up("ann")
    report = result_of(ann, add_recording(ann, add_line(ann), samples, keys))
    expect report.text_at("heard") == keys and report.json_at("is_flagged") == "false"
  })
}

test "a recording whose run is given up is flagged as failed, until a rerun works" {
  with_server(() => {
    ann = sign_up("ann")
    recording = add_recording(ann, add_line(ann), dialed("7"), "7")
    replace_stored_audio("ann", "damaged")
    _ = ann.post("{recording}/rerun", "")
    report = result_of(ann, recording)
    expect report.text_at("status") == "failed" and report.json_at("is_flagged") == "true"
    expect has_no_lists(report)

    replace_stored_audio("ann", mono_file(dialed("7")))
    _ = ann.post("{recording}/rerun", "")
    expect result_of(ann, recording).text_at("heard") == "7"
  })
}

// ## Channels

test "a run uses its line's thresholds and its upload's channel" {
  with_server(() => {
    ann = sign_up("ann")
    line = add_line(ann)
    _ = ann.patch(line, `{"thresholds":{"min_level_db":-55}}`)
    file = stereo_file(dialed("1"), dialed("2", db: -50.0))
    report = result_of(ann, path_of(send_channel(ann, line, file, 2, "2")))
    expect report.text_at("heard") == "2" and report.json_at("thresholds.min_level_db") == "-55.00"
  })
}

test "a near miss is looked for in its upload's channel" {
  with_server(() => {
    ann = sign_up("ann")
    file = stereo_file(dialed("1"), dialed("2", db: -46.0))
    report = result_of(ann, path_of(send_channel(ann, add_line(ann), file, 2, "2")))
    expect digit_at(report, "near_misses.0") == ("2", 0, 60)
  })
}

test "mixing channels cancels a call that one of them has inverted" {
  file = stereo_file(plain_call(), plain_call().map(sample => -sample))
  with_server(() => {
    ann = sign_up("ann")
    line = add_line(ann)
    mixed = result_of(ann, path_of(send_file(ann, line, file, "42#")))
    expect mixed.json_at("digits") == "[]" and mixed.json_at("near_misses") == "[]"
    expect mixed.json_at("is_flagged") == "true"

    chosen = result_of(ann, path_of(send_channel(ann, line, file, 2, "42#")))
    expect chosen.text_at("heard") == "42#"
  })
}

test "mixing channels weakens a press that only one of them has" {
  file = stereo_file(silence(120) + one_key('5', -36.0), silence(360))
  with_server(() => {
    ann = sign_up("ann")
    line = add_line(ann)
    mixed = result_of(ann, path_of(send_file(ann, line, file, "5")))
    expect mixed.json_at("digits") == "[]" and mixed.int_at("near_misses.size") == 1
    expect digit_at(mixed, "near_misses.0") == ("5", 120, 240)
    expect mixed.json_at("near_misses.0.needs") == `{"min_level_db":-42.07}`

    chosen = result_of(ann, path_of(send_channel(ann, line, file, 1, "5")))
    expect chosen.text_at("heard") == "5"
  })
}
