// Detecting again, with the thresholds that a line has now.
import tasks
import server/scenarios { becomes_true, kill, start, wait }
import server/test_db
import ../main { with_server }
import ../sounds { dialed, mono_file, plain_call }
import ../thresholds
import ./steps {
  add_line, add_quiet_recording, add_recording, has_one_job_for_each_waiting, lower_threshold,
  result_of, send_file, sign_up,
}

with main

test "tuning changes an old result only once that recording is rerun" {
  with_server(() => {
    ann = sign_up("ann")
    line = add_line(ann)
    (first, second) = (add_quiet_recording(ann, line), add_quiet_recording(ann, line))
    _ = ann.patch(line, lower_threshold)
    expect result_of(ann, first).json_at("is_flagged") == "true"

    expect ann.post("{first}/rerun", "").status() == 202
    report = result_of(ann, first)
    expect report.text_at("heard") == "9" and report.json_at("is_flagged") == "false"
    expect report.int_at("run") == 2 and report.json_at("thresholds.min_level_db") == "-55.00"
    expect result_of(ann, second).text_at("heard") == ""
  })
}

test "a line's rerun covers its recordings and no others, and outlasts a kill" {
  with_server(() => {
    ann = sign_up("ann")
    (sales, support) = (add_line(ann, "Sales"), add_line(ann, "Support"))
    recordings = List.filled_by(8, _ => add_quiet_recording(ann, sales))
    other = add_quiet_recording(ann, support)
    for line in [sales, support] { _ = ann.patch(line, lower_threshold) }
    expect ann.post("{sales}/rerun", "").int_at("recordings") == 8

    kill()
    expect not test_db.rows("select id from recording where status = 'waiting'").is_empty()
    start([])
    for recording in recordings { expect result_of(ann, recording).text_at("heard") == "9" }
    expect result_of(ann, other).int_at("run") == 1
  })
}

test "a rerun ignores a filter and thresholds that are sent with it" {
  with_server(() => {
    ann = sign_up("ann")
    line = add_line(ann)
    recordings = ["42#", "43#"].map(label => add_recording(ann, line, plain_call(), label))
    for recording in recordings { expect result_of(ann, recording).text_at("status") == "done" }

    reply = ann.post("{line}/rerun?is_flagged=true", `{"thresholds": {"min_level_db": -50}}`)
    expect reply.status() == 202 and reply.body == `{"recordings":2}`
    for recording in recordings {
      report = result_of(ann, recording)
      expect report.int_at("run") == 2 and report.json_at("thresholds.min_level_db") == "-40.00"
    }
  })
}

test "a run that's under way doesn't overwrite a later one" {
  with_server(() => {
    ann = sign_up("ann")
    line = add_line(ann)
    recordings = List.filled_by(12, _ => add_quiet_recording(ann, line))

    // The first rerun is still going when the second comes, and each delay finds it at another
    // step.
    _ = ann.post("{line}/rerun", "")
    _ = ann.patch(line, lower_threshold)
    wait(1ms * each(0..8))
    expect ann.post("{line}/rerun", "").status() == 202
    for recording in recordings { expect result_of(ann, recording).text_at("heard") == "9" }
  })
}

test "whatever fails, a rerun that was accepted gets its result" {
  set_time_limit(5m)
  with_server(() => {
    ann = sign_up("ann")
    line = add_line(ann)
    recording = add_quiet_recording(ann, line)
    _ = ann.patch(line, lower_threshold)
    asked = simulate(() => {
      reply = ann.post("{recording}/rerun", "")
      wait(1s)
      reply
    })

    expect becomes_true(2m, () => ann.get(recording).end is :status(200))
    expect has_one_job_for_each_waiting()
    report = result_of(ann, recording)
    was_saved = report.int_at("run") == 2
    expect was_saved or asked.end is not :status(202)
    expect report.text_at("heard") == if was_saved { "9" } else { "" }
  })
}

test "reruns, an upload and a deletion at once leave every recording with its result" {
  with_server(() => {
    ann = sign_up("ann")
    line = add_line(ann)
    (kept, deleted) = (add_quiet_recording(ann, line), add_quiet_recording(ann, line))
    _ = ann.patch(line, lower_threshold)
    statuses = tasks.map_index(4, i => match i {
      0 => ann.post("{line}/rerun", "").status()
      1 => ann.post("{kept}/rerun", "").status()
      2 => ann.delete(deleted).status()
      else => send_file(ann, line, mono_file(dialed("1")), "1").status()
    })

    expect statuses == [202, 202, 204, 201]
    expect becomes_true(1m, () => ann.get("/recordings?is_flagged=false").int_at("items.size") == 2)
    expect ann.get(kept).int_at("run") == 3 and ann.get("/recordings").int_at("items.size") == 2
  })
}
