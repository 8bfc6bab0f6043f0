// Testers who use the server at the same time.
import json
import tasks
import server/db
import server/scenarios { TestClient, wait }
import server/test_db
import ../main { with_server }
import ../sounds { mono_file, silence }
import ./steps { add_line, add_recording, correct, id_of, lower_threshold, send_file, sign_up }

with main

// Holds Ann's lock for two seconds, as a rerun of a large line does.
fn hold_up_writes(ann_id: Str) {
  with db.Pool = db.new_pool(), db.Db = test_db.of_scene() {
    db.transaction_no_retry(tx => {
      tx.lock(test_db.owner(ann_id))
      _ = tx.one<Int>("select 1")
      wait(2s)
    })
  }
}

// Returns how long Bob takes to read and to write, when he begins as Ann's writes are held up.
fn time_to_tune(bob: TestClient, line: Str) -> Duration {
  wait(500ms)
  began = Clock.monotonic()
  expect bob.get(line).status() == 200 and bob.patch(line, lower_threshold).status() == 200
  Clock.monotonic() - began
}

type Write =
  | add_line
  | tune_line
  | delete_line
  | upload
  | correct
  | delete_recording
  | rerun
  | rerun_line

// There are more of them than the server has connections to the database.
test "one tester's queue of writes doesn't hold up another tester" {
  write = each(Write.all)
  with_server(() => {
    (ann, bob, ann_id) = (sign_up("ann"), sign_up("bob"), id_of("ann"))
    (line, spare, bobs_line) = (add_line(ann), add_line(ann, "Spare"), add_line(bob))
    recording = add_recording(ann, line, silence(12), "")
    (_, statuses, taken) = tasks.all(
      () => hold_up_writes(ann_id),
      () => tasks.map_index(24, i => {
        wait(100ms)
        reply = match write {
          :add_line => ann.post("/lines", json.object().put("name", "Line {i}").finish())
          :tune_line => ann.patch(line, lower_threshold)
          :delete_line => ann.delete(spare)
          :upload => send_file(ann, line, mono_file(silence(12)), "")
          :correct => correct(ann, recording, "{i}")
          :delete_recording => ann.delete(recording)
          :rerun => ann.post("{recording}/rerun", "")
          :rerun_line => ann.post("{line}/rerun", "")
        }

        reply.status()
      }),
      () => time_to_tune(bob, bobs_line),
    )

    expect taken < 500ms

    // Her own writes only wait, and none is turned away.
    if write is :delete_line | :delete_recording {
      expect statuses.sorted() == List.filled(1, 204) + List.filled(23, 404)
    } else {
      expect statuses.all(status => 200 <= status <= 202)
    }
  })
}
