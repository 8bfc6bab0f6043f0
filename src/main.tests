// These tests run the real server beside an empty database, on a simulated network and clock.
// Those here try every route, and scenes/ has a file for each feature.
import server/access_test { Customer }
import server/db { Schema }
import server/request_search
import server/scenarios { anonymous, wait }
import server/test_db
import server/two_worlds
import ./sounds { dialed }
import ./scenes/steps { add_line, add_recording, log_in, lower_threshold, result_of, sign_up }

with main

pub fn with_server(scene: fn()) { test_db.run(main, database.Migrations.steps, scene) }

fn set_up_tester(name: Str) -> Customer {
  tester = sign_up(name)
  line = add_line(tester, name)
  _ = tester.patch(line, `{"thresholds":{"min_blocks":2}}`)
  _ = add_line(tester, "{name} spare")
  _ = tester.get("/lines?after={tester.get("/lines?limit=1").text_at("next")}")
  for digits in ["1", "2"] {
    recording = add_recording(tester, line, dialed(digits), "1")
    wait(2s)
    _ = tester.get(recording)
  }

  _ = tester.get("/recordings?after={tester.get("/recordings?limit=1").text_at("next")}")
  Customer { people: [tester, log_in(name)] }
}

// This finds each route by itself, and fails if one tester can see or change another's data.
test "each route keeps testers apart" {
  set_time_limit(5m)
  access_test.run(with_server, set_up_tester, [
    // Two testers may give their own lines the same name.
    :shared_input("POST /lines", "name"),
  ])
}

test "nothing that Bob is sent depends on what Ann's line and recording hold" {
  set_time_limit(5m)
  two_worlds.run(with_server, worlds => {
    (ann, bob) = (sign_up("ann"), sign_up("bob"))
    _ = add_recording(bob, add_line(bob, "Sales"), dialed("1"), "1")
    _ = worlds.secretly_either(
      owner: ann,
      outsiders: [bob, anonymous()],
      () => result_of(ann, add_recording(ann, add_line(ann, "Sales"), dialed("1"), "1")),
      () => {
        line = add_line(ann, "Fraud desk")
        _ = ann.patch(line, lower_threshold)
        result_of(ann, add_recording(ann, line, dialed("4321"), "99"))
      },
    )
    worlds.also_get(["/recordings?is_flagged=true", "/recordings?limit=1", "/lines?limit=1"])
  })
}

// Ids are counted across all testers, so he can tell how many things others have added (NOTES.md).
test "Bob can't tell that Ann has a line or a recording, but for the ids of his next ones" {
  set_time_limit(5m)
  two_worlds.run(
    with_server,
    worlds => {
      (ann, bob) = (sign_up("ann"), sign_up("bob"))
      _ = result_of(bob, add_recording(bob, add_line(bob, "Sales"), dialed("1"), "1"))
      _ = worlds.secretly(
        owner: ann,
        outsiders: [bob, anonymous()],
        () => result_of(ann, add_recording(ann, add_line(ann), dialed("42"), "1")),
      )
      worlds.also_get(["/recordings?is_flagged=true", "/recordings?limit=1", "/lines?limit=1"])
    },
    except: ["POST /lines", "POST /lines/:id/recordings"],
  )
}

test "no request gets a 500, or breaks one of the database's rules" (seed: request_search.Seed) {
  set_time_limit(5m)
  request_search.run(with_server, seed, set_up_tester, requests: 200)
}
