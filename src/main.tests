// These tests run the real server beside an empty database, on a simulated network and clock.
import json
import keys { FakeKeys }
import tasks
import server/access_test { Customer }
import server/db { Schema }
import server/scenarios { Reply, TestClient, anonymous, as_user }
import server/test_db
import ./thresholds { Thresholds }

with scenarios

// The test database accepts any client, so its password is empty.
with Keys, KeyChecks = FakeKeys.with_keys([("DATABASE_URL", "".bytes)])

fn with_server(scene: fn()) { test_db.run(main, database.Migrations.steps, scene) }

fn credentials(name: Str) -> Text {
  json.object().put("name", name).put("password", "the password of {name}").finish()
}

fn sign_up(name: Str) -> TestClient {
  as_user(name).with_login(anonymous().post("/signup", credentials(name)))
}

fn log_in(name: Str) -> TestClient {
  as_user(name).with_login(anonymous().post("/login", credentials(name)))
}

// Returns the line's path.
fn add_line(tester: TestClient, name: Str = "Support") -> Text {
  "/lines/{tester.post("/lines", json.object().put("name", name).finish()).int_at("id")}"
}

// ## Accounts

test "a name can be signed up only once" {
  with_server(() => {
    expect anonymous().post("/signup", credentials("ann")).text_at("name") == "ann"
    expect anonymous().post("/signup", credentials("ann")).status() == 409
  })
}

test "logging in takes the password, and logging out ends just that session" {
  with_server(() => {
    first = sign_up("ann")
    expect anonymous().post("/login", `{"name":"ann","password":"a wrong guess"}`).status() == 401

    second = log_in("ann")
    expect second.post("/logout", "").status() == 204
    expect second.post("/logout", "").status() == 401
    expect first.post("/logout", "").status() == 204
  })
}

// ## Lines

test "tuning a line changes only the thresholds that are sent" {
  with_server(() => {
    ann = sign_up("ann")
    added = ann.post("/lines", `{"name":"Sales","thresholds":{"min_level_db":-52.5}}`)
    line = "/lines/{added.int_at("id")}"
    expect ann.patch(line, `{"thresholds":{"min_blocks":5}}`).status() == 200

    tuned = Thresholds { min_level_db: -52.5, min_blocks: 5 }
    expect ann.get(line).json_at("thresholds") == json.encode(tuned)
    expect ann.get("/lines").text_at("items.0.name") == "Sales"
    expect ann.delete(line).status() == 204 and ann.get(line).status() == 404
  })
}

test "a threshold that's out of range or misspelled is refused by name" {
  with_server(() => {
    ann = sign_up("ann")
    line = add_line(ann)
    for (field, value) in [
      ("min_blocks", 0),
      ("min_level_db", 1),
      ("max_low_twist_db", -1),
      ("min_gap", 9),
    ] {
      refused = ann.patch(
        line,
        json.object().object("thresholds", json.object().put(field, value)).finish(),
      )
      expect refused.status() == 400 and refused.contains(field)
    }

    expect ann.get(line).json_at("thresholds") == json.encode(Thresholds {})
  })
}

test "two changes to a line at once are both kept" {
  with_server(() => {
    ann = sign_up("ann")
    line = add_line(ann)
    _ = tasks.all(
      () => ann.patch(line, `{"thresholds":{"min_blocks":5}}`),
      () => ann.patch(line, `{"thresholds":{"min_gap_ms":30}}`),
    )
    expect ann.get(line).json_at("thresholds")
      == json.encode(Thresholds { min_blocks: 5, min_gap_ms: 30 })
  })
}

test "a line's name is unique for its tester" {
  with_server(() => {
    ann = sign_up("ann")
    (_, other) = (add_line(ann, "Sales"), add_line(ann, "Support"))
    expect ann.post("/lines", `{"name":"Sales"}`).status() == 409
    expect ann.patch(other, `{"name":"Sales"}`).status() == 409
    expect sign_up("bob").post("/lines", `{"name":"Sales"}`).status() == 201
  })
}

// ## Access

fn set_up_tester(name: Str) -> Customer {
  tester = sign_up(name)
  line = add_line(tester, name)
  _ = tester.patch(line, `{"thresholds":{"min_blocks":2}}`)
  _ = add_line(tester, "{name} spare")
  _ = tester.get("/lines?after={tester.get("/lines?limit=1").text_at("next")}")
  Customer { people: [tester, log_in(name)] }
}

// This finds each route by itself, and fails if one tester can see or change another's data.
test "each route keeps testers apart" {
  set_time_limit(5m)
  access_test.run(with_server, set_up_tester, [
    // Two testers may give their own lines the same name.
    :shared_input("POST /lines", "name"),
  ])
}
