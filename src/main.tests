// These tests run the real server beside an empty database, on a simulated network and clock.
import json
import keys { FakeKeys }
import server/db { Schema }
import server/scenarios { Reply, TestClient, anonymous, as_user }
import server/test_db

with scenarios

// The test database accepts any client, so its password is empty.
with Keys, KeyChecks = FakeKeys.with_keys([("DATABASE_URL", "".bytes)])

fn with_server(scene: fn()) { test_db.run(main, database.Migrations.steps, scene) }

fn credentials(name: Str) -> Text {
  json.object().put("name", name).put("password", "the password of {name}").finish()
}

fn sign_up(name: Str) -> TestClient {
  as_user(name).with_login(anonymous().post("/signup", credentials(name)))
}

fn log_in(name: Str) -> TestClient {
  as_user(name).with_login(anonymous().post("/login", credentials(name)))
}

// ## Accounts

test "a name can be signed up only once" {
  with_server(() => {
    expect anonymous().post("/signup", credentials("ann")).text_at("name") == "ann"
    expect anonymous().post("/signup", credentials("ann")).status() == 409
  })
}

test "logging in takes the password, and logging out ends just that session" {
  with_server(() => {
    first = sign_up("ann")
    expect anonymous().post("/login", `{"name":"ann","password":"a wrong guess"}`).status() == 401

    second = log_in("ann")
    expect second.post("/logout", "").status() == 204
    expect second.post("/logout", "").status() == 401
    expect first.post("/logout", "").status() == 204
  })
}
