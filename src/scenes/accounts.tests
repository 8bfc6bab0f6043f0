// Signing up, and logging in and out.
import server/scenarios { anonymous }
import ../main { with_server }
import ./steps { credentials, log_in, sign_up }

with main

test "a name can be signed up only once" {
  with_server(() => {
    expect anonymous().post("/signup", credentials("ann")).text_at("name") == "ann"
    expect anonymous().post("/signup", credentials("ann")).status() == 409
  })
}

test "logging in takes the password, and logging out ends just that session" {
  with_server(() => {
    first = sign_up("ann")
    expect anonymous().post("/login", `{"name":"ann","password":"a wrong guess"}`).status() == 401

    second = log_in("ann")
    expect second.post("/logout", "").status() == 204
    expect second.post("/logout", "").status() == 401
    expect first.post("/logout", "").status() == 204
  })
}
