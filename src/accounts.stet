// Testers' accounts and sessions.
import server/auth
import server/http { Anyone, NoLimit, Request, SignedIn }
import server/members
import server/members_sql
import server/verbs { Verbs }

const accounts = members_sql.Accounts {}

pub fn add_routes(edit router: http.Router<Text>) {
  // server/members limits sign-ups and wrong passwords itself.
  router.with(members.slow, group => {
    group.write(
      "POST /signup",
      (_: Anyone<NoLimit>, request: Request) => members.sign_up_by_name(request, accounts),
    )
    group.write(
      "POST /login",
      (_: Anyone<NoLimit>, request: Request) => members.log_in_by_name(request, accounts),
    )
  })

  router.write(
    "POST /logout",
    (tester: SignedIn<Text>, request: Request) => members.log_out(request, tester, accounts),
  )
}

pub fn identify(request: http.SignInRequest) -> auth.SignIn<Text> {
  members_sql.identify_caller(request, accounts)
}
