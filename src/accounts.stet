// Quilters' accounts, and the devices that they're signed in on.
import json
import server/auth
import server/http { Anyone, NoLimit, Request, Response }
import server/members
import server/members_sql
import server/verbs { Verbs }

const quilters = members_sql.Accounts {}

pub fn add_routes(edit router: http.Router<Text>) {
  // These hash a password, so they get a longer time limit.
  router.with(members.slow, group => { group.write("POST /join", join) })
}

pub fn identify_caller(request: http.SignInRequest) -> auth.SignIn<Text> {
  members_sql.identify_caller(request, quilters)
}

// server/members has its own limits on sign-ups and on wrong passwords.
fn join(_: Anyone<NoLimit>, request: Request) -> Response {
  login = members.login_in(request, "name")
  members.sign_up_and_log_in(request, login, quilters, (_, member) => welcome(201, member.name))
}

// The library adds the new session's token to this.
fn welcome(status: u16, name: Str) -> Response {
  http.json(status, json.object().put("name", name).finish())
}
