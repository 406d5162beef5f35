// Quilters' accounts, and the devices that they're signed in on.
import error
import json { Json }
import server/account
import server/auth
import server/db
import server/http { Anyone, NoLimit, Request, Response, SignedIn }
import server/members
import server/members_sql
import server/rules
import server/session
import server/verbs { Verbs }

// A session records its kind of device, so that a quilter can tell which one is the lost phone.
const quilters = members_sql.Accounts { options: members.Options { record_devices: true } }

pub fn add_routes(edit router: http.Router<Text>) {
  router.write("POST /logout", log_out)
  router.read("GET /sessions", list_sessions)
  router.write("DELETE /sessions/:id", end_session)

  // These hash a password, so they get a longer time limit.
  router.with(members.slow, group => {
    group.write("POST /join", join)
    group.write("POST /login", log_in)
    group.write("POST /logout-everywhere", log_out_everywhere)
    group.write("POST /password", change_password)
  })
}

pub fn identify_caller(request: http.SignInRequest) -> auth.SignIn<Text> {
  members_sql.identify_caller(request, quilters)
}

// server/members has its own limits on sign-ups and on wrong passwords.
fn join(_: Anyone<NoLimit>, request: Request) -> Response {
  login = members.login_in(request, "name")
  members.sign_up_and_log_in(request, login, quilters, (_, member) => welcome(201, member.name))
}

fn log_in(_: Anyone<NoLimit>, request: Request) -> Response {
  login = members.login_in(request, "name")
  members.log_in(request, login, quilters, (_, member) => welcome(200, member.name))
}

// This takes the password and no session, since whoever has a lost phone can end any session before
// it's used.
fn log_out_everywhere(_: Anyone<NoLimit>, request: Request) {
  login = members.login_in(request, "name")

  // This reply is never sent. It carries the id in a header because the library hides its body.
  accepted = members.log_in(request, login, quilters, (_, member) => {
    welcome(200, member.name).header("x-quilter", member.id)
  })

  session.end_all(accepted.get_header("x-quilter") else panic("a login that's refused fails"))
}

data PasswordChange is Json { old_password: account.Password, new_password: account.Password }

// This signs out every device, for when a lost phone also remembers the password.
fn change_password(caller: SignedIn<Text>, request: Request, change: PasswordChange) -> Response {
  members.new_password(
    request,
    caller,
    change.old_password,
    change.new_password,
    quilters,
    (_, member) => welcome(200, member.name),
  )
}

// The library adds the new session's token to this.
fn welcome(status: u16, name: Str) -> Response {
  http.json(status, json.object().put("name", name).finish())
}

fn log_out(caller: SignedIn<Text>, request: Request) -> Response {
  members.log_out(request, caller, quilters)
}

data Sessions is Json { sessions: List<members.SessionInfo> }

fn list_sessions(caller: SignedIn<Text>, request: Request) -> Sessions {
  Sessions { sessions: members_sql.list_sessions(request, rules.caller(caller), quilters) }
}

// The library ignores an id that it doesn't know. Here that's a 404, or a quilter who mistyped one
// would think that their phone was signed out.
fn end_session(caller: SignedIn<Text>, request: Request, id: Str) {
  if not list_sessions(caller, request).sessions.any(each => each.id == id) {
    fail error.not_found()
  }

  db.transaction(tx => members.end_session(edit tx, caller.id, id, quilters))
}
