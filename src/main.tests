// These tests run the real server beside an empty database, on a simulated network and clock.
import json
import keys { FakeKeys }
import server/db { Schema }
import server/scenarios { Reply, TestClient, anonymous, as_user, kill, start, wait }
import server/test_db

with scenarios

// The test database accepts any client, so its password is empty.
with Keys, KeyChecks = FakeKeys.with_keys([("DATABASE_URL", "".bytes)])

fn with_server(scene: fn()) { test_db.run(main, database.Migrations.steps, scene) }

fn login_of(name: Str) -> Text {
  json.object().put("name", name).put("password", "{name} sews at night").finish()
}

test "a name can only be taken once, and needs a good password" {
  with_server(() => {
    joined = anonymous().post("/join", login_of("ann"))
    expect joined.status() == 201 and not joined.text_at("token").is_empty()
    expect anonymous().post("/join", login_of("Ann")).status() == 409
    expect anonymous().post("/join", `{"name":"bo","password":"short"}`).status() == 400
  })
}

fn join(name: Str) -> TestClient {
  as_user(name).with_login(anonymous().post("/join", login_of(name)))
}

const iphone: Str = "Mozilla/5.0 (iPhone; CPU iPhone OS 17_0 like Mac OS X) AppleWebKit/605.1.15 (KHTML, like Gecko) Version/17.0 Mobile/15E148 Safari/604.1"

fn log_in_on_phone(name: Str) -> TestClient {
  wait(1s)  // Sessions are listed by when they began.
  as_user(name)
    .with_login(anonymous().with_header("user-agent", iphone).post("/login", login_of(name)))
}

test "the laptop signs a lost phone out, and it stays out after a restart" {
  with_server(() => {
    (laptop, phone) = (join("ann"), log_in_on_phone("ann"))
    listed = laptop.get("/sessions")
    expect listed.int_at("sessions.size") == 2
    expect listed.json_at("sessions.0.is_current") == "true"
    expect listed.text_at("sessions.1.device") == "Safari on iPhone"

    expect laptop.delete("/sessions/{listed.text_at("sessions.1.id")}").status() == 204
    expect phone.get("/sessions").status() == 401
    kill()
    start([])
    expect phone.get("/sessions").status() == 401
    expect laptop.get("/sessions").int_at("sessions.size") == 1
  })
}

test "a quilter can't end a session that isn't theirs" {
  with_server(() => {
    (ann, bo) = (join("ann"), join("bo"))
    expect bo.delete("/sessions/{ann.get("/sessions").text_at("sessions.0.id")}").status() == 404
    expect ann.get("/sessions").status() == 200
  })
}

test "logging out ends only that device's session" {
  with_server(() => {
    (laptop, phone) = (join("ann"), log_in_on_phone("ann"))
    expect phone.post("/logout", "").status() == 204
    expect phone.get("/sessions").status() == 401 and laptop.get("/sessions").status() == 200
  })
}

test "a new password needs the old one, and shuts the phone out" {
  with_server(() => {
    (laptop, phone) = (join("ann"), log_in_on_phone("ann"))
    guess = `{"old_password":"a thief's guess","new_password":"a thief's choice"}`
    expect phone.post("/password", guess).status() == 403

    change = `{"old_password":"ann sews at night","new_password":"ann sews at dawn"}`
    expect as_user("ann").with_login(laptop.post("/password", change)).get("/sessions").status()
      == 200
    expect phone.get("/sessions").status() == 401
    expect anonymous().post("/login", login_of("ann")).status() == 401
    expect anonymous().post("/login", `{"name":"ann","password":"ann sews at dawn"}`).status()
      == 200
  })
}
