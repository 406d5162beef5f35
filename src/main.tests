// These tests run the real server beside an empty database, on a simulated network and clock.
import json
import keys { FakeKeys }
import server/db { Schema }
import server/scenarios { Reply, TestClient, anonymous, as_user }
import server/test_db

with scenarios

// The test database accepts any client, so its password is empty.
with Keys, KeyChecks = FakeKeys.with_keys([("DATABASE_URL", "".bytes)])

fn with_server(scene: fn()) { test_db.run(main, database.Migrations.steps, scene) }

fn login_of(name: Str) -> Text {
  json.object().put("name", name).put("password", "{name} sews at night").finish()
}

test "a name can only be taken once, and needs a good password" {
  with_server(() => {
    joined = anonymous().post("/join", login_of("ann"))
    expect joined.status() == 201 and not joined.text_at("token").is_empty()
    expect anonymous().post("/join", login_of("Ann")).status() == 409
    expect anonymous().post("/join", `{"name":"bo","password":"short"}`).status() == 400
  })
}
