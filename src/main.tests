// A scene runs the real server beside its own database, on a simulated network and clock. Here are
// the ways to start one, and the two scenes that try every route. The rest are in scenes/.
import json
import sql
import server/access_test { Customer }
import server/db { Schema }
import server/request_search
import server/scenarios { as_user }
import server/test_db
import ./scenes/bodies { revision, star, with_field }
import ./scenes/steps { join, log_in_on_phone, save }

with scenarios

pub fn with_server(scene: fn()) { test_db.run(main, database.Migrations.steps, scene) }

// The database has had only its first few migrations, and has these rows, when the server starts.
pub fn with_old_rows(rows: Sql, after_steps: Size, scene: fn()) {
  test_db.run(main, database.Migrations.steps[..after_steps], inserts: [rows], scene)
}

// These are README.md's settings. The scene's own proxy isn't used, since it gives up after 30 s,
// and a login may wait for its turn for a minute.
pub fn with_proxy(scene: fn()) {
  settings: List<Str> = ["STET_BEHIND_PROXY=https", "HOSTS=quilts.example.com"]
  test_db.run(main, database.Migrations.steps, settings: settings, scene)
}

// A Sawtooth Star with every part of a quilt.
fn star_with_quilt(name: Str) -> Text {
  with_field(
    star(name),
    "quilt",
    """
      \{"width":72,"height":84,"borders":[\{"fabric":"red/white stripe","width":4},
      \{"fabric":"cream","width":2,"is_seamless":true}],
      "binding":\{"fabric":"cream","strip_width":2},"backing":\{"fabric":"cream","overhang":3}}
      """,
  )
}

fn set_up_quilter(name: Str) -> Customer {
  password = "{name} sews at night"
  change = json.object().put("old_password", password).put("new_password", password).finish()
  laptop = as_user(name).with_login(join(name).post("/password", change))
  phone = log_in_on_phone(name)
  _ = laptop.post("/designs", star_with_quilt("{name} one").replace("goose", "{name} goose"))
  _ = laptop.put(
    save(laptop, star("{name} two")),
    revision(1, star_with_quilt("{name} three").replace("goose", "{name} duck")),
  )
  _ = laptop.get("/designs?after={laptop.get("/designs?limit=1").text_at("next")}")
  lost = laptop.get("/sessions").text_at("sessions.1.id")
  Customer {
    people: [laptop],
    leavers: [(phone, laptop.new_request("DELETE", "/sessions/{lost}", ""))],
  }
}

// Starts each quilter's ids at a number that goes by their initial. If all began at 1, asking for
// another's design would only ever find the asker's own.
fn with_distinct_ids(scene: fn()) {
  start_counters: Sql = """
    create function start_counter() returns trigger language plpgsql as
      'begin insert into design_counter values (new.id, 100 * ascii(new.name)); return new; end';
    create trigger start_counter after insert on st_member
      for each row execute function start_counter()
    """
  test_db.run(main, database.Migrations.steps, inserts: [start_counters], scene)
}

// This finds each route by itself, and fails if one quilter can see or change another's data, or if
// a phone that's been signed out still can.
test "each route keeps quilters apart" {
  set_time_limit(5m)
  access_test.run(with_distinct_ids, set_up_quilter, [
    // An increment is a length, so another quilter's id works there as any number would.
    :shared_input("GET /designs/:id/yardage", "increment"),
  ])
}

test "no run of requests makes the server panic or answer 500" (seed: request_search.Seed) {
  set_time_limit(5m)
  request_search.run(with_server, seed, set_up_quilter, requests: 100)
}
