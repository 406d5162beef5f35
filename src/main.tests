// These tests run the real server beside an empty database, on a simulated network and clock.
import json
import sql
import tasks
import server/access_test { Customer }
import server/db { Db, Schema }
import server/request_search
import server/scenarios {
  PeerResponse, Reply, TestClient, anonymous, as_user, day, kill, move_clock, set_peer, start, wait,
}
import server/test_db
import ./scenes/bodies {
  bed_quilt, plain, red_borders, red_quilt, revision, star, tree_of, with_field,
}
import ./scenes/steps {
  chart_of, is_signed_in, join, log_in_on_laptop, log_in_on_phone, login_of, quote_of, save,
}

with scenarios

pub fn with_server(scene: fn()) { test_db.run(main, database.Migrations.steps, scene) }

// The database has had only its first few migrations, and has these rows, when the server starts.
pub fn with_old_rows(rows: Sql, after_steps: Size, scene: fn()) {
  test_db.run(main, database.Migrations.steps[..after_steps], inserts: [rows], scene)
}

// These are README.md's settings. The scene's own proxy isn't used, since it gives up after 30 s,
// and a login may wait for its turn for a minute.
pub fn with_proxy(scene: fn()) {
  settings: List<Str> = ["STET_BEHIND_PROXY=https", "HOSTS=quilts.example.com"]
  test_db.run(main, database.Migrations.steps, settings: settings, scene)
}

test "a design that can't be cut is refused, with the field at fault" {
  with_server(() => {
    ann = join("ann")
    for (good, bad, field) in [
      (`"width":"6"`, `"width":"6 1/16"`, "pieces[0].width"),
      (`"width":"6"`, `"width":0`, "pieces[0].width"),
      (`"width":"6"`, `"width":"42 1/8"`, "pieces[0].width"),
      (`"fabric":"cream"`, `"fabric":"ivory"`, "pieces[2].fabric"),
      (`"name":"red/white stripe"`, `"name":"cream"`, "fabrics[1].name"),
      (`,"is_directional":true`, "", "fabrics[1].is_directional"),
      (`"blocks":42`, `"blocks":0`, "blocks"),
    ] {
      refused = ann.post("/designs", star().replace(good, bad))
      expect refused.status() == 400 and refused.text_at("field") == field
    }

    expect ann.get("/designs").int_at("items.size") == 0
  })
}

test "the yardage is rounded up to the shop's increment" {
  with_server(() => {
    ann = join("ann")
    path = "{save(ann, plain)}/yardage"

    // Nine squares of 11 inches go four to a strip.
    expect ann.get(path).text_at("fabrics.0.strips_length") == "33"
    expect ann.get(path).text_at("fabrics.0.yards") == "1"
    expect ann.get("{path}?increment=3/8").text_at("fabrics.0.yards") == "1 1/8"
    for bad in ["0", "-1", "1/7", "11", "much"] {
      expect ann.get("{path}?increment={bad}").text_at("field") == "increment"
    }

    expect join("bo").get(path).status() == 404
  })
}

test "a quote's JSON has each of its cuts and strips" {
  with_server(() => {
    ann = join("ann")
    rails = plain.replace(`"square","width":"10"`, `"rectangle","width":"3 1/8","height":"21"`)
    expected = """
      \{"increment":"1/8","fabrics":[\{"fabric":"blue","is_directional":false,"yards":"5/8","strips_length":"20 5/8",
      "cuts":[\{"label":"all","shape":"rectangle","width":"4 1/8","height":"22","count":9}],"strips":[
      \{"length":"4 1/8","copies":4,"runs":[\{"cut":0,"across":"22","along":"4 1/8","is_rotated":true,"count":2}]},
      \{"length":"4 1/8","copies":1,"runs":[\{"cut":0,"across":"22","along":"4 1/8","is_rotated":true,"count":1}]}]}]}
      """
    expect quote_of(ann, rails).body == expected.replace("\n", "")
  })
}

test "a cutting chart downloads for one fabric, or for them all" {
  with_server(() => {
    ann = join("ann")
    path = "{save(ann, star())}/chart.csv"
    whole = ann.get(path)
    expect whole.header("content-type") == "text/csv; charset=utf-8"
    expect whole.contains("goose") and whole.contains("center")

    // The stripe's 42 centers take 7 strips of 6 1/2 inches, and its 336 points 34 of 3 7/8.
    stripe = ann.get("{path}?fabric=red%2Fwhite+stripe&increment=1/2")
    expect stripe.header("content-disposition").starts_with("attachment")
    expect stripe.contains("red/white stripe,5 yd") and not stripe.contains("goose")
    expect ann.get("{path}?fabric=ivory").status() == 404
    expect join("bo").get(path).status() == 404
  })
}

test "a quilt that can't be made is refused, new or revised, with the field at fault" {
  with_server(() => {
    ann = join("ann")
    path = save(ann, star())
    for (sent, field) in [
      (red_quilt(`{"width":9,"height":9,"binding":{"fabric":"navy"}}`), "binding.fabric"),
      (
        red_quilt(`{"width":9,"height":9,"binding":{"fabric":"red","strip_width":2.5}}`, "2 1/2"),
        "binding.fabric",
      ),
      (
        red_quilt(`{"width":9,"height":9,"binding":{"fabric":"red","strip_width":0}}`),
        "binding.strip_width",
      ),
      (red_quilt(red_borders(1, "39 5/8"), is_directional: true), "borders[0].width"),
      (red_quilt(red_borders(1, "4"), "1/2"), "borders[0].fabric"),
      (
        red_quilt(with_field(red_borders(2, "4"), "borders.1.fabric", `"navy"`)),
        "borders[1].fabric",
      ),
      (red_quilt(red_borders(1, "39 5/8", ("10", "10"), is_seamless: true)), "borders[0].width"),
      (
        red_quilt(red_borders(1, "39 5/8", is_seamless: true), is_directional: true),
        "borders[0].width",
      ),
      (red_quilt(red_borders(1, "4", is_seamless: true), "1/2"), "borders[0].width"),
      (
        red_quilt(red_borders(2, "8", is_seamless: true), is_directional: true),
        "borders[1].is_seamless",
      ),
      (
        red_quilt(with_field(red_borders(1, "4", is_seamless: true), "borders.0.fabric", `"navy"`)),
        "borders[0].fabric",
      ),
      (
        red_quilt(with_field(red_borders(1, "4"), "borders.0.is_seamless", `"yes"`)),
        "borders[0].is_seamless",
      ),
      (red_quilt(red_borders(11, "1")), "borders"),
      (red_quilt(red_borders(1, "4", ("992 1/8", "10"))), "width"),
      (red_quilt(red_borders(10, "4", ("10", "920 1/8"))), "height"),
      (red_quilt(`{"width":9,"height":9,"backing":{"fabric":"navy"}}`), "backing.fabric"),
      (red_quilt(`{"width":9,"height":9,"backing":{"fabric":"red"}}`, "1/2"), "backing.fabric"),
      (
        red_quilt(`{"width":9,"height":9,"backing":{"fabric":"red","overhang":"12 1/8"}}`),
        "backing.overhang",
      ),
      (red_quilt(`{"width":0,"height":9}`), "width"),
      (red_quilt(`{"width":9,"height":"1000 1/8"}`), "height"),
    ] {
      (added, revised) = (ann.post("/designs", sent), ann.put(path, revision(1, sent)))
      expect added.status() == 400 and added.text_at("field") == "quilt.{field}"
      expect revised.status() == 400 and revised.text_at("field") == "design.quilt.{field}"
    }

    expect ann.get("/designs").int_at("items.size") == 1
    expect ann.get(path).body == revision(1, star())
  })
}

test "a rotated backing is given as any rotated cut is" {
  with_server(() => {
    ann = join("ann")
    sent = red_quilt(`{"width":50,"height":65,"backing":{"fabric":"red"}}`)
    expected = """
      \{"increment":"1/8","quilt":\{"width":"50","height":"65"},"fabrics":[
      \{"fabric":"red","is_directional":false,"yards":"3 1/4","strips_length":"117",
      "cuts":[\{"label":"backing","shape":"rectangle","width":"58 1/2","height":"40","count":2}],"strips":[
      \{"length":"58 1/2","copies":2,"runs":[\{"cut":0,"across":"40","along":"58 1/2","is_rotated":true,"count":1}]}]}]}
      """
    expect quote_of(ann, sent).body == expected.replace("\n", "")
  })
}

test "a seamless border's cuts are given as they lie in the quilt" {
  with_server(() => {
    ann = join("ann")
    expected = """
      \{"increment":"1/8","quilt":\{"width":"92","height":"92"},"fabrics":[
      \{"fabric":"red","is_directional":false,"yards":"2 5/8","strips_length":"92 1/2","cuts":[
      \{"label":"border 1 sides","shape":"rectangle","width":"4 1/2","height":"84 1/2","count":2},
      \{"label":"border 1 top and bottom","shape":"rectangle","width":"92 1/2","height":"4 1/2","count":2}],
      "strips":[\{"length":"92 1/2","copies":1,"runs":[
      \{"cut":1,"across":"4 1/2","along":"92 1/2","is_rotated":true,"count":2},
      \{"cut":0,"across":"4 1/2","along":"84 1/2","is_rotated":false,"count":2}]}]}]}
      """
    expect quote_of(ann, bed_quilt(is_seamless: true)).body == expected.replace("\n", "")

    joined = quote_of(ann, bed_quilt())
    expect joined.int_at("fabrics.0.cuts.0.count") == 9
      and joined.text_at("fabrics.0.yards") == "1 1/8"
    expect quote_of(ann, bed_quilt(is_seamless: false)).body == joined.body
  })
}

test "each border chooses whether it's seamless, and that's saved and revised with the design" {
  with_server(() => {
    ann = join("ann")
    sent = red_quilt("""
      \{"width":60,"height":72,"binding":\{"fabric":"red"},
      "borders":[\{"fabric":"red","width":2},\{"fabric":"red","width":5,"is_seamless":true}]}
      """)
    path = save(ann, sent)
    kill()
    start([])
    expect ann.get(path).json_at("design.quilt.borders.0.is_seamless") == "false"
    expect ann.get(path).json_at("design.quilt.borders.1.is_seamless") == "true"

    quoted = ann.get("{path}/yardage")
    expect quoted.json_at("quilt") == `{"width":"74","height":"86"}`
    expect quoted.text_at("fabrics.0.strips_length") == "116 1/2"
    expect List.filled_by(
      quoted.int_at("fabrics.0.cuts.size"),
      at => quoted.text_at("fabrics.0.cuts.{at}.label"),
    ) == ["border 1", "border 2 sides", "border 2 top and bottom", "binding"]
    expect chart_of(ann, path)[1..] == [
      "red|3 1/4 yd||||||||",
      "red||1|76 1/2 in|border 2 sides|2|5 1/2 in|76 1/2 in|no|",
      "red||||border 2 top and bottom|2|5 1/2 in|74 1/2 in|yes|",
      "red||7|2 1/2 in|border 1|1|40 in|2 1/2 in|no|join end to end with straight seams, then cut two lengths of 72 1/2 in and two of 64 1/2 in",
      "red||9|2 1/2 in|binding|1|40 in|2 1/2 in|no|join end to end with diagonal seams",
    ]

    joined = with_field(sent, "quilt.borders.1.is_seamless", "false")
    expect ann.put(path, revision(1, joined)).status() == 200
    revised = ann.get("{path}/yardage")
    expect revised.text_at("fabrics.0.strips_length") == "84"
      and revised.text_at("fabrics.0.yards") == "2 3/8"
  })
}

const friendship_star: Str = """
  \{"name":"Friendship Star","blocks":30,"seam_allowance":"1/4","fabrics":[
  \{"name":"gold","usable_width":40,"is_directional":false},
  \{"name":"stripe","usable_width":"42 1/2","is_directional":true},
  \{"name":"cream","usable_width":40,"is_directional":false}],"pieces":[
  \{"label":"center","fabric":"gold","shape":"square","width":4,"per_block":1},
  \{"label":"point","fabric":"gold","shape":"half_square_triangle","width":4,"per_block":4},
  \{"label":"sashing","fabric":"stripe","shape":"rectangle","width":2.5,"height":12,"per_block":2}]}
  """

fn of_each_fabric(quoted: Reply, field: Str) -> List<Text> {
  List.filled_by(quoted.int_at("fabrics.size"), at => quoted.text_at("fabrics.{at}.{field}"))
}

test "a Friendship Star is quoted with its whole quilt, and as before once that's taken away" {
  with_server(() => {
    ann = join("ann")
    path = save(ann, friendship_star)
    first = ann.get("{path}/yardage")
    expect of_each_fabric(first, "yards") == ["1 5/8", "1 3/4", "0"]
    expect not first.body.contains("quilt")

    whole = """
      \{"width":60,"height":72,"borders":[\{"fabric":"gold","width":2},\{"fabric":"stripe","width":5}],
      "binding":\{"fabric":"gold"},"backing":\{"fabric":"cream"}}
      """
    expect ann.put(path, revision(1, with_field(friendship_star, "quilt", whole))).status() == 200
    expect ann.get(path).json_at("design.quilt")
      == """
        \{"width":"60","height":"72","borders":[\{"fabric":"gold","width":"2","is_seamless":false},
        \{"fabric":"stripe","width":"5","is_seamless":false}],
        "binding":\{"fabric":"gold","strip_width":"2 1/2"},"backing":\{"fabric":"cream","overhang":"4"}}
        """.replace("\n", "")

    quoted = ann.get("{path}/yardage")
    expect quoted.json_at("quilt") == `{"width":"74","height":"86"}`
    expect of_each_fabric(quoted, "strips_length") == ["97", "148 1/2", "247 1/2"]
    expect of_each_fabric(quoted, "yards") == ["2 3/4", "4 1/8", "6 7/8"]
    expect chart_of(ann, path)[1..] == [
      "gold|2 3/4 yd||||||||",
      "gold||7|4 7/8 in|point|8|4 7/8 in|4 7/8 in|no|cut on one diagonal",
      "gold||1|4 7/8 in|point|4|4 7/8 in|4 7/8 in|no|cut on one diagonal",
      "gold||||center|4|4 1/2 in|4 1/2 in|no|",
      "gold||3|4 1/2 in|center|8|4 1/2 in|4 1/2 in|no|",
      "gold||1|4 1/2 in|center|2|4 1/2 in|4 1/2 in|no|",
      "gold||7|2 1/2 in|border 1|1|40 in|2 1/2 in|no|join end to end with straight seams, then cut two lengths of 72 1/2 in and two of 64 1/2 in",
      "gold||9|2 1/2 in|binding|1|40 in|2 1/2 in|no|join end to end with diagonal seams",
      "stripe|4 1/8 yd||||||||",
      "stripe||1|76 1/2 in|border 2 sides|2|5 1/2 in|76 1/2 in|no|",
      "stripe||||sashing|10|3 in|12 1/2 in|no|",
      "stripe||3|12 1/2 in|sashing|14|3 in|12 1/2 in|no|",
      "stripe||1|12 1/2 in|sashing|8|3 in|12 1/2 in|no|",
      "stripe||4|5 1/2 in|border 2|1|42 1/2 in|5 1/2 in|no|join end to end with straight seams, then cut two lengths of 74 1/2 in",
      "cream|6 7/8 yd||||||||",
      "cream||3|82 1/2 in|backing|1|40 in|82 1/2 in|yes|join side by side with straight seams",
    ]

    expect ann.put(path, revision(2, friendship_star)).status() == 200
    expect ann.get("{path}/yardage").body == first.body
  })
}

test "a one-way print's side borders may be just as wide as the fabric" {
  with_server(() => {
    ann = join("ann")
    sent = red_quilt(red_borders(1, "39 1/2", ("10", "10")), is_directional: true)
    path = save(ann, sent)
    quoted = ann.get("{path}/yardage")
    expect quoted.json_at("quilt") == `{"width":"89","height":"89"}`
    expect quoted.text_at("fabrics.0.strips_length") == "221"
    expect chart_of(ann, path)[1..] == [
      "red|6 1/4 yd||||||||",
      "red||5|40 in|border 1|1|40 in|40 in|no|join end to end with straight seams, then cut two lengths of 89 1/2 in",
      "red||2|10 1/2 in|border 1 sides|1|40 in|10 1/2 in|no|",
    ]
  })
}

test "a joined border round a seamless one has sides of its own only in a one-way print" {
  with_server(() => {
    ann = join("ann")
    bordered = """
      \{"width":20,"height":30,
      "borders":[\{"fabric":"red","width":2,"is_seamless":true},\{"fabric":"red","width":3}]}
      """
    path = save(ann, red_quilt(bordered, is_directional: true))
    one_way = ann.get("{path}/yardage")
    expect one_way.json_at("quilt") == `{"width":"30","height":"40"}`
    expect one_way.text_at("fabrics.0.strips_length") == "44"
    expect chart_of(ann, path)[1..] == [
      "red|1 1/4 yd||||||||",
      "red||1|34 1/2 in|border 2 sides|2|3 1/2 in|34 1/2 in|no|",
      "red||||border 1 sides|2|2 1/2 in|30 1/2 in|no|",
      "red||||border 1 top and bottom|1|24 1/2 in|2 1/2 in|no|",
      "red||2|3 1/2 in|border 2|1|40 in|3 1/2 in|no|join end to end with straight seams, then cut two lengths of 30 1/2 in",
      "red||1|2 1/2 in|border 1 top and bottom|1|24 1/2 in|2 1/2 in|no|",
    ]

    in_plain = quote_of(ann, red_quilt(bordered))
    expect in_plain.text_at("fabrics.0.strips_length") == "44 1/2"
    expect not in_plain.contains("border 2 sides")
  })
}

fn expect_refusal(reply: Reply, code: Str, field: Str) {
  expect (reply.status(), reply.text_at("error"), reply.text_at("field")) == (400, code, field)
}

test "each way that a border can't be cut has its own refusal" {
  with_server(() => {
    ann = join("ann")
    small = ("10", "10")
    for (sent, code, field, message) in [
      (
        red_quilt(red_borders(1, "39 5/8", small), is_directional: true),
        "too_wide",
        "width",
        "with its seam allowances, this border's side is wider than its one-way print",
      ),
      (
        red_quilt(red_borders(1, "39 5/8", small, is_seamless: true)),
        "too_wide",
        "width",
        "with its seam allowances, this seamless border is wider than its fabric",
      ),
      (
        red_quilt(red_borders(1, "4", ("84", "84"), is_seamless: true), is_directional: true),
        "too_wide",
        "is_seamless",
        "this border's top and bottom are too long to cut whole without rotating its one-way print",
      ),
      (
        red_quilt(red_borders(1, "4", small), "1/2", is_directional: true),
        "too_narrow",
        "fabric",
        "one join would use up this fabric's whole width",
      ),
    ] {
      refused = ann.post("/designs", sent)
      expect_refusal(refused, code, "quilt.borders[0].{field}")
      expect refused.text_at("message") == "quilt.borders[0].{field}: {message}"
    }
  })
}

test "a design with many faults is refused for one at a time, in order" {
  with_server(() => {
    ann = join("ann")
    var sent = tree_of("""
      \{"name":"Faulty","blocks":1,"fabrics":[
      \{"name":"red","usable_width":40,"is_directional":false},
      \{"name":"red","usable_width":40,"is_directional":false}],
      "pieces":[\{"label":"A","fabric":"red","shape":"square","width":50,"per_block":1}],
      "quilt":\{"width":1000,"height":1000,"borders":[\{"fabric":"navy","width":4}],
      "binding":\{"fabric":"navy"},"backing":\{"fabric":"navy"}}}
      """)

    expect_refusal(ann.post("/designs", sent.json()), "repeated_fabric", "fabrics[1].name")
    expect sent.remove_at(["fabrics", "1"]) is not none
    expect_refusal(ann.post("/designs", sent.json()), "too_wide", "pieces[0].width")
    expect sent.remove_at(["pieces", "0"]) is not none
    expect_refusal(ann.post("/designs", sent.json()), "too_large", "quilt.width")
    expect sent.put_at(["quilt", "width"], :text("60"))
    expect_refusal(ann.post("/designs", sent.json()), "too_large", "quilt.height")
    expect sent.put_at(["quilt", "height"], :text("72"))
    for (name, field) in [
      ("borders", "borders[0]"),
      ("binding", "binding"),
      ("backing", "backing"),
    ] {
      expect_refusal(ann.post("/designs", sent.json()), "unknown_fabric", "quilt.{field}.fabric")
      expect sent.remove_at(["quilt", name]) is not none
    }

    expect ann.post("/designs", sent.json()).status() == 201
  })
}

test "a chart's file is named for its fabric" {
  with_server(() => {
    ann = join("ann")
    path = save(ann, red_quilt(`{"width":9,"height":9}`))
    expect ann.get("{path}/chart.csv").header("content-disposition")
      == `attachment; filename="cutting-chart.csv"; filename*=UTF-8''cutting-chart.csv`
    expect ann.get("{path}/chart.csv?fabric=red").header("content-disposition")
      == `attachment; filename="cutting-chart-red.csv"; filename*=UTF-8''cutting-chart-red.csv`
  })
}

test "a design with no fabrics has an empty quote, and a chart of just the headings" {
  with_server(() => {
    ann = join("ann")
    path = save(ann, `{"name":"Empty","blocks":1,"fabrics":[],"pieces":[]}`)
    expect ann.get("{path}/yardage").body == `{"increment":"1/8","fabrics":[]}`
    expect chart_of(ann, path)
      == ["Fabric|Buy|Strips to cut|Strip length|Piece|Cuts per strip|Across|Along|Rotated|Then"]
  })
}

// A Sawtooth Star with every part of a quilt.
fn whole_star(name: Str) -> Text {
  with_field(
    star(name),
    "quilt",
    """
      \{"width":72,"height":84,"borders":[\{"fabric":"red/white stripe","width":4},
      \{"fabric":"cream","width":2,"is_seamless":true}],
      "binding":\{"fabric":"cream","strip_width":2},"backing":\{"fabric":"cream","overhang":3}}
      """,
  )
}

fn set_up_quilter(name: Str) -> Customer {
  password = "{name} sews at night"
  change = json.object().put("old_password", password).put("new_password", password).finish()
  laptop = as_user(name).with_login(join(name).post("/password", change))
  phone = log_in_on_phone(name)
  _ = laptop.post("/designs", whole_star("{name} one").replace("goose", "{name} goose"))
  _ = laptop.put(
    save(laptop, star("{name} two")),
    revision(1, whole_star("{name} three").replace("goose", "{name} duck")),
  )
  _ = laptop.get("/designs?after={laptop.get("/designs?limit=1").text_at("next")}")
  lost = laptop.get("/sessions").text_at("sessions.1.id")
  Customer {
    people: [laptop],
    leavers: [(phone, laptop.new_request("DELETE", "/sessions/{lost}", ""))],
  }
}

// Starts each quilter's ids at a number that goes by their initial. If all began at 1, asking for
// another's design would only ever find the asker's own.
fn with_distinct_ids(scene: fn()) {
  start_counters: sql.Sql = """
    create function start_counter() returns trigger language plpgsql as
      'begin insert into design_counter values (new.id, 100 * ascii(new.name)); return new; end';
    create trigger start_counter after insert on st_member
      for each row execute function start_counter()
    """
  test_db.run(main, database.Migrations.steps, inserts: [start_counters], scene)
}

// This finds each route by itself, and fails if one quilter can see or change another's data, or if
// a phone that's been signed out still can.
test "each route keeps quilters apart" {
  set_time_limit(5m)
  access_test.run(with_distinct_ids, set_up_quilter, [
    // An increment is a length, so another quilter's id works there as any number would.
    :shared_input("GET /designs/:id/yardage", "increment"),
  ])
}

test "no run of requests makes the server panic or answer 500" (seed: request_search.Seed) {
  set_time_limit(5m)
  request_search.run(with_server, seed, set_up_quilter, requests: 100)
}
