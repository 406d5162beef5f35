// The yardage and the chart, as the routes give them.
import server/scenarios { Reply, kill, start }
import ../main { with_server }
import ./bodies { bed_quilt, plain, red_borders, red_quilt, revision, star, with_field }
import ./steps { chart_of, join, quote_of, save }

with scenarios

test "the yardage is rounded up to the shop's increment" {
  with_server(() => {
    ann = join("ann")
    path = "{save(ann, plain)}/yardage"

    // Nine squares of 11 inches go four to a strip.
    expect ann.get(path).text_at("fabrics.0.strips_length") == "33"
    expect ann.get(path).text_at("fabrics.0.yards") == "1"
    expect ann.get("{path}?increment=3/8").text_at("fabrics.0.yards") == "1 1/8"
    for bad in ["0", "-1", "1/7", "11", "much"] {
      expect ann.get("{path}?increment={bad}").text_at("field") == "increment"
    }

    expect join("bo").get(path).status() == 404
  })
}

test "a quote's JSON has each of its cuts and strips" {
  with_server(() => {
    ann = join("ann")
    rails = plain.replace(`"square","width":"10"`, `"rectangle","width":"3 1/8","height":"21"`)
    expected = """
      \{"increment":"1/8","fabrics":[\{"fabric":"blue","is_directional":false,"yards":"5/8","strips_length":"20 5/8",
      "cuts":[\{"label":"all","shape":"rectangle","width":"4 1/8","height":"22","count":9}],"strips":[
      \{"length":"4 1/8","copies":4,"runs":[\{"cut":0,"across":"22","along":"4 1/8","is_rotated":true,"count":2}]},
      \{"length":"4 1/8","copies":1,"runs":[\{"cut":0,"across":"22","along":"4 1/8","is_rotated":true,"count":1}]}]}]}
      """
    expect quote_of(ann, rails).body == expected.replace("\n", "")
  })
}

test "a cutting chart downloads for one fabric, or for them all" {
  with_server(() => {
    ann = join("ann")
    path = "{save(ann, star())}/chart.csv"
    of_all = ann.get(path)
    expect of_all.header("content-type") == "text/csv; charset=utf-8"
    expect of_all.contains("goose") and of_all.contains("center")

    // The stripe's 42 centers take 7 strips of 6 1/2 inches, and its 336 points 34 of 3 7/8.
    stripe = ann.get("{path}?fabric=red%2Fwhite+stripe&increment=1/2")
    expect stripe.header("content-disposition").starts_with("attachment")
    expect stripe.contains("red/white stripe,5 yd") and not stripe.contains("goose")
    expect ann.get("{path}?fabric=ivory").status() == 404
    expect join("bo").get(path).status() == 404
  })
}

test "a chart's file is named for its fabric" {
  with_server(() => {
    ann = join("ann")
    path = save(ann, red_quilt(`{"width":9,"height":9}`))
    expect ann.get("{path}/chart.csv").header("content-disposition")
      == `attachment; filename="cutting-chart.csv"; filename*=UTF-8''cutting-chart.csv`
    expect ann.get("{path}/chart.csv?fabric=red").header("content-disposition")
      == `attachment; filename="cutting-chart-red.csv"; filename*=UTF-8''cutting-chart-red.csv`
  })
}

test "a design with no fabrics has an empty quote, and a chart of just the headings" {
  with_server(() => {
    ann = join("ann")
    path = save(ann, `{"name":"Empty","blocks":1,"fabrics":[],"pieces":[]}`)
    expect ann.get("{path}/yardage").body == `{"increment":"1/8","fabrics":[]}`
    expect chart_of(ann, path)
      == ["Fabric|Buy|Strips to cut|Strip length|Piece|Cuts per strip|Across|Along|Rotated|Then"]
  })
}

test "a rotated backing is given as any rotated cut is" {
  with_server(() => {
    ann = join("ann")
    sent = red_quilt(`{"width":50,"height":65,"backing":{"fabric":"red"}}`)
    expected = """
      \{"increment":"1/8","quilt":\{"width":"50","height":"65"},"fabrics":[
      \{"fabric":"red","is_directional":false,"yards":"3 1/4","strips_length":"117",
      "cuts":[\{"label":"backing","shape":"rectangle","width":"58 1/2","height":"40","count":2}],"strips":[
      \{"length":"58 1/2","copies":2,"runs":[\{"cut":0,"across":"40","along":"58 1/2","is_rotated":true,"count":1}]}]}]}
      """
    expect quote_of(ann, sent).body == expected.replace("\n", "")
  })
}

test "a seamless border's cuts are given as they lie in the quilt" {
  with_server(() => {
    ann = join("ann")
    expected = """
      \{"increment":"1/8","quilt":\{"width":"92","height":"92"},"fabrics":[
      \{"fabric":"red","is_directional":false,"yards":"2 5/8","strips_length":"92 1/2","cuts":[
      \{"label":"border 1 sides","shape":"rectangle","width":"4 1/2","height":"84 1/2","count":2},
      \{"label":"border 1 top and bottom","shape":"rectangle","width":"92 1/2","height":"4 1/2","count":2}],
      "strips":[\{"length":"92 1/2","copies":1,"runs":[
      \{"cut":1,"across":"4 1/2","along":"92 1/2","is_rotated":true,"count":2},
      \{"cut":0,"across":"4 1/2","along":"84 1/2","is_rotated":false,"count":2}]}]}]}
      """
    expect quote_of(ann, bed_quilt(is_seamless: true)).body == expected.replace("\n", "")

    joined = quote_of(ann, bed_quilt())
    expect joined.int_at("fabrics.0.cuts.0.count") == 9
      and joined.text_at("fabrics.0.yards") == "1 1/8"
    expect quote_of(ann, bed_quilt(is_seamless: false)).body == joined.body
  })
}

test "a one-way print's side borders may be just as wide as the fabric" {
  with_server(() => {
    ann = join("ann")
    sent = red_quilt(red_borders(1, "39 1/2", ("10", "10")), is_directional: true)
    path = save(ann, sent)
    quoted = ann.get("{path}/yardage")
    expect quoted.json_at("quilt") == `{"width":"89","height":"89"}`
    expect quoted.text_at("fabrics.0.strips_length") == "221"
    expect chart_of(ann, path)[1..] == [
      "red|6 1/4 yd||||||||",
      "red||5|40 in|border 1|1|40 in|40 in|no|join end to end with straight seams, then cut two lengths of 89 1/2 in",
      "red||2|10 1/2 in|border 1 sides|1|40 in|10 1/2 in|no|",
    ]
  })
}

test "a joined border round a seamless one has sides of its own only in a one-way print" {
  with_server(() => {
    ann = join("ann")
    bordered = """
      \{"width":20,"height":30,
      "borders":[\{"fabric":"red","width":2,"is_seamless":true},\{"fabric":"red","width":3}]}
      """
    path = save(ann, red_quilt(bordered, is_directional: true))
    one_way = ann.get("{path}/yardage")
    expect one_way.json_at("quilt") == `{"width":"30","height":"40"}`
    expect one_way.text_at("fabrics.0.strips_length") == "44"
    expect chart_of(ann, path)[1..] == [
      "red|1 1/4 yd||||||||",
      "red||1|34 1/2 in|border 2 sides|2|3 1/2 in|34 1/2 in|no|",
      "red||||border 1 sides|2|2 1/2 in|30 1/2 in|no|",
      "red||||border 1 top and bottom|1|24 1/2 in|2 1/2 in|no|",
      "red||2|3 1/2 in|border 2|1|40 in|3 1/2 in|no|join end to end with straight seams, then cut two lengths of 30 1/2 in",
      "red||1|2 1/2 in|border 1 top and bottom|1|24 1/2 in|2 1/2 in|no|",
    ]

    in_plain = quote_of(ann, red_quilt(bordered))
    expect in_plain.text_at("fabrics.0.strips_length") == "44 1/2"
    expect not in_plain.contains("border 2 sides")
  })
}

test "each border chooses whether it's seamless, and that's saved and revised with the design" {
  with_server(() => {
    ann = join("ann")
    sent = red_quilt("""
      \{"width":60,"height":72,"binding":\{"fabric":"red"},
      "borders":[\{"fabric":"red","width":2},\{"fabric":"red","width":5,"is_seamless":true}]}
      """)
    path = save(ann, sent)
    kill()
    start([])
    expect ann.get(path).json_at("design.quilt.borders.0.is_seamless") == "false"
    expect ann.get(path).json_at("design.quilt.borders.1.is_seamless") == "true"

    quoted = ann.get("{path}/yardage")
    expect quoted.json_at("quilt") == `{"width":"74","height":"86"}`
    expect quoted.text_at("fabrics.0.strips_length") == "116 1/2"
    expect List.filled_by(
      quoted.int_at("fabrics.0.cuts.size"),
      at => quoted.text_at("fabrics.0.cuts.{at}.label"),
    ) == ["border 1", "border 2 sides", "border 2 top and bottom", "binding"]
    expect chart_of(ann, path)[1..] == [
      "red|3 1/4 yd||||||||",
      "red||1|76 1/2 in|border 2 sides|2|5 1/2 in|76 1/2 in|no|",
      "red||||border 2 top and bottom|2|5 1/2 in|74 1/2 in|yes|",
      "red||7|2 1/2 in|border 1|1|40 in|2 1/2 in|no|join end to end with straight seams, then cut two lengths of 72 1/2 in and two of 64 1/2 in",
      "red||9|2 1/2 in|binding|1|40 in|2 1/2 in|no|join end to end with diagonal seams",
    ]

    joined = with_field(sent, "quilt.borders.1.is_seamless", "false")
    expect ann.put(path, revision(1, joined)).status() == 200
    revised = ann.get("{path}/yardage")
    expect revised.text_at("fabrics.0.strips_length") == "84"
      and revised.text_at("fabrics.0.yards") == "2 3/8"
  })
}

const friendship_star: Str = """
  \{"name":"Friendship Star","blocks":30,"seam_allowance":"1/4","fabrics":[
  \{"name":"gold","usable_width":40,"is_directional":false},
  \{"name":"stripe","usable_width":"42 1/2","is_directional":true},
  \{"name":"cream","usable_width":40,"is_directional":false}],"pieces":[
  \{"label":"center","fabric":"gold","shape":"square","width":4,"per_block":1},
  \{"label":"point","fabric":"gold","shape":"half_square_triangle","width":4,"per_block":4},
  \{"label":"sashing","fabric":"stripe","shape":"rectangle","width":2.5,"height":12,"per_block":2}]}
  """

fn of_each_fabric(quoted: Reply, field: Str) -> List<Text> {
  List.filled_by(quoted.int_at("fabrics.size"), at => quoted.text_at("fabrics.{at}.{field}"))
}

test "a Friendship Star is quoted with its whole quilt, and as before once that's taken away" {
  with_server(() => {
    ann = join("ann")
    path = save(ann, friendship_star)
    first = ann.get("{path}/yardage")
    expect of_each_fabric(first, "yards") == ["1 5/8", "1 3/4", "0"]
    expect not first.body.contains("quilt")

    quilt = """
      \{"width":60,"height":72,"borders":[\{"fabric":"gold","width":2},\{"fabric":"stripe","width":5}],
      "binding":\{"fabric":"gold"},"backing":\{"fabric":"cream"}}
      """
    expect ann.put(path, revision(1, with_field(friendship_star, "quilt", quilt))).status() == 200
    expect ann.get(path).json_at("design.quilt")
      == """
        \{"width":"60","height":"72","borders":[\{"fabric":"gold","width":"2","is_seamless":false},
        \{"fabric":"stripe","width":"5","is_seamless":false}],
        "binding":\{"fabric":"gold","strip_width":"2 1/2"},"backing":\{"fabric":"cream","overhang":"4"}}
        """.replace("\n", "")

    quoted = ann.get("{path}/yardage")
    expect quoted.json_at("quilt") == `{"width":"74","height":"86"}`
    expect of_each_fabric(quoted, "strips_length") == ["97", "148 1/2", "247 1/2"]
    expect of_each_fabric(quoted, "yards") == ["2 3/4", "4 1/8", "6 7/8"]
    expect chart_of(ann, path)[1..] == [
      "gold|2 3/4 yd||||||||",
      "gold||7|4 7/8 in|point|8|4 7/8 in|4 7/8 in|no|cut on one diagonal",
      "gold||1|4 7/8 in|point|4|4 7/8 in|4 7/8 in|no|cut on one diagonal",
      "gold||||center|4|4 1/2 in|4 1/2 in|no|",
      "gold||3|4 1/2 in|center|8|4 1/2 in|4 1/2 in|no|",
      "gold||1|4 1/2 in|center|2|4 1/2 in|4 1/2 in|no|",
      "gold||7|2 1/2 in|border 1|1|40 in|2 1/2 in|no|join end to end with straight seams, then cut two lengths of 72 1/2 in and two of 64 1/2 in",
      "gold||9|2 1/2 in|binding|1|40 in|2 1/2 in|no|join end to end with diagonal seams",
      "stripe|4 1/8 yd||||||||",
      "stripe||1|76 1/2 in|border 2 sides|2|5 1/2 in|76 1/2 in|no|",
      "stripe||||sashing|10|3 in|12 1/2 in|no|",
      "stripe||3|12 1/2 in|sashing|14|3 in|12 1/2 in|no|",
      "stripe||1|12 1/2 in|sashing|8|3 in|12 1/2 in|no|",
      "stripe||4|5 1/2 in|border 2|1|42 1/2 in|5 1/2 in|no|join end to end with straight seams, then cut two lengths of 74 1/2 in",
      "cream|6 7/8 yd||||||||",
      "cream||3|82 1/2 in|backing|1|40 in|82 1/2 in|yes|join side by side with straight seams",
    ]

    expect ann.put(path, revision(2, friendship_star)).status() == 200
    expect ann.get("{path}/yardage").body == first.body
  })
}
