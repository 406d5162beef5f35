// Designs that can't be saved, and what the 400 says.
import server/scenarios { Reply }
import ../main { with_server }
import ./bodies { red_borders, red_quilt, revision, star, tree_of, with_field }
import ./steps { join, save }

with scenarios

fn expect_refusal(reply: Reply, code: Str, field: Str) {
  expect (reply.status(), reply.text_at("error"), reply.text_at("field")) == (400, code, field)
}

test "a design that can't be cut is refused, with the field at fault" {
  with_server(() => {
    ann = join("ann")
    for (good, bad, field) in [
      (`"width":"6"`, `"width":"6 1/16"`, "pieces[0].width"),
      (`"width":"6"`, `"width":0`, "pieces[0].width"),
      (`"width":"6"`, `"width":"42 1/8"`, "pieces[0].width"),
      (`"fabric":"cream"`, `"fabric":"ivory"`, "pieces[2].fabric"),
      (`"name":"red/white stripe"`, `"name":"cream"`, "fabrics[1].name"),
      (`,"is_directional":true`, "", "fabrics[1].is_directional"),
      (`"blocks":42`, `"blocks":0`, "blocks"),
    ] {
      refused = ann.post("/designs", star().replace(good, bad))
      expect refused.status() == 400 and refused.text_at("field") == field
    }

    expect ann.get("/designs").int_at("items.size") == 0
  })
}

test "a quilt that can't be made is refused, new or revised, with the field at fault" {
  with_server(() => {
    ann = join("ann")
    path = save(ann, star())
    for (sent, field) in [
      (red_quilt(`{"width":9,"height":9,"binding":{"fabric":"navy"}}`), "binding.fabric"),
      (
        red_quilt(`{"width":9,"height":9,"binding":{"fabric":"red","strip_width":2.5}}`, "2 1/2"),
        "binding.fabric",
      ),
      (
        red_quilt(`{"width":9,"height":9,"binding":{"fabric":"red","strip_width":0}}`),
        "binding.strip_width",
      ),
      (red_quilt(red_borders(1, "39 5/8"), is_directional: true), "borders[0].width"),
      (red_quilt(red_borders(1, "4"), "1/2"), "borders[0].fabric"),
      (
        red_quilt(with_field(red_borders(2, "4"), "borders.1.fabric", `"navy"`)),
        "borders[1].fabric",
      ),
      (red_quilt(red_borders(1, "39 5/8", ("10", "10"), is_seamless: true)), "borders[0].width"),
      (
        red_quilt(red_borders(1, "39 5/8", is_seamless: true), is_directional: true),
        "borders[0].width",
      ),
      (red_quilt(red_borders(1, "4", is_seamless: true), "1/2"), "borders[0].width"),
      (
        red_quilt(red_borders(2, "8", is_seamless: true), is_directional: true),
        "borders[1].is_seamless",
      ),
      (
        red_quilt(with_field(red_borders(1, "4", is_seamless: true), "borders.0.fabric", `"navy"`)),
        "borders[0].fabric",
      ),
      (
        red_quilt(with_field(red_borders(1, "4"), "borders.0.is_seamless", `"yes"`)),
        "borders[0].is_seamless",
      ),
      (red_quilt(red_borders(11, "1")), "borders"),
      (red_quilt(red_borders(1, "4", ("992 1/8", "10"))), "width"),
      (red_quilt(red_borders(10, "4", ("10", "920 1/8"))), "height"),
      (red_quilt(`{"width":9,"height":9,"backing":{"fabric":"navy"}}`), "backing.fabric"),
      (red_quilt(`{"width":9,"height":9,"backing":{"fabric":"red"}}`, "1/2"), "backing.fabric"),
      (
        red_quilt(`{"width":9,"height":9,"backing":{"fabric":"red","overhang":"12 1/8"}}`),
        "backing.overhang",
      ),
      (red_quilt(`{"width":0,"height":9}`), "width"),
      (red_quilt(`{"width":9,"height":"1000 1/8"}`), "height"),
    ] {
      (added, revised) = (ann.post("/designs", sent), ann.put(path, revision(1, sent)))
      expect added.status() == 400 and added.text_at("field") == "quilt.{field}"
      expect revised.status() == 400 and revised.text_at("field") == "design.quilt.{field}"
    }

    expect ann.get("/designs").int_at("items.size") == 1
    expect ann.get(path).body == revision(1, star())
  })
}

test "each way that a border can't be cut has its own refusal" {
  with_server(() => {
    ann = join("ann")
    small = ("10", "10")
    for (sent, code, field, message) in [
      (
        red_quilt(red_borders(1, "39 5/8", small), is_directional: true),
        "too_wide",
        "width",
        "with its seam allowances, this border's side is wider than its one-way print",
      ),
      (
        red_quilt(red_borders(1, "39 5/8", small, is_seamless: true)),
        "too_wide",
        "width",
        "with its seam allowances, this seamless border is wider than its fabric",
      ),
      (
        red_quilt(red_borders(1, "4", ("84", "84"), is_seamless: true), is_directional: true),
        "too_wide",
        "is_seamless",
        "this border's top and bottom are too long to cut whole without rotating its one-way print",
      ),
      (
        red_quilt(red_borders(1, "4", small), "1/2", is_directional: true),
        "too_narrow",
        "fabric",
        "one join would use up this fabric's whole width",
      ),
    ] {
      refused = ann.post("/designs", sent)
      expect_refusal(refused, code, "quilt.borders[0].{field}")
      expect refused.text_at("message") == "quilt.borders[0].{field}: {message}"
    }
  })
}

test "a design with many faults is refused for one at a time, in order" {
  with_server(() => {
    ann = join("ann")
    var sent = tree_of("""
      \{"name":"Faulty","blocks":1,"fabrics":[
      \{"name":"red","usable_width":40,"is_directional":false},
      \{"name":"red","usable_width":40,"is_directional":false}],
      "pieces":[\{"label":"A","fabric":"red","shape":"square","width":50,"per_block":1}],
      "quilt":\{"width":1000,"height":1000,"borders":[\{"fabric":"navy","width":4}],
      "binding":\{"fabric":"navy"},"backing":\{"fabric":"navy"}}}
      """)

    expect_refusal(ann.post("/designs", sent.json()), "repeated_fabric", "fabrics[1].name")
    expect sent.remove_at(["fabrics", "1"]) is not none
    expect_refusal(ann.post("/designs", sent.json()), "too_wide", "pieces[0].width")
    expect sent.remove_at(["pieces", "0"]) is not none
    expect_refusal(ann.post("/designs", sent.json()), "too_large", "quilt.width")
    expect sent.put_at(["quilt", "width"], :text("60"))
    expect_refusal(ann.post("/designs", sent.json()), "too_large", "quilt.height")
    expect sent.put_at(["quilt", "height"], :text("72"))
    for (name, field) in [
      ("borders", "borders[0]"),
      ("binding", "binding"),
      ("backing", "backing"),
    ] {
      expect_refusal(ann.post("/designs", sent.json()), "unknown_fabric", "quilt.{field}.fabric")
      expect sent.remove_at(["quilt", name]) is not none
    }

    expect ann.post("/designs", sent.json()).status() == 201
  })
}
