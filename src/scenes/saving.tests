// Adding, revising and deleting designs.
import json
import tasks
import server/scenarios { day, kill, move_clock, start }
import server/test_db
import ../main { with_server }
import ./bodies { plain, red_quilt, revision, star, with_field }
import ./steps { join, log_in_on_phone, save }

with scenarios

test "a design that's saved on the laptop is the same on the phone, after a restart" {
  with_server(() => {
    path = save(join("ann"), star())
    kill()
    start([])
    phone = log_in_on_phone("ann")
    expect phone.get(path).json_at("design") == star()
    expect phone.get("/designs").text_at("items.0.name") == "Star"
  })
}

test "a fabric's name is kept as it was sent, or refused if the database can't hold it" {
  with_server(() => {
    ann = join("ann")
    for name in [" blue ", "1/2", "null", "a+b&c=%", "'); drop table piece; --", "a\r\nb"] {
      sent = plain.replace(`"blue"`, json.quote(name))
      path = save(ann, sent)
      expect ann.get(path).text_at("design.fabrics.0.name") == name
      expect ann.get("{path}/chart.csv?fabric={name.percent_encode()}").status() == 200
    }

    expect ann.post("/designs", plain.replace("blue", `bl\u0000ue`)).status() == 400
  })
}

test "a quilt keeps its fabric's name as it was sent, unless the database can't hold it" {
  with_server(() => {
    ann = join("ann")
    backed = red_quilt(`{"width":9,"height":9,"backing":{"fabric":"red"}}`)
    for name in [" red ", "1/2", "null", `"\u0041`, "a\r\nb", "🧵"] {
      path = save(ann, backed.replace(`"red"`, json.quote(name)))
      expect ann.get(path).text_at("design.quilt.backing.fabric") == name
      expect ann.get("{path}/yardage").text_at("fabrics.0.yards") == "1/2"
    }

    expect ann.post("/designs", backed.replace(`"red"`, `"r\u0000ed"`)).status() == 400
  })
}

test "a retry doesn't save a design twice, even if a reply is lost" {
  with_server(() => {
    ann = join("ann").with_header("idempotency-key", "k")
    _ = simulate(only: [:lost_reply], () => ann.post("/designs", star()))
    path = save(ann, star())
    expect ann.get("/designs").int_at("items.size") == 1
    expect ann.get(path).json_at("design") == star()
  })
}

test "a save's key lasts a day" {
  with_server(() => {
    ann = join("ann").with_header("idempotency-key", "k")
    path = save(ann, star())
    move_clock(day - 1m)
    expect save(ann, star()) == path
    move_clock(2m)
    expect save(ann, star()) != path
  })
}

test "a revision replaces the whole design, and one that's stale or can't be cut changes nothing" {
  with_server(() => {
    ann = join("ann")
    path = save(ann, star())
    expect ann.put(path, revision(1, plain)).int_at("version") == 2
    expect ann.put(path, revision(1, star("Stale"))).text_at("error") == "stale_version"
    too_wide = ann.put(path, revision(2, plain.replace(`"10"`, `"44"`)))
    expect too_wide.status() == 400 and too_wide.text_at("field") == "design.pieces[0].width"
    expect ann.get(path).body == revision(2, plain)
  })
}

test "a quilt is saved, revised and removed with its design" {
  with_server(() => {
    ann = join("ann")
    first = with_field(plain, "quilt", `{"width":"30","height":"30 1/8"}`)
    path = save(ann, first)
    kill()
    start([])
    expect ann.get(path).json_at("design.quilt.height") == `"30 1/8"`

    second = with_field(plain, "quilt", `{"width":10,"height":90.5}`)
    expect ann.put(path, revision(1, second)).status() == 200
    expect ann.get("{path}/yardage").json_at("quilt") == `{"width":"10","height":"90 1/2"}`

    expect ann.put(path, revision(2, plain)).status() == 200
    expect ann.get(path).body == revision(3, plain)
    expect not ann.get("{path}/yardage").body.contains("quilt")
  })
}

test "when the phone and the laptop save at once, one wins whole and the other is told" {
  with_server(() => {
    devices = [join("ann"), log_in_on_phone("ann")]
    path = save(devices[0], star())
    edits = [copy plain, star("Renamed")]
    statuses = simulate(only: [], () => {
      tasks.map_index(2, i => devices[i].put(path, revision(1, edits[i])).status())
    })

    expect statuses.sorted() == [200, 409]
    expect devices[0].get(path).body == revision(2, edits[if statuses[0] == 200 { 0 } else { 1 }])
  })
}

test "whatever fails, a design is never half saved, and an acknowledged save is kept" {
  set_time_limit(120s)
  with_server(() => {
    ann = join("ann")
    path = save(ann, star())
    reply = simulate(() => ann.put(path, revision(1, plain)))
    now = ann.get(path).body
    expect now == revision(2, plain)
      or (now == revision(1, star()) and reply.end is not :status(200))
  })
}

test "deleting a design deletes its fabrics and pieces, and no other's" {
  with_server(() => {
    ann = join("ann")
    (path, kept) = (save(ann, star()), save(ann, star("Kept")))
    expect ann.delete(path).status() == 204
    expect ann.get(path).status() == 404 and ann.delete(path).status() == 404
    expect ann.put(path, revision(1, plain)).status() == 404
    expect test_db.rows("select 1 from fabric").size == 2
    expect test_db.rows("select 1 from piece").size == 5
    expect ann.get(kept).json_at("design") == star("Kept")
  })
}

test "each quilter's designs are numbered from 1, and a deleted one's id never comes back" {
  with_server(() => {
    (ann, bo) = (join("ann"), join("bo"))
    expect [save(ann, star()), save(bo, star("Bo's")), save(ann, star())]
      == ["/designs/1", "/designs/1", "/designs/2"]
    expect ann.delete("/designs/2").status() == 204 and ann.delete("/designs/1").status() == 204
    expect save(ann, star()) == "/designs/3"
    expect bo.get("/designs/1").body == revision(1, star("Bo's"))
  })
}

test "designs that two devices add at once get different ids" {
  with_server(() => {
    devices = [join("ann"), log_in_on_phone("ann")]
    paths = simulate(only: [], () => tasks.map_index(2, i => save(devices[i], star("Star {i}"))))
    expect paths.sorted() == ["/designs/1", "/designs/2"]
    for i, path in paths {
      expect devices[0].get(path).text_at("design.name") == "Star {i}"
    }
  })
}
