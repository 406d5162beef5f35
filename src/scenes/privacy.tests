// Nobody but its quilter can see or change a design. src/main.tests also tries this on every route.
import server/scenarios { anonymous }
import server/two_worlds
import ../main { with_server }
import ./bodies { plain, revision, star }
import ./steps { join, save }

with scenarios

test "another quilter's design is as if it didn't exist" {
  with_server(() => {
    (ann, bo) = (join("ann"), join("bo"))
    path = save(ann, star())
    expect bo.get(path).status() == 404 and anonymous().get(path).status() == 401
    expect bo.put(path, revision(1, plain)).status() == 404 and bo.delete(path).status() == 404
    expect bo.get("/designs").int_at("items.size") == 0
    expect ann.get(path).body == revision(1, star())
  })
}

test "two quilters' designs that have the same id are kept apart" {
  with_server(() => {
    (ann, bo) = (join("ann"), join("bo"))
    path = save(ann, star())
    paths = [copy path, "{path}/yardage", "{path}/chart.csv", "/designs"]
    hers = paths.map(each => ann.get(each).body)

    expect bo.post("/designs", plain).int_at("id") == 1
    expect bo.put(path, revision(1, plain)).status() == 200
    expect bo.get(path).body == revision(2, plain)
    expect paths.map(each => ann.get(each).body) == hers
    expect bo.delete(path).status() == 204
    expect paths.map(each => ann.get(each).body) == hers
  })
}

// This plays the scene with and without Ann's design, and fails if Bo is sent anything different.
test "another quilter can't tell that a design was saved" {
  set_time_limit(5m)
  two_worlds.run(with_server, worlds => {
    (ann, bo) = (join("ann"), join("bo"))
    _ = worlds.secretly(
      owner: ann,
      outsiders: [bo, anonymous()],
      () => ann.with_header("idempotency-key", "k").post("/designs", star()),
    )

    // He asks for her id while he has no design of his own there.
    for path in ["/designs/1", "/designs/1/yardage", "/designs/1/chart.csv"] {
      expect bo.get(path).status() == 404
    }

    expect bo.put("/designs/1", revision(1, plain)).status() == 404
    expect bo.delete("/designs/1").status() == 404

    // His design has the same name and the same key as hers.
    his = save(bo.with_header("idempotency-key", "k"), star())
    expect bo.put(his, revision(1, plain)).status() == 200
    worlds.also_get(["/designs?limit=1"])
  })
}
