// What a quilter does in many scenes.
import csv
import json
import server/scenarios { Reply, TestClient, anonymous, as_user, wait }

pub fn login_of(name: Str) -> Text {
  json.object().put("name", name).put("password", "{name} sews at night").finish()
}

pub fn join(name: Str) -> TestClient {
  as_user(name).with_login(anonymous().post("/join", login_of(name)))
}

pub fn log_in_on_laptop(name: Str) -> TestClient {
  as_user(name).with_login(anonymous().post("/login", login_of(name)))
}

const iphone: Str = "Mozilla/5.0 (iPhone; CPU iPhone OS 17_0 like Mac OS X) AppleWebKit/605.1.15 (KHTML, like Gecko) Version/17.0 Mobile/15E148 Safari/604.1"

pub fn log_in_on_phone(name: Str) -> TestClient {
  wait(1s)  // Sessions are listed by when they began.
  as_user(name)
    .with_login(anonymous().with_header("user-agent", iphone).post("/login", login_of(name)))
}

pub fn is_signed_in(device: TestClient) -> Bool {
  status = device.get("/designs").status()
  expect status == 200 or status == 401
  status == 200
}

// Returns the new design's path.
pub fn save(quilter: TestClient, design_json: Str) -> Text {
  added = quilter.post("/designs", design_json)
  expect added.status() == 201
  "/designs/{added.int_at("id")}"
}

pub fn quote_of(quilter: TestClient, design_json: Str) -> Reply {
  quilter.get("{save(quilter, design_json)}/yardage")
}

pub fn chart_of(quilter: TestClient, path: Str) -> List<Text> {
  csv.rows(quilter.get("{path}/chart.csv").body, ',').map(row => row.join("|"))
}
