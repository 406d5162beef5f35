// Joining, signing in, and how long a sign-in lasts.
import server/scenarios { TestClient, anonymous, as_user, day, move_clock }
import ../main { with_server }
import ./steps { is_signed_in, join, log_in_on_phone, login_of }

with scenarios

test "a name can only be taken once, and needs a good password" {
  with_server(() => {
    joined = anonymous().post("/join", login_of("ann"))
    expect joined.status() == 201 and not joined.text_at("token").is_empty()
    expect anonymous().post("/join", login_of("Ann")).status() == 409
    expect anonymous().post("/join", `{"name":"bo","password":"short"}`).status() == 400
  })
}

test "a session's device is empty if it isn't recognized" {
  with_server(() => {
    app = anonymous().with_header("user-agent", each("curl/8.5.0", "okhttp/4.12"))
    ann = as_user("ann").with_login(app.post("/join", login_of("ann")))
    expect ann.get("/sessions").text_at("sessions.0.device") == ""
  })
}

test "logging out ends only that device's session" {
  with_server(() => {
    (laptop, phone) = (join("ann"), log_in_on_phone("ann"))
    expect phone.post("/logout", "").status() == 204
    expect phone.get("/sessions").status() == 401 and laptop.get("/sessions").status() == 200
  })
}

test "a sign-in ends after 30 days, whether or not it's used" {
  with_server(() => {
    (busy, idle) = (join("ann"), log_in_on_phone("ann"))
    for _ in 0..29 {
      move_clock(day)
      expect is_signed_in(busy)
    }

    later = log_in_on_phone("ann")
    move_clock(day - 1m)
    expect is_signed_in(busy) and is_signed_in(idle)
    move_clock(2m)
    expect not is_signed_in(busy) and not is_signed_in(idle)
    expect later.get("/sessions").int_at("sessions.size") == 1
  })
}

test "the 21st sign-in ends the least recently used, and no other" {
  with_server(() => {
    bo = join("bo")
    var devices: List<TestClient> = [join("ann")]
    for _ in 1..20 {
      move_clock(1h)
      devices.push(log_in_on_phone("ann"))
    }

    // Using the oldest leaves the second as the least recently used.
    move_clock(1h)
    expect devices[0].get("/sessions").int_at("sessions.size") == 20
    devices.push(log_in_on_phone("ann"))
    for at, device in devices { expect is_signed_in(device) == (at != 1) }
    expect is_signed_in(bo)
  })
}
