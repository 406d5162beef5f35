// Signing a lost phone out, whatever its thief does and whatever fails.
import tasks
import server/scenarios { TestClient, anonymous, as_user, kill, start, wait }
import ../main { with_proxy, with_server }
import ./bodies { plain, star }
import ./steps { is_signed_in, join, log_in_on_laptop, log_in_on_phone, login_of, save }

with scenarios

fn sign_the_others_out(device: TestClient) {
  listed = device.get("/sessions")
  if listed.status() != 200 { return }
  for at in 0..listed.int_at("sessions.size") {
    if listed.json_at("sessions.{at}.is_current") == "false" {
      _ = device.delete("/sessions/{listed.text_at("sessions.{at}.id")}")
    }
  }
}

fn log_out_everywhere(name: Str) {
  expect anonymous().post("/logout-everywhere", login_of(name)).status() == 204
}

test "the laptop signs a lost phone out, and it stays out after a restart" {
  with_server(() => {
    (laptop, phone) = (join("ann"), log_in_on_phone("ann"))
    listed = laptop.get("/sessions")
    expect listed.int_at("sessions.size") == 2
    expect listed.json_at("sessions.0.is_current") == "true"
    expect listed.text_at("sessions.1.device") == "Safari on iPhone"

    expect laptop.delete("/sessions/{listed.text_at("sessions.1.id")}").status() == 204
    expect phone.get("/sessions").status() == 401
    kill()
    start([])
    expect phone.get("/sessions").status() == 401
    expect laptop.get("/sessions").int_at("sessions.size") == 1
  })
}

test "a quilter can't end a session that isn't theirs" {
  with_server(() => {
    (ann, bo) = (join("ann"), join("bo"))
    expect bo.delete("/sessions/{ann.get("/sessions").text_at("sessions.0.id")}").status() == 404
    expect ann.get("/sessions").status() == 200
  })
}

test "a new password needs the old one, and shuts the phone out" {
  with_server(() => {
    (laptop, phone) = (join("ann"), log_in_on_phone("ann"))
    guess = `{"old_password":"a thief's guess","new_password":"a thief's choice"}`
    expect phone.post("/password", guess).status() == 403

    change = `{"old_password":"ann sews at night","new_password":"ann sews at dawn"}`
    expect as_user("ann").with_login(laptop.post("/password", change)).get("/sessions").status()
      == 200
    expect phone.get("/sessions").status() == 401
    expect anonymous().post("/login", login_of("ann")).status() == 401
    expect anonymous().post("/login", `{"name":"ann","password":"ann sews at dawn"}`).status()
      == 200
  })
}

test "signing out everywhere needs the password, and ends just that quilter's sessions" {
  with_server(() => {
    ann = "ann@example.com"  // The library treats a name that's an address differently.
    (laptop, phone, bo) = (join(ann), log_in_on_phone(ann), join("bo"))
    guess = login_of(ann).replace("night", "noon")
    expect bo.post("/logout-everywhere", guess).status() == 401 and is_signed_in(phone)

    log_out_everywhere(ann)
    expect not is_signed_in(laptop) and not is_signed_in(phone) and is_signed_in(bo)
    expect log_in_on_phone(ann).get("/sessions").int_at("sessions.size") == 1
  })
}

test "a phone that's been signed out can't repeat a save, or set a password" {
  with_server(() => {
    (laptop, phone) = (join("ann"), log_in_on_phone("ann").with_header("idempotency-key", "k"))
    _ = save(phone, star())
    expect laptop.delete("/sessions/{laptop.get("/sessions").text_at("sessions.1.id")}").status()
      == 204
    expect phone.post("/designs", star()).status() == 401
    change = `{"old_password":"ann sews at night","new_password":"a thief's choice"}`
    expect phone.post("/password", change).status() == 401
    expect is_signed_in(laptop)
  })
}

test "a phone that saves while it's being signed out is either refused or saved, and ends up out" {
  with_server(() => {
    (laptop, phone) = (join("ann"), log_in_on_phone("ann"))
    path = "/sessions/{laptop.get("/sessions").text_at("sessions.1.id")}"
    (ended, added) = simulate(only: [], () => {
      tasks.all(() => laptop.delete(path).status(), () => phone.post("/designs", plain).status())
    })

    expect ended == 204 and not is_signed_in(phone)
    expect added == if laptop.get("/designs").int_at("items.size") == 1 { 201 } else { 401 }
  })
}

test "whatever fails, a phone is out once the laptop has been told so" {
  set_time_limit(120s)
  with_server(() => {
    (laptop, phone) = (join("ann"), log_in_on_phone("ann"))
    path = "/sessions/{laptop.get("/sessions").text_at("sessions.1.id")}"
    reply = simulate(() => laptop.delete(path))
    if reply.end is :status(204) { expect not is_signed_in(phone) }

    // Otherwise the list tells the truth, so the quilter can see whether to try again.
    expect is_signed_in(phone) == (laptop.get("/sessions").int_at("sessions.size") == 2)
  })
}

test "whatever fails, every device is out once signing out everywhere has succeeded" {
  set_time_limit(120s)
  with_server(() => {
    phone = join("ann")
    reply = simulate(() => anonymous().post("/logout-everywhere", login_of("ann")))
    if reply.end is :status(204) { expect not is_signed_in(phone) }
  })
}

test "a thief who keeps signing the laptop out can still be shut out" {
  with_server(() => {
    phone = join("ann")
    laptop = log_in_on_laptop("ann")
    sign_the_others_out(phone)
    expect not is_signed_in(laptop)
    log_out_everywhere("ann")
    expect not is_signed_in(phone)
  })
}

type ThiefsMove = sign_others_out | guess_old_password | guess_at_login | save_design

fn ThiefsMove.make(self, phone: TestClient) {
  match self {
    :sign_others_out => sign_the_others_out(phone)
    :guess_old_password =>
      _ = phone.post("/password", `{"old_password":"a guess","new_password":"a thief's choice"}`)
    :guess_at_login => _ = anonymous().post("/login", `{"name":"ann","password":"a guess"}`)
    :save_design => _ = phone.post("/designs", plain)
  }
}

test "whatever a thief does with the phone, and whenever, the password wins the account back" {
  set_time_limit(120s)
  move = each(ThiefsMove.all)
  with_server(() => {
    phone = join("ann")
    for _ in 0..6 { move.make(phone) }  // That's enough to set off the limits on guessing.
    _ = simulate(only: [], () => tasks.all(() => log_out_everywhere("ann"), () => move.make(phone)))
    expect not is_signed_in(phone)
    laptop = log_in_on_laptop("ann")
    move.make(phone)
    expect is_signed_in(laptop)
  })
}

// The proxy says that this client is at the nth of some public addresses.
fn at_address(client: TestClient, n: Int) -> TestClient {
  client.with_header("x-forwarded-for", "11.0.{n}.1")
}

// Returns how many of the guesses got 429.
fn keep_guessing(address: Int, path: Str, time: Duration) -> Int {
  end = Clock.monotonic() + time
  var refused = 0
  while Clock.monotonic() < end {
    status =
      at_address(anonymous(), address).post(path, `{"name":"ann","password":"a guess"}`).status()
    expect status == 401 or status == 429
    if status == 429 { refused += 1 }
    wait(2s)
  }

  refused
}

test "during any guessing the laptop can sign the phone out, and afterward the password can" {
  set_time_limit(5m)

  // Ann is at the first address. Guessers at 25 use up her name's attempts from everywhere.
  addresses = each(1, 25)
  with_proxy(() => {
    (laptop, phone) = (at_address(join("ann"), 0), at_address(log_in_on_phone("ann"), 0))
    paths = ["/login", "/login", "/login", "/logout-everywhere"]
    (refused, _) = tasks.all(
      () => tasks.map_index(4 * addresses, i => keep_guessing(i / 4, paths[i % 4], 60s)).sum(),
      () => {
        wait(50s)
        listed = laptop.get("/sessions")
        expect listed.status() == 200 and is_signed_in(phone)
        expect laptop.delete("/sessions/{listed.text_at("sessions.1.id")}").status() == 204
        expect not is_signed_in(phone) and is_signed_in(laptop)

        wait(10s + 1m)
        expect at_address(anonymous(), 0).post("/logout-everywhere", login_of("ann")).status()
          == 204
        expect not is_signed_in(laptop)
      },
    )

    expect refused > 0
  })
}

test "behind a proxy, a guesser at one address doesn't hold up the password at another" {
  with_proxy(() => {
    phone = join("ann")
    (refused, _) = tasks.all(
      () => tasks.map_index(4, _ => keep_guessing(1, "/login", 60s)).sum(),
      () => {
        wait(50s)
        ann = at_address(anonymous(), 0).with_timeout(1s)
        expect ann.post("/logout-everywhere", login_of("ann")).status() == 204
      },
    )

    expect refused > 0 and not is_signed_in(phone)
  })
}
