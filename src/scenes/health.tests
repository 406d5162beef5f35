// The health check, while the database comes and goes.
import tasks
import server/scenarios { PeerResponse, TestClient, anonymous, set_peer, wait }
import ../main { with_server }
import ./steps { is_signed_in, join }

with scenarios

// A reply that takes over five seconds fails the scene.
fn health() -> Int { anonymous().with_timeout(5s).get("/healthz").status() }

test "the health check fails while the database refuses or is silent, and passes once it's back" {
  with_server(() => {
    expect health() == 200
    for outage in [PeerResponse.down, :stall] {
      set_peer("sql", outage)
      wait(1s)  // An answer is reused for a quarter of a second.
      expect health() == 503
      set_peer("sql", :ok)
      wait(1s)
      expect health() == 200
    }
  })
}

table Outage | response: PeerResponse {
  refuses    | :down
  is_silent  | :stall
  hangs_up   | :drop
}

type Few = Int where 0 <= it <= 20

// `quilters` is how many requests come at once before the outage, and as many again during it.
data Trouble { outage: Outage, quilters: Few, probes: Few }

// The probes overlap, and the first has a token, which a health check mustn't stop to look up.
fn expect_health(status: Int, probes: Few, quilter: TestClient) {
  wait(1s)
  _ = tasks.map_index(1 + probes, i => {
    wait(700ms * i)
    prober = if i == 0 { quilter } else { anonymous() }
    expect prober.with_timeout(5s).get("/healthz").status() == status
  })
}

test "through any outages, the health check says within five seconds whether quilters are served" (
  troubles: [Trouble; 2],
) {
  set_time_limit(120s)
  with_server(() => {
    ann = join("ann")
    for trouble in troubles {
      expect tasks.map_index(trouble.quilters, _ => is_signed_in(ann)).all(is_served => is_served)
      set_peer("sql", trouble.outage.response)
      (statuses, _) = tasks.all(
        () => tasks.map_index(trouble.quilters, _ => ann.get("/designs").status()),
        () => expect_health(503, trouble.probes, ann),
      )

      expect statuses.all(status => status == 503)
      set_peer("sql", :ok)
      expect_health(200, trouble.probes, ann)
      expect is_signed_in(ann)
    }
  })
}
