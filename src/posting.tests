// Retries under an idempotency key.
import tasks
import server/scenarios {
  Reply, anonymous, becomes_true, day, kill, power_loss, send_sigterm, start, wait,
}
import ./main
import ./scenes { eight, get, histogram_json, with_server }

with scenarios

fn post_under_key(minute: Str, counts: Str = "[3,4]") -> Reply {
  client = anonymous().with_header("idempotency-key", "a-1")
  client.post("/histograms", histogram_json("a", minute, "[10]", counts))
}

fn expect_accepted(reply: Reply) {
  expect reply.status() == 201 and reply.int_at("requests") == 7
}

fn expect_counted(requests: Int) {
  always = "from=2000-01-01T00:00:00Z&to=2030-01-01T00:00:00Z"
  expect get("/histogram?server=*&{always}").int_at("requests.at_least") == requests
  expect get("/servers").int_at("servers.0.requests") == requests
}

// A minute that has been folded is only borderline in a period that ends with it.
fn is_folded(minute: Str, end: Str) -> Bool {
  get("/histogram?server=*&from={minute}&to={end}").int_at("requests.at_least") == 0
}

type Stop = stays_up | sigterm | killed | power_cut

fn restart(stop: Stop) {
  match stop {
    :stays_up => return
    :sigterm => send_sigterm()
    :killed => kill()
    :power_cut => power_loss()
  }

  start([])
}

test "a retry isn't counted for a whole day, through restarts and folds" {
  stop = each(Stop.all)

  // In that day, these stay as they are, are folded into an hour, and are folded into a day.
  (hour, folds) = each(("2027-03-01T08", false), ("2027-02-27T12", true), ("2020-01-01T00", true))
  minute = "{hour}:00:00Z"
  with_server(() => {
    expect_accepted(post_under_key(minute))
    for pause in [0s, 12h, 12h - 30s] {
      wait(pause)
      restart(stop)
      expect_counted(7)
      expect_accepted(post_under_key(minute))
      expect_counted(7)
    }

    expect is_folded(minute, "{hour}:01:00Z") == folds
  })
}

test "a key is forgotten a day after its first use" {
  with_server(() => {
    expect_accepted(post_under_key(eight))
    wait(day - 1s)
    expect_accepted(post_under_key(eight))
    expect_counted(7)

    wait(2s)
    expect_accepted(post_under_key(eight))
    expect_counted(14)
  })
}

test "a post and its retries at the same time are counted once" {
  with_server(() => {
    replies = simulate(only: [], () => tasks.map_index(3, _ => post_under_key(eight)))
    for reply in replies { expect_accepted(reply) }
    expect_counted(7)
  })
}

test "a refused post doesn't use up its key, and another can't reuse one that's taken" {
  with_server(() => {
    expect post_under_key(eight, "[3]").status() == 400
    expect_accepted(post_under_key(eight))
    reused = post_under_key(eight, "[1,1]")
    expect reused.status() == 409 and reused.text_at("error") == "key_reused"
    expect_counted(7)
  })
}

fn post_from(address: Str, counts: Str) -> Reply {
  client = anonymous().with_header("x-forwarded-for", address).with_header("idempotency-key", "a-1")
  client.post("/histograms", histogram_json("a", eight, "[10]", counts))
}

test "from another address, a retry is refused, and a different post may use the key" {
  scenarios.run(main.main, settings: ["STET_BEHIND_PROXY=http", "HOSTS=127.0.0.1"], () => {
    expect_accepted(post_from("10.0.0.1", "[3,4]"))
    expect_accepted(post_from("10.0.0.2", "[4,3]"))
    retried = post_from("10.0.0.3", "[3,4]")
    expect retried.status() == 409 and retried.text_at("error") == "unsure"
    expect_accepted(post_from("10.0.0.1", "[3,4]"))
    expect_counted(14)
  })
}

test "whatever fails as a late post is saved and folded, its retry is counted once" {
  minute = "2020-01-01T00:00:00Z"
  with_server(() => {
    simulate(() => {
      _ = post_under_key(minute)
      wait(200ms)
    })

    expect_accepted(post_under_key(minute))
    expect becomes_true(5m, () => is_folded(minute, "2020-01-01T01:00:00Z"))
    restart(:power_cut)
    expect_counted(7)
  })
}
