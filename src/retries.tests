// Examples of retries under an idempotency key. retries_model.tests tries many more.
import tasks
import server/scenarios {
  Reply, anonymous, becomes_true, day, read_file_bytes, remove_file, send_sigterm, start, wait,
  write_file,
}
import ./scenes {
  Stop, eight, get, histogram_json, restart, send_from, with_old_data, with_proxied_server,
  with_server, yesterday,
}

with scenarios

fn post_under_key(minute: Str, counts: Str = "[3,4]") -> Reply {
  client = anonymous().with_header("idempotency-key", "a-1")
  client.post("/histograms", histogram_json("a", minute, "[10]", counts))
}

fn expect_accepted(reply: Reply) {
  expect reply.status() == 201 and reply.int_at("requests") == 7
}

fn expect_counted(requests: Int) {
  always = "from=2000-01-01T00:00:00Z&to=2030-01-01T00:00:00Z"
  expect get("/histogram?server=*&{always}").int_at("requests.at_least") == requests
  expect get("/servers").int_at("servers.0.requests") == requests
}

// A minute that has been folded is only borderline in a period that ends with it.
fn is_folded(minute: Str, end: Str) -> Bool {
  get("/histogram?server=*&from={minute}&to={end}").int_at("requests.at_least") == 0
}

test "a retry isn't counted for a whole day, through restarts and folds" {
  stop = each(Stop.all)

  // In that day, these stay as they are, are folded into an hour, and are folded into a day.
  (hour, folds) = each(("2027-03-01T08", false), ("2027-02-27T12", true), ("2020-01-01T00", true))
  minute = "{hour}:00:00Z"
  with_server(() => {
    expect_accepted(post_under_key(minute))
    for pause in [0s, 12h, 12h - 30s] {
      wait(pause)
      restart(stop)
      expect_counted(7)
      expect_accepted(post_under_key(minute))
      expect_counted(7)
    }

    expect is_folded(minute, "{hour}:01:00Z") == folds
  })
}

test "a key is forgotten a day after its first use" {
  with_server(() => {
    expect_accepted(post_under_key(eight))
    wait(day - 1s)
    expect_accepted(post_under_key(eight))
    expect_counted(7)

    wait(2s)
    expect_accepted(post_under_key(eight))
    expect_counted(14)
  })
}

test "a post and its retries at the same time are counted once" {
  with_server(() => {
    replies = simulate(only: [], () => tasks.map_index(3, _ => post_under_key(eight)))
    for reply in replies { expect_accepted(reply) }
    expect_counted(7)
  })
}

test "a refused post doesn't use up its key, and another can't reuse one that's taken" {
  with_server(() => {
    expect post_under_key(eight, "[3]").status() == 400
    expect_accepted(post_under_key(eight))
    reused = post_under_key(eight, "[1,1]")
    expect reused.status() == 409 and reused.text_at("error") == "key_reused"
    expect_counted(7)
  })
}

test "from another address, a retry is refused, and a different post may use the key" {
  with_proxied_server(() => {
    expect_accepted(post_from("10.0.0.1", "[3,4]"))
    expect_accepted(post_from("10.0.0.2", "[4,3]"))
    expect_unsure(post_from("10.0.0.3", "[3,4]"))
    expect_accepted(post_from("10.0.0.1", "[3,4]"))
    expect_counted(14)
  })
}

fn post_from(address: Str, counts: Str) -> Reply {
  send_from(address, "a-1", histogram_json("a", eight, "[10]", counts))
}

fn expect_unsure(reply: Reply) {
  expect reply.status() == 409 and reply.text_at("error") == "unsure"
  expect reply.header("x-key-conflict") == "unsure"
}

// Returns six ways to write one post of 3 requests, for 10:00 on that date.
fn spellings(date: Str) -> List<Text> {
  minute = "{date}T10:00:00Z"
  plain = histogram_json("r", minute, "[100,500]", "[2,0,1]")
  [
    plain,
    plain.replace(",", ", "),
    "\{\"counts\":[2,0,1],\"edges_ms\":[100,500],\"minute\":\"{minute}\",\"server\":\"r\"}",
    "{plain}\n",
    plain.replace("100,", "100.0,"),
    plain.replace("10:00:00Z", "11:00:00+01:00"),
  ]
}

test "a retry from another address is refused however it's written" {
  stop = each(Stop.stays_up, Stop.killed)
  (date, folds) = each(("2027-02-28", false), ("2026-11-21", true))
  bodies = spellings(date)
  with_proxied_server(() => {
    expect send_from("10.0.0.1", "r-1000", bodies[0]).status() == 201
    wait(2m)
    expect is_folded("{date}T10:00:00Z", "{date}T10:01:00Z") == folds
    restart(stop)
    for n in 1..bodies.size { expect_unsure(send_from("10.0.1.{n}", "r-1000", bodies[n])) }
    expect_counted(3)
  })
}

test "a post that several addresses write differently and send at once is counted once" {
  bodies = spellings("2027-02-28")
  with_proxied_server(() => {
    replies = simulate(only: [], () => {
      tasks.map_index(bodies.size, n => send_from("10.0.1.{n}", "r-1000", bodies[n]))
    })

    expect replies.map(reply => reply.status()).sorted() == [201, 409, 409, 409, 409, 409]
    expect_counted(3)
  })
}

test "another post under the key counts, and so does the same post under another key or none" {
  first = spellings("2027-02-28")[0]
  with_proxied_server(() => {
    expect send_from("10.0.0.1", "r-1000", first).status() == 201
    expect send_from("10.0.0.2", "r-1000", first.replace(`"r"`, `"q"`)).status() == 201
    expect send_from("10.0.0.3", "r-1000", first.replace("2,0,1", "1,0,0")).status() == 201
    expect send_from("10.0.0.1", "r-1001", first).status() == 201
    expect send_from("10.0.0.1", none, first).status() == 201

    expect send_from("10.0.0.1", "r-1000", first).status() == 201
    reused = send_from("10.0.0.1", "r-1000", first.replace("2,0,1", "9,0,0"))
    expect reused.status() == 409 and reused.text_at("error") == "key_reused"
    expect get("/servers").json_at("servers")
      == `[{"name":"q","requests":3},{"name":"r","requests":10}]`
  })
}

test "a key's case matters, and how a count is written doesn't" {
  body = histogram_json("a", yesterday("10:00"), "[100,500]", "[3,0,1]")
  with_proxied_server(() => {
    for key in ["k", "K"] { expect send_from("10.0.0.1", key, body).status() == 201 }
    expect_unsure(send_from("10.0.0.2", "k", body.replace("[3,", "[3.0,")))
    expect_counted(8)
  })
}

test "whatever fails, a retry is counted once, and outlasts a power loss" {
  with_server(() => {
    _ = simulate(() => post_under_key(eight))
    expect_accepted(post_under_key(eight))
    restart(:power_cut)
    expect_counted(7)
  })
}

test "whatever fails as a late post is saved and folded, its retry is counted once" {
  minute = "2020-01-01T00:00:00Z"
  with_server(() => {
    simulate(() => {
      _ = post_under_key(minute)
      wait(200ms)
    })

    expect_accepted(post_under_key(minute))
    expect becomes_true(5m, () => is_folded(minute, "2020-01-01T01:00:00Z"))
    restart(:power_cut)
    expect_counted(7)
  })
}

type Damage = removed | cut_short | first_byte_changed

test "a retry adds nothing after the library's file of repeats is damaged" {
  damage = each(Damage.all)
  path = "data/state.repeats"
  with_server(() => {
    expect_accepted(post_under_key(eight))
    send_sigterm()
    saved = read_file_bytes(path) else panic("the server saves that file")
    match damage {
      :removed => remove_file(path)
      :cut_short => write_file(path, saved[..10])
      :first_byte_changed => write_file(path, [~saved[0]] + saved[1..])
    }

    start([])
    expect_unsure(post_under_key(eight))
    expect_counted(7)

    // Nothing else is turned away on that account.
    expect_accepted(post_under_key(eight, "[4,3]"))
    expect_counted(14)
  })
}

// The last build without `keyed_posts` saved these at 15:44 on 2027-01-08. It had been sent what
// `post_under_key(eight)` sends, from a real address and not a scene's.
const old_files = embed "before_retries/"

test "a key that an older build saved still stops an exact copy" {
  with_old_data(old_files, days_earlier: 51, () => {
    expect_unsure(post_under_key(eight))
    expect_counted(7)
    expect_accepted(post_under_key(eight, "[4,3]"))
    expect_counted(14)
  })
}

test "a post's day ends on time, even if its row hasn't been removed yet" {
  var posts: KeyedPosts = store.Table()
  (post, first) = (fingerprint("key", "post"), Moment.epoch())
  expect admit(edit posts, post, first)
  expect not admit(edit posts, post, first + 24h - 1us)
  expect admit(edit posts, post, first + 24h)
  expect not admit(edit posts, post, first + 47h)

  // It's due to be removed just when its new day ends.
  expect posts.all_by(it => it.expires.index).before(first + 48h).count() == 0
  expect posts.all_by(it => it.expires.index).through(first + 48h).count() == 1
}
