// Helpers for the tests that run the real server on a simulated network, disk and clock, which
// starts just after 2027-03-01T09:00:00Z.
import server/scenarios {
  Reply, anonymous, kill, move_clock, power_loss, send_sigterm, start, write_file,
}
import ./main

pub fn with_server(scenario: fn()) { scenarios.run(main.main, scenario) }

// Behind a proxy, a test can choose each client's address.
pub fn with_proxied_server(scenario: fn()) {
  scenarios.run(main.main, settings: ["STET_BEHIND_PROXY=http", "HOSTS=127.0.0.1"], scenario)
}

// Each file of a data folder, by name.
pub type DataFiles = [(Str, [u8])]

// Starts the server on what an older build saved.
pub fn with_old_data(files: DataFiles, days_earlier: Int = 0, scenario: fn()) {
  scenarios.run(main.main, autostart: false, () => {
    for (name, contents) in files { write_file("data/{name}", contents) }
    move_clock(-days_earlier * scenarios.day)
    start([])
    scenario()
  })
}

pub type Stop = stays_up | sigterm | killed | power_cut

pub fn restart(stop: Stop) {
  match stop {
    :stays_up => return
    :sigterm => send_sigterm()
    :killed => kill()
    :power_cut => power_loss()
  }

  start([])
}

// Expects a 400 that blames this field.
pub fn expect_refused(reply: Reply, field: Str) {
  expect reply.status() == 400 and reply.text_at("field") == field
}

pub fn send_from(address: Str, key: Str?, histogram: Str) -> Reply {
  var client = anonymous().with_header("x-forwarded-for", address)
  if key is some(text) { client = client.with_header("idempotency-key", text) }
  client.post("/histograms", histogram)
}

pub fn histogram_json(server: Str, minute: Str, edges: Str, counts: Str) -> Text {
  "\{\"server\":\"{server}\",\"minute\":\"{minute}\",\"edges_ms\":{edges},\"counts\":{counts}}"
}

pub fn post(server: Str, minute: Str, edges: Str, counts: Str) -> Reply {
  anonymous().post("/histograms", histogram_json(server, minute, edges, counts))
}

// Posts what a server with these edges would, had its requests taken this many milliseconds.
pub fn post_durations(server: Str, minute: Str, edges: [Int], durations: [Int]) {
  var counts = List.filled(edges.size + 1, 0)
  for took in durations { counts[edges.partition_point(edge => edge < took)] += 1 }
  expect post(server, minute, "{edges}", "{counts}").status() == 201
}

pub const eight = "2027-03-01T08:00:00Z"

pub fn get(path: Str) -> Reply { anonymous().get(path) }

// Returns the query for a period of 2027-03-01.
pub fn between(from: Str, to: Str) -> Text { "from=2027-03-01T{from}Z&to=2027-03-01T{to}Z" }

pub const morning = between("00:00:00", "12:00:00")

pub fn count_of(group: Str) -> Int {
  get("/histogram?{morning}&{group}").int_at("requests.at_least")
}

pub fn requests_between(from: Str, to: Str) -> (Int, Int) {
  reply = get("/histogram?server=*&{between(from, to)}")
  (reply.int_at("requests.at_least"), reply.int_at("requests.at_most"))
}

pub fn set_target(
  name: Str,
  percentile: Str,
  limit: Str,
  servers: Str = `["*"]`,
  min_requests: Str? = none,
) -> Reply {
  extra = min_requests.map(it => ",\"min_requests\":{it}") else ""
  body = "\{\"percentile\":{percentile},\"limit_ms\":{limit},\"servers\":{servers}{extra}}"
  anonymous().put("/targets/{name}", body)
}

pub fn verdicts(query: Str) -> Text {
  reply = get("/verdicts?{query}")
  List
    .filled_by(reply.int_at("verdicts.size"), at => reply.text_at("verdicts.{at}.verdict"))
    .join(" ")
}

// Takes a time of day such as "10:05".
pub fn yesterday(minute: Str) -> Text { "2027-02-28T{minute}:00.000Z" }

// Returns the query for a period of yesterday.
pub fn during(from: Str, to: Str) -> Text { "from={yesterday(from)}&to={yesterday(to)}" }

pub fn span(from: Str, to: Str) -> Text {
  "\{\"from\":\"{yesterday(from)}\",\"to\":\"{yesterday(to)}\"}"
}

pub fn set_entry(name: Str, max_per_minute: Int, spans: [Text]) -> Reply {
  body = "\{\"max_per_minute\":{max_per_minute},\"spans\":[{spans.join(",")}]}"
  anonymous().put("/roster/{name}", body)
}
