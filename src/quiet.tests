// Examples of targets with `min_requests`, on the real server.
import server/scenarios { Reply, day, wait }
import ./scenes {
  during, expect_refused, get, post, restart, set_entry, set_target, span, verdicts, with_old_data,
  with_server, yesterday,
}

with scenarios

const each_minute = "{during("10:00", "10:06")}&per=minute"
const that_hour = during("10:00", "11:00")

fn set_api(min_requests: Str?) -> Reply { set_target("api", "90", "300", `["api*"]`, min_requests) }

fn with_quiet_server(scene: fn()) {
  with_server(() => {
    expect set_api("10").status() == 201
    for n, counts in ["[2,0,1]", "[5,4,0]", "[8,0,2]", "[6,4,0]", "[20,0,0]", "[0,0,0]"] {
      expect post("api-1", yesterday("10:0{n}"), "[100,500]", counts).status() == 201
    }

    scene()
  })
}

fn advice(query: Str) -> Text { get("/advice?{query}").body }

// The advice when an edge at api's limit bears on every undecided verdict.
fn advising(settles: Int, may_settle: Int) -> Text {
  "\{\"undecided\":{settles + may_settle},\"edges\":[\{\"edge_ms\":300,"
    + "\"settles\":{settles},\"may_settle\":{may_settle},"
    + `"targets":["api"],"servers":["api-1"]}]}`
}

// Returns the first verdict, and the ranges of its requests and of those within the limit.
fn first_verdict(query: Str) -> (Text, (Int, Int), (Int, Int)) {
  reply = get("/verdicts?{query}")
  (
    reply.text_at("verdicts.0.verdict"),
    (reply.int_at("verdicts.0.requests.at_least"), reply.int_at("verdicts.0.requests.at_most")),
    (
      reply.int_at("verdicts.0.within_limit.at_least"),
      reply.int_at("verdicts.0.within_limit.at_most"),
    ),
  )
}

test "a quiet window is met, and advice asks for no edge on its account" {
  with_quiet_server(() => {
    expect verdicts(each_minute) == "met met missed undecided met no_requests"
    expect first_verdict(each_minute) == ("met", (3, 3), (2, 2))
    expect advice(each_minute) == advising(settles: 1, may_settle: 0)

    expect set_api("11").status() == 200
    expect verdicts(each_minute) == "met met met met met no_requests"
    expect advice(each_minute) == `{"undecided":0,"edges":[]}`
  })
}

test "advice doesn't name a server that straddles the limit only in a quiet window" {
  with_quiet_server(() => {
    _ = post("api-2", yesterday("10:00"), "[100,500]", "[0,1,0]")
    expect advice(each_minute) == advising(settles: 1, may_settle: 0)
  })
}

const plain_api = `{"name":"api","percentile":90,"limit_ms":300,"servers":["api*"]}`

fn expect_no_window_is_quiet() {
  expect verdicts(each_minute) == "missed undecided missed undecided met no_requests"
  expect advice(each_minute) == advising(settles: 2, may_settle: 0)
}

test "putting a target without min_requests, or with null, removes it" {
  with_quiet_server(() => {
    reply = set_api(each<Str?>(none, "null"))
    expect reply.status() == 200 and reply.body == plain_api
    expect get("/targets").json_at("targets.0") == plain_api
    expect_no_window_is_quiet()
  })
}

test "a min_requests of 1 is shown, and leaves no window quiet" {
  shown = `{"name":"api","percentile":90,"limit_ms":300,"servers":["api*"],"min_requests":1}`
  with_quiet_server(() => {
    expect set_api("1").body == shown and get("/targets").json_at("targets.0") == shown
    expect_no_window_is_quiet()
  })
}

test "a min_requests that's out of range or not whole is refused, and changes nothing" {
  with_quiet_server(() => {
    for value in ["0", "-1", "2.5", `"10"`, "1000000001", `""`, "true", "[10]", "1e30"] {
      expect_refused(set_api(value), "min_requests")
      expect get("/targets").int_at("targets.0.min_requests") == 10
    }

    largest = set_api("1000000000")
    expect largest.status() == 200 and largest.int_at("min_requests") == 1_000_000_000
  })
}

test "a min_requests may have a decimal point, but not an exponent" {
  with_server(() => {
    expect set_api("10.0").status() == 201
    expect_refused(set_api("2e1"), "min_requests")
    expect get("/targets").json_at("targets.0.min_requests") == "10"
  })
}

test "the requests of all of a target's servers count together" {
  with_quiet_server(() => {
    _ = post("api-2", yesterday("10:00"), "[100,500]", "[6,0,1]")
    expect first_verdict(each_minute) == ("missed", (10, 10), (8, 8))
  })
}

test "a quiet minute's requests count in a longer window, through a fold and a power loss" {
  (min_requests, verdict) = each(("52", "undecided"), ("53", "met"))
  with_quiet_server(() => {
    expect first_verdict(during("10:00", "10:03")) == ("missed", (22, 22), (15, 19))
    expect set_api(min_requests).status() == 200
    expect first_verdict(that_hour) == (verdict, (52, 52), (41, 49))

    wait(2 * day)
    restart(:power_cut)
    expect first_verdict(each_minute) == ("undecided", (0, 52), (0, 49))  // It has been folded.
    expect first_verdict(that_hour) == (verdict, (52, 52), (41, 49))
  })
}

test "`per` cuts in UTC, so both parts of a busy local day may be quiet" {
  local_day = "from=2027-02-28T00:00:00%2B01:00&to=2027-03-01T00:00:00%2B01:00"
  with_server(() => {
    _ = set_api("10")
    for minute in ["2027-02-27T23:30:00Z", yesterday("12:00")] {
      _ = post("api-1", minute, "[100,500]", "[0,0,6]")
    }

    expect first_verdict(local_day) == ("missed", (12, 12), (0, 0))
    expect verdicts("{local_day}&per=day") == "met met"
    by_day = get("/verdicts?{local_day}&per=day")
    for at in 0..2 {
      expect by_day.json_at("verdicts.{at}.requests") == `{"at_least":6,"at_most":6}`
    }
  })
}

test "silence that may have made a quiet window busy leaves it undecided" {
  with_quiet_server(() => {
    _ = set_entry("api-2", 6, [span("10:00", "10:01"), span("10:05", "10:06")])
    expect first_verdict(each_minute) == ("met", (3, 9), (2, 8))

    // The last minute is either quiet or empty.
    expect verdicts(each_minute) == "met met missed undecided met undecided"

    _ = set_entry("api-2", 7, [span("10:00", "10:01")])
    expect first_verdict(each_minute) == ("undecided", (3, 10), (2, 9))
  })
}

test "a window that may have been quiet isn't missed, and no edge is sure to settle it" {
  cut = "from={yesterday("10:01")}&to=2027-02-28T10:02:30Z"
  with_quiet_server(() => {
    _ = post("api-1", yesterday("10:01"), "[100,500]", "[0,0,10]")
    expect set_api("19").status() == 200 and first_verdict(cut) == ("missed", (19, 29), (5, 17))
    expect set_api("20").status() == 200 and verdicts(cut) == "undecided"
    expect advice(cut) == `{"undecided":1,"edges":[]}`
    expect set_api("30").status() == 200 and verdicts(cut) == "met"

    // If its 4 straddling requests were fast it's met, and otherwise it depends on the last one.
    _ = post("api-1", yesterday("10:05"), "[100,500]", "[1,0,0]")
    busier = "from={yesterday("10:03")}&to=2027-02-28T10:05:30Z"
    expect advice(busier) == advising(settles: 1, may_settle: 0)
    expect set_api("31").status() == 200 and advice(busier) == advising(settles: 0, may_settle: 1)
  })
}

test "min_requests changes no count, percentile, histogram or gap" {
  query = "{that_hour}&server=*"
  paths = ["/servers", "/percentiles?{query}&p=50&p=90", "/histogram?{query}", "/gaps?{query}"]
  with_quiet_server(() => {
    _ = set_entry("api-1", 5, [span("10:00", "10:08")])
    _ = set_api(none)
    expect paths.all(path => get(path).status() == 200)
    before = paths.map(path => get(path).body)
    _ = set_api(each("10", "1000000000"))
    expect paths.map(path => get(path).body) == before
  })
}

// The last build without `min_requests` saved these. They have the posts and the target of
// `with_quiet_server`, apart from that field.
const old_files = embed "before_quiet/"

test "a target that was saved before there was min_requests has none, and can be given one" {
  with_old_data(old_files, () => {
    expect get("/targets").json_at("targets.0") == plain_api
    expect_no_window_is_quiet()

    expect set_api("10").status() == 200
    restart(:power_cut)
    expect get("/targets").int_at("targets.0.min_requests") == 10
    expect verdicts(each_minute) == "met met missed undecided met no_requests"
  })
}
