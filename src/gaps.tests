// Examples of silence, on the real server.
import server/scenarios { anonymous, day, move_clock, wait }
import ./scenes {
  during, get, post, restart, set_entry, set_target, span, verdicts, with_old_data, with_server,
  yesterday,
}

with scenarios

const that_period = during("10:00", "10:10")
const ten_minutes = "{that_period}&server=web-*"
const whole_day = "from=2027-02-28T00:00:00Z&to=2027-03-01T00:00:00Z&server=web-*"
const cut_minutes = "from=2027-02-28T10:05:30Z&to=2027-02-28T10:06:30Z&server=web-*"

fn set_web_2(max_per_minute: Int) -> Int {
  set_entry("web-2", max_per_minute, [span("10:00", "10:10")]).status()
}

// Of the ten minutes from 10:00, web-1 posts all, and web-2 only the first five.
fn with_silent_server(scene: fn()) {
  with_server(() => {
    for n in 0..10 {
      _ = post("web-1", yesterday("10:0{n}"), "[100,500]", "[90,10,0]")
    }

    for n in 0..5 {
      _ = post("web-2", yesterday("10:0{n}"), "[100,500]", "[8,2,0]")
    }

    expect set_web_2(20) == 201
    _ = set_target("web", "95", "500", `["web-*"]`)
    _ = set_target("tight", "95", "100", `["web-*"]`)
    _ = set_target("mid", "90", "300", `["web-*"]`)
    scene()
  })
}

// Returns the number of silent minutes, and each gap without yesterday's date.
fn gaps(query: Str) -> (Int, List<Text>) {
  found = json.decode_strict<Gaps>(get("/gaps?{query}").body)
  texts = found.gaps.map(gap => "{gap.server} {gap.from} {gap.to}")
  (found.silent_minutes, texts.map(it => it.replace("2027-02-28T", "").replace(":00.000Z", "")))
}

// Returns the silent minutes, and the fewest and most requests, that percentiles are given with.
fn counts(query: Str) -> (Int, Int, Int) {
  reply = get("/percentiles?{query}&p=50")
  (
    reply.int_at("silent_minutes"),
    reply.int_at("requests.at_least"),
    reply.int_at("requests.at_most"),
  )
}

test "a gap is listed once, with the whole of each minute that the period overlaps" {
  with_silent_server(() => {
    expect get("/gaps?{ten_minutes}").body
      == `{"silent_minutes":5,"gaps":[`
        + `{"server":"web-2","from":"2027-02-28T10:05:00.000Z","to":"2027-02-28T10:10:00.000Z"}]}`
    expect gaps("{ten_minutes}&server=web-2") == (5, ["web-2 10:05 10:10"])
    expect gaps(cut_minutes) == (2, ["web-2 10:05 10:07"])
    expect get("/gaps?{during("09:00", "10:05")}&server=web-*").body
      == `{"silent_minutes":0,"gaps":[]}`
    expect get("/gaps?{during("10:00", "10:00")}&server=web-*").status() == 400
  })
}

test "gaps are joined across spans that touch, and are in order of server and then time" {
  with_silent_server(() => {
    spans = [span("10:00", "10:06"), span("10:06", "10:08"), span("10:09", "10:10")]
    expect set_entry("web-2", 20, spans).status() == 200
    expect gaps(ten_minutes) == (4, ["web-2 10:05 10:08", "web-2 10:09 10:10"])

    for name in ["api", "db"] { _ = set_entry(name, 1, [span("10:08", "10:09")]) }
    expect gaps("{ten_minutes}&server=db")
      == (5, ["db 10:08 10:09", "web-2 10:05 10:08", "web-2 10:09 10:10"])
  })
}

test "folds and restarts leave a gap as it was, and a late post of zeros divides it" {
  with_silent_server(() => {
    for days in [2, 60] {
      wait(days * day)
      if days == 60 { restart(:power_cut) }
      expect gaps(ten_minutes) == (5, ["web-2 10:05 10:10"])
      expect counts(ten_minutes) == (5, 0, 1150) and counts(whole_day) == (5, 1050, 1150)
    }

    for pause in [0s, 2m] {
      expect post("web-2", yesterday("10:07"), "[100,500]", "[0,0,0]").status() == 201
      wait(pause)
      expect gaps(ten_minutes) == (4, ["web-2 10:05 10:07", "web-2 10:08 10:10"])
      expect counts(whole_day) == (4, 1050, 1130)
    }
  })
}

const year_2001 = "from=2001-01-01T00:00:00Z&to=2002-01-01T00:00:00Z"
const db_in_2001 = "{year_2001}&server=db"

fn set_db() {
  expect set_entry("db", 10, [`{"from":"2000-01-01T00:00:00Z"}`]).status() == 201
}

test "a server that has never posted is silent in each minute that has ended" {
  with_silent_server(() => {
    set_db()
    expect gaps(db_in_2001) == (525_600, ["db 2001-01-01T00:00 2002-01-01T00:00"])
    expect not get("/servers").body.contains("db")

    move_clock(3h + 30s)
    expect gaps("from=2027-03-01T00:00:00Z&to=2027-03-02T00:00:00Z&server=db")
      == (720, ["db 2027-03-01T00:00 2027-03-01T12:00"])
    expect gaps("from=2027-03-02T00:00:00Z&to=2027-03-03T00:00:00Z&server=db") == (0, [])

    always = "from=-016298-09-08T13:14:56.576512Z&to=%2B020237-04-25T10:45:03.423488Z"
    expect gaps("{always}&server=db").1 == ["db 2000-01-01T00:00 2027-03-01T12:00"]
  })
}

test "percentiles allow for what silence may hide, and the histogram shows only what was posted" {
  with_silent_server(() => {
    for query in [ten_minutes, "{ten_minutes}&server=web-2"] {
      expect counts(query) == (5, 1050, 1150)
      expect get("/percentiles?{query}&p=50&p=90&p=95").json_at("percentiles")
        == `[{"percentile":50,"above_ms":null,"up_to_ms":100},`
          + `{"percentile":90,"above_ms":null,"up_to_ms":500},`
          + `{"percentile":95,"above_ms":100,"up_to_ms":null}]`
    }

    expect counts(cut_minutes) == (2, 0, 240)
    expect counts("{during("10:00", "10:05")}&server=web-*") == (0, 550, 550)
    expect get("/histogram?{ten_minutes}").json_at("requests") == `{"at_least":1050,"at_most":1050}`
  })
}

test "a verdict stands only if the hidden requests are too few to change it" {
  with_silent_server(() => {
    expect get("/verdicts?{that_period}&target=web").json_at("verdicts.0")
      == `{"target":"web","from":"2027-02-28T10:00:00.000Z","to":"2027-02-28T10:10:00.000Z",`
        + `"verdict":"undecided","requests":{"at_least":1050,"at_most":1150},`
        + `"within_limit":{"at_least":1050,"at_most":1150},"silent_minutes":5}`

    tight = get("/verdicts?{that_period}&target=tight")
    expect tight.text_at("verdicts.0.verdict") == "missed"
    expect tight.json_at("verdicts.0.within_limit") == `{"at_least":940,"at_most":1040}`

    by_minute = get("/verdicts?{that_period}&target=web&per=minute")
    for n in 0..10 {
      expect by_minute.text_at("verdicts.{n}.verdict") == if n < 5 { "met" } else { "undecided" }
      expect by_minute.int_at("verdicts.{n}.silent_minutes") == if n < 5 { 0 } else { 1 }
    }

    expect set_web_2(11) == 200 and verdicts("{that_period}&target=web") == "met"
    expect set_web_2(12) == 200 and verdicts("{that_period}&target=web") == "undecided"
  })
}

test "max_per_minute is trusted over the server's own posts, and its outage goes with its entry" {
  with_server(() => {
    _ = set_target("api", "90", "300", `["api-*"]`)
    _ = post("api-1", yesterday("10:00"), "[100,500]", "[5000,0,0]")
    _ = set_entry("api-1", 100, [span("10:00", "10:02")])
    expect_two_minutes("met", at_most: 5100, silent: 1)
    _ = set_entry("api-1", 5000, [span("10:00", "10:02")])
    expect_two_minutes("undecided", at_most: 10_000, silent: 1)
    expect anonymous().delete("/roster/api-1").status() == 204
    expect_two_minutes("met", at_most: 5000, silent: 0)
  })
}

fn expect_two_minutes(verdict: Str, at_most: Int, silent: Int) {
  reply = get("/verdicts?{during("10:00", "10:02")}")
  expect reply.text_at("verdicts.0.verdict") == verdict
  expect reply.json_at("verdicts.0.requests") == "\{\"at_least\":5000,\"at_most\":{at_most}}"
  expect reply.int_at("verdicts.0.silent_minutes") == silent
}

test "advice never promises to settle a window with silence" {
  path = "/advice?{that_period}&target=mid"
  names = `"targets":["mid"],"servers":["web-1","web-2"]}]}`
  with_silent_server(() => {
    expect get(path).body
      == `{"undecided":1,"edges":[{"edge_ms":300,"settles":0,"may_settle":1,` + names
    expect set_web_2(1000) == 200 and get(path).body == `{"undecided":1,"edges":[]}`
    expect anonymous().delete("/roster/web-2").status() == 204
    expect get(path).body
      == `{"undecided":1,"edges":[{"edge_ms":300,"settles":1,"may_settle":0,` + names
  })
}

test "a year of silence alone names no server, and decides nothing" {
  with_silent_server(() => {
    set_db()
    expect get("/percentiles?{db_in_2001}&p=50").body
      == `{"servers":[],"requests":{"at_least":0,"at_most":5256000},`
        + `"percentiles":[{"percentile":50,"above_ms":null,"up_to_ms":null}],`
        + `"silent_minutes":525600}`

    _ = set_target("db", "50", "100", `["db"]`)
    expect verdicts("{year_2001}&target=db") == "undecided"
    expect get("/advice?{year_2001}&target=db").body == `{"undecided":1,"edges":[]}`
  })
}

// The last build without a roster saved these. They have the posts of `with_silent_server`, and the
// same ones for 2027-01-05, which it had folded into their hour.
const old_files = embed "before_roster/"

test "minutes that were saved unfolded count as posted, and still do once they're folded" {
  with_old_data(old_files, () => {
    expect set_web_2(20) == 201
    expect gaps(ten_minutes) == (5, ["web-2 10:05 10:10"])
      and counts(ten_minutes) == (5, 1050, 1150)
    wait(2 * day)
    expect gaps(ten_minutes) == (5, ["web-2 10:05 10:10"]) and counts(ten_minutes) == (5, 0, 1150)
  })
}

test "in an hour that was saved folded, a minute is silent until a new post names it" {
  hour = "from=2027-01-05T10:00:00Z&to=2027-01-05T11:00:00Z&server=web-*"
  with_old_data(old_files, () => {
    _ = set_entry("web-2", 20, [`{"from":"2027-01-05T10:00:00Z","to":"2027-01-05T10:10:00Z"}`])
    expect gaps(hour) == (10, ["web-2 2027-01-05T10:00 2027-01-05T10:10"])
    expect counts(hour) == (10, 1050, 1250)

    _ = post("web-2", "2027-01-05T10:00:00Z", "[]", "[0]")
    wait(2m)
    expect gaps(hour) == (9, ["web-2 2027-01-05T10:01 2027-01-05T10:10"])
  })
}
