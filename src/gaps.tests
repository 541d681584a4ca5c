// Examples of silence, on the real server.
import server/scenarios { day, move_clock, power_loss, start, wait }
import ./scenes { get, post, set_entry, set_target, span, with_server, yesterday }

with scenarios

fn during(from: Str, to: Str) -> Text { "from={yesterday(from)}&to={yesterday(to)}&server=web-*" }

const ten_minutes = during("10:00", "10:10")
const cut_minutes = "from=2027-02-28T10:05:30Z&to=2027-02-28T10:06:30Z&server=web-*"

fn set_web_2(max_per_minute: Int) -> Int {
  set_entry("web-2", max_per_minute, [span("10:00", "10:10")]).status()
}

// Of the ten minutes from 10:00, web-1 posts all, and web-2 only the first five.
fn with_silent_server(scene: fn()) {
  with_server(() => {
    for n in 0..10 {
      _ = post("web-1", yesterday("10:0{n}"), "[100,500]", "[90,10,0]")
    }

    for n in 0..5 {
      _ = post("web-2", yesterday("10:0{n}"), "[100,500]", "[8,2,0]")
    }

    expect set_web_2(20) == 201
    _ = set_target("web", "95", "500", `["web-*"]`)
    _ = set_target("tight", "95", "100", `["web-*"]`)
    _ = set_target("mid", "90", "300", `["web-*"]`)
    scene()
  })
}

// Returns the number of silent minutes, and each gap without yesterday's date.
fn gaps(query: Str) -> (Int, List<Text>) {
  found = json.decode_strict<Gaps>(get("/gaps?{query}").body)
  texts = found.gaps.map(gap => "{gap.server} {gap.from} {gap.to}")
  (found.silent_minutes, texts.map(it => it.replace("2027-02-28T", "").replace(":00.000Z", "")))
}

test "a gap is listed once, with the whole of each minute that the period overlaps" {
  with_silent_server(() => {
    expect get("/gaps?{ten_minutes}").body
      == `{"silent_minutes":5,"gaps":[`
        + `{"server":"web-2","from":"2027-02-28T10:05:00.000Z","to":"2027-02-28T10:10:00.000Z"}]}`
    expect gaps("{ten_minutes}&server=web-2") == (5, ["web-2 10:05 10:10"])
    expect gaps(cut_minutes) == (2, ["web-2 10:05 10:07"])
    expect get("/gaps?{during("09:00", "10:05")}").body == `{"silent_minutes":0,"gaps":[]}`
    expect get("/gaps?{during("10:00", "10:00")}").status() == 400
  })
}

test "gaps are joined across spans that touch, and are in order of server and then time" {
  with_silent_server(() => {
    spans = [span("10:00", "10:06"), span("10:06", "10:08"), span("10:09", "10:10")]
    expect set_entry("web-2", 20, spans).status() == 200
    expect gaps(ten_minutes) == (4, ["web-2 10:05 10:08", "web-2 10:09 10:10"])

    for name in ["api", "db"] { _ = set_entry(name, 1, [span("10:08", "10:09")]) }
    expect gaps("{ten_minutes}&server=db")
      == (5, ["db 10:08 10:09", "web-2 10:05 10:08", "web-2 10:09 10:10"])
  })
}

test "folds and restarts leave a gap as it was, and a late post of zeros divides it" {
  with_silent_server(() => {
    wait(2 * day)
    expect gaps(ten_minutes) == (5, ["web-2 10:05 10:10"])

    wait(60 * day)
    power_loss()
    start([])
    expect gaps(ten_minutes) == (5, ["web-2 10:05 10:10"])

    for pause in [0s, 2m] {
      expect post("web-2", yesterday("10:07"), "[100,500]", "[0,0,0]").status() == 201
      wait(pause)
      expect gaps(ten_minutes) == (4, ["web-2 10:05 10:07", "web-2 10:08 10:10"])
    }
  })
}

const db_in_2001 = "from=2001-01-01T00:00:00Z&to=2002-01-01T00:00:00Z&server=db"

fn set_db() {
  expect set_entry("db", 10, [`{"from":"2000-01-01T00:00:00Z"}`]).status() == 201
}

test "a server that has never posted is silent in each minute that has ended" {
  with_silent_server(() => {
    set_db()
    expect gaps(db_in_2001) == (525_600, ["db 2001-01-01T00:00 2002-01-01T00:00"])
    expect not get("/servers").body.contains("db")

    move_clock(3h + 30s)
    expect gaps("from=2027-03-01T00:00:00Z&to=2027-03-02T00:00:00Z&server=db")
      == (720, ["db 2027-03-01T00:00 2027-03-01T12:00"])
    expect gaps("from=2027-03-02T00:00:00Z&to=2027-03-03T00:00:00Z&server=db") == (0, [])

    always = "from=-016298-09-08T13:14:56.576512Z&to=%2B020237-04-25T10:45:03.423488Z"
    expect gaps("{always}&server=db").1 == ["db 2000-01-01T00:00 2027-03-01T12:00"]
  })
}
