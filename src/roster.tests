import tasks
import server/scenarios { anonymous }
import ./scenes { count_of, eight, get, post, restart, set_entry, span, with_server, yesterday }

with scenarios

test "a roster entry is set, replaced and removed, and its server's posts stay" {
  with_server(() => {
    _ = post("web", eight, "[]", "[3]")
    expect set_entry("web", 20, [span("10:00", "10:10")]).status() == 201
    replaced = set_entry("web", 1, [span("10:00", "10:06"), `{"from":"2027-02-28T11:06:00+01:00"}`])
    web = `{"name":"web","max_per_minute":1,"spans":[`
      + `{"from":"2027-02-28T10:00:00.000Z","to":"2027-02-28T10:06:00.000Z"},`
      + `{"from":"2027-02-28T10:06:00.000Z","to":null}]}`
    expect replaced.status() == 200 and replaced.body == web

    db = set_entry("db", 10_000_000, [`{"from":"2000-01-01T00:00:00Z","to":null}`])
    expect db.status() == 201
    restart(:power_cut)
    expect get("/roster").body == "\{\"roster\":[{db.body},{web}]}"

    expect anonymous().delete("/roster/web").status() == 204
    expect anonymous().delete("/roster/web").status() == 404
    expect get("/roster").json_at("roster") == "[{db.body}]" and count_of("server=web") == 3
  })
}

fn touching_spans(count: Size) -> List<Text> {
  List.filled_by(count, n => span(time_of_day(n), time_of_day(n + 1)))
}

fn time_of_day(minute: Int) -> Text { "{(minute / 60).zero_pad(2)}:{(minute % 60).zero_pad(2)}" }

test "a bad roster entry is refused, and changes nothing" {
  endless = "\{\"from\":\"{yesterday("10:00")}\"}"
  bad: List<List<Text>> = [
    [span("10:00", "10:06"), span("10:05", "10:08")],
    [span("10:06", "10:08"), span("10:00", "10:06")],
    [span("10:00", "10:00")],
    [span("10:01", "10:00")],
    [`{"from":"2027-02-28T10:00:30Z"}`],
    [`{"from":"2027-02-28T10:00:00Z","to":"2027-02-28T10:01:00.000001Z"}`],
    [`{"from":"1999-12-31T23:59:00Z"}`],
    [`{"to":"2027-02-28T10:00:00Z"}`],
    [endless, span("10:05", "10:08")],
    [],
    touching_spans(101),
  ]

  with_server(() => {
    expect set_entry("web", 20, touching_spans(100)).status() == 201
    before = get("/roster").body
    for spans in bad { expect set_entry("web", 20, spans).status() == 400 }
    for most in [0, 10_000_001] { expect set_entry("web", most, [endless]).status() == 400 }
    expect set_entry("web*", 20, [endless]).status() == 404
    expect get("/roster").body == before
  })
}

test "of several callers who set a roster entry at once, one creates it and none is mixed in" {
  with_server(() => {
    replies = simulate(
      only: [],
      () => tasks.map_index(3, n => set_entry("web", n + 1, touching_spans(n + 1))),
    )

    expect replies.map(reply => reply.status()).sorted() == [200, 200, 201]
    kept = get("/roster").json_at("roster.0")
    expect replies.any(reply => reply.status() == 200 and reply.body == kept)
  })
}
