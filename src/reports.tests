// Examples of merged histograms and percentiles, on the real server.
import server/scenarios
import ./scenes {
  between, count_of, eight, expect_refused, get, morning, post, with_server, yesterday,
}

with scenarios

test "histograms with different edges are merged" {
  with_server(() => {
    _ = post("web-1", eight, "[100, 500]", "[5, 2, 0]")
    _ = post("web-2", "2027-03-01T08:30:00Z", "[100, 250.5]", "[4, 0, 1]")
    expect get("/histogram?{morning}&server=*").body
      == `{"servers":["web-1","web-2"],"requests":{"at_least":12,"at_most":12},"buckets":[`
        + `{"above_ms":null,"up_to_ms":100,"count":9},{"above_ms":100,"up_to_ms":500,"count":2},`
        + `{"above_ms":250.5,"up_to_ms":null,"count":1}],"borderline_buckets":[]}`
  })
}

test "a server is counted once, however many patterns name it" {
  with_server(() => {
    _ = post("web-1", eight, "[]", "[1]")
    _ = post("web-10", eight, "[]", "[2]")
    _ = post("db", eight, "[]", "[4]")
    expect count_of("server=web-1") == 1
    expect count_of("server=web-*&server=web-1&server=web-1") == 3
    expect count_of("server=web-1&server=db&server=gone") == 5
    expect count_of("server=*") == 7
    expect get("/servers").json_at("servers.0") == `{"name":"db","requests":4}`
  })
}

test "a minute that the period cuts is borderline, and one that it only touches is left out" {
  with_server(() => {
    for minute, count in [1, 2, 4, 8] {
      _ = post("a", "2027-03-01T08:0{minute}:00Z", "[]", "[{count}]")
    }

    requests = get("/histogram?server=a&{between("08:01:00", "08:03:00")}").json_at("requests")
    expect requests == `{"at_least":6,"at_most":6}`
    cut = get("/histogram?server=a&{between("08:00:59", "08:03:01")}")
    expect cut.json_at("requests") == `{"at_least":6,"at_most":15}`
    expect cut.int_at("borderline_buckets.0.count") == 9
  })
}

test "a time is read to the microsecond" {
  (from, at_least) = each(("10:00:00.0000009", 4), ("10:00:00.000001", 0))
  with_server(() => {
    _ = post("a", yesterday("10:00"), "[100,500]", "[3,0,1]")
    reply = get("/histogram?server=a&from=2027-02-28T{from}Z&to={yesterday("10:01")}")
    expect reply.int_at("requests.at_least") == at_least and reply.int_at("requests.at_most") == 4
  })
}

test "percentiles are bounded across mismatched edges" {
  with_server(() => {
    _ = post("web-1", eight, "[100, 500]", "[80, 10, 0]")
    _ = post("web-2", eight, "[50, 250.5]", "[0, 9, 1]")
    expect get("/percentiles?{morning}&server=web-*&p=50&p=95&p=99.9").json_at("percentiles")
      == `[{"percentile":50,"above_ms":null,"up_to_ms":100},`
        + `{"percentile":95,"above_ms":100,"up_to_ms":500},`
        + `{"percentile":99.9,"above_ms":250.5,"up_to_ms":null}]`

    expect get("/percentiles?{morning}&server=db&p=50").json_at("percentiles") == "[]"
    bad = each("", "&p=0", "&p=100.1", "&p=99.99999", "&p=50".repeat(101))
    expect_refused(get("/percentiles?{morning}&server=*{bad}"), "p")
  })
}
