// Examples of each route, on the real server.
import json
import server/scenarios { anonymous, day, wait }
import ./scenes {
  between, count_of, eight, expect_refused, get, morning, post, requests_between, restart,
  set_entry, set_target, verdicts, with_server,
}

with scenarios

test "histograms with different edges are merged" {
  with_server(() => {
    _ = post("web-1", eight, "[100, 500]", "[5, 2, 0]")
    _ = post("web-2", "2027-03-01T08:30:00Z", "[100, 250.5]", "[4, 0, 1]")
    expect get("/histogram?{morning}&server=*").body
      == `{"servers":["web-1","web-2"],"requests":{"at_least":12,"at_most":12},"buckets":[`
        + `{"above_ms":null,"up_to_ms":100,"count":9},{"above_ms":100,"up_to_ms":500,"count":2},`
        + `{"above_ms":250.5,"up_to_ms":null,"count":1}],"borderline_buckets":[]}`
  })
}

test "a server is counted once, however many patterns name it" {
  with_server(() => {
    _ = post("web-1", eight, "[]", "[1]")
    _ = post("web-10", eight, "[]", "[2]")
    _ = post("db", eight, "[]", "[4]")
    expect count_of("server=web-1") == 1
    expect count_of("server=web-*&server=web-1&server=web-1") == 3
    expect count_of("server=web-1&server=db&server=gone") == 5
    expect count_of("server=*") == 7
    expect get("/servers").json_at("servers.0") == `{"name":"db","requests":4}`
  })
}

test "a minute that the period cuts is borderline, and one that it only touches is left out" {
  with_server(() => {
    for minute, count in [1, 2, 4, 8] {
      _ = post("a", "2027-03-01T08:0{minute}:00Z", "[]", "[{count}]")
    }

    requests = get("/histogram?server=a&{between("08:01:00", "08:03:00")}").json_at("requests")
    expect requests == `{"at_least":6,"at_most":6}`
    cut = get("/histogram?server=a&{between("08:00:59", "08:03:01")}")
    expect cut.json_at("requests") == `{"at_least":6,"at_most":15}`
    expect cut.int_at("borderline_buckets.0.count") == 9
  })
}

test "a question needs a period and a group" {
  with_server(() => {
    expect_refused(get("/histogram?{morning}"), "server")
    expect_refused(get("/histogram?{morning}&server=a**"), "server")
    expect_refused(get("/histogram?server=a&{between("08:00:00", "08:00:00")}"), "to")
  })
}

test "the largest group can be asked about, however much of it is percent-encoded" {
  prefix = each("fd00:1:2:3:4:5:6", ":".repeat(16))
  names = List.filled_by(1000, n => "{prefix}{n.zero_pad(4)}")
  group = names.map(name => "&server={name.percent_encode()}").join("")
  with_server(() => {
    _ = post(names[999], eight, "[10]", "[1,2]")
    for path in ["/histogram?{morning}", "/percentiles?{morning}{"&p=99.9999".repeat(100)}"] {
      reply = get(path + group)
      expect reply.status() == 200 and reply.int_at("requests.at_least") == 3
    }
  })
}

test "percentiles are bounded across mismatched edges" {
  with_server(() => {
    _ = post("web-1", eight, "[100, 500]", "[80, 10, 0]")
    _ = post("web-2", eight, "[50, 250.5]", "[0, 9, 1]")
    expect get("/percentiles?{morning}&server=web-*&p=50&p=95&p=99.9").json_at("percentiles")
      == `[{"percentile":50,"above_ms":null,"up_to_ms":100},`
        + `{"percentile":95,"above_ms":100,"up_to_ms":500},`
        + `{"percentile":99.9,"above_ms":250.5,"up_to_ms":null}]`

    expect get("/percentiles?{morning}&server=db&p=50").json_at("percentiles") == "[]"
    bad = each("", "&p=0", "&p=100.1", "&p=99.99999")
    expect_refused(get("/percentiles?{morning}&server=*{bad}"), "p")
  })
}

const whole_day = "/histogram?server=*&from=2027-03-01T00:00:00Z&to=2027-03-02T00:00:00Z"

fn post_three_minutes() {
  _ = post("a", eight, "[10]", "[1,0]")
  _ = post("a", "2027-03-01T08:59:00Z", "[20]", "[0,2]")
  _ = post("a", "2027-03-01T09:00:00Z", "[10]", "[4,0]")
}

test "minutes fold into hours after 2 days, and hours into days after 60" {
  with_server(() => {
    post_three_minutes()
    unfolded = get(whole_day).body
    wait(2 * day - 5m)
    expect requests_between("08:00:00", "08:01:00") == (1, 1)

    wait(10m)
    expect requests_between("08:00:00", "08:01:00") == (0, 3)
    expect requests_between("08:00:00", "09:01:00") == (7, 7)

    wait(58 * day + 14h + 50m)
    expect requests_between("08:00:00", "09:00:00") == (3, 3)

    wait(10m)
    expect requests_between("08:00:00", "09:00:00") == (0, 7)
    expect get(whole_day).body == unfolded
  })
}

test "a late histogram joins the day that has already been folded" {
  with_server(() => {
    for minute in ["1969-12-31T00:00:00Z", "1969-12-31T23:59:00Z"] {
      expect post("a", minute, "[10]", "[1,2]").status() == 201
      wait(2m)
    }

    path = "/histogram?server=a&from=1969-12-31T00:00:00Z"
    expect get("{path}&to=1970-01-01T00:00:00Z").int_at("requests.at_least") == 6
    expect get("{path}&to=1969-12-31T12:00:00Z").json_at("requests") == `{"at_least":0,"at_most":6}`
  })
}

test "whatever fails while minutes are folded, each request is kept once, and its minute stays posted" {
  with_server(() => {
    post_three_minutes()
    unfolded = get(whole_day).body
    wait(2 * day - 1m)
    simulate(() => wait(2m))
    wait(5m)
    expect get(whole_day).body == unfolded
    expect requests_between("08:00:00", "08:01:00") == (0, 3)

    _ = set_entry("a", 1, [`{"from":"2027-03-01T08:00:00Z","to":"2027-03-01T09:01:00Z"}`])
    expect get("/gaps?{morning}&server=a").int_at("silent_minutes") == 58
  })
}

test "a target is set, replaced and removed" {
  with_server(() => {
    expect set_target("web", "99", "300").status() == 201
    expect set_target("web", "99.9", "0.5", `["web-*","db"]`).status() == 200
    restart(:power_cut)
    expect get("/targets").body
      == `{"targets":[{"name":"web","percentile":99.9,"limit_ms":0.5,"servers":["web-*","db"]}]}`

    expect anonymous().delete("/targets/web").status() == 204
    expect anonymous().delete("/targets/web").status() == 404
    expect get("/targets").int_at("targets.size") == 0
  })
}

test "a malformed target is refused" {
  with_server(() => {
    expect_refused(set_target("web", "0", "300"), "percentile")
    expect_refused(set_target("web", "99", "-1"), "limit_ms")
    expect_refused(set_target("web", "99", "300", "[]"), "servers")
    expect_refused(set_target("web", "99", "300", `["a*b"]`), "servers[0]")
    long_names = json.encode(List.filled(101, "a".repeat(200)))
    expect_refused(set_target("web", "99", "300", long_names), "servers")
  })
}

test "at the quota, a target can be replaced but not added" {
  with_server(() => {
    for n in 0..1000 { expect set_target("t{n}", "99", "300").status() == 201 }
    expect set_target("another", "99", "300").text_at("error") == "too_many_targets"
    expect set_target("t0", "50", "300").status() == 200
  })
}

test "a target is met or missed only if the straddling requests can't change that" {
  with_server(() => {
    _ = set_target("web", "90", "300", `["web-*"]`)
    _ = post("db", eight, "[100, 500]", "[0, 0, 1000]")
    for minute, counts in ["[90,10,0]", "[89,1,10]", "[0,89,11]", "[0,0,0]"] {
      _ = post("web-1", "2027-03-01T08:0{minute}:00Z", "[100, 500]", counts)
    }

    expect verdicts("{between("08:00:00", "08:04:00")}&per=minute")
      == "met undecided missed no_requests"
    expect get("/verdicts?{morning}").json_at("verdicts.0")
      == `{"target":"web","from":"2027-03-01T00:00:00.000Z","to":"2027-03-01T12:00:00.000Z",`
        + `"verdict":"undecided","requests":{"at_least":300,"at_most":300},`
        + `"within_limit":{"at_least":179,"at_most":279},"silent_minutes":0}`
  })
}

test "a folded hour decides nothing about its minutes alone" {
  with_server(() => {
    _ = set_target("all", "50", "10")
    post_three_minutes()
    query = "{between("08:58:00", "09:00:30")}&per=minute"
    expect verdicts(query) == "no_requests missed undecided"
    wait(2 * day + 5m)
    expect verdicts(query) == "undecided undecided undecided"
    expect verdicts("{between("08:00:00", "10:00:00")}&per=hour") == "missed met"

    // Even with both of the slow requests from before 09:00, most were fast.
    expect verdicts(between("08:30:00", "10:00:00")) == "met"
  })
}

test "the first and last days that a time can name are cut at midnight too" {
  (from, minute, to) = each(
    ("-016298-09-08T13:14:56.576512Z", "-016298-09-09T13:15:00Z", "-016298-09-10T00:00:00Z"),
    ("+020237-04-24T00:00:00Z", "+020237-04-25T10:45:00Z", "+020237-04-25T10:45:03.423488Z"),
  )

  with_server(() => {
    _ = set_target("all", "50", "10")
    expect post("a", minute, "[10]", "[3,0]").status() == 201
    wait(2m)
    expect verdicts("from={from.percent_encode()}&to={to.percent_encode()}&per=day")
      == "no_requests met"
  })
}

test "verdicts can be asked for by target, and not without end" {
  with_server(() => {
    _ = post("a", eight, "[10, 20]", "[0,1,0]")
    _ = set_target("loose", "100", "20")
    _ = set_target("tight", "100", "10")
    expect verdicts(morning) == "met missed"
    expect verdicts("{morning}&target=tight&target=tight") == "missed"
    expect get("/verdicts?{morning}&target=gone").status() == 404
    ages = "from=0000-01-01T00:00:00Z&to=9999-12-31T23:59:59Z"
    expect verdicts(ages) == "met missed"
    expect_refused(get("/verdicts?{ages}&per=day"), "per")
    expect_refused(get("/verdicts?{morning}&per=week"), "per")
  })
}

test "advice ranks the edges, and names the servers that lack them" {
  with_server(() => {
    _ = set_target("median", "50", "200")
    _ = set_target("p90", "90", "300")
    _ = set_target("p99", "99", "300")
    _ = post("coarse", eight, "[100, 500]", "[0,100,0]")
    _ = post("fine", eight, "[200, 300]", "[1,1,0]")
    _ = post("harmless", "2027-03-01T07:00:00Z", "[100, 500]", "[1000,1,0]")
    expect get("/advice?{morning}&per=hour").body
      == `{"undecided":3,"edges":[`
        + `{"edge_ms":300,"settles":2,"may_settle":0,"targets":["p90","p99"],"servers":["coarse"]},`
        + `{"edge_ms":200,"settles":1,"may_settle":0,"targets":["median"],"servers":["coarse"]}]}`
  })
}

test "advice promises nothing if borderline requests could tip the verdict" {
  with_server(() => {
    _ = set_target("median", "50", "200")
    _ = post("a", eight, "[100, 500]", "[0,10,0]")
    _ = post("b", "2027-03-01T08:01:00Z", "[200]", "[1,1]")
    expect get("/advice?{between("08:00:00", "08:01:30")}").json_at("edges")
      == `[{"edge_ms":200,"settles":0,"may_settle":1,"targets":["median"],"servers":["a"]}]`
    expect get("/advice?{between("08:00:00", "08:00:30")}").body == `{"undecided":1,"edges":[]}`
  })
}

test "an edge that's sure to settle more verdicts comes first, even if the period cuts a slot" {
  with_server(() => {
    _ = set_target("median", "50", "200", `["b"]`)
    _ = set_target("p99", "99", "300", `["a"]`)
    _ = set_target("slowest", "100", "300", `["a"]`)
    _ = post("b", eight, "[100, 500]", "[0,1,0]")

    // One request decides both of a's targets, whichever of the fast ones were in the period.
    _ = post("a", eight, "[100, 500]", "[10,1,0]")
    _ = post("a", "2027-03-01T08:01:00Z", "[100, 500]", "[10,0,0]")
    expect get("/advice?{between("08:00:00", "08:01:30")}").json_at("edges")
      == `[{"edge_ms":300,"settles":2,"may_settle":0,"targets":["p99","slowest"],"servers":["a"]},`
        + `{"edge_ms":200,"settles":1,"may_settle":0,"targets":["median"],"servers":["b"]}]`
  })
}

test "targets come in the order of their names, whichever of them share a group" {
  with_server(() => {
    _ = post("a", eight, "[100, 500]", "[1,1,0]")
    _ = set_target("t1", "50", "50")
    _ = set_target("t2", "100", "300", `["a"]`)
    _ = set_target("t3", "100", "500")
    _ = set_target("t4", "100", "300")
    query = "{between("08:00:00", "08:02:00")}&per=minute"
    expect verdicts(query)
      == "undecided no_requests undecided no_requests met no_requests undecided no_requests"
    expect get("/advice?{query}").json_at("edges.0.targets") == `["t2","t4"]`
    expect_refused(get("/verdicts?from={eight}&to=2027-03-21T08:00:00Z&per=minute"), "per")
  })
}
