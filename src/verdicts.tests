// Examples of verdicts, on the real server. Those with silence are in gaps.tests, and those with
// `min_requests` are in quiet.tests.
import server/scenarios { wait }
import ./scenes {
  between, eight, expect_refused, get, morning, post, set_target, verdicts, with_server,
}

with scenarios

test "a target is met or missed only if the straddling requests can't change that" {
  with_server(() => {
    _ = set_target("web", "90", "300", `["web-*"]`)
    _ = post("db", eight, "[100, 500]", "[0, 0, 1000]")
    for minute, counts in ["[90,10,0]", "[89,1,10]", "[0,89,11]", "[0,0,0]"] {
      _ = post("web-1", "2027-03-01T08:0{minute}:00Z", "[100, 500]", counts)
    }

    expect verdicts("{between("08:00:00", "08:04:00")}&per=minute")
      == "met undecided missed no_requests"
    expect get("/verdicts?{morning}").json_at("verdicts.0")
      == `{"target":"web","from":"2027-03-01T00:00:00.000Z","to":"2027-03-01T12:00:00.000Z",`
        + `"verdict":"undecided","requests":{"at_least":300,"at_most":300},`
        + `"within_limit":{"at_least":179,"at_most":279},"silent_minutes":0}`
  })
}

test "the first and last days that a time can name are cut at midnight too" {
  (from, minute, to) = each(
    ("-016298-09-08T13:14:56.576512Z", "-016298-09-09T13:15:00Z", "-016298-09-10T00:00:00Z"),
    ("+020237-04-24T00:00:00Z", "+020237-04-25T10:45:00Z", "+020237-04-25T10:45:03.423488Z"),
  )

  with_server(() => {
    _ = set_target("all", "50", "10")
    expect post("a", minute, "[10]", "[3,0]").status() == 201
    wait(2m)
    expect verdicts("from={from.percent_encode()}&to={to.percent_encode()}&per=day")
      == "no_requests met"
  })
}

test "verdicts can be asked for by target, and not without end" {
  with_server(() => {
    _ = post("a", eight, "[10, 20]", "[0,1,0]")
    _ = set_target("loose", "100", "20")
    _ = set_target("tight", "100", "10")
    expect verdicts(morning) == "met missed"
    expect verdicts("{morning}&target=tight&target=tight") == "missed"
    expect get("/verdicts?{morning}&target=gone").status() == 404
    ages = "from=0000-01-01T00:00:00Z&to=9999-12-31T23:59:59Z"
    expect verdicts(ages) == "met missed"
    expect_refused(get("/verdicts?{ages}&per=day"), "per")
    expect_refused(get("/verdicts?{morning}&per=week"), "per")
  })
}

test "targets come in the order of their names, whichever of them share a group" {
  with_server(() => {
    _ = post("a", eight, "[100, 500]", "[1,1,0]")
    _ = set_target("t1", "50", "50")
    _ = set_target("t2", "100", "300", `["a"]`)
    _ = set_target("t3", "100", "500")
    _ = set_target("t4", "100", "300")
    query = "{between("08:00:00", "08:02:00")}&per=minute"
    expect verdicts(query)
      == "undecided no_requests undecided no_requests met no_requests undecided no_requests"
    expect get("/advice?{query}").json_at("edges.0.targets") == `["t2","t4"]`
    expect_refused(get("/verdicts?from={eight}&to=2027-03-21T08:00:00Z&per=minute"), "per")
  })
}
