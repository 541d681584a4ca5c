// Examples of advice, on the real server.
import server/scenarios { day, wait }
import ./scenes {
  between, eight, get, morning, post, post_durations, restart, set_target, verdicts, with_server,
}

with scenarios

test "advice ranks the edges, and names the servers that lack them" {
  with_server(() => {
    _ = set_target("median", "50", "200")
    _ = set_target("p90", "90", "300")
    _ = set_target("p99", "99", "300")
    _ = post("coarse", eight, "[100, 500]", "[0,100,0]")
    _ = post("fine", eight, "[200, 300]", "[1,1,0]")
    _ = post("harmless", "2027-03-01T07:00:00Z", "[100, 500]", "[1000,1,0]")
    expect get("/advice?{morning}&per=hour").body
      == `{"undecided":3,"edges":[`
        + `{"edge_ms":300,"settles":2,"may_settle":0,"targets":["p90","p99"],"servers":["coarse"]},`
        + `{"edge_ms":200,"settles":1,"may_settle":0,"targets":["median"],"servers":["coarse"]}]}`
  })
}

test "advice promises nothing if borderline requests could tip the verdict" {
  with_server(() => {
    _ = set_target("median", "50", "200")
    _ = post("a", eight, "[100, 500]", "[0,10,0]")
    _ = post("b", "2027-03-01T08:01:00Z", "[200]", "[1,1]")
    expect get("/advice?{between("08:00:00", "08:01:30")}").json_at("edges")
      == `[{"edge_ms":200,"settles":0,"may_settle":1,"targets":["median"],"servers":["a"]}]`
    expect get("/advice?{between("08:00:00", "08:00:30")}").body == `{"undecided":1,"edges":[]}`
  })
}

test "an edge that's sure to settle more verdicts comes first, even if the period cuts a slot" {
  with_server(() => {
    _ = set_target("median", "50", "200", `["b"]`)
    _ = set_target("p99", "99", "300", `["a"]`)
    _ = set_target("slowest", "100", "300", `["a"]`)
    _ = post("b", eight, "[100, 500]", "[0,1,0]")

    // One request decides both of a's targets, whichever of the fast ones were in the period.
    _ = post("a", eight, "[100, 500]", "[10,1,0]")
    _ = post("a", "2027-03-01T08:01:00Z", "[100, 500]", "[10,0,0]")
    expect get("/advice?{between("08:00:00", "08:01:30")}").json_at("edges")
      == `[{"edge_ms":300,"settles":2,"may_settle":0,"targets":["p99","slowest"],"servers":["a"]},`
        + `{"edge_ms":200,"settles":1,"may_settle":0,"targets":["median"],"servers":["b"]}]`
  })
}

// The rest take the advice: they post the same requests with the advised edge, and look at the
// verdict.

// What a program posts for one minute, in milliseconds.
data Minute { edges: List<Int>, durations: List<Int> }

const that_hour = between("08:00:00", "09:00:00")

// The server `without` posts the minutes as they are, and `with` adds an edge at the limit. Each
// has a target of the same name.
fn post_both_ways(minutes: [Minute], percentile: Str, limit: Int) {
  for name in ["without", "with"] { _ = set_target(name, percentile, "{limit}", "[\"{name}\"]") }
  for at, minute in minutes {
    time = "2027-03-01T08:{at.zero_pad(2)}:00Z"
    post_durations("without", time, minute.edges, minute.durations)
    post_durations("with", time, (minute.edges + [limit]).sorted(), minute.durations)
  }
}

fn fold_and_restart() {
  wait(2 * day + 5m)
  restart(:power_cut)
}

// Returns how many verdicts the advised edge settles, and how many it may settle.
fn promised() -> (Int, Int) {
  reply = get("/advice?{that_hour}&target=without")
  (reply.int_at("edges.0.settles"), reply.int_at("edges.0.may_settle"))
}

fn verdict_with_edge() -> Text { verdicts("{that_hour}&target=with") }

// Returns minutes that have this many different buckets, each with one request of over 1,000 s.
fn clutter(buckets: Size) -> List<Minute> {
  List
    .filled_by(buckets, n => 1_000_001 + n)
    .chunks(990)
    .map(durations => Minute { edges: [durations[0] - 1] + durations, durations: copy durations })
}

// Returns a minute with a request on each side of the limit, both in one bucket.
fn straddling(limit: Int) -> Minute {
  Minute { edges: [limit - 10, limit + 10], durations: [limit, limit + 1] }
}

test "an edge that settles a verdict does so wherever the requests fell, folded or not" {
  (took, verdict) = each((300, "met"), (301, "missed"))
  with_server(() => {
    first = Minute { edges: [100, 500], durations: [50, took, 500] }
    second = Minute { edges: [250], durations: [250, took] }
    post_both_ways([first, second], "80", 300)
    expect promised() == (1, 0) and verdict_with_edge() == verdict

    fold_and_restart()
    expect promised() == (1, 0) and verdict_with_edge() == verdict
  })
}

test "an edge isn't promised to settle a verdict if a fold would have rounded it away" {
  (buckets, limit, is_kept) = each(
    (19_999, 1234, true),   // The edge makes it 20,000, which still fits.
    (20_000, 1234, false),  // It's only widened because of the edge.
    (20_001, 1234, false),  // It's widened either way, and has few buckets left.
    (20_001, 2000, true),   // No rounding moves this edge.
  )

  with_server(() => {
    // The target is met if two requests were within the limit, and only one was.
    post_both_ways(clutter(buckets - 1) + [straddling(limit)], "0.009", limit)
    expect promised() == (1, 0) and verdict_with_edge() == "missed"

    fold_and_restart()
    expect verdict_with_edge() == if is_kept { "missed" } else { "undecided" }
    expect promised() == if is_kept { (1, 0) } else { (0, 1) }
  })
}

test "a widened histogram that doesn't straddle the limit takes nothing from the promise" {
  with_server(() => {
    for minute in clutter(20_001) {
      post_durations("other", "2027-03-01T08:00:00Z", minute.edges, minute.durations)
    }

    post_both_ways([straddling(1234)], "0.009", 1234)
    for name in ["without", "with"] {
      _ = set_target(name, "0.009", "1234", "[\"{name}\",\"other\"]")
    }

    expect promised() == (1, 0) and verdict_with_edge() == "missed"
  })
}

type Small = Int where 0 <= it <= 6
type FewSmall = List<Small> where it.size <= 5
type SmallMinutes = List<(FewSmall, FewSmall)> where it.size <= 4
type WholePercent = Int where 1 <= it <= 100

test "with the advised edge, the verdict is the true one" (
  posts: SmallMinutes,
  percent: WholePercent,
  limit: Small,
) {
  durations = posts.flat_map(it => it.1).sorted()
  truth = durations.get((durations.size * percent).ceil_div(100) - 1) else return
  minutes = posts.map(((edges, took)) => Minute {
    edges: Set.of(edges).keys().filter(edge => edge != limit).sorted().map(edge => Int(edge)),
    durations: took.map(each => Int(each)),
  })

  with_server(() => {
    post_both_ways(minutes, "{percent}", limit)
    for is_folded in [false, true] {
      if is_folded { fold_and_restart() }
      if verdicts("{that_hour}&target=without") == "undecided" { expect promised() == (1, 0) }
      expect verdict_with_edge() == if truth <= limit { "met" } else { "missed" }
    }
  })
}
