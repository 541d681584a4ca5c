// Examples of posts, on the real server.
import tasks
import server/scenarios { anonymous }
import ./scenes { count_of, eight, expect_refused, get, histogram_json, post, with_server }

with scenarios

test "a histogram is accepted" {
  with_server(() => {
    reply = post("web-1", eight, "[0, 0.25, 1e3]", "[1, 2, 3, 4]")
    expect reply.status() == 201 and reply.int_at("requests") == 10
  })
}

test "a malformed histogram is refused" {
  with_server(() => {
    expect_refused(post("", eight, "[1]", "[1,1]"), "server")
    expect_refused(post("web*", eight, "[1]", "[1,1]"), "server")
    expect_refused(post("a", "2027-03-01T08:00:01Z", "[1]", "[1,1]"), "minute")
    expect_refused(post("a", eight, "[2,1]", "[1,1,1]"), "edges_ms")
    expect_refused(post("a", eight, "[1,1]", "[1,1,1]"), "edges_ms")
    expect_refused(post("a", eight, "[-1]", "[1,1]"), "edges_ms[0]")
    expect_refused(post("a", eight, "[0.0000001]", "[1,1]"), "edges_ms[0]")
    expect_refused(post("a", eight, "[1]", "[1]"), "counts")
    expect_refused(post("a", eight, "[1]", "[1,-1]"), "counts[1]")
    expect_refused(post("a", eight, "[1]", "[1,1000000001]"), "counts[1]")
  })
}

test "a post with too many edges or an unknown field is refused, and adds nothing" {
  (edges, counts) = (List.filled_by(1001, n => n), List.filled(1002, 1))
  with_sum = histogram_json("a", eight, "[100,500]", "[3,0,1]").replace("}", `,"sum":9}`)
  with_server(() => {
    expect_refused(post("a", eight, "{edges}", "{counts}"), "edges_ms")
    expect_refused(anonymous().post("/histograms", with_sum), "sum")
    expect get("/servers").json_at("servers") == "[]"
  })
}

test "programs that post for the same server and minute at once are all counted" {
  with_server(() => {
    _ = simulate(only: [], () => tasks.map_index(3, i => post("a", eight, "[{i}]", "[1,1]")))
    expect count_of("server=a") == 6
  })
}
