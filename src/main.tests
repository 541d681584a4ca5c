// These tests run the real server on a simulated network, disk and clock, which starts just after
// 2027-03-01T09:00:00Z.
import server/scenarios { Reply, anonymous }

with scenarios

fn with_server(scenario: fn()) { scenarios.run(main, scenario) }

fn histogram_json(server: Str, minute: Str, edges: Str, counts: Str) -> Text {
  "\{\"server\":\"{server}\",\"minute\":\"{minute}\",\"edges_ms\":{edges},\"counts\":{counts}}"
}

fn post(server: Str, minute: Str, edges: Str, counts: Str) -> Reply {
  anonymous().post("/histograms", histogram_json(server, minute, edges, counts))
}

// Returns the field that a 400 blames.
fn refused_field(reply: Reply) -> Text {
  expect reply.status() == 400
  reply.text_at("field")
}

const eight = "2027-03-01T08:00:00Z"

test "a histogram is accepted" {
  with_server(() => {
    reply = post("web-1", eight, "[0, 0.25, 1e3]", "[1, 2, 3, 4]")
    expect reply.status() == 201 and reply.int_at("requests") == 10
  })
}

test "a malformed histogram is refused" {
  with_server(() => {
    expect refused_field(post("", eight, "[1]", "[1,1]")) == "server"
    expect refused_field(post("web*", eight, "[1]", "[1,1]")) == "server"
    expect refused_field(post("a", "2027-03-01T08:00:01Z", "[1]", "[1,1]")) == "minute"
    expect refused_field(post("a", eight, "[2,1]", "[1,1,1]")) == "edges_ms"
    expect refused_field(post("a", eight, "[1,1]", "[1,1,1]")) == "edges_ms"
    expect refused_field(post("a", eight, "[-1]", "[1,1]")) == "edges_ms[0]"
    expect refused_field(post("a", eight, "[0.0000001]", "[1,1]")) == "edges_ms[0]"
    expect refused_field(post("a", eight, "[1]", "[1]")) == "counts"
    expect refused_field(post("a", eight, "[1]", "[1,-1]")) == "counts[1]"
    expect refused_field(post("a", eight, "[1]", "[1,1000000001]")) == "counts[1]"
  })
}
