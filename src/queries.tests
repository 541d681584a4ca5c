// Which names a question's query may have.
import server/scenarios { Reply }
import ./scenes { get, post, set_target, verdicts, with_server, yesterday }

with scenarios

const that_minute = "from={yesterday("10:00")}&to={yesterday("10:01")}"

// The group as a whole is fast, and all of api-2's requests are slow.
fn with_api(scene: fn()) {
  with_server(() => {
    _ = post("api-1", yesterday("10:00"), "[100,500]", "[5000,0,0]")
    _ = post("api-2", yesterday("10:00"), "[100,500]", "[0,0,100]")
    _ = set_target("api", "90", "300", `["api-*"]`)
    scene()
  })
}

fn expect_refused(reply: Reply, name: Str) {
  expect reply.status() == 400 and reply.text_at("field") == name
}

test "a question is refused if part of it would be ignored" {
  with_api(() => {
    expect verdicts(that_minute) == "met"
    for path in ["/verdicts", "/advice"] {
      expect_refused(get("{path}?{that_minute}&server=api-2"), "server")
      expect_refused(get("{path}?{that_minute}&targets=api"), "targets")
    }

    for path in ["/percentiles?p=90&", "/histogram?", "/gaps?"] {
      question = "{path}{that_minute}&server=api-*"
      expect get(question).status() == 200
      for per in ["per=minute", "per="] { expect_refused(get("{question}&{per}"), "per") }
    }
  })
}

test "a name may be percent-encoded, and the lists still ignore their queries" {
  with_api(() => {
    question = "/percentiles?{that_minute}&server=api-*"
    expect get("{question}&%70=90").body == get("{question}&p=90").body
    for path in ["/servers", "/targets", "/roster"] { expect get("{path}?x=1").status() == 200 }
  })
}
