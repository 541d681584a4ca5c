// What a question's query may and must have.
import server/scenarios { served_routes }
import ./scenes {
  between, during, eight, expect_refused, get, morning, post, set_target, verdicts, with_server,
  yesterday,
}

with scenarios

const that_minute = during("10:00", "10:01")

// The group as a whole is fast, and all of api-2's requests are slow.
fn with_api(scene: fn()) {
  with_server(() => {
    _ = post("api-1", yesterday("10:00"), "[100,500]", "[5000,0,0]")
    _ = post("api-2", yesterday("10:00"), "[100,500]", "[0,0,100]")
    _ = set_target("api", "90", "300", `["api-*"]`)
    scene()
  })
}

test "a question needs a period and a group" {
  with_server(() => {
    expect_refused(get("/histogram?{morning}"), "server")
    expect_refused(get("/histogram?{morning}&server=a**"), "server")
    expect_refused(get("/histogram?server=a&{between("08:00:00", "08:00:00")}"), "to")
  })
}

test "the largest group can be asked about, however much of it is percent-encoded" {
  prefix = each("fd00:1:2:3:4:5:6", ":".repeat(16))
  names = List.filled_by(1000, n => "{prefix}{n.zero_pad(4)}")
  group = names.map(name => "&server={name.percent_encode()}").join("")
  with_server(() => {
    _ = post(names[999], eight, "[10]", "[1,2]")
    for path in ["/histogram?{morning}", "/percentiles?{morning}{"&p=99.9999".repeat(100)}"] {
      reply = get(path + group)
      expect reply.status() == 200 and reply.int_at("requests.at_least") == 3
    }
  })
}

test "a question is refused if part of it would be ignored" {
  with_api(() => {
    expect verdicts(that_minute) == "met"
    for path in ["/verdicts", "/advice"] {
      expect_refused(get("{path}?{that_minute}&server=api-2"), "server")
      expect_refused(get("{path}?{that_minute}&targets=api"), "targets")
    }

    for path in ["/percentiles?p=90&", "/histogram?", "/gaps?"] {
      question = "{path}{that_minute}&server=api-*"
      expect get(question).status() == 200
      for per in ["per=minute", "per="] { expect_refused(get("{question}&{per}"), "per") }
    }
  })
}

test "a name may be percent-encoded, and the lists still ignore their queries" {
  with_api(() => {
    question = "/percentiles?{that_minute}&server=api-*"
    expect get("{question}&%70=90").body == get("{question}&p=90").body
    for path in ["/servers", "/targets", "/roster"] { expect get("{path}?x=1").status() == 200 }
  })
}

// Each route that takes a query, a good one for it, and all the names that README.md gives it.
table Route   | rest: Str              | takes: [Str] {
  histogram   | "&server=*"            | ["from", "to", "server"]
  percentiles | "&server=*&p=90"       | ["from", "to", "server", "p"]
  gaps        | "&server=*"            | ["from", "to", "server"]
  verdicts    | "&per=hour&target=api" | ["from", "to", "per", "target"]
  advice      | "&per=hour&target=api" | ["from", "to", "per", "target"]
}

fn expect_only_known_names(route: Route, name: Str, value: Str) {
  good = "{that_minute}{route.rest}"
  expect get("/{route.name}?{good}").status() == 200
  if route.takes.has(name) { return }
  added = "{name.percent_encode()}={value.percent_encode()}"
  for query in ["{added}&{good}", "{good}&{added}"] {
    expect_refused(get("/{route.name}?{query}"), name)
  }
}

type Word = Text where 1 <= it.size <= 100

test "no question takes any other name" (route: Route, name: Word, value: Word?) {
  with_api(() => expect_only_known_names(route, name, value else ""))
}

test "no question takes another's names, or one that's nearly its own" {
  with_api(() => {
    for route in Route.all {
      for name in ["from", "to", "server", "p", "per", "target"] {
        for near in ["{name}", name.upper_ascii(), "{name}s", "{name}[]", " {name}", "{name}.0"] {
          expect_only_known_names(route, near, "")
        }
      }

      // An empty part has no name, and a part needs no = to have one.
      good = "/{route.name}?{that_minute}{route.rest}"
      expect get("{good}&&").status() == 200
      expect_refused(get("{good}&x"), "x")
      for odd in ["=1", "%ff=1", "%zz", "x".repeat(50_000)] {
        expect get("{good}&{odd}").status() == 400
      }
    }
  })
}

test "those are all of the routes that answer questions" {
  with_server(() => {
    others = ["/healthz", "/roster", "/servers", "/targets"]
    reads = served_routes().filter(it => it.0 == "GET").map(it => it.1)
    expect reads.sorted() == (Route.all.map(it => "/{it.name}") + others.map(it => "{it}")).sorted()
  })
}
