// Targets whose groups overlap are judged together, and none may change another's answers.
import json { Json }
import server/scenarios { wait }
import ./scenes { during, get, post, set_entry, set_target, span, with_server, yesterday }

with scenarios

// Names that start with one another. The last is only on the roster.
const servers = ["a", "a-1", "a-10", "ab", "b", "b-silent"]

const patterns = ["*", "a", "a*", "a-*", "a-1", "a-1*", "a-10*", "ab", "b", "b*", "b-silent", "c*"]

type PatternAt = Int where 0 <= it < patterns.size
data Drawn { first: PatternAt, second: PatternAt?, is_strict: Bool }
type Targets = List<Drawn> where it.size <= 6

fn post_and_enlist() {
  for n, server in servers[..5] {
    for minute in 0..3 {
      counts = "[{(8 + minute) << n},{((n + minute) % 2) << n},{n % 3}]"
      if (n + minute) % 4 != 3 {
        _ = post(server, yesterday("10:0{minute}"), "[100,500]", counts)
      }
    }
  }

  for n, server in ["a-1", "ab", "b-silent"] {
    expect set_entry(server, n + 1, [span("10:01", "10:03")]).status() == 201
  }
}

data Verdicts is Json { verdicts: List<json.RawJson> }

data Edge {
  edge_ms: Int,
  settles: Int = 0,
  may_settle: Int = 0,
  targets: List<Text> = [],
  servers: List<Text> = [],
}

data Advice is Json { undecided: Int, edges: List<Edge> }

fn verdicts_on(query: Str) -> List<Text> {
  json.decode<Verdicts>(get("/verdicts?{query}").body).verdicts.map(it => json.encode(it))
}

fn advice_on(query: Str) -> Advice { json.decode<Advice>(get("/advice?{query}").body) }

fn added_up(all: [Advice]) -> Advice {
  var edges = List<Edge>()
  for edge_ms, alike in all.flat_map(it => it.edges).group_by(it => it.edge_ms) {
    edges.push(Edge {
      edge_ms,
      settles: alike.sum(it => it.settles),
      may_settle: alike.sum(it => it.may_settle),
      targets: alike.flat_map(it => it.targets),
      servers: Set.of(alike.flat_map(it => it.servers)).keys().sorted(),
    })
  }

  edges.sort_by(it => (-it.settles, -it.may_settle, it.edge_ms))
  Advice { undecided: all.sum(it => it.undecided), edges }
}

fn expect_same_as_alone(targets: [Drawn]) {
  with_server(() => {
    post_and_enlist()
    for n, target in targets {
      group = json.encode([some(target.first), target.second].filter_map(at => patterns[try at]))
      limit = if target.is_strict { "200" } else { "300" }
      expect set_target("t{n.zero_pad(2)}", "90", limit, group).status() == 201
    }

    // First the minutes are apart, and then they're folded into their hour.
    for pause in [0s, 48h] {
      wait(pause)
      for per in ["minute", "hour"] {
        query = "{during("10:00", "10:03")}&per={per}"
        alone = List.filled_by(targets.size, n => "{query}&target=t{n.zero_pad(2)}")
        expect verdicts_on(query) == alone.flat_map(it => verdicts_on(it))
        expect advice_on(query) == added_up(alone.map(it => advice_on(it)))
      }
    }
  })
}

test "targets get the same verdicts and advice together as they do alone" (targets: Targets) {
  expect_same_as_alone(targets)
}

test "that's so with every pattern, by itself and beside another" {
  expect_same_as_alone(List.filled_by(2 * patterns.size, n => Drawn {
    first: n / 2,
    second: if n % 2 == 0 { none } else { n * 5 % patterns.size },
    is_strict: n % 3 == 0,
  }))
}
