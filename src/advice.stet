// Works out which extra bucket edge would settle the most undecided verdicts.
import ./calendar { Windows, overlapped, whole }
import ./gathering { Goal, GroupedGoals }
import ./groups { Groups, Member }
import ./histogram { Edge }
import ./state { State }

pub data Suggestion {
  edge: Edge,
  settles: Int = 0,
  may_settle: Int = 0,
  targets: List<Text> = [],
  servers: List<Text> = [],  // those that would have to add it
}

// The best suggestion is first.
pub data Advice { undecided: Int, suggestions: List<Suggestion> }

pub fn advise(state: State, goals: GroupedGoals, windows: Windows, now: Moment) -> Advice {
  claim State.scan.calls.size <= 2  // however many groups there are

  var undecided = 0, by_edge = Map<Edge, Suggestion>()
  var wanted_by_group = List<List<Wanted>>()
  for group in gathering.evidence_by_group(state, goals, windows, now).by_group {
    var wanted = List<Wanted>()
    for found in group.by_goal {
      Goal { name, percentile, limit, min_requests } = found.goal
      undecided += found.by_window.count(it => it.verdict(percentile, min_requests) == :undecided)
      effects = found.by_window.map(it => it.edge_effect(percentile, min_requests))
      if effects.all(effect => effect == :no_help) { continue }
      wanted.push(Wanted { edge: limit, in_window: effects.map(it => it != :no_help) })

      edit suggestion = by_edge.get_or_insert(limit, Suggestion { edge: limit })
      suggestion.settles += effects.count(effect => effect == :settles)
      suggestion.may_settle += effects.count(effect => effect == :may_settle)
      suggestion.targets.push(name)
    }

    wanted_by_group.push(wanted)
  }

  for edge, servers in straddling_servers(state, goals.groups, wanted_by_group, windows) {
    by_edge[edge].servers = servers
  }

  suggestions = by_edge.values().sorted_by(it => (-it.settles, -it.may_settle, it.edge))
  Advice { undecided, suggestions }
}

// A limit that an edge is wanted at, and the windows that it's wanted for.
data Wanted { edge: Edge, in_window: List<Bool> }

// Returns the servers that have requests straddling each edge, in a window where it's wanted for
// one of their groups.
fn straddling_servers(
  state: State,
  groups: Groups,
  by_group: [List<Wanted>],
  windows: Windows,
) -> Map<Edge, List<Text>> {
  var by_edge = Map<Edge, List<Text>>(), member = Member(groups)
  patterns = groups.patterns_of(at => not by_group[at].is_empty())
  _ = state.scan(patterns, whole(windows), (server, slot, histogram) => {
    member.turn_to(server)
    (first, end) = overlapped(windows, slot)
    for at in member.positions {
      for wanted in by_group[at] {
        edit servers = by_edge.get_or_insert(wanted.edge, [])
        if servers.last() == server or histogram.tally(wanted.edge).unsure == 0 { continue }
        if wanted.in_window[first..end].has(true) { servers.push(server) }
      }
    }
  })

  by_edge
}
