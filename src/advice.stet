// Works out which extra bucket edge would settle the most undecided verdicts.
import ./calendar { Windows }
import ./histogram { Edge }
import ./review { Goal, Targets, Wanted }
import ./state { State }

pub data Suggestion {
  edge: Edge,
  settles: Int = 0,
  may_settle: Int = 0,
  targets: List<Text> = [],
  servers: List<Text> = [],  // those that would have to add it
}

// The best suggestion is first.
pub data Advice { undecided: Int, suggestions: List<Suggestion> }

pub fn advise(state: State, targets: Targets, windows: Windows, now: Moment) -> Advice {
  claim State.scan.calls.size <= 2  // however many groups there are

  var undecided = 0, by_edge = Map<Edge, Suggestion>()
  var wanted = List.filled(targets.goals.size, List<Wanted>())
  for group, found in review.evidence_by_window(state, targets, windows, now).by_group {
    for at, by_window in found.by_goal {
      Goal { name, percentile, limit, min_requests } = targets.goals[group][at]
      undecided += by_window.count(
        evidence => evidence.verdict(percentile, min_requests) == :undecided
      )
      effects = by_window.map(evidence => evidence.edge_effect(percentile, min_requests))
      if effects.all(effect => effect == :no_help) { continue }
      wanted[group].push(Wanted { edge: limit, in_window: effects.map(it => it != :no_help) })

      edit suggestion = by_edge.get_or_insert(limit, Suggestion { edge: limit })
      suggestion.settles += effects.count(effect => effect == :settles)
      suggestion.may_settle += effects.count(effect => effect == :may_settle)
      suggestion.targets.push(name)
    }
  }

  for edge, servers in review.straddling_servers(state, targets.groups, wanted, windows) {
    by_edge[edge].servers = servers
  }

  suggestions = by_edge.values().sorted_by(it => (-it.settles, -it.may_settle, it.edge))
  Advice { undecided, suggestions }
}
