// Works out which extra bucket edge would settle the most undecided verdicts.
import ./calendar { Windows }
import ./histogram { Edge }
import ./review
import ./state { State, Target }

pub data Suggestion {
  edge: Edge,
  settles: Int = 0,
  may_settle: Int = 0,
  targets: List<Text> = [],
  servers: Set<Text> = Set(),  // those that would have to add it
}

// The best suggestion is first.
pub data Advice { undecided: Int, suggestions: List<Suggestion> }

pub fn advise(state: State, targets: [(Text, Target)], windows: Windows) -> Advice {
  var undecided = 0, by_edge = Map<Edge, Suggestion>()
  for (name, target) in targets {
    found = review.evidence_by_window(state, target, windows).by_window
    undecided += found.count(evidence => evidence.verdict(target.percentile) == :undecided)
    effects = found.map(evidence => evidence.edge_effect(target.percentile))
    if effects.all(effect => effect == :no_help) { continue }

    edit suggestion = by_edge.get_or_insert(target.limit, Suggestion { edge: target.limit })
    suggestion.settles += effects.count(effect => effect == :settles)
    suggestion.may_settle += effects.count(effect => effect == :may_settle)
    suggestion.targets.push(name)
    suggestion.servers.add_all(
      review.straddling_servers(state, target, windows, at => effects[at] != :no_help)
    )
  }

  suggestions = by_edge.values().sorted_by(it => (-it.settles, -it.may_settle, it.edge))
  Advice { undecided, suggestions }
}
