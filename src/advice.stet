// Works out which extra bucket edge would settle the most undecided verdicts.
import ./calendar { Windows }
import ./evidence { EdgeEffect }
import ./histogram { Edge }
import ./review { Goal, GoalsByGroup }
import ./state { State }

pub data Suggestion {
  edge: Edge,
  settles: Int = 0,
  may_settle: Int = 0,
  targets: List<Text> = [],
  servers: Set<Text> = Set(),  // those that would have to add it
}

// The best suggestion is first.
pub data Advice { undecided: Int, suggestions: List<Suggestion> }

pub fn advise(state: State, targets: GoalsByGroup, windows: Windows, now: Moment) -> Advice {
  claim State.scan.calls.size <= 2  // however many groups there are

  var undecided = 0, by_edge = Map<Edge, Suggestion>()
  for group, goals in targets {
    var helped = List<Goal>(), effects = List<List<EdgeEffect>>()
    for at, by_window in review.evidence_by_window(state, group, goals, windows, now).by_goal {
      goal = goals[at]
      Goal { percentile, min_requests, .. } = goal
      undecided += by_window.count(
        evidence => evidence.verdict(percentile, min_requests) == :undecided
      )
      found = by_window.map(evidence => evidence.edge_effect(percentile, min_requests))
      if found.all(effect => effect == :no_help) { continue }
      helped.push(goal)
      effects.push(found)
    }

    if helped.is_empty() { continue }
    servers = review.straddling_servers(state, group, helped, windows, (at, window) => {
      effects[at][window] != :no_help
    })

    for at, goal in helped {
      edit suggestion = by_edge.get_or_insert(goal.limit, Suggestion { edge: goal.limit })
      suggestion.settles += effects[at].count(effect => effect == :settles)
      suggestion.may_settle += effects[at].count(effect => effect == :may_settle)
      suggestion.targets.push(goal.name)
      suggestion.servers.extend(servers[at])
    }
  }

  suggestions = by_edge.values().sorted_by(it => (-it.settles, -it.may_settle, it.edge))
  Advice { undecided, suggestions }
}
