// The answers that judge the targets, and advise on those that can't be judged.
import error
import json { Json, RawJson }
import server/http
import ./advice
import ./calendar { Grain, Period, Windows }
import ./evidence { Evidence, Verdict, never_quiet }
import ./gathering { Goal, GroupedGoals }
import ./histogram { Count }
import ./inputs { invalid }
import ./names { Group }
import ./numbers { RequestCount }
import ./silence { Silence }
import ./state { State, Target }

const max_verdicts = 100_000

// With no `target`, it's about all of them. With no `per`, the whole period is one window.
pub data VerdictsQuery is http.Query {
  from: Moment,
  to: Moment,
  per: Grain?,
  target: List<Text> = [],
}

data Scope { goals: GroupedGoals, windows: Windows }

fn VerdictsQuery.scope(self, state: State) -> Scope {
  period = inputs.period(@from, @to)
  if not @target.all(name => state.targets.has(name)) { fail error.not_found("no such target") }
  var by_group = Map<Group, List<Goal>>(), count = 0
  for row in state.targets.all() {
    name = row.key()
    if not @target.is_empty() and not @target.has(name) { continue }
    Target { percentile, limit, servers, min_requests } = row.value()
    goal = Goal { name, percentile, limit, min_requests: min_requests else never_quiet }
    by_group.get_or_insert(servers, []).push(goal)
    count += 1
  }

  goals = GroupedGoals(by_group)
  grain = @per else return Scope { goals, windows: [period] }
  windows = period.split(grain, max_verdicts / max(count, 1))
    else fail invalid("per", "would make more than 100000 verdicts")

  Scope { goals, windows }
}

data VerdictView {
  target: Text,
  from: Moment,
  to: Moment,
  verdict: Verdict,
  requests: RequestCount,
  within_limit: RequestCount,
  silent_minutes: Count,
}

pub data Verdicts is Json { verdicts: List<VerdictView> }

pub fn judge(state: State, query: VerdictsQuery, now: Moment) -> Verdicts {
  claim State.scan.calls.size <= 1  // however many groups there are

  Scope { goals, windows } = query.scope(state)
  var verdicts = List<VerdictView>()
  for group in gathering.evidence_by_group(state, goals, windows, now).by_group {
    for found in group.by_goal {
      for at, window in windows {
        verdicts.push(verdict_view(found.goal, window, found.by_window[at], group.silences[at]))
      }
    }
  }

  verdicts.sort_by(it => it.target[..])  // Each target's windows stay in order.
  Verdicts { verdicts }
}

fn verdict_view(goal: Goal, window: Period, evidence: Evidence, silence: Silence) -> VerdictView {
  Evidence { inside, borderline, hidden, may_lose_edge: _ } = evidence
  both = inside.plus(borderline)
  VerdictView {
    target: goal.name,
    from: window.from,
    to: window.to,
    verdict: evidence.verdict(goal.percentile, goal.min_requests),
    requests: RequestCount { at_least: inside.total(), at_most: both.total() + hidden },
    within_limit: RequestCount { at_least: inside.fast, at_most: both.fast + both.unsure + hidden },
    silent_minutes: silence.minutes,
  }
}

data EdgeView {
  edge_ms: RawJson?,
  settles: Int,
  may_settle: Int,
  targets: List<Text>,
  servers: List<Text>,
}

pub data AdviceView is Json { undecided: Int, edges: List<EdgeView> }

pub fn advise(state: State, query: VerdictsQuery, now: Moment) -> AdviceView {
  Scope { goals, windows } = query.scope(state)
  advised = advice.advise(state, goals, windows, now)
  edges = advised.suggestions.map(suggestion => EdgeView {
    edge_ms: numbers.edge_json(suggestion.edge),
    settles: suggestion.settles,
    may_settle: suggestion.may_settle,
    targets: suggestion.targets.sorted(),
    servers: suggestion.servers.sorted(),
  })

  AdviceView { undecided: advised.undecided, edges }
}
