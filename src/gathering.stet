// Gathers the evidence for a question's verdicts. That's for each group of servers, each of the
// group's goals, and each window of time.
part proofs/gathering

import ./calendar { Period, Slot, Windows, overlapped, whole }
import ./evidence { Evidence, MinRequests, Percent }
import ./groups { Groups, Member }
import ./histogram { Edge, Histogram }
import ./names { Group, Pattern, is_in_group }
import ./rows { evidence_gains_row, is_evidence_of, overlapping }
import ./silence { Silence, are_silences_of, silence_by_group }
import ./state { Row, State, Visited }

// A target apart from its group, which it may share with others.
pub data Goal { name: Text, percentile: Percent, limit: Edge, min_requests: MinRequests }

// Each group's goals are at its position. Other modules get each goal back with its evidence.
pub type GroupedGoals { pub readonly groups: Groups, by_group: List<List<Goal>> }
  where by_group.size == groups.all.size

pub fn GroupedGoals.new(goals: Map<Group, List<Goal>>) -> GroupedGoals {
  GroupedGoals { groups: Groups(goals.keys()), by_group: goals.values() }
}

// `by_window` and `silences` have an item for each of the question's windows. Keeping the window
// and its silence with each piece of evidence makes a scan for many goals much slower.
pub data GoalEvidence { goal: Goal, by_window: List<Evidence> }
pub data GroupEvidence { by_goal: List<GoalEvidence>, silences: List<Silence> }

// `rows` is for proofs. It has all of the groups' rows that any window overlaps.
pub data Gathered { by_group: List<GroupEvidence>, rows: Visited }

// Reading the rows is most of the work, so it's done once for all of the groups and their goals.
pub fn evidence_by_group(
  state: State,
  goals: GroupedGoals,
  windows: Windows,
  now: Moment,
) -> Gathered {
  claim is_evidence_by_group(result.by_group, result.rows, goals, windows)
  claim if state.keeps_key_order() {
    every group in goals.groups.all {
      every window in windows {
        state.finds(overlapping(in_group(result.rows, group), window), group, window)
      }
    }
  }

  claim result.by_group.size == goals.groups.all.size
    and if state.keeps_key_order() {
      every at, group in goals.groups.all {
        are_silences_of(result.by_group[at].silences, state, group, windows, now)
      }
    }

  silences = silence_by_group(state, goals.groups, windows, now)
  var by_group = with_only_silence(goals, windows, silences)
  var member = Member(goals.groups)
  spec var seen: [Row] = []
  prove is_evidence_by_group(by_group, seen, goals, windows)  // This stays true after each row.
  prove have_silences(by_group, silences)                     // So does this.
  (patterns, period) = (goals.groups.patterns(), whole(windows))
  visited = state.scan(patterns, period, (server, slot, histogram) => {
    member.turn_to(server)
    spec before = by_group
    add_to_groups(edit by_group, member.positions, windows, slot, histogram)

    spec row = Row { server, slot, histogram }
    proof groups_gain_row(by_group, before, member.positions, seen, row, goals, windows, silences)
    spec seen = seen + [row]
  })

  prove seen == visited
  prove every group in goals.groups.all {
    if state.keeps_key_order() {
      every window in windows {
        state.finds(overlapping(in_group(visited, group), window), group, window)
      }
    }
  } by {
    finds_each_group(state, visited, patterns, group, period)
    finds_each_window(state, in_group(visited, group), group, period, windows)
  }

  Gathered { by_group, rows: visited }
}

// The evidence before any row has been read.
fn with_only_silence(
  goals: GroupedGoals,
  windows: Windows,
  silences: [List<Silence>],
) -> List<GroupEvidence> {
  proved require silences.size == goals.by_group.size
    and every each in silences { each.size == windows.size }
  claim is_evidence_by_group(result, [], goals, windows) and have_silences(result, silences)

  List.filled_by(silences.size, at => GroupEvidence(goals.by_group[at], windows, silences[at]))
}

fn GroupEvidence.new(goals: [Goal], windows: Windows, silences: [Silence]) -> GroupEvidence {
  require silences.size == windows.size
  claim result.is_of([], goals, windows) and result.silences == silences

  by_window = List.filled_by(windows.size, at => Evidence { hidden: silences[at].hidden })
  GroupEvidence { by_goal: goals.map(goal => GoalEvidence { goal, by_window }), silences }
}

fn add_to_groups(
  edit by_group: List<GroupEvidence>,
  positions: [Int],
  windows: Windows,
  slot: Slot,
  histogram: Histogram,
) {
  claim if positions.all_distinct(at => at) {
    groups_gained(by_group, old by_group, positions, windows, slot, histogram)
  }

  for at in positions { by_group[at].add(windows, slot, histogram) }
}

fn GroupEvidence.add(edit self, windows: Windows, slot: Slot, histogram: Histogram) {
  claim @gained(old self, windows, slot, histogram)

  for edit each in @by_goal { each.add(windows, slot, histogram) }
}

fn GoalEvidence.add(edit self, windows: Windows, slot: Slot, histogram: Histogram) {
  claim if (old @by_window).size == windows.size { @gained(old self, windows, slot, histogram) }

  tally = histogram.tally(@goal.limit)
  may_lose_edge = histogram.may_lose(@goal.limit)
  (first, end) = overlapped(windows, slot)
  for at in first..end {
    edit sum = @by_window[at]
    edit part = if windows[at].covers(slot) { sum.inside } else { sum.borderline }
    part = part.plus(tally)
    if may_lose_edge { sum.may_lose_edge = true }
  }
}

// The rest are the terms in which `evidence_by_group` makes its claims.

pub spec fn in_group(rows: [Row], group: [Pattern]) -> [Row] {
  rows.filter(row => is_in_group(row.server, group))
}

// Whether each group's evidence is of just its own servers' rows, whatever the other groups are.
pub spec fn is_evidence_by_group(
  by_group: [GroupEvidence],
  rows: [Row],
  goals: GroupedGoals,
  windows: [Period],
) -> Bool {
  opaque
  by_group.size == goals.by_group.size
    and by_group.size == goals.groups.all.size
    and every at, group in goals.groups.all {
      by_group[at].is_of(in_group(rows, group), goals.by_group[at], windows)
    }
}

pub spec fn GroupEvidence.is_of(self, rows: [Row], goals: [Goal], windows: [Period]) -> Bool {
  opaque
  @by_goal.size == goals.size and @silences.size == windows.size and every at, goal in goals {
    @by_goal[at].is_of(rows, goal, windows) and @by_goal[at].allows_for(@silences)
  }
}

pub spec fn GoalEvidence.is_of(self, rows: [Row], goal: Goal, windows: [Period]) -> Bool {
  opaque
  @goal == goal and @by_window.size == windows.size and every at, window in windows {
    is_evidence_of(@by_window[at], overlapping(rows, window), window, goal.limit)
  }
}

pub spec fn GoalEvidence.allows_for(self, silences: [Silence]) -> Bool {
  opaque
  @by_window.size == silences.size
    and every at, silence in silences { @by_window[at].hidden == silence.hidden }
}
