// Lemmas about the evidence for a goal, then for a group, and then for all of the groups.
part of gathering

// Whether the histogram was added to just the windows that its slot overlaps.
spec fn GoalEvidence.gained(
  self,
  before: GoalEvidence,
  windows: [Period],
  slot: Slot,
  added: Histogram,
) -> Bool {
  opaque
  @goal == before.goal
    and @by_window.size == windows.size
    and before.by_window.size == windows.size
    and every at, window in windows {
      if window.overlaps(slot) {
        @by_window[at].gained(before.by_window[at], added, @goal.limit, window.covers(slot))
      } else {
        @by_window[at] == before.by_window[at]
      }
    }
}

proof fn goal_gains_row(
  after: GoalEvidence,
  before: GoalEvidence,
  rows: [Row],
  row: Row,
  goal: Goal,
  windows: [Period],
  silences: [Silence],
) {
  require before.is_of(rows, goal, windows), before.allows_for(silences)
  require after.gained(before, windows, row.slot, row.histogram)
  claim after.is_of(rows + [row], goal, windows) and after.allows_for(silences)

  prove every at, window in windows {
    is_evidence_of(after.by_window[at], overlapping(rows + [row], window), window, goal.limit)
  } by {
    evidence_gains_row(
      after.by_window[at],
      before.by_window[at],
      overlapping(rows, window),
      row,
      window,
      goal.limit,
    )
  }
}

spec fn GroupEvidence.gained(
  self,
  before: GroupEvidence,
  windows: [Period],
  slot: Slot,
  added: Histogram,
) -> Bool {
  opaque
  @silences == before.silences
    and @by_goal.size == before.by_goal.size
    and every at, earlier in before.by_goal {
      earlier.by_window.size != windows.size or @by_goal[at].gained(earlier, windows, slot, added)
    }
}

proof fn group_gains_row(
  after: GroupEvidence,
  before: GroupEvidence,
  rows: [Row],
  row: Row,
  group: [Pattern],
  goals: [Goal],
  windows: [Period],
) {
  require before.is_of(in_group(rows, group), goals, windows)
  require if is_in_group(row.server, group) {
    after.gained(before, windows, row.slot, row.histogram)
  } else {
    after == before
  }

  claim after.is_of(in_group(rows + [row], group), goals, windows)

  if not is_in_group(row.server, group) { return }
  own = in_group(rows, group)
  prove every at, goal in goals {
    after.by_goal[at].is_of(own + [row], goal, windows)
      and after.by_goal[at].allows_for(after.silences)
  } by {
    goal_gains_row(after.by_goal[at], before.by_goal[at], own, row, goal, windows, after.silences)
  }
}

// Whether the histogram was added to just the groups at these positions.
spec fn groups_gained(
  after: [GroupEvidence],
  before: [GroupEvidence],
  positions: [Int],
  windows: [Period],
  slot: Slot,
  added: Histogram,
) -> Bool {
  after.size == before.size and every at, found in after {
    if positions.has(at) {
      found.gained(before[at], windows, slot, added)
    } else {
      found == before[at]
    }
  }
}

spec fn have_silences(by_group: [GroupEvidence], silences: [List<Silence>]) -> Bool {
  opaque
  by_group.size == silences.size and every at, found in by_group { found.silences == silences[at] }
}

proof fn groups_gain_row(
  after: [GroupEvidence],
  before: [GroupEvidence],
  positions: [Int],
  rows: [Row],
  row: Row,
  goals: GroupedGoals,
  windows: [Period],
  silences: [List<Silence>],
) {
  require groups_gained(after, before, positions, windows, row.slot, row.histogram)
  require goals.groups.are_positions_of(positions, row.server)
  require is_evidence_by_group(before, rows, goals, windows), have_silences(before, silences)
  claim is_evidence_by_group(after, rows + [row], goals, windows)
  claim have_silences(after, silences)

  prove every at, group in goals.groups.all {
    after[at].is_of(in_group(rows + [row], group), goals.by_group[at], windows)
  } by {
    group_gains_row(after[at], before[at], rows, row, group, goals.by_group[at], windows)
  }
}

proof fn finds_each_group(
  state: State,
  rows: [Row],
  patterns: [Pattern],
  group: [Pattern],
  period: Period,
) {
  require every server: Text {
    if is_in_group(server, group) { is_in_group(server, patterns) }
  }

  claim if state.finds(rows, patterns, period) { state.finds(in_group(rows, group), group, period) }
}

proof fn finds_each_window(
  state: State,
  rows: [Row],
  group: [Pattern],
  period: Period,
  windows: [Period],
) {
  require every window in windows { period.from <= window.from and window.to <= period.to }
  claim if state.finds(rows, group, period) {
    every window in windows { state.finds(overlapping(rows, window), group, window) }
  }
}
