// Lemmas about the evidence for a run of windows.
part of review

// Whether the histogram was added to just the windows that its slot overlaps.
spec fn each_gained(
  after: [Evidence],
  before: [Evidence],
  windows: [Period],
  slot: Slot,
  added: Histogram,
  limit: Edge,
) -> Bool {
  opaque
  after.size == windows.size and before.size == windows.size and every at, window in windows {
    if window.overlaps(slot) {
      after[at].gained(before[at], added, limit, window.covers(slot))
    } else {
      after[at] == before[at]
    }
  }
}

proof fn review_gains_row(
  after: [Evidence],
  before: [Evidence],
  rows: [Row],
  row: Row,
  windows: [Period],
  limit: Edge,
) {
  claim if is_review_of(before, rows, windows, limit) { before.size == windows.size }
  claim if is_review_of(before, rows, windows, limit)
      and each_gained(after, before, windows, row.slot, row.histogram, limit) {
    is_review_of(after, rows + [row], windows, limit)
  }

  if not is_review_of(before, rows, windows, limit) { return }
  if not each_gained(after, before, windows, row.slot, row.histogram, limit) { return }
  prove every at in 0..windows.size {
    is_evidence_of(after[at], overlapping(rows + [row], windows[at]), windows[at], limit)
  } by {
    evidence_gains_row(
      after[at],
      before[at],
      overlapping(rows, windows[at]),
      row,
      windows[at],
      limit,
    )
  }
}

spec fn all_gained(
  after: [List<Evidence>],
  before: [List<Evidence>],
  goals: [Goal],
  windows: [Period],
  slot: Slot,
  added: Histogram,
) -> Bool {
  opaque
  after.size == before.size and goals.size <= after.size and every at, goal in goals {
    before[at].size != windows.size
      or each_gained(after[at], before[at], windows, slot, added, goal.limit)
  }
}

proof fn reviews_gain_row(
  after: [List<Evidence>],
  before: [List<Evidence>],
  rows: [Row],
  row: Row,
  windows: [Period],
  goals: [Goal],
) {
  require all_gained(after, before, goals, windows, row.slot, row.histogram)
  claim if are_reviews_of(before, rows, windows, goals) {
    are_reviews_of(after, rows + [row], windows, goals)
  }

  if not are_reviews_of(before, rows, windows, goals) { return }
  prove every at in 0..goals.size {
    is_review_of(after[at], rows + [row], windows, goals[at].limit)
  } by {
    review_gains_row(after[at], before[at], rows, row, windows, goals[at].limit)
  }
}

spec fn have_silences(by_group: [Review], silences: [List<Silence>]) -> Bool {
  opaque
  by_group.size == silences.size
    and every at, review in by_group { review.silences == silences[at] }
}

// Whether the histogram was added to just the groups at these positions.
spec fn groups_gained(
  after: [Review],
  before: [Review],
  positions: [Int],
  goals: [List<Goal>],
  windows: [Period],
  slot: Slot,
  added: Histogram,
) -> Bool {
  after.size == before.size and every at, review in after {
    review.silences == before[at].silences
      and if positions.has(at) {
        at < goals.size
          and all_gained(review.by_goal, before[at].by_goal, goals[at], windows, slot, added)
      } else {
        review.by_goal == before[at].by_goal
      }
  }
}

proof fn groups_gain_row(
  after: [Review],
  before: [Review],
  positions: [Int],
  rows: [Row],
  row: Row,
  windows: [Period],
  targets: Targets,
  silences: [List<Silence>],
) {
  require groups_gained(after, before, positions, targets.goals, windows, row.slot, row.histogram)
  require targets.groups.are_positions_of(positions, row.server)
  require are_reviews_by_group(before, rows, windows, targets), have_silences(before, silences)
  claim are_reviews_by_group(after, rows + [row], windows, targets)
  claim have_silences(after, silences)

  prove every at, group in targets.groups.all {
    after[at].is_of(in_group(rows + [row], group), windows, targets.goals[at])
  } by {
    group_gains_row(after[at], before[at], rows, row, group, windows, targets.goals[at])
  }
}

proof fn group_gains_row(
  after: Review,
  before: Review,
  rows: [Row],
  row: Row,
  group: [Pattern],
  windows: [Period],
  goals: [Goal],
) {
  require before.is_of(in_group(rows, group), windows, goals), after.silences == before.silences
  require if is_in_group(row.server, group) {
    all_gained(after.by_goal, before.by_goal, goals, windows, row.slot, row.histogram)
  } else {
    after.by_goal == before.by_goal
  }

  claim after.is_of(in_group(rows + [row], group), windows, goals)

  if is_in_group(row.server, group) {
    prove in_group(rows + [row], group) == in_group(rows, group) + [row]
    reviews_gain_row(after.by_goal, before.by_goal, in_group(rows, group), row, windows, goals)
  }
}

proof fn finds_each_group(
  state: State,
  rows: [Row],
  patterns: [Pattern],
  group: [Pattern],
  period: Period,
) {
  require every server: Text {
    if is_in_group(server, group) { is_in_group(server, patterns) }
  }

  claim if state.finds(rows, patterns, period) { state.finds(in_group(rows, group), group, period) }
}

proof fn finds_each_window(
  state: State,
  rows: [Row],
  group: [Pattern],
  period: Period,
  windows: [Period],
) {
  require every window in windows { period.from <= window.from and window.to <= period.to }
  claim if state.finds(rows, group, period) {
    every window in windows { state.finds(overlapping(rows, window), group, window) }
  }
}
