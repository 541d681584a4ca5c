// Lemmas about the evidence for a run of windows.
part of review

// Whether the histogram was added to just the windows that its slot overlaps.
spec fn each_gained(
  after: [Evidence],
  before: [Evidence],
  windows: [Period],
  slot: Slot,
  added: Histogram,
  limit: Edge,
) -> Bool {
  opaque
  after.size == windows.size and before.size == windows.size and every at, window in windows {
    if window.overlaps(slot) {
      after[at].gained(before[at], added, limit, window.covers(slot))
    } else {
      after[at] == before[at]
    }
  }
}

proof fn review_gains_row(
  after: [Evidence],
  before: [Evidence],
  rows: [Row],
  row: Row,
  windows: [Period],
  limit: Edge,
) {
  claim if is_review_of(before, rows, windows, limit) { before.size == windows.size }
  claim if is_review_of(before, rows, windows, limit)
      and each_gained(after, before, windows, row.slot, row.histogram, limit) {
    is_review_of(after, rows + [row], windows, limit)
  }

  if not is_review_of(before, rows, windows, limit) { return }
  if not each_gained(after, before, windows, row.slot, row.histogram, limit) { return }
  prove every at in 0..windows.size {
    is_evidence_of(after[at], overlapping(rows + [row], windows[at]), windows[at], limit)
  } by {
    evidence_gains_row(
      after[at],
      before[at],
      overlapping(rows, windows[at]),
      row,
      windows[at],
      limit,
    )
  }
}

spec fn all_gained(
  after: [List<Evidence>],
  before: [List<Evidence>],
  goals: [Goal],
  windows: [Period],
  slot: Slot,
  added: Histogram,
) -> Bool {
  opaque
  after.size == before.size and goals.size <= after.size and every at, goal in goals {
    before[at].size != windows.size
      or each_gained(after[at], before[at], windows, slot, added, goal.limit)
  }
}

proof fn reviews_gain_row(
  after: [List<Evidence>],
  before: [List<Evidence>],
  rows: [Row],
  row: Row,
  windows: [Period],
  goals: [Goal],
) {
  require all_gained(after, before, goals, windows, row.slot, row.histogram)
  claim if are_reviews_of(before, rows, windows, goals) {
    are_reviews_of(after, rows + [row], windows, goals)
  }

  if not are_reviews_of(before, rows, windows, goals) { return }
  prove every at in 0..goals.size {
    is_review_of(after[at], rows + [row], windows, goals[at].limit)
  } by {
    review_gains_row(after[at], before[at], rows, row, windows, goals[at].limit)
  }
}

proof fn silences_stay(
  after: [List<Evidence>],
  before: [List<Evidence>],
  silences: [Silence],
  row: Row,
  windows: [Period],
  goals: [Goal],
) {
  require all_gained(after, before, goals, windows, row.slot, row.histogram)
  claim if before.size == goals.size
      and silences.size == windows.size
      and allow_for(before, silences) {
    allow_for(after, silences)
  }
}

proof fn finds_each_window(
  state: State,
  rows: [Row],
  group: [Pattern],
  period: Period,
  windows: [Period],
) {
  require every window in windows { period.from <= window.from and window.to <= period.to }
  claim if state.finds(rows, group, period) {
    every window in windows { state.finds(overlapping(rows, window), group, window) }
  }
}
