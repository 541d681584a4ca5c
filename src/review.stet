// Gathers the evidence on several groups' targets, for each of a run of windows of time.
part proofs/review

import ./calendar { Period, Slot, Windows, overlapped, whole }
import ./evidence { Evidence, MinRequests, Percent }
import ./groups { Groups, Member }
import ./histogram { Edge, Histogram }
import ./names { Pattern, is_in_group }
import ./rows { evidence_gains_row, is_evidence_of, overlapping }
import ./silence { Silence, are_silences_of, silence_by_window }
import ./state { Row, State, Visited }

// A target apart from its group, which it may share with others.
pub data Goal { name: Text, percentile: Percent, limit: Edge, min_requests: MinRequests }

// Each group's goals are at its position.
pub data Targets { groups: Groups, goals: List<List<Goal>> } where goals.size == groups.all.size

// For one group, each goal's evidence for each window, and each window's silence.
pub data Review { by_goal: List<List<Evidence>>, silences: List<Silence> }

// Each group's review, and for proofs, all of their rows that any window overlaps.
pub data Reviews { by_group: List<Review>, rows: Visited }

// Reading the rows is most of the work, so it's done once for all of the groups and their goals.
pub fn evidence_by_window(
  state: State,
  targets: Targets,
  windows: Windows,
  now: Moment,
) -> Reviews {
  claim are_reviews_by_group(result.by_group, result.rows, windows, targets)
  claim if state.keeps_key_order() {
    every group in targets.groups.all {
      every window in windows {
        state.finds(overlapping(in_group(result.rows, group), window), group, window)
      }
    }
  }

  claim result.by_group.size == targets.groups.all.size
    and if state.keeps_key_order() {
      every at, group in targets.groups.all {
        are_silences_of(result.by_group[at].silences, state, group, windows, now)
      }
    }

  silences = silence_by_window(state, targets.groups, windows, now)
  var by_group = new_reviews(targets, silences, windows)
  var member = Member(targets.groups)
  spec var seen: [Row] = []
  prove are_reviews_by_group(by_group, seen, windows, targets)  // This stays true after each row.
  prove have_silences(by_group, silences)                       // So does this.
  (patterns, period) = (targets.groups.patterns(), whole(windows))
  visited = state.scan(patterns, period, (server, slot, histogram) => {
    member.turn_to(server)
    spec before = by_group
    add_to_groups(edit by_group, member.positions, targets.goals, windows, slot, histogram)

    spec row = Row { server, slot, histogram }
    proof groups_gain_row(by_group, before, member.positions, seen, row, windows, targets, silences)
    spec seen = seen + [row]
  })

  prove seen == visited
  prove every group in targets.groups.all {
    if state.keeps_key_order() {
      every window in windows {
        state.finds(overlapping(in_group(visited, group), window), group, window)
      }
    }
  } by {
    finds_each_group(state, visited, patterns, group, period)
    finds_each_window(state, in_group(visited, group), group, period, windows)
  }

  Reviews { by_group, rows: visited }
}

fn new_reviews(targets: Targets, silences: [List<Silence>], windows: Windows) -> List<Review> {
  proved require silences.size == targets.goals.size
    and every each in silences { each.size == windows.size }
  claim are_reviews_by_group(result, [], windows, targets) and have_silences(result, silences)

  var by_group = List<Review>()
  for at, goals in targets.goals {
    invariant by_group.size == at and every done, review in by_group {
      review.silences == silences[done] and review.is_of([], windows, targets.goals[done])
    }

    by_window = List.filled_by(windows.size, n => Evidence { hidden: silences[at][n].hidden })
    review = Review { by_goal: List.filled(goals.size, by_window), silences: silences[at] }
    prove are_reviews_of(review.by_goal, [], windows, goals)
    prove allow_for(review.by_goal, review.silences)
    by_group.push(review)
  }

  by_group
}

pub spec fn in_group(rows: [Row], group: [Pattern]) -> [Row] {
  rows.filter(row => is_in_group(row.server, group))
}

// Whether each group's review is of just its own servers' rows, whatever the other groups are.
pub spec fn are_reviews_by_group(
  by_group: [Review],
  rows: [Row],
  windows: [Period],
  targets: Targets,
) -> Bool {
  opaque
  by_group.size == targets.goals.size
    and by_group.size == targets.groups.all.size
    and every at, group in targets.groups.all {
      by_group[at].is_of(in_group(rows, group), windows, targets.goals[at])
    }
}

pub spec fn Review.is_of(self, rows: [Row], windows: [Period], goals: [Goal]) -> Bool {
  opaque
  are_reviews_of(@by_goal, rows, windows, goals)
    and @silences.size == windows.size
    and allow_for(@by_goal, @silences)
}

pub spec fn allow_for(by_goal: [List<Evidence>], silences: [Silence]) -> Bool {
  opaque
  every by_window in by_goal {
    by_window.size == silences.size
      and every at, silence in silences { by_window[at].hidden == silence.hidden }
  }
}

pub spec fn are_reviews_of(
  by_goal: [List<Evidence>],
  rows: [Row],
  windows: [Period],
  goals: [Goal],
) -> Bool {
  opaque
  by_goal.size == goals.size
    and every at, goal in goals { is_review_of(by_goal[at], rows, windows, goal.limit) }
}

pub spec fn is_review_of(
  by_window: [Evidence],
  rows: [Row],
  windows: [Period],
  limit: Edge,
) -> Bool {
  opaque
  by_window.size == windows.size and every at, window in windows {
    is_evidence_of(by_window[at], overlapping(rows, window), window, limit)
  }
}

fn add_to_groups(
  edit by_group: List<Review>,
  positions: [Int],
  goals: [List<Goal>],
  windows: Windows,
  slot: Slot,
  histogram: Histogram,
) {
  claim if positions.all_distinct(at => at) {
    groups_gained(by_group, old by_group, positions, goals, windows, slot, histogram)
  }

  for at in positions {
    add_to_each(edit by_group[at].by_goal, goals[at], windows, slot, histogram)
  }
}

fn add_to_each(
  edit by_goal: List<List<Evidence>>,
  goals: [Goal],
  windows: Windows,
  slot: Slot,
  histogram: Histogram,
) {
  claim all_gained(by_goal, old by_goal, goals, windows, slot, histogram)

  for at, goal in goals {
    add_evidence(edit by_goal[at], windows, slot, histogram, goal.limit)
  }
}

fn add_evidence(
  edit by_window: List<Evidence>,
  windows: Windows,
  slot: Slot,
  histogram: Histogram,
  limit: Edge,
) {
  claim if (old by_window).size == windows.size {
    each_gained(by_window, old by_window, windows, slot, histogram, limit)
  }

  tally = histogram.tally(limit)
  may_lose_edge = histogram.may_lose(limit)
  (first, end) = overlapped(windows, slot)
  for at in first..end {
    edit sum = by_window[at]
    edit part = if windows[at].covers(slot) { sum.inside } else { sum.borderline }
    part = part.plus(tally)
    if may_lose_edge { sum.may_lose_edge = true }
  }
}
