// Gathers the evidence on a group's targets, for each of a run of windows of time.
part proofs/review

import ./calendar { Period, Slot, Windows, overlapped, whole }
import ./evidence { Evidence, MinRequests, Percent }
import ./histogram { Edge, Histogram }
import ./names { Group, Pattern }
import ./rows { evidence_gains_row, is_evidence_of, overlapping }
import ./silence { Silence, is_silence_of, silence_by_window }
import ./state { Row, State, Visited }

// A target apart from its group, which it may share with others.
pub data Goal { name: Text, percentile: Percent, limit: Edge, min_requests: MinRequests }
pub type GoalsByGroup = Map<Group, List<Goal>>

// Each goal's evidence for each window, each window's silence, and for proofs, the rows that any
// window overlaps.
pub data Review { by_goal: List<List<Evidence>>, silences: List<Silence>, rows: Visited }

// Reading the rows is most of the work, so it's done once for all of a group's goals.
pub fn evidence_by_window(
  state: State,
  group: [Pattern],
  goals: [Goal],
  windows: Windows,
  now: Moment,
) -> Review {
  claim if state.keeps_key_order() {
    every window in windows { state.finds(overlapping(result.rows, window), group, window) }
  }

  claim are_reviews_of(result.by_goal, result.rows, windows, goals)
  claim result.silences.size == windows.size and allow_for(result.by_goal, result.silences)
  claim if state.keeps_key_order() {
    every at, window in windows {
      is_silence_of(result.silences[at], state, group, window, now)
    }
  }

  silences = silence_by_window(state, group, windows, now)
  var by_goal = List.filled(goals.size, silences.map(it => Evidence { hidden: it.hidden }))
  spec var seen: [Row] = []
  prove are_reviews_of(by_goal, seen, windows, goals)  // This stays true after each row.
  prove allow_for(by_goal, silences)                   // So does this.
  period = whole(windows)
  visited = state.scan(group, period, (server, slot, histogram) => {
    spec before = by_goal
    add_to_each(edit by_goal, goals, windows, slot, histogram)

    spec row = Row { server, slot, histogram }
    proof reviews_gain_row(by_goal, before, seen, row, windows, goals)
    proof silences_stay(by_goal, before, silences, row, windows, goals)
    spec seen = seen + [row]
  })

  prove seen == visited
  proof finds_each_window(state, visited, group, period, windows)
  Review { by_goal, silences, rows: visited }
}

pub spec fn allow_for(by_goal: [List<Evidence>], silences: [Silence]) -> Bool {
  opaque
  every by_window in by_goal {
    by_window.size == silences.size
      and every at, silence in silences { by_window[at].hidden == silence.hidden }
  }
}

pub spec fn are_reviews_of(
  by_goal: [List<Evidence>],
  rows: [Row],
  windows: [Period],
  goals: [Goal],
) -> Bool {
  opaque
  by_goal.size == goals.size
    and every at, goal in goals { is_review_of(by_goal[at], rows, windows, goal.limit) }
}

pub spec fn is_review_of(
  by_window: [Evidence],
  rows: [Row],
  windows: [Period],
  limit: Edge,
) -> Bool {
  opaque
  by_window.size == windows.size and every at, window in windows {
    is_evidence_of(by_window[at], overlapping(rows, window), window, limit)
  }
}

fn add_to_each(
  edit by_goal: List<List<Evidence>>,
  goals: [Goal],
  windows: Windows,
  slot: Slot,
  histogram: Histogram,
) {
  claim all_gained(by_goal, old by_goal, goals, windows, slot, histogram)

  for at, goal in goals {
    add_evidence(edit by_goal[at], windows, slot, histogram, goal.limit)
  }
}

fn add_evidence(
  edit by_window: List<Evidence>,
  windows: Windows,
  slot: Slot,
  histogram: Histogram,
  limit: Edge,
) {
  claim if (old by_window).size == windows.size {
    each_gained(by_window, old by_window, windows, slot, histogram, limit)
  }

  tally = histogram.tally(limit)
  may_lose_edge = histogram.may_lose(limit)
  (first, end) = overlapped(windows, slot)
  for at in first..end {
    edit sum = by_window[at]
    edit part = if windows[at].covers(slot) { sum.inside } else { sum.borderline }
    part = part.plus(tally)
    if may_lose_edge { sum.may_lose_edge = true }
  }
}

// Returns the servers that have requests straddling each goal's limit, in any window that's chosen
// for it. `is_chosen` takes the goal's index and the window's.
pub fn straddling_servers(
  state: State,
  group: [Pattern],
  goals: [Goal],
  windows: Windows,
  is_chosen: fn(Int, Int) -> Bool,
) -> List<List<Text>> {
  var by_goal = List.filled(goals.size, List<Text>())
  _ = state.scan(group, whole(windows), (server, slot, histogram) => {
    (first, end) = overlapped(windows, slot)
    for at, goal in goals {
      edit servers = by_goal[at]
      if servers.last() == server or histogram.tally(goal.limit).unsure == 0 { continue }
      if any window in first..end { is_chosen(at, window) } { servers.push(server) }
    }
  })

  by_goal
}
