// Gathers the evidence on a target, for each of a run of windows of time.
part proofs/review

import ./calendar { Period, Slot, Windows, overlapped, whole }
import ./evidence { Evidence }
import ./histogram { Edge, Histogram }
import ./names { Pattern }
import ./rows { evidence_gains_row, is_evidence_of, overlapping }
import ./state { Row, State, Target, Visited }

// The evidence for each window, and for proofs, the rows that any of them overlaps.
pub data Review { by_window: List<Evidence>, rows: Visited }

pub fn evidence_by_window(state: State, target: Target, windows: Windows) -> Review {
  claim if state.keeps_key_order() {
    every window in windows {
      state.finds(overlapping(result.rows, window), target.servers, window)
    }
  }

  claim is_review_of(result.by_window, result.rows, windows, target.limit)

  var by_window = List.filled(windows.size, Evidence {})
  spec var seen: [Row] = []
  prove is_review_of(by_window, seen, windows, target.limit)  // This stays true after each row.
  period = whole(windows)
  visited = state.scan(target.servers, period, (server, slot, histogram) => {
    spec before = by_window
    add_evidence(edit by_window, windows, slot, histogram, target.limit)

    spec row = Row { server, slot, histogram }
    proof review_gains_row(by_window, before, seen, row, windows, target.limit)
    spec seen = seen + [row]
  })

  prove seen == visited
  proof finds_each_window(state, visited, target.servers, period, windows)
  Review { by_window, rows: visited }
}

pub spec fn is_review_of(
  by_window: [Evidence],
  rows: [Row],
  windows: [Period],
  limit: Edge,
) -> Bool {
  opaque
  by_window.size == windows.size and every at, window in windows {
    is_evidence_of(by_window[at], overlapping(rows, window), window, limit)
  }
}

fn add_evidence(
  edit by_window: List<Evidence>,
  windows: Windows,
  slot: Slot,
  histogram: Histogram,
  limit: Edge,
) {
  claim if (old by_window).size == windows.size {
    each_gained(by_window, old by_window, windows, slot, histogram, limit)
  }

  tally = histogram.tally(limit)
  may_lose_edge = histogram.may_lose(limit)
  (first, end) = overlapped(windows, slot)
  for at in first..end {
    edit sum = by_window[at]
    edit part = if windows[at].covers(slot) { sum.inside } else { sum.borderline }
    part = part.plus(tally)
    if may_lose_edge { sum.may_lose_edge = true }
  }
}

// Returns the servers that have requests straddling the limit in any of the chosen windows.
pub fn straddling_servers(
  state: State,
  target: Target,
  windows: Windows,
  is_chosen: fn(Int) -> Bool,
) -> Set<Text> {
  var servers = Set<Text>()
  _ = state.scan(target.servers, whole(windows), (server, slot, histogram) => {
    if histogram.tally(target.limit).unsure == 0 { return }
    (first, end) = overlapped(windows, slot)
    for at in first..end {
      if is_chosen(at) { servers.add(server) }
    }
  })

  servers
}
