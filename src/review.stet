// Gathers the evidence on a target, for each of a run of windows of time.
import ./calendar { Period, Windows }
import ./evidence { Evidence }
import ./state { State, Target }

pub fn evidence_by_window(state: State, target: Target, windows: Windows) -> List<Evidence> {
  var found = List.filled(windows.size, Evidence {})
  scan(state, target, windows, (_, at, piece) => {
    edit sum = found[at]
    sum.inside = sum.inside.plus(piece.inside)
    sum.borderline = sum.borderline.plus(piece.borderline)
    if piece.may_lose_edge { sum.may_lose_edge = true }
  })

  found
}

// Returns the servers that have requests straddling the limit in any of the chosen windows.
pub fn straddling_servers(
  state: State,
  target: Target,
  windows: Windows,
  is_chosen: fn(Int) -> Bool,
) -> Set<Text> {
  var servers = Set<Text>()
  scan(state, target, windows, (server, at, piece) => {
    if is_chosen(at) and piece.inside.unsure + piece.borderline.unsure > 0 { servers.add(server) }
  })

  servers
}

// Visits what each stored histogram says of each window that it overlaps, along with its server and
// the window's index.
fn scan(state: State, target: Target, windows: Windows, visit: fn(Str, Int, Evidence)) {
  period = Period { from: windows[0].from, to: windows[windows.size - 1].to }
  _ = state.scan(target.servers, period, (server, slot, histogram) => {
    tally = histogram.tally(target.limit)
    may_lose_edge = histogram.may_lose(target.limit)
    first = windows.partition_point(window => window.to <= slot.start)
    end = windows.partition_point(window => window.from < slot.end())
    for at in first..end {
      var piece = Evidence { may_lose_edge }
      if windows[at].covers(slot) { piece.inside = tally } else { piece.borderline = tally }
      visit(server, at, piece)
    }
  })
}
