// Adds up, for each window, how many of its minutes are in each of many runs, times a weight. A run
// costs the same however many windows it crosses.
import ./calendar { Windows }
import ./minutes { Run }

pub type Overlaps {
  windows: List<Run>,

  // What's been added to each window alone, and to every minute of the windows after it.
  own: List<Int>,
  onward: List<Int>,
}

pub fn Overlaps.new(windows: Windows) -> Overlaps {
  zeros = List.filled(windows.size, 0)
  Overlaps { windows: windows.map(window => Run.around(window)), own: zeros, onward: zeros }
}

pub fn Overlaps.add(edit self, run: Run, weight: Int) {
  @add_from(run.from, weight)
  @add_from(run.to, -weight)
}

// Adds a run that has no end.
fn Overlaps.add_from(edit self, minute: Int, weight: Int) {
  at = @windows.partition_point(window => window.to <= minute)
  first = @windows.get(at) else return
  @own[at] += weight * (first.to - max(first.from, minute))
  @onward[at] += weight
}

pub fn Overlaps.totals(self) -> List<Int> {
  var totals = List<Int>(), per_minute = 0
  for at, window in @windows {
    totals.push(@own[at] + per_minute * (window.to - window.from))
    per_minute += @onward[at]
  }

  totals
}
