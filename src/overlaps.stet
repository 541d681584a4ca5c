// Adds up, for each window, how many of its minutes are in each of many runs, times a weight. A run
// costs the same however many windows it crosses.
import ./calendar { Windows }
import ./minutes { Minutes, Run }

pub type Overlaps {
  pub readonly windows: List<Run>,

  // What's been added to each window alone, and to every minute of the windows after it.
  own: List<Int>,
  onward: List<Int>,
}
  claim @own.size == @windows.size and @onward.size == @windows.size
  claim every window in @windows { window.from < window.to }
  // Two windows may share the minute in which they meet.
  claim every later in 0..@windows.size {
    every at in 0..later { @windows[at].to - 1 <= @windows[later].from }
  }

pub spec fn Overlaps.total(self, at: Int) -> Int {
  require 0 <= at < @windows.size

  @own[at] + @onward[..at].sum() * (@windows[at].to - @windows[at].from)
}

pub fn Overlaps.new(windows: Windows) -> Overlaps {
  claim result.windows.size == windows.size and every at, window in windows {
    result.windows[at] == Run.around(window) and result.total(at) == 0
  }

  zeros = List.filled(windows.size, 0)
  Overlaps { windows: windows.map(window => Run.around(window)), own: zeros, onward: zeros }
}

pub fn Overlaps.add(edit self, added: Minutes, weight: Int) {
  claim @windows == old @windows and every at, window in @windows {
    @total(at) == (old self).total(at) + weight * added.count_in(window)
  }

  prove every window in @windows {
    added.count_in(window) == added.runs.sum(run => run.count_in(window))
  } by {
    minutes.runs_add_up(added, window)
  }

  for done, run in added.runs {
    invariant @windows == old @windows and every at, window in @windows {
      @total(at)
        == (old self).total(at) + weight * added.runs[..done].sum(each => each.count_in(window))
    }

    @add_run(run, weight)
  }
}

fn Overlaps.add_run(edit self, run: Run, weight: Int) {
  require run.from <= run.to
  claim @windows == old @windows and every at, window in @windows {
    @total(at) == (old self).total(at) + weight * run.count_in(window)
  }

  @add_from(run.from, weight)
  @add_from(run.to, -weight)
}

// Adds a run that has no end.
fn Overlaps.add_from(edit self, minute: Int, weight: Int) {
  claim @windows == old @windows and every at, window in @windows {
    @total(at) == (old self).total(at) + weight * max(0, window.to - max(window.from, minute))
  }

  at = @windows.partition_point(window => window.to <= minute)
  first = @windows.get(at) else return
  @own[at] += weight * (first.to - max(first.from, minute))
  @onward[at] += weight
}

pub fn Overlaps.totals(self) -> List<Int> {
  claim result.size == @windows.size and every at, total in result { total == @total(at) }

  var totals = List<Int>(), per_minute = 0
  for at, window in @windows {
    invariant per_minute == @onward[..at].sum()

    totals.push(@own[at] + per_minute * (window.to - window.from))
    per_minute += @onward[at]
  }

  totals
}
