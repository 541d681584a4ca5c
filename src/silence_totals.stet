// Adds up a group's silent minutes in each window, and the most requests that they hide.
//
// A silence may cross 100,000 windows, and adding to each of them would be too slow. So we only
// record where the number of silent servers changes: it rises at a run's start, and falls at its
// end. One pass over the windows then turns all of the changes into totals.
import ./calendar { Windows }
import ./minutes { Minutes, Run }

pub type Totals { pub readonly windows: List<Run>, silent: Changes, hidden: Changes }
  claim @silent.fits(@windows) and @hidden.fits(@windows)
  claim every window in @windows { window.from < window.to }
  // Two windows may share the minute in which they meet.
  claim every later in 0..@windows.size {
    every at in 0..later { @windows[at].to - 1 <= @windows[later].from }
  }

// The changes in an amount per minute, by the window that they happen in.
data Changes {
  // What they add to that window, where each counts only from its own minute on.
  in_window: List<Int>,

  // What they add to each minute of every later window.
  per_later_minute: List<Int>,
}

pub fn Totals.new(windows: Windows) -> Totals {
  claim result.windows.size == windows.size and every at, window in windows {
    result.windows[at] == Run.around(window)
      and result.silent_at(at) == 0
      and result.hidden_at(at) == 0
  }

  zeros = List.filled(windows.size, 0)
  no_changes = Changes { in_window: zeros, per_later_minute: zeros }
  Totals {
    windows: windows.map(window => Run.around(window)),
    silent: no_changes,
    hidden: no_changes,
  }
}

// Adds one server's silent minutes, each of which may hide `per_minute` requests.
pub fn Totals.add(edit self, added: Minutes, per_minute: Int) {
  claim @windows == old @windows and every at, window in @windows {
    @gained_at(at, old self, added.count_in(window), per_minute)
  }

  prove every window in @windows {
    added.count_in(window) == added.runs.sum(run => run.count_in(window))
  } by {
    minutes.runs_add_up(added, window)
  }

  for done, run in added.runs {
    invariant @windows == old @windows and every at, window in @windows {
      @gained_at(at, old self, added.runs[..done].sum(each => each.count_in(window)), per_minute)
    }

    @add_run(run, per_minute)
  }
}

fn Totals.add_run(edit self, run: Run, per_minute: Int) {
  require run.from <= run.to
  claim @windows == old @windows
    and every at, window in @windows { @gained_at(at, old self, run.count_in(window), per_minute) }

  @change_from(run.from, 1, per_minute)
  @change_from(run.to, -1, -per_minute)
}

// Gives this minute, and every later one, this many more silent servers and hidden requests.
fn Totals.change_from(edit self, minute: Int, servers: Int, requests: Int) {
  claim @windows == old @windows and every at, window in @windows {
    changed = max(0, window.to - max(window.from, minute))
    @silent_at(at) == (old self).silent_at(at) + servers * changed
      and @hidden_at(at) == (old self).hidden_at(at) + requests * changed
  }

  at = @windows.partition_point(window => window.to <= minute)
  first = @windows.get(at) else return
  minutes_left = first.to - max(first.from, minute)
  @silent.add(at, servers, minutes_left)
  @hidden.add(at, requests, minutes_left)
}

fn Changes.add(edit self, at: Int, amount: Int, minutes_left: Int) {
  @in_window[at] += amount * minutes_left
  @per_later_minute[at] += amount
}

// Returns each window's silent minutes, and each one's hidden requests.
pub fn Totals.by_window(self) -> (List<Int>, List<Int>) {
  claim result.0.size == @windows.size and result.1.size == @windows.size
  claim every at in 0..@windows.size {
    result.0[at] == @silent_at(at) and result.1[at] == @hidden_at(at)
  }

  (@silent.totals(@windows), @hidden.totals(@windows))
}

fn Changes.totals(self, windows: [Run]) -> List<Int> {
  proved require @fits(windows)
  claim result.size == windows.size and every at, total in result { total == @total(windows, at) }

  var totals = List<Int>(), per_minute = 0
  for at, window in windows {
    invariant per_minute == @per_later_minute[..at].sum()

    totals.push(@in_window[at] + per_minute * (window.to - window.from))
    per_minute += @per_later_minute[at]
  }

  totals
}

// The rest are the terms that the claims use.

pub spec fn Totals.silent_at(self, at: Int) -> Int {
  require 0 <= at < @windows.size

  @silent.total(@windows, at)
}

pub spec fn Totals.hidden_at(self, at: Int) -> Int {
  require 0 <= at < @windows.size

  @hidden.total(@windows, at)
}

// Whether a window has this many more of one server's silent minutes than it had before.
pub spec fn Totals.gained_at(self, at: Int, before: Totals, added: Int, per_minute: Int) -> Bool {
  require 0 <= at < @windows.size, at < before.windows.size

  @silent_at(at) == before.silent_at(at) + added
    and @hidden_at(at) == before.hidden_at(at) + per_minute * added
}

spec fn Changes.fits(self, windows: [Run]) -> Bool {
  @in_window.size == windows.size and @per_later_minute.size == windows.size
}

spec fn Changes.total(self, windows: [Run], at: Int) -> Int {
  require @fits(windows), 0 <= at < windows.size

  @in_window[at] + @per_later_minute[..at].sum() * (windows[at].to - windows[at].from)
}
