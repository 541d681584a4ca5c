// Lemmas about the runs of a set of minutes.
part of minutes

pub proof fn runs_are_in_order(minutes: Minutes) {
  claim every later in 0..minutes.runs.size {
    every at in 0..later { minutes.runs[at].to < minutes.runs[later].from }
  }
}

pub proof fn runs_add_up(minutes: Minutes, window: Run) {
  decreases max(0, window.to - window.from)
  claim minutes.count_in(window) == minutes.runs.sum(run => run.count_in(window))

  if window.to <= window.from { return }
  last = window.to - 1
  earlier = Run { from: window.from, to: last }
  runs_add_up(minutes, earlier)
  last_minute_is_in_one_run(minutes.runs, window, earlier)
}

proof fn last_minute_is_in_one_run(runs: [Run], window: Run, earlier: Run) {
  require earlier.from == window.from, window.from <= earlier.to, earlier.to == window.to - 1
  require every later in 0..runs.size {
    every at in 0..later { runs[at].to < runs[later].from }
  }

  claim runs.sum(run => run.count_in(window))
    == runs.sum(run => run.count_in(earlier))
      + if any run in runs { run.has(earlier.to) } { 1 } else { 0 }

  if runs.size > 0 {
    last_minute_is_in_one_run(runs[..runs.size - 1], window, earlier)
  }
}
