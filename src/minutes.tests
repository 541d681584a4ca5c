type Few = Int where -6 <= it <= 6
data Step { is_added: Bool, from: Few, to: Few }

test "a set of minutes agrees with a plain list, and joins those that are consecutive" (
  steps: List<Step>,
) {
  var minutes = Minutes.empty(), plain = List<Int>()
  for step in steps {
    run = Run { from: step.from, to: step.to }
    if step.is_added {
      minutes.add(run)
      for minute in run.from..run.to { plain.push_unique(minute) }
    } else {
      minutes.remove(run)
      plain.retain(minute => not (run.from <= minute < run.to))
    }

    plain.sort()
    expect minutes.runs.map(it => it.from) == plain.filter(minute => not plain.has(minute - 1))
    expect minutes.runs.map(it => it.to - 1) == plain.filter(minute => not plain.has(minute + 1))
  }
}

test "a period's minutes include those that it cuts, and not those that it touches" {
  expect Run.around(Period { from: start_of(-1), to: start_of(2) }) == Run { from: -1, to: 2 }
  expect Run.around(Period { from: start_of(-1) - 1us, to: start_of(2) + 1us })
    == Run { from: -2, to: 3 }
}
