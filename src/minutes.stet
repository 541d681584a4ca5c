// Sets of minutes, kept as runs so that years cost no more than one minute. A minute is known by
// its number, which counts from 1970.
import server/store
import ./calendar { Period }

pub const minutes_per_day = 1440

pub fn minute_of(moment: Moment) -> Int { moment.micros().floor_div(60_000_000) }
pub fn start_of(minute: Int) -> Moment { Moment.epoch() + 1m * minute }

// The minutes from `from` on, and before `to`. There are none unless `to` is later.
pub data Run { from: Int, to: Int }

// The minutes that share any time with the period.
pub fn Run.around(period: Period) -> Run {
  Run { from: minute_of(period.from), to: minute_of(period.to - 1us) + 1 }
}

pub fn Run.within(self, other: Run) -> Run {
  Run { from: max(@from, other.from), to: min(@to, other.to) }
}

// The runs are in order. None is empty, and no two touch.
pub type Minutes { pub readonly runs: List<Run> = [] }

pub Minutes is store.Row

// These count from the start of their day.
pub type DayMinutes = Minutes
  where every run in it.runs { 0 <= run.from and run.to <= minutes_per_day }

pub fn Minutes.empty() -> Minutes { Minutes {} }

pub fn Minutes.add(edit self, run: Run) {
  if run.to <= run.from { return }
  first = @runs.partition_point(each => each.to < run.from)
  end = @runs.partition_point(each => each.from <= run.to)
  var joined = run
  if first < end {
    joined = Run { from: min(run.from, @runs[first].from), to: max(run.to, @runs[end - 1].to) }
  }

  @runs.replace_range(first, end, [joined])
}

pub fn Minutes.remove(edit self, run: Run) {
  if run.to <= run.from { return }
  first = @runs.partition_point(each => each.to <= run.from)
  end = @runs.partition_point(each => each.from < run.to)
  if first == end { return }

  var left = List<Run>()
  if @runs[first].from < run.from { left.push(Run { from: @runs[first].from, to: run.from }) }
  if run.to < @runs[end - 1].to { left.push(Run { from: run.to, to: @runs[end - 1].to }) }
  @runs.replace_range(first, end, left)
}
