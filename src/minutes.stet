// Sets of minutes, kept as runs so that years cost no more than one minute. A minute is known by
// its number, which counts from 1970.
part proofs/minutes

import server/store
import ./calendar { Period }

pub const minutes_per_day = 1440

pub fn minute_of(moment: Moment) -> Int { moment.micros().floor_div(60_000_000) }
pub fn start_of(minute: Int) -> Moment { Moment.epoch() + 1m * minute }

// The minutes from `from` on, and before `to`. There are none unless `to` is later.
pub data Run { from: Int, to: Int }

pub spec fn Run.has(self, minute: Int) -> Bool { @from <= minute < @to }

pub spec fn Run.count_in(self, window: Run) -> Int {
  max(0, min(@to, window.to) - max(@from, window.from))
}

// The minutes that share any time with the period.
pub fn Run.around(period: Period) -> Run {
  claim every minute: Int {
    result.has(minute)
      == (minute * 60_000_000 < period.to.micros()
        and period.from.micros() < (minute + 1) * 60_000_000)
  }

  Run { from: minute_of(period.from), to: minute_of(period.to - 1us) + 1 }
}

pub fn Run.within(self, other: Run) -> Run {
  Run { from: max(@from, other.from), to: min(@to, other.to) }
}

// The runs are in order. None is empty, and no two touch.
pub type Minutes { pub readonly runs: List<Run> = [] }
  claim every run in @runs { run.from < run.to }
  claim every at in 1..@runs.size { @runs[at - 1].to < @runs[at].from }

pub Minutes is store.Row

// These count from the start of their day.
pub type DayMinutes = Minutes
  where every run in it.runs { 0 <= run.from and run.to <= minutes_per_day }

pub spec fn Minutes.has(self, minute: Int) -> Bool {
  any run in @runs { run.has(minute) }
}

pub spec fn Minutes.count_in(self, window: Run) -> Int {
  range_list(window.from, window.to).count(minute => @has(minute))
}

pub fn Minutes.empty() -> Minutes { Minutes {} }

pub fn Minutes.add(edit self, run: Run) {
  claim every minute: Int { @has(minute) == ((old self).has(minute) or run.has(minute)) }

  proof runs_are_in_order(self)
  if run.to <= run.from { return }
  first = @runs.partition_point(each => each.to < run.from)
  end = @runs.partition_point(each => each.from <= run.to)
  var joined = run
  if first < end {
    joined = Run { from: min(run.from, @runs[first].from), to: max(run.to, @runs[end - 1].to) }
  }

  @runs.replace_range(first, end, [joined])
}

pub fn Minutes.remove(edit self, run: Run) {
  claim every minute: Int {
    @has(minute) == ((old self).has(minute) and not run.has(minute))
  }

  proof runs_are_in_order(self)
  if run.to <= run.from { return }
  first = @runs.partition_point(each => each.to <= run.from)
  end = @runs.partition_point(each => each.from < run.to)
  if first == end { return }

  var left = List<Run>()
  if @runs[first].from < run.from { left.push(Run { from: @runs[first].from, to: run.from }) }
  if run.to < @runs[end - 1].to { left.push(Run { from: run.to, to: @runs[end - 1].to }) }
  @runs.replace_range(first, end, left)
}

pub fn Minutes.remove_of_day(edit self, removed: DayMinutes, day: Int) {
  claim every minute: Int {
    is_removed =
      minute.floor_div(minutes_per_day) == day and removed.has(minute.floor_mod(minutes_per_day))
    @has(minute) == ((old self).has(minute) and not is_removed)
  }

  midnight = day * minutes_per_day
  for run in removed.runs {
    @remove(Run { from: midnight + run.from, to: midnight + run.to })
  }
}
