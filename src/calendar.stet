// The stretches of time that histograms are stored for. All of them are in UTC.

pub table Grain | length: Duration {
  minute        | 1m
  hour          | 1h
  day           | 24h
}

// These count from the end of the hour or day, so that its parts all fall due together.
const minutes_kept_for = 2 * 24h
const hours_kept_for = 60 * 24h

// One minute, hour or day.
pub data Slot { grain: Grain, start: Moment } where start == start.round_down(grain.length)

// Times stop some 18,000 years from 1970, which cuts the first and last slots short. No period has
// the very last moment.
pub const last_moment = Moment.epoch() + 1us * (1 << 59)

spec fn slot_number(grain: Grain, moment: Moment) -> Int {
  moment.micros().floor_div(grain.length.micros())
}

pub spec fn Slot.has(self, moment: Moment) -> Bool {
  claim result == (@start <= moment < @end())

  slot_number(@grain, moment) == slot_number(@grain, @start) and moment != last_moment
}

pub fn Slot.containing(grain: Grain, moment: Moment) -> Slot {
  claim result.grain == grain and (result.has(moment) or moment == last_moment)

  Slot { grain, start: moment.round_down(grain.length) }
}

pub fn Slot.end(self) -> Moment {
  cut_off = 1us * @start.micros().floor_mod(@grain.length.micros())
  @start + (@grain.length - cut_off)
}

pub spec fn Slot.is_part_of(self, longer: Slot) -> Bool {
  @grain.length < longer.grain.length and longer.start <= @start and @end() <= longer.end()
}

// Returns the hour or day that this slot is folded into, and when. A day is never folded.
pub fn Slot.fold(self) -> Fold? {
  // Folding never moves a request to a slot that it may not have been in.
  claim if result is some(fold) { @is_part_of(fold.into) }

  (coarser, kept_for) = match @grain {
    :minute => (Grain.hour, minutes_kept_for)
    :hour => (Grain.day, hours_kept_for)
    :day => return none
  }

  into = Slot.containing(coarser, @start)
  Fold { into, due: into.end() + kept_for }
}

pub data Fold { into: Slot, due: Moment }

// The moments from `from` on, and before `to`.
pub data Period { from: Moment, to: Moment } where from < to

pub spec fn Period.has(self, moment: Moment) -> Bool { @from <= moment < @to }

pub fn Period.covers(self, slot: Slot) -> Bool {
  claim result == every moment: Moment {
    if slot.has(moment) { @has(moment) }
  }

  @from <= slot.start and slot.end() <= @to
}

pub spec fn Period.overlaps(self, slot: Slot) -> Bool {
  claim result == any moment: Moment { slot.has(moment) and @has(moment) }

  first = max(@from, slot.start)
  prove if slot.start < @to and @from < slot.end() { slot.has(first) and @has(first) }
  slot.start < @to and @from < slot.end()
}

// Each window starts where the last one ends.
pub type Windows = List<Period>
  where it.size > 0 and every at in 1..it.size { it[at - 1].to == it[at].from }

// The period that the windows make up.
pub fn whole(windows: Windows) -> Period {
  claim every window in windows { result.from <= window.from and window.to <= result.to }

  Period { from: windows[0].from, to: windows[windows.size - 1].to }
}

// Returns the index of the first window that overlaps the slot, and of the one after the last.
pub fn overlapped(windows: Windows, slot: Slot) -> (Int, Int) {
  claim 0 <= result.0 and result.1 <= windows.size
  claim every at in 0..windows.size { windows[at].overlaps(slot) == (result.0 <= at < result.1) }

  proof windows_are_in_order(windows)
  end = slot.end()
  (
    windows.partition_point(window => window.to <= slot.start),
    windows.partition_point(window => window.from < end),
  )
}

proof fn windows_are_in_order(windows: Windows) {
  claim every later in 0..windows.size {
    every at in 0..later { windows[at].to <= windows[later].from }
  }
}

// How many slots of this grain the period overlaps.
pub spec fn Period.slot_count(self, grain: Grain) -> Int {
  slot_number(grain, @to - 1us) - slot_number(grain, @from) + 1
}

// Cuts the period wherever a slot of this grain ends, or returns none if there'd be too many parts.
pub fn Period.split(self, grain: Grain, max_parts: Int) -> Windows? {
  claim (result is none) == (@slot_count(grain) > max_parts)
  claim if result is some(windows) {
    windows.size == @slot_count(grain)
      and windows[0].from == @from
      and windows[windows.size - 1].to == @to
      and every at in 1..windows.size { windows[at - 1].to == windows[at].from }
      and every window in windows { window.slot_count(grain) == 1 }
  }

  var parts = List<Period>(), from = @from
  while from < @to {
    invariant @from <= from <= @to
    invariant if parts.size == 0 {
      from == @from
    } else {
      @from < from
        and parts.size <= max_parts
        and parts[0].from == @from
        and parts[parts.size - 1].to == from
        and parts.size == Period { from: @from, to: from }.slot_count(grain)
        and (from == @to or from == from.round_down(grain.length))
    }

    invariant every part in parts { part.slot_count(grain) == 1 }

    if parts.size >= max_parts { return none }
    to = min(Slot.containing(grain, from).end(), @to)
    parts.push(Period { from, to })
    from = to
  }

  parts
}
