// The stretches of time that histograms are stored for. All of them are in UTC.

pub table Grain | length: Duration {
  minute        | 1m
  hour          | 1h
  day           | 24h
}

// These count from the end of the hour or day, so that its parts all fall due together.
const minutes_kept_for = 2 * 24h
const hours_kept_for = 60 * 24h

// One minute, hour or day.
pub data Slot { grain: Grain, start: Moment } where start == start.round_down(grain.length)

pub fn Slot.containing(grain: Grain, moment: Moment) -> Slot {
  Slot { grain, start: moment.round_down(grain.length) }
}

pub fn Slot.end(self) -> Moment { @start + @grain.length }

// Returns the hour or day that this slot is folded into, and when. A day is never folded.
pub fn Slot.fold(self) -> Fold? {
  // Folding never moves a request to a slot that it may not have been in.
  claim if result is some(fold) { fold.into.start <= @start and @end() <= fold.into.end() }

  (coarser, kept_for) = match @grain {
    :minute => (Grain.hour, minutes_kept_for)
    :hour => (Grain.day, hours_kept_for)
    :day => return none
  }

  into = Slot.containing(coarser, @start)
  Fold { into, due: into.end() + kept_for }
}

pub data Fold { into: Slot, due: Moment }

// The moments from `from` on, and before `to`.
pub data Period { from: Moment, to: Moment } where from < to

pub fn Period.covers(self, slot: Slot) -> Bool { @from <= slot.start and slot.end() <= @to }

// Cuts the period wherever a slot of this grain ends, or returns none if there'd be too many parts.
pub fn Period.split(self, grain: Grain, max_parts: Int) -> List<Period>? {
  var parts = List<Period>(), from = @from
  while from < @to {
    if parts.size >= max_parts { return none }
    to = min(Slot.containing(grain, from).end(), @to)
    parts.push(Period { from, to })
    from = to
  }

  parts
}
