// The stretches of time that histograms are stored for. All of them are in UTC.

pub table Grain | length: Duration {
  minute        | 1m
  hour          | 1h
  day           | 24h
}

// One minute, hour or day.
pub data Slot { grain: Grain, start: Moment }

pub fn Slot.containing(grain: Grain, moment: Moment) -> Slot {
  Slot { grain, start: moment.round_down(grain.length) }
}

pub fn Slot.end(self) -> Moment { @start + @grain.length }

// The moments from `from` on, and before `to`.
pub data Period { from: Moment, to: Moment } where from < to

pub fn Period.covers(self, slot: Slot) -> Bool { @from <= slot.start and slot.end() <= @to }
