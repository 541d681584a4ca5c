// Durations, percentages and counts as the API writes them.
import json { RawJson }
import ./evidence { Percent }
import ./histogram { Count, Edge, EdgeOrEnd, no_lower_edge, no_upper_edge }

// Six places make its units nanoseconds. A finer number is refused, and never rounded.
pub type Millis = Decimal(6) where 0 <= it <= 1_000_000_000

pub fn to_edge(millis: Millis) -> Edge { millis.units }

// Returns the edge in milliseconds, or none for an open end.
pub fn edge_json(edge: EdgeOrEnd) -> RawJson? {
  if edge == no_lower_edge or edge == no_upper_edge { return none }
  short_json(Millis.units(edge).text())
}

pub fn percent_json(percent: Percent) -> RawJson { short_json(percent.text()) }

// Borderline and hidden requests make a count a range.
pub data RequestCount { at_least: Count, at_most: Count }

// A Decimal's own JSON has all of its places, as in 250.000000.
fn short_json(decimal: Str) -> RawJson {
  RawJson.read_json(decimal.without_trailing_zeros()) else panic("a decimal is a JSON number")
}
