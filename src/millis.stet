// Durations as the API writes them, which is in milliseconds.
import json { RawJson }
import ./histogram { Edge, EdgeOrEnd, no_lower_edge, no_upper_edge }

// Six places make its units nanoseconds. A finer number is refused, and never rounded.
pub type Millis = Decimal(6) where 0 <= it <= 1_000_000_000

pub fn to_edge(millis: Millis) -> Edge { millis.units }

// Returns the edge as a JSON number with no trailing zeros, or none for an open end.
pub fn from_edge(edge: EdgeOrEnd) -> RawJson? {
  if edge == no_lower_edge or edge == no_upper_edge { return none }
  RawJson.read_json(Millis.units(edge).text().without_trailing_zeros())
    else panic("a decimal is a JSON number")
}
