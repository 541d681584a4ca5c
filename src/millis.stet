// Durations as the API writes them, which is in milliseconds.
import ./histogram { Edge }

// Six places make its units nanoseconds. A finer number is refused, and never rounded.
pub type Millis = Decimal(6) where 0 <= it <= 1_000_000_000

pub fn to_edge(millis: Millis) -> Edge { millis.units }
