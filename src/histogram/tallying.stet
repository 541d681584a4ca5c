// Counts a histogram's requests on each side of a limit.
part of histogram

// How many requests are known to be within a limit, known to be over it, or in a bucket that
// straddles it.
pub data Tally { fast: Count = 0, unsure: Count = 0, slow: Count = 0 }

pub fn Histogram.tally(self, limit: Edge) -> Tally {
  claim result.fast == known_within(@buckets, limit) and result.slow == known_over(@buckets, limit)
  claim result.fast + result.unsure + result.slow == @total

  var tally = Tally {}
  for at, bucket in @buckets {
    invariant tally.fast + tally.unsure + tally.slow == @buckets[..at].sum(each => each.count)

    if bucket.range.up_to <= limit {
      tally.fast += bucket.count
    } else if bucket.range.above >= limit {
      tally.slow += bucket.count
    } else {
      tally.unsure += bucket.count
    }
  }

  tally
}

pub fn Tally.total(self) -> Count { @fast + @unsure + @slow }

pub fn Tally.plus(self, other: Tally) -> Tally {
  Tally { fast: @fast + other.fast, unsure: @unsure + other.unsure, slow: @slow + other.slow }
}
