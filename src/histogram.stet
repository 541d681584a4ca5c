// Counts of requests by how long they took. Buckets may overlap, so histograms with different edges
// merge without anyone having to guess how a bucket's requests divide.
//
// Each job that's done on a histogram is a part of this module, in histogram/.
part histogram/from_post, histogram/merging, histogram/widening, histogram/edge_loss
part histogram/tallying, histogram/saving, proofs/histogram

import server/store

// Durations are whole nanoseconds. A request may take longer than this, but no edge is higher.
pub const highest_edge = 1_000_000_000_000_000

// These stand for the open ends of a histogram's first and last buckets.
pub const no_lower_edge = -1
pub const no_upper_edge = highest_edge + 1

pub type Edge = Int where 0 <= it <= highest_edge
pub type EdgeOrEnd = Int where no_lower_edge <= it <= no_upper_edge
pub type Count = Int where it >= 0

// The durations that are longer than `above`, and no longer than `up_to`.
pub data Range { above: EdgeOrEnd, up_to: EdgeOrEnd } where above < up_to
pub Range is Ordered

pub data Bucket { range: Range, count: Count }

// The buckets are in the order of their ranges. None is empty, and no two have the same range.
pub type Histogram {
  pub readonly buckets: List<Bucket> = [],
  pub readonly total: Count = 0,

  // If this is false, each request is in the bucket that it was posted in.
  pub readonly may_be_widened: Bool = false,
}
  claim @total == @buckets.sum(bucket => bucket.count)

pub fn Histogram.empty() -> Histogram { Histogram {} }

// The rest are the terms that the claims of all the parts use.

// How many requests the buckets show to be within the limit, and to be over it.
pub spec fn known_within(buckets: [Bucket], limit: Int) -> Int {
  buckets.sum(bucket => if bucket.range.up_to <= limit { bucket.count } else { 0 })
}

pub spec fn known_over(buckets: [Bucket], limit: Int) -> Int {
  buckets.sum(bucket => if bucket.range.above >= limit { bucket.count } else { 0 })
}

pub spec fn count_in(buckets: [Bucket], range: Range) -> Int {
  claim result >= 0

  buckets.sum(bucket => if bucket.range == range { bucket.count } else { 0 })
}

pub spec fn is_tidy(buckets: [Bucket]) -> Bool {
  opaque
  every bucket in buckets { bucket.count > 0 } and every later in 0..buckets.size {
    every at in 0..later { buckets[at].range < buckets[later].range }
  }
}

// Whether each request is in one of these ranges.
pub spec fn uses_only(buckets: [Bucket], ranges: [Range]) -> Bool {
  every range: Range { count_in(buckets, range) == 0 or ranges.has(range) }
}
