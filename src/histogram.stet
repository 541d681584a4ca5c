// Counts of requests by how long they took. Buckets may overlap, so histograms with different edges
// merge without anyone having to guess how a bucket's requests divide.
part proofs/histogram

import server/store

// Durations are whole nanoseconds. A request may take longer than this, but no edge is higher.
pub const highest_edge = 1_000_000_000_000_000

// These stand for the open ends of a histogram's first and last buckets.
pub const no_lower_edge = -1
pub const no_upper_edge = highest_edge + 1

pub type Edge = Int where 0 <= it <= highest_edge
pub type EdgeOrEnd = Int where no_lower_edge <= it <= no_upper_edge
pub type Count = Int where it >= 0

// The durations that are longer than `above`, and no longer than `up_to`.
pub data Range { above: EdgeOrEnd, up_to: EdgeOrEnd } where above < up_to
pub Range is Ordered

pub data Bucket { range: Range, count: Count }

// The buckets are in the order of their ranges. None is empty, and no two have the same range.
pub type Histogram {
  pub readonly buckets: List<Bucket> = [],
  pub readonly total: Count = 0,

  // If this is false, each request is in the bucket that it was posted in.
  pub readonly may_be_widened: Bool = false,
}
  claim @total == @buckets.sum(bucket => bucket.count)

pub Histogram is store.Row {
  version = 2

  // The first version didn't record widening, which takes more than `max_buckets` requests.
  fn upgrade(take old: HistogramV1) -> Histogram {
    Histogram { buckets: old.buckets, total: old.total, may_be_widened: old.total > max_buckets }
  }
}

type HistogramV1 { buckets: List<Bucket> = [], total: Count = 0 }
  claim @total == @buckets.sum(bucket => bucket.count)

pub HistogramV1 is store.Row

// How many requests the buckets show to be within the limit, and to be over it.
pub spec fn known_within(buckets: [Bucket], limit: Int) -> Int {
  buckets.sum(bucket => if bucket.range.up_to <= limit { bucket.count } else { 0 })
}

pub spec fn known_over(buckets: [Bucket], limit: Int) -> Int {
  buckets.sum(bucket => if bucket.range.above >= limit { bucket.count } else { 0 })
}

pub spec fn count_in(buckets: [Bucket], range: Range) -> Int {
  claim result >= 0

  buckets.sum(bucket => if bucket.range == range { bucket.count } else { 0 })
}

pub spec fn is_tidy(buckets: [Bucket]) -> Bool {
  opaque
  every bucket in buckets { bucket.count > 0 } and every later in 0..buckets.size {
    every at in 0..later { buckets[at].range < buckets[later].range }
  }
}

// Whether each request is in one of these ranges.
pub spec fn uses_only(buckets: [Bucket], ranges: [Range]) -> Bool {
  every range: Range { count_in(buckets, range) == 0 or ranges.has(range) }
}

pub fn Histogram.empty() -> Histogram { Histogram {} }

// `counts[i]` is the bucket that ends at `edges[i]`, and the last count is of all that's slower.
pub fn Histogram.from_edges(edges: [Edge], counts: [Count]) -> Histogram {
  require counts.size == edges.size + 1, are_rising(edges)
  claim result.total == counts.sum() and is_tidy(result.buckets) and not result.may_be_widened
  claim result.buckets == posted_buckets(edges, counts, counts.size)
  claim every range: Range {
    (count_in(result.buckets, range) > 0)
      == any at in 0..counts.size { counts[at] > 0 and is_range_at(range, edges, at) }
  }

  claim every limit: Edge {
    known_within(result.buckets, limit) == posted_within(edges, counts, limit)
      and known_over(result.buckets, limit) == posted_over(edges, counts, limit)
  }

  var histogram = Histogram {}
  for at, count in counts {
    invariant is_tidy(histogram.buckets) and histogram.buckets == posted_buckets(edges, counts, at)
    invariant every bucket in histogram.buckets {
      bucket.range.above < (edges.get(at - 1) else no_upper_edge)
    }

    invariant every range: Range {
      (count_in(histogram.buckets, range) > 0)
        == any done in 0..at { counts[done] > 0 and is_range_at(range, edges, done) }
    }

    histogram.add(Bucket { range: range_at(edges, at), count })
  }

  histogram
}

// The same two numbers, for a histogram as it's posted.
pub spec fn posted_within(edges: [Edge], counts: [Count], limit: Int) -> Int {
  count = counts.last() else return 0
  at = counts.size - 1
  is_within = at < edges.size and edges[at] <= limit
  posted_within(edges, counts[..at], limit) + if is_within { count } else { 0 }
}

pub spec fn posted_over(edges: [Edge], counts: [Count], limit: Int) -> Int {
  count = counts.last() else return 0
  at = counts.size - 1
  is_over = 0 < at <= edges.size and edges[at - 1] >= limit
  posted_over(edges, counts[..at], limit) + if is_over { count } else { 0 }
}

pub fn are_rising(edges: [Edge]) -> Bool {
  every at in 1..edges.size { edges[at - 1] < edges[at] }
}

// The first `n` buckets of a post, without the empty ones.
pub spec fn posted_buckets(edges: [Edge], counts: [Count], n: Int) -> [Bucket] {
  require counts.size == edges.size + 1, are_rising(edges), 0 <= n <= counts.size

  if n == 0 { return [] }
  earlier = posted_buckets(edges, counts, n - 1)
  if counts[n - 1] == 0 { return earlier }
  earlier + [Bucket { range: posted_range(edges, n - 1), count: counts[n - 1] }]
}

pub spec fn posted_range(edges: [Edge], at: Int) -> Range {
  require are_rising(edges), 0 <= at <= edges.size

  Range { above: edges.get(at - 1) else no_lower_edge, up_to: edges.get(at) else no_upper_edge }
}

pub spec fn is_range_at(range: Range, edges: [Edge], at: Int) -> Bool {
  range.above == (edges.get(at - 1) else no_lower_edge)
    and range.up_to == (edges.get(at) else no_upper_edge)
}

fn range_at(edges: [Edge], at: Int) -> Range {
  Range {
    above: if at == 0 { no_lower_edge } else { edges[at - 1] },
    up_to: if at == edges.size { no_upper_edge } else { edges[at] },
  }
}

// Adds the other's requests to these. It's the only way for another module to change a histogram.
pub fn Histogram.merge(edit self, other: Histogram) {
  claim is_merge_of(self, old self, other)
  claim if is_tidy(old @buckets) {
    is_tidy(@buckets) and widens_sparingly(self, old self, other)
  }

  @add_all(other)
  spec sum = self
  @limit_size()
  proof limited_sum_is_a_merge(self, sum, old self, other)
  proof no_more_buckets_than_ranges(sum.buckets)
}

// Whether `both` has the requests of the other two, each in the bucket that it was in. Only if
// those are too many may it show less than they did, and it never shows more.
pub spec fn is_merge_of(both: Histogram, first: Histogram, second: Histogram) -> Bool {
  is_widened = first.buckets.size + second.buckets.size > max_buckets
    and both.may_be_widened
    and shows_no_more(both.buckets, first.buckets + second.buckets)

  both.total == first.total + second.total and (is_exact_merge(both, first, second) or is_widened)
}

pub spec fn is_exact_merge(both: Histogram, first: Histogram, second: Histogram) -> Bool {
  shows_both(both.buckets, first.buckets, second.buckets)
    and both.may_be_widened == (first.may_be_widened or second.may_be_widened)
}

// A merge is exact unless there are over `max_buckets` different ranges, and it never loses what's
// known about an edge that has one significant digit.
pub spec fn widens_sparingly(both: Histogram, first: Histogram, second: Histogram) -> Bool {
  agree_at_round_edges(both.buckets, first.buckets + second.buckets) and every ranges: List<Range> {
    if ranges.size <= max_buckets
        and uses_only(first.buckets, ranges)
        and uses_only(second.buckets, ranges) {
      is_exact_merge(both, first, second)
    }
  }
}

spec fn agree_at_round_edges(wide: [Bucket], narrow: [Bucket]) -> Bool {
  every edge: Edge {
    if is_one_digit(edge) {
      known_within(wide, edge) == known_within(narrow, edge)
        and known_over(wide, edge) == known_over(narrow, edge)
    }
  }
}

fn Histogram.add_all(edit self, other: Histogram) {
  claim @total == old @total + other.total
  claim if is_tidy(old @buckets) { is_tidy(@buckets) }
  claim @buckets.size <= (old @buckets).size + other.buckets.size
  claim @may_be_widened == (old @may_be_widened or other.may_be_widened)
  claim shows_both(@buckets, old @buckets, other.buckets)

  var unmatched = Histogram {}
  for at, bucket in other.buckets {
    invariant @total + unmatched.total == old @total + other.buckets[..at].sum(each => each.count)
    invariant @buckets.size == (old @buckets).size and unmatched.buckets.size <= at
    invariant shows_both(@buckets + unmatched.buckets, old @buckets, other.buckets[..at])
    invariant is_tidy(unmatched.buckets)
    invariant if is_tidy(old @buckets) {
      is_tidy(@buckets) and share_no_range(@buckets, unmatched.buckets)
    }

    if not @add_to_match(bucket) { unmatched.add(bucket) }
  }

  @add_unmatched(unmatched)
  if other.may_be_widened { @may_be_widened = true }
}

fn Histogram.add_unmatched(edit self, other: Histogram) {
  claim @total == old @total + other.total and @may_be_widened == old @may_be_widened
  claim @buckets.size <= (old @buckets).size + other.buckets.size
  claim shows_both(@buckets, old @buckets, other.buckets)
  claim if is_tidy(old @buckets)
      and is_tidy(other.buckets)
      and share_no_range(old @buckets, other.buckets) {
    is_tidy(@buckets)
  }

  // Each insertion moves the buckets after it, so past a few it's quicker to copy them all once.
  if other.buckets.size > 3 {
    @buckets = interleaved(@buckets, other.buckets)
    @total += other.total
    return
  }

  for at, bucket in other.buckets {
    invariant @total == old @total + other.buckets[..at].sum(each => each.count)

    @add(bucket)
  }
}

spec fn share_no_range(first: [Bucket], second: [Bucket]) -> Bool {
  every range: Range { count_in(first, range) == 0 or count_in(second, range) == 0 }
}

// Returns false, and adds nothing, if no bucket has the same range.
fn Histogram.add_to_match(edit self, bucket: Bucket) -> Bool {
  claim @buckets.size == (old @buckets).size and @may_be_widened == old @may_be_widened
  claim if result {
    @total == old @total + bucket.count and shows_both(@buckets, old @buckets, [bucket])
  } else {
    self == old self
  }

  claim if is_tidy(old @buckets) {
    is_tidy(@buckets) and result == (count_in(old @buckets, bucket.range) > 0)
  }

  at = @buckets.partition_point(each => each.range < bucket.range)
  if at == @buckets.size or @buckets[at].range != bucket.range { return false }
  @buckets[at].count += bucket.count
  @total += bucket.count
  true
}

fn interleaved(first: [Bucket], second: [Bucket]) -> List<Bucket> {
  claim result.size == first.size + second.size and shows_both(result, first, second)
  claim result.sum(each => each.count) == (first + second).sum(each => each.count)
  claim if is_tidy(first) and is_tidy(second) and share_no_range(first, second) { is_tidy(result) }

  var both = List<Bucket>(), taken = 0
  both.reserve(first.size + second.size)
  for at, bucket in second {
    invariant 0 <= taken <= first.size and both.size == taken + at
    invariant shows_both(both, first[..taken], second[..at])
    invariant both.sum(each => each.count)
      == (first[..taken] + second[..at]).sum(each => each.count)
    invariant if is_tidy(first) and is_tidy(second) and share_no_range(first, second) {
      is_tidy(both) and every each in both {
        every later in first[taken..] { each.range < later.range }
          and every later in second[at..] { each.range < later.range }
      }
    }

    end = taken + first[taken..].partition_point(each => each.range < bucket.range)
    both.extend(first[taken..end])
    both.push(bucket)
    taken = end
  }

  both.extend(first[taken..])
  both
}

pub spec fn shows_both(merged: [Bucket], first: [Bucket], second: [Bucket]) -> Bool {
  every range: Range {
    count_in(merged, range) == count_in(first, range) + count_in(second, range)
  }
    and every limit: Edge {
      known_within(merged, limit) == known_within(first, limit) + known_within(second, limit)
        and known_over(merged, limit) == known_over(first, limit) + known_over(second, limit)
    }
}

fn Histogram.add(edit self, bucket: Bucket) {
  claim @total == old @total + bucket.count
  claim if bucket.count > 0 and every each in old @buckets { each.range < bucket.range } {
    @buckets == old @buckets + [bucket]
  }

  claim if is_tidy(old @buckets) { is_tidy(@buckets) }
  claim shows_both(@buckets, old @buckets, [bucket])

  if bucket.count == 0 or @add_to_match(bucket) { return }
  @buckets.insert(@buckets.partition_point(each => each.range < bucket.range), bucket)
  @total += bucket.count
}

pub const max_buckets = 20_000

// A program whose edges keep changing would make a merged histogram grow without end. So past
// `max_buckets`, its edges are rounded outward until half of that is left. One significant digit
// always does it, as there are only 9,591 such ranges.
fn Histogram.limit_size(edit self) {
  claim @total == old @total
  claim shows_no_more(@buckets, old @buckets) and agree_at_round_edges(@buckets, old @buckets)
  claim if is_tidy(old @buckets) { is_tidy(@buckets) }
  claim if (old @buckets).size <= max_buckets { @buckets == old @buckets }

  if @buckets.size <= max_buckets { return }
  for digits in reverse 1..4 {
    self = @widened(digits)
    if @buckets.size <= max_buckets / 2 { return }
  }
}

pub spec fn shows_no_more(wide: [Bucket], narrow: [Bucket]) -> Bool {
  every limit: Edge {
    known_within(wide, limit) <= known_within(narrow, limit)
      and known_over(wide, limit) <= known_over(narrow, limit)
  }
}

type Digits = Int where 1 <= it <= 3

fn Histogram.widened(self, digits: Digits) -> Histogram {
  claim result.total == @total and shows_no_more(result.buckets, @buckets)
  claim is_tidy(result.buckets) and agree_at_round_edges(result.buckets, @buckets)

  var wide = Histogram { may_be_widened: true }
  for at, bucket in @buckets {
    invariant wide.total == @buckets[..at].sum(each => each.count)
    invariant shows_no_more(wide.buckets, @buckets[..at])
    invariant is_tidy(wide.buckets) and agree_at_round_edges(wide.buckets, @buckets[..at])

    wide.add(Bucket { range: bucket.range.widened(digits), count: bucket.count })
  }

  wide
}

fn Range.widened(self, digits: Digits) -> Range {
  claim result.above <= @above and @up_to <= result.up_to
  claim every edge: Edge {
    if is_one_digit(edge) {
      (result.above >= edge) == (@above >= edge) and (result.up_to <= edge) == (@up_to <= edge)
    }
  } by {
    rounding_stops_at(edge, @above, rounding_step(@above, digits))
    rounding_stops_at(edge, @up_to, rounding_step(@up_to, digits))
  }

  Range {
    above: @above - @above.floor_mod(rounding_step(@above, digits)),
    up_to: if @up_to == no_upper_edge {
      @up_to
    } else {
      @up_to.round_up(rounding_step(@up_to, digits))
    },
  }
}

// Returns the power of ten that leaves this many significant digits.
fn rounding_step(edge: EdgeOrEnd, digits: Digits) -> Int {
  claim is_power_of_ten(result) and 1 <= result <= max(edge, 1)

  var step = 1
  while edge / step >= 10.pow(digits) { step *= 10 }

  step
}

// Whether some request might still straddle this edge, had all of them been posted with it. The
// edge cuts each bucket that straddles it in two, which may be what causes a widening.
pub fn Histogram.may_lose(self, edge: Edge) -> Bool {
  claim result == is_at_risk(self, edge)

  cut = @buckets.count(bucket => bucket.range.above < edge < bucket.range.up_to)
  may_widen = @may_be_widened or @buckets.size + cut > max_buckets
  cut > 0 and may_widen and not is_round(edge)
}

pub spec fn is_at_risk(histogram: Histogram, edge: Edge) -> Bool {
  cut = straddling(histogram.buckets, edge)
  cut > 0
    and not is_one_digit(edge)
    and (histogram.may_be_widened or histogram.buckets.size + cut > max_buckets)
}

pub spec fn straddling(buckets: [Bucket], edge: Edge) -> Int {
  buckets.count(bucket => bucket.range.above < edge < bucket.range.up_to)
}

// Whether the edge has just one significant digit, so that no bucket is ever widened past it.
fn is_round(edge: Edge) -> Bool {
  claim result == is_one_digit(edge)

  var digits = Int(edge)
  while digits >= 10 and digits % 10 == 0 { digits /= 10 }

  digits < 10
}

pub spec fn is_one_digit(number: Int) -> Bool {
  number < 10 or (number % 10 == 0 and is_one_digit(number / 10))
}

// How many requests are known to be within a limit, known to be over it, or in a bucket that
// straddles it.
pub data Tally { fast: Count = 0, unsure: Count = 0, slow: Count = 0 }

pub fn Histogram.tally(self, limit: Edge) -> Tally {
  claim result.fast == known_within(@buckets, limit) and result.slow == known_over(@buckets, limit)
  claim result.fast + result.unsure + result.slow == @total

  var tally = Tally {}
  for at, bucket in @buckets {
    invariant tally.fast + tally.unsure + tally.slow == @buckets[..at].sum(each => each.count)

    if bucket.range.up_to <= limit {
      tally.fast += bucket.count
    } else if bucket.range.above >= limit {
      tally.slow += bucket.count
    } else {
      tally.unsure += bucket.count
    }
  }

  tally
}

pub fn Tally.total(self) -> Count { @fast + @unsure + @slow }

pub fn Tally.plus(self, other: Tally) -> Tally {
  Tally { fast: @fast + other.fast, unsure: @unsure + other.unsure, slow: @slow + other.slow }
}
