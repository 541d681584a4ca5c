// Adds one histogram's requests to another's.
part of histogram

// Adds the other's requests to these. It's the only way for another module to change a histogram.
pub fn Histogram.merge(edit self, other: Histogram) {
  claim is_merge_of(self, old self, other)
  claim if is_tidy(old @buckets) {
    is_tidy(@buckets) and widens_sparingly(self, old self, other)
  }

  @add_all(other)
  spec sum = self
  @limit_size()
  proof limited_sum_is_a_merge(self, sum, old self, other)
  proof no_more_buckets_than_ranges(sum.buckets)
}

fn Histogram.add_all(edit self, other: Histogram) {
  claim @total == old @total + other.total
  claim if is_tidy(old @buckets) { is_tidy(@buckets) }
  claim @buckets.size <= (old @buckets).size + other.buckets.size
  claim @may_be_widened == (old @may_be_widened or other.may_be_widened)
  claim shows_both(@buckets, old @buckets, other.buckets)

  var unmatched = Histogram {}
  for at, bucket in other.buckets {
    invariant @total + unmatched.total == old @total + other.buckets[..at].sum(each => each.count)
    invariant @buckets.size == (old @buckets).size and unmatched.buckets.size <= at
    invariant shows_both(@buckets + unmatched.buckets, old @buckets, other.buckets[..at])
    invariant is_tidy(unmatched.buckets)
    invariant if is_tidy(old @buckets) {
      is_tidy(@buckets) and share_no_range(@buckets, unmatched.buckets)
    }

    if not @add_to_match(bucket) { unmatched.add(bucket) }
  }

  @add_unmatched(unmatched)
  if other.may_be_widened { @may_be_widened = true }
}

fn Histogram.add_unmatched(edit self, other: Histogram) {
  claim @total == old @total + other.total and @may_be_widened == old @may_be_widened
  claim @buckets.size <= (old @buckets).size + other.buckets.size
  claim shows_both(@buckets, old @buckets, other.buckets)
  claim if is_tidy(old @buckets)
      and is_tidy(other.buckets)
      and share_no_range(old @buckets, other.buckets) {
    is_tidy(@buckets)
  }

  // Each insertion moves the buckets after it, so past a few it's quicker to copy them all once.
  if other.buckets.size > 3 {
    @buckets = interleaved(@buckets, other.buckets)
    @total += other.total
    return
  }

  for at, bucket in other.buckets {
    invariant @total == old @total + other.buckets[..at].sum(each => each.count)

    @add(bucket)
  }
}

fn Histogram.add(edit self, bucket: Bucket) {
  claim @total == old @total + bucket.count
  claim if bucket.count > 0 and every each in old @buckets { each.range < bucket.range } {
    @buckets == old @buckets + [bucket]
  }

  claim if is_tidy(old @buckets) { is_tidy(@buckets) }
  claim shows_both(@buckets, old @buckets, [bucket])

  if bucket.count == 0 or @add_to_match(bucket) { return }
  @buckets.insert(@buckets.partition_point(each => each.range < bucket.range), bucket)
  @total += bucket.count
}

// Returns false, and adds nothing, if no bucket has the same range.
fn Histogram.add_to_match(edit self, bucket: Bucket) -> Bool {
  claim @buckets.size == (old @buckets).size and @may_be_widened == old @may_be_widened
  claim if result {
    @total == old @total + bucket.count and shows_both(@buckets, old @buckets, [bucket])
  } else {
    self == old self
  }

  claim if is_tidy(old @buckets) {
    is_tidy(@buckets) and result == (count_in(old @buckets, bucket.range) > 0)
  }

  at = @buckets.partition_point(each => each.range < bucket.range)
  if at == @buckets.size or @buckets[at].range != bucket.range { return false }
  @buckets[at].count += bucket.count
  @total += bucket.count
  true
}

fn interleaved(first: [Bucket], second: [Bucket]) -> List<Bucket> {
  claim result.size == first.size + second.size and shows_both(result, first, second)
  claim result.sum(each => each.count) == (first + second).sum(each => each.count)
  claim if is_tidy(first) and is_tidy(second) and share_no_range(first, second) { is_tidy(result) }

  var both = List<Bucket>(), taken = 0
  both.reserve(first.size + second.size)
  for at, bucket in second {
    invariant 0 <= taken <= first.size and both.size == taken + at
    invariant shows_both(both, first[..taken], second[..at])
    invariant both.sum(each => each.count)
      == (first[..taken] + second[..at]).sum(each => each.count)
    invariant if is_tidy(first) and is_tidy(second) and share_no_range(first, second) {
      is_tidy(both) and every each in both {
        every later in first[taken..] { each.range < later.range }
          and every later in second[at..] { each.range < later.range }
      }
    }

    end = taken + first[taken..].partition_point(each => each.range < bucket.range)
    both.extend(first[taken..end])
    both.push(bucket)
    taken = end
  }

  both.extend(first[taken..])
  both
}

// The rest are the terms that the claims use.

// Whether `both` has the requests of the other two, each in the bucket that it was in. Only if
// those are too many may it show less than they did, and it never shows more.
pub spec fn is_merge_of(both: Histogram, first: Histogram, second: Histogram) -> Bool {
  is_widened = first.buckets.size + second.buckets.size > max_buckets
    and both.may_be_widened
    and shows_no_more(both.buckets, first.buckets + second.buckets)

  both.total == first.total + second.total and (is_exact_merge(both, first, second) or is_widened)
}

pub spec fn is_exact_merge(both: Histogram, first: Histogram, second: Histogram) -> Bool {
  shows_both(both.buckets, first.buckets, second.buckets)
    and both.may_be_widened == (first.may_be_widened or second.may_be_widened)
}

// A merge is exact unless there are over `max_buckets` different ranges, and it never loses what's
// known about an edge that has one significant digit.
pub spec fn widens_sparingly(both: Histogram, first: Histogram, second: Histogram) -> Bool {
  agree_at_round_edges(both.buckets, first.buckets + second.buckets) and every ranges: List<Range> {
    if ranges.size <= max_buckets
        and uses_only(first.buckets, ranges)
        and uses_only(second.buckets, ranges) {
      is_exact_merge(both, first, second)
    }
  }
}

pub spec fn shows_both(merged: [Bucket], first: [Bucket], second: [Bucket]) -> Bool {
  every range: Range {
    count_in(merged, range) == count_in(first, range) + count_in(second, range)
  }
    and every limit: Edge {
      known_within(merged, limit) == known_within(first, limit) + known_within(second, limit)
        and known_over(merged, limit) == known_over(first, limit) + known_over(second, limit)
    }
}

spec fn share_no_range(first: [Bucket], second: [Bucket]) -> Bool {
  every range: Range { count_in(first, range) == 0 or count_in(second, range) == 0 }
}
