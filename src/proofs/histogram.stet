// Lemmas about when a histogram is widened, and how far.
part of histogram

proof fn no_more_buckets_than_ranges(buckets: [Bucket]) {
  claim every ranges: List<Range> {
    if is_tidy(buckets) and uses_only(buckets, ranges) { buckets.size <= ranges.size }
  } by {
    pigeonhole(buckets, bucket => bucket.range, ranges)
  }
}

spec fn is_power_of_ten(number: Int) -> Bool {
  number == 1 or (number >= 10 and number % 10 == 0 and is_power_of_ten(number / 10))
}

proof fn round_edge_is_a_multiple(edge: Int, step: Int) {
  require is_one_digit(edge), is_power_of_ten(step), 1 <= step <= edge
  claim edge % step == 0

  if step == 1 { return }
  round_edge_is_a_multiple(edge / 10, step / 10)
}

proof fn rounding_stops_at(edge: Edge, rounded: EdgeOrEnd, step: Int) {
  require is_one_digit(edge), is_power_of_ten(step), 1 <= step <= max(rounded, 1)
  claim if rounded >= edge { rounded - rounded.floor_mod(step) >= edge }
  claim if 0 <= rounded <= edge { rounded.round_up(step) <= edge }

  if step <= edge { round_edge_is_a_multiple(edge, step) }
}

proof fn limited_sum_is_a_merge(
  both: Histogram,
  sum: Histogram,
  first: Histogram,
  second: Histogram,
) {
  require is_exact_merge(sum, first, second), both.total == first.total + second.total
  require both == sum
    or (both.may_be_widened and first.buckets.size + second.buckets.size > max_buckets)
  require shows_no_more(both.buckets, sum.buckets)
  claim is_merge_of(both, first, second)
}
