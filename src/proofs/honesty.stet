// The lemmas behind the promises.
part of honesty

// How many of the requests are in the first `n` buckets.
spec fn in_first(edges: [Edge], durations: [Int], n: Int) -> Int {
  if n <= 0 {
    0
  } else if n > edges.size {
    durations.size
  } else {
    count_within(durations, edges[n - 1])
  }
}

proof fn count_is_a_difference(edges: [Edge], counts: [Count], durations: [Int], at: Int) {
  require are_counts_of(edges, counts, durations), are_rising(edges), 0 <= at < counts.size
  claim counts[at] == in_first(edges, durations, at + 1) - in_first(edges, durations, at)
}

proof fn first_counts_add_up(edges: [Edge], counts: [Count], durations: [Int], n: Int) {
  require are_counts_of(edges, counts, durations), are_rising(edges), 0 <= n <= counts.size
  claim counts[..n].sum() == in_first(edges, durations, n)

  if n == 0 { return }
  first_counts_add_up(edges, counts, durations, n - 1)

  // The sum telescopes.
  count_is_a_difference(edges, counts, durations, n - 1)
}

proof fn first_counts_are_true(
  edges: [Edge],
  counts: [Count],
  durations: [Int],
  n: Int,
  limit: Int,
) {
  require are_counts_of(edges, counts, durations), are_rising(edges), 0 <= n <= counts.size
  claim posted_within(edges, counts[..n], limit)
    <= min(in_first(edges, durations, n), count_within(durations, limit))
  claim posted_over(edges, counts[..n], limit)
    <= max(in_first(edges, durations, n) - count_within(durations, limit), 0)

  if n == 0 { return }
  first_counts_are_true(edges, counts, durations, n - 1, limit)
}

proof fn first_counts_are_sure(edges: [Edge], counts: [Count], n: Int, at: Int) {
  require counts.size == edges.size + 1,
    are_rising(edges),
    0 <= at < edges.size,
    0 <= n <= counts.size
  claim posted_within(edges, counts[..n], edges[at]) + posted_over(edges, counts[..n], edges[at])
    == counts[..n].sum()

  if n > 0 { first_counts_are_sure(edges, counts, n - 1, at) }
}

proof fn count_rises(durations: [Int], low: Int, high: Int) {
  claim if low <= high {
    count_within(durations, low) <= count_within(durations, high)
  }
}

// The truth is no worse than the worst case, and no better than the best.
proof fn extremes_are_extreme(evidence: Evidence, truth: Truth, percent: Percent, limit: Int) {
  require truth.fits_at(evidence, limit)
  claim if evidence.is_enough_at_worst(percent) { is_met(truth.in_period(), percent, limit) }
  claim if truth.in_period().size > 0 and is_met(truth.in_period(), percent, limit) {
    evidence.is_enough_at_best(percent)
  }

  Evidence { inside, borderline, hidden, may_lose_edge: _ } = evidence
  within = count_within(truth.in_period(), limit)
  over = truth.in_period().size - within
  most_within = inside.fast + inside.unsure + borderline.fast + borderline.unsure + hidden
  most_over = inside.slow + inside.unsure + borderline.slow + borderline.unsure + hidden
  faster_is_no_worse(inside.fast, most_over, within, over, percent)
  faster_is_no_worse(within, over, most_within, inside.slow, percent)
}

proof fn faster_is_no_worse(
  within: Int,
  over: Int,
  more_within: Int,
  fewer_over: Int,
  percent: Percent,
) {
  require within <= more_within, fewer_over <= over
  claim if is_share(within, over, percent) { is_share(more_within, fewer_over, percent) }
}

spec fn with_fast(tally: Tally, found_fast: Int) -> Tally {
  require 0 <= found_fast <= tally.unsure, tally.total() returns _

  Tally { fast: tally.fast + found_fast, slow: tally.slow + tally.unsure - found_fast }
}

// The division in which none of the unsure requests is fast.
spec fn slowest(before: Evidence) -> Evidence {
  require before.inside.plus(before.borderline).total() returns _

  Evidence { inside: with_fast(before.inside, 0), borderline: with_fast(before.borderline, 0) }
}

// The division in which just enough of the inside requests are fast for the target not to be
// missed.
spec fn closest_call(before: Evidence, percent: Percent) -> Evidence {
  require before.inside.plus(before.borderline).total() returns _

  Evidence { inside, borderline, hidden: _, may_lose_edge: _ } = before
  maybe_fast = borderline.fast + borderline.unsure
  needed = ((inside.total() + maybe_fast) * percent.units).ceil_div(100 * 10_000) - maybe_fast
  divided = with_fast(inside, max(0, min(needed - inside.fast, inside.unsure)))
  is_met_inside = is_share(divided.fast, divided.slow, percent)
  Evidence {
    inside: divided,
    borderline: with_fast(borderline, if is_met_inside { 0 } else { borderline.unsure }),
  }
}
