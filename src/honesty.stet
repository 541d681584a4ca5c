// The service's promises, stated about the requests' true durations, which it never sees. None of
// this is built into the program.
//
// A duration here is a whole number of nanoseconds, of any size.
part proofs/honesty

import ./evidence { Evidence, MinRequests, Percent, Verdict, never_quiet }
import ./histogram {
  Count, Edge, Histogram, Tally, are_rising, is_merge_of, known_over, known_within, posted_over,
  posted_within, no_lower_edge, no_upper_edge,
}
import ./sample { Sample }

pub spec fn count_within(durations: [Int], limit: Int) -> Int {
  durations.count(each => each <= limit)
}

// Whether at least `percent` of the requests took no longer than the limit.
pub spec fn is_met(durations: [Int], percent: Percent, limit: Int) -> Bool {
  within = count_within(durations, limit)
  is_share(within, durations.size - within, percent)
}

spec fn is_share(within: Int, over: Int, percent: Percent) -> Bool {
  within * 100 * 10_000 >= (within + over) * percent.units  // A unit is 0.0001%.
}

// What a target's verdict would be, if the window's requests were known.
pub spec fn true_verdict(
  durations: [Int],
  percent: Percent,
  limit: Int,
  min_requests: MinRequests,
) -> Verdict {
  if durations.size == 0 {
    :no_requests
  } else if durations.size < min_requests or is_met(durations, percent, limit) {
    :met
  } else {
    :missed
  }
}

// A percentile is the lowest limit that's met. An empty list has none.
pub spec fn is_percentile(durations: [Int], percent: Percent, value: Int) -> Bool {
  is_met(durations, percent, value) and not is_met(durations, percent, value - 1)
}

// Whether a server that saw these durations would post these counts.
pub spec fn are_counts_of(edges: [Edge], counts: [Count], durations: [Int]) -> Bool {
  counts.size == edges.size + 1 and every at in 0..counts.size {
    counts[at] == durations.count(each => {
      (at == 0 or edges[at - 1] < each) and (at == edges.size or each <= edges[at])
    })
  }
}

// Whether the histogram counts just these requests, and all that it shows about any limit is true.
pub spec fn is_true_of(histogram: Histogram, durations: [Int]) -> Bool {
  histogram.total == durations.size and every limit: Edge {
    known_within(histogram.buckets, limit) <= count_within(durations, limit)
      and known_over(histogram.buckets, limit) <= durations.size - count_within(durations, limit)
  }
}

pub proof fn posted_histogram_is_true(edges: [Edge], counts: [Count], durations: [Int]) {
  require are_counts_of(edges, counts, durations), are_rising(edges)
  claim is_true_of(Histogram.from_edges(edges, counts), durations)

  first_counts_add_up(edges, counts, durations, counts.size)
  prove every limit: Edge {
    posted_within(edges, counts, limit) <= count_within(durations, limit)
      and posted_over(edges, counts, limit) <= durations.size - count_within(durations, limit)
  } by {
    first_counts_are_true(edges, counts, durations, counts.size, limit)
  }
}

// `Histogram.merge` claims `is_merge_of`, and is what stores, folds and gathers histograms.
pub proof fn merged_histogram_is_true(
  both: Histogram,
  a: Histogram,
  b: Histogram,
  in_a: [Int],
  in_b: [Int],
) {
  require is_merge_of(both, a, b), is_true_of(a, in_a), is_true_of(b, in_b)
  claim is_true_of(both, in_a + in_b)
}

// The true durations behind a Sample. The borderline ones are split by whether they were in the
// period, and the hidden ones all were.
pub spec data Truth {
  inside: List<Int>,
  borderline_in: List<Int>,
  borderline_out: List<Int>,
  hidden: List<Int>,
}

pub spec fn Truth.in_period(self) -> [Int] { @inside + @borderline_in + @hidden }

pub spec fn Truth.fits(self, sample: Sample) -> Bool {
  is_true_of(sample.inside, @inside)
    and is_true_of(sample.borderline, @borderline_in + @borderline_out)
    and @hidden.size <= sample.hidden
}

pub proof fn percentile_is_within_bounds(
  sample: Sample,
  truth: Truth,
  percent: Percent,
  value: Int,
) {
  require truth.fits(sample), is_percentile(truth.in_period(), percent, value)
  claim sample.bounds(percent) is some(range)
    and (range.above == no_lower_edge or range.above < value)
    and (range.up_to == no_upper_edge or value <= range.up_to)

  range = sample.bounds(percent) else return
  durations = truth.in_period()
  if range.up_to != no_upper_edge {
    extremes_are_extreme(sample.evidence(range.up_to), truth, percent, range.up_to)
    count_rises(durations, range.up_to, value - 1)
  }

  if range.above != no_lower_edge {
    extremes_are_extreme(sample.evidence(range.above), truth, percent, range.above)
    count_rises(durations, value, range.above)
  }
}

// As `is_true_of` and `fits`, for one limit.
pub spec fn is_tally_of(tally: Tally, durations: [Int], limit: Int) -> Bool {
  tally.fast + tally.unsure + tally.slow == durations.size
    and tally.fast <= count_within(durations, limit) <= durations.size - tally.slow
}

pub spec fn Truth.fits_at(self, evidence: Evidence, limit: Int) -> Bool {
  is_tally_of(evidence.inside, @inside, limit)
    and is_tally_of(evidence.borderline, @borderline_in + @borderline_out, limit)
    and @hidden.size <= evidence.hidden
}

pub proof fn verdict_is_true(
  evidence: Evidence,
  truth: Truth,
  percent: Percent,
  limit: Edge,
  min_requests: MinRequests,
) {
  require truth.fits_at(evidence, limit)
  claim match evidence.verdict(percent, min_requests) {
    :undecided =>
      evidence.inside.unsure > 0 or evidence.borderline.total() > 0 or evidence.hidden > 0
    decided => decided == true_verdict(truth.in_period(), percent, limit, min_requests)
  }

  extremes_are_extreme(evidence, truth, percent, limit)
}

pub proof fn quiet_window_is_met(evidence: Evidence, percent: Percent, min_requests: MinRequests) {
  spec fewest = evidence.inside.total()
  spec most = fewest + evidence.borderline.total() + evidence.hidden
  claim if 0 < fewest and most < min_requests {
    evidence.verdict(percent, min_requests) == :met
      and evidence.edge_effect(percent, min_requests) == :no_help
  }
}

pub proof fn busy_window_is_not_excused(
  evidence: Evidence,
  percent: Percent,
  min_requests: MinRequests,
) {
  claim if evidence.inside.total() >= min_requests {
    evidence.verdict(percent, min_requests) == evidence.verdict(percent, never_quiet)
      and evidence.edge_effect(percent, min_requests) == evidence.edge_effect(percent, never_quiet)
  }
}

// Setting or raising `min_requests` costs no window its `met`, and makes none `missed`.
pub proof fn higher_minimum_is_no_worse(
  evidence: Evidence,
  percent: Percent,
  low: MinRequests,
  high: MinRequests,
) {
  require low <= high
  claim if evidence.verdict(percent, low) == :met { evidence.verdict(percent, high) == :met }
  claim if evidence.verdict(percent, high) == :missed { evidence.verdict(percent, low) == :missed }
}

// Whether `after` is `before`, with each of its unsure requests found to be fast or slow.
pub spec fn resolves(after: Tally, before: Tally) -> Bool {
  after.unsure == 0
    and after.fast + after.slow == before.fast + before.unsure + before.slow
    and after.fast >= before.fast
    and after.slow >= before.slow
}

// What an edge at the limit does. It reveals no hidden request.
spec fn resolves_posted(after: Evidence, before: Evidence) -> Bool {
  resolves(after.inside, before.inside)
    and resolves(after.borderline, before.borderline)
    and after.hidden == before.hidden
}

pub proof fn edge_leaves_none_unsure(edges: [Edge], counts: [Count], at: Int) {
  require counts.size == edges.size + 1, are_rising(edges), 0 <= at < edges.size
  claim Histogram.from_edges(edges, counts).tally(edges[at]).unsure == 0

  first_counts_are_sure(edges, counts, counts.size, at)
}

pub proof fn advice_is_true(
  before: Evidence,
  after: Evidence,
  percent: Percent,
  min_requests: MinRequests,
) {
  require resolves_posted(after, before)
  claim if before.edge_effect(percent, min_requests) == :settles {
    before.hidden == 0
      and before.verdict(percent, min_requests) == :undecided
      and after.verdict(percent, min_requests) is :met | :missed
  }
}

// Advice doesn't promise too little either. It leaves out only what no such edge could decide.
pub proof fn advice_misses_nothing(
  before: Evidence,
  after: Evidence,
  percent: Percent,
  min_requests: MinRequests,
) {
  require resolves_posted(after, before)
  claim if before.verdict(percent, min_requests) == :undecided
      and after.verdict(percent, min_requests) != :undecided {
    before.edge_effect(percent, min_requests) != :no_help
  }
}

// And unless there's silence, or widening might lose the edge, it holds back a promise only if that
// could be broken.
pub proof fn advice_holds_nothing_back(
  before: Evidence,
  percent: Percent,
  min_requests: MinRequests,
) {
  require before.inside.plus(before.borderline).total() returns _
  claim if before.edge_effect(percent, min_requests) == :may_settle
      and not before.may_lose_edge
      and before.hidden == 0 {
    any after: Evidence {
      resolves_posted(after, before) and after.verdict(percent, min_requests) == :undecided
    }
  }

  if before.edge_effect(percent, min_requests) != :may_settle
      or before.may_lose_edge
      or before.hidden > 0 {
    return
  }

  // This is the division that leaves it undecided.
  after = if before.inside.total() < min_requests {
    slowest(before)
  } else {
    closest_call(before, percent)
  }

  prove resolves_posted(after, before)
  prove after.verdict(percent, min_requests) == :undecided
}
