// The promise that advice makes, carried through merging and folding. It compares each histogram
// with the one that there would have been, had its requests been posted with one more edge. None of
// this is built into the program.
part proofs/recut

import ./calendar { Period }
import ./evidence { Evidence, MinRequests, Percent }
import ./histogram {
  Bucket, Count, Edge, Histogram, Range, are_rising, count_in, is_at_risk, is_merge_of,
  is_exact_merge, is_one_digit, is_range_at, is_tidy, known_over, known_within, max_buckets,
  posted_buckets, posted_over, posted_range, posted_within, straddling, uses_only, widens_sparingly,
}
import ./rows { borderline, inside, is_evidence_of, total_of, total_over, total_within }
import ./state { Row }
import ./honesty

// What's known of `recut`, which has the requests of `plain` and was posted with the edge. Each of
// the three cases in which `Histogram.may_lose` is false has a line, and the last line says that
// the edge only decides the requests that were unsure.
pub spec fn is_recut(recut: Histogram, plain: Histogram, edge: Edge) -> Bool {
  opaque
  recut.total == plain.total
    and is_tidy(recut.buckets)
    and (unsure(plain, edge) > 0 or recut == plain)
    and (not is_one_digit(edge) or unsure(recut, edge) == 0)
    and is_exact_if_it_fits(recut, plain, edge)
    and (unsure(recut, edge) > 0 or shows_as_much(recut, plain, edge))
}

spec fn shows_as_much(recut: Histogram, plain: Histogram, edge: Edge) -> Bool {
  known_within(recut.buckets, edge) >= known_within(plain.buckets, edge)
    and known_over(recut.buckets, edge) >= known_over(plain.buckets, edge)
}

spec fn unsure(histogram: Histogram, edge: Edge) -> Int {
  claim result >= 0

  histogram.total - known_within(histogram.buckets, edge) - known_over(histogram.buckets, edge)
}

spec fn is_exact_if_it_fits(recut: Histogram, plain: Histogram, edge: Edge) -> Bool {
  opaque
  every ranges: List<Range> {
    if ranges.size <= max_buckets and not plain.may_be_widened and has_pieces(ranges, plain, edge) {
      not recut.may_be_widened and uses_only(recut.buckets, ranges) and unsure(recut, edge) == 0
    }
  }
}

// Whether the ranges include all those that the edge cuts the histogram's buckets into.
spec fn has_pieces(ranges: [Range], plain: Histogram, edge: Edge) -> Bool {
  every range: Range {
    count_in(plain.buckets, range) == 0
      or (ranges.has(lower_piece(range, edge)) and ranges.has(upper_piece(range, edge)))
  }
}

spec fn lower_piece(range: Range, edge: Edge) -> Range {
  if range.above < edge < range.up_to { Range { above: range.above, up_to: edge } } else { range }
}

spec fn upper_piece(range: Range, edge: Edge) -> Range {
  if range.above < edge < range.up_to { Range { above: edge, up_to: range.up_to } } else { range }
}

pub data Post { edges: List<Edge>, counts: List<Count> }
  where counts.size == edges.size + 1 and are_rising(edges)

// Whether this is `plain`, with the requests of its bucket `at` divided in any way by the edge.
pub spec fn Post.divides(self, plain: Post, at: Int, edge: Edge) -> Bool {
  0 <= at < plain.counts.size
    and @edges.size == plain.edges.size + 1
    and @edges[at] == edge
    and @counts[at] + @counts[at + 1] == plain.counts[at]
    and every i in 0..at {
      @edges[i] == plain.edges[i] and @counts[i] == plain.counts[i]
    }
    and every i in at..plain.edges.size {
      @edges[i + 1] == plain.edges[i] and @counts[i + 2] == plain.counts[i + 1]
    }
}

pub proof fn posted_histogram_is_recut(recut: Post, plain: Post, at: Int, edge: Edge) {
  require recut.divides(plain, at, edge)
  claim is_recut(
    Histogram.from_edges(recut.edges, recut.counts),
    Histogram.from_edges(plain.edges, plain.counts),
    edge,
  )

  with_edge = Histogram.from_edges(recut.edges, recut.counts)
  without = Histogram.from_edges(plain.edges, plain.counts)
  honesty.edge_leaves_none_unsure(recut.edges, recut.counts, at)
  divided_counts_add_up(recut, plain, at, edge)
  divided_counts_show_as_much(recut, plain, at, edge, plain.counts.size)
  prove every range: Range {
    if count_in(with_edge.buckets, range) > 0 {
      any whole: Range {
        count_in(without.buckets, whole) > 0
          and (range == lower_piece(whole, edge) or range == upper_piece(whole, edge))
      }
    }
  } by {
    prove every i in 0..recut.counts.size {
      if recut.counts[i] > 0 and is_range_at(range, recut.edges, i) {
        whole = undivided(recut, plain, at, edge, i, range)
        count_in(without.buckets, whole) > 0
          and (range == lower_piece(whole, edge) or range == upper_piece(whole, edge))
      }
    }
  }

  if plain.counts[at] == 0 {
    empty_bucket_divides_into_none(recut, plain, at, edge, plain.counts.size)
  } else {
    whole = posted_range(plain.edges, at)
    prove 0 < count_in(without.buckets, whole) <= unsure(without, edge)
  }
}

// A post that already has the edge stays as it is.
pub proof fn post_with_the_edge_is_recut(post: Post, at: Int) {
  require 0 <= at < post.edges.size
  claim is_recut(
    Histogram.from_edges(post.edges, post.counts),
    Histogram.from_edges(post.edges, post.counts),
    post.edges[at],
  )

  honesty.edge_leaves_none_unsure(post.edges, post.counts, at)
}

// So does any histogram with no request that straddles it, as of a server that advice doesn't name.
pub proof fn sure_histogram_is_recut(plain: Histogram, edge: Edge) {
  require is_tidy(plain.buckets), unsure(plain, edge) == 0
  claim is_recut(plain, plain, edge)
}

// This is just `Histogram.merge`, which a claim can't call since it edits.
pub fn merged(first: Histogram, second: Histogram) -> Histogram {
  claim is_merge_of(result, first, second)
  claim if is_tidy(first.buckets) {
    is_tidy(result.buckets) and widens_sparingly(result, first, second)
  }

  var both = copy first
  both.merge(second)
  both
}

// A stored histogram starts empty, and each post or fold merges another into it.
pub proof fn empty_histogram_is_recut(edge: Edge) {
  claim is_recut(Histogram.empty(), Histogram.empty(), edge)
}

pub proof fn merged_histogram_is_recut(
  recut_a: Histogram,
  recut_b: Histogram,
  a: Histogram,
  b: Histogram,
  edge: Edge,
) {
  require is_recut(recut_a, a, edge), is_recut(recut_b, b, edge)
  require merged(recut_a, recut_b) returns _, merged(a, b) returns _
  claim is_recut(merged(recut_a, recut_b), merged(a, b), edge)

  recut = merged(recut_a, recut_b)
  plain = merged(a, b)
  merge_fits(recut, recut_a, recut_b, plain, a, b, edge)
}

pub proof fn advised_edge_settles(
  after: Evidence,
  before: Evidence,
  recut: [Row],
  rows: [Row],
  window: Period,
  percent: Percent,
  limit: Edge,
  min_requests: MinRequests,
) {
  require are_recut(recut, rows, limit), after.hidden == before.hidden
  require is_evidence_of(before, rows, window, limit), is_evidence_of(after, recut, window, limit)
  claim if before.edge_effect(percent, min_requests) == :settles {
    after.verdict(percent, min_requests) is :met | :missed
  }

  if before.may_lose_edge { return }
  recut_rows_are_sure(recut, rows, window, limit)
  honesty.advice_is_true(before, after, percent, min_requests)
}

pub spec fn are_recut(recut: [Row], rows: [Row], edge: Edge) -> Bool {
  recut.size == rows.size and every at, row in rows {
    recut[at].slot == row.slot and is_recut(recut[at].histogram, row.histogram, edge)
  }
}
