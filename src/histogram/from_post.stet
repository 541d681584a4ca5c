// Makes a histogram from a post's edges and counts.
part of histogram

// `counts[i]` is the bucket that ends at `edges[i]`, and the last count is of all that's slower.
pub fn Histogram.from_edges(edges: [Edge], counts: [Count]) -> Histogram {
  require counts.size == edges.size + 1, are_rising(edges)
  claim result.total == counts.sum() and is_tidy(result.buckets) and not result.may_be_widened
  claim result.buckets == posted_buckets(edges, counts, counts.size)
  claim every range: Range {
    (count_in(result.buckets, range) > 0)
      == any at in 0..counts.size { counts[at] > 0 and is_range_at(range, edges, at) }
  }

  claim every limit: Edge {
    known_within(result.buckets, limit) == posted_within(edges, counts, limit)
      and known_over(result.buckets, limit) == posted_over(edges, counts, limit)
  }

  var histogram = Histogram {}
  for at, count in counts {
    invariant is_tidy(histogram.buckets) and histogram.buckets == posted_buckets(edges, counts, at)
    invariant every bucket in histogram.buckets {
      bucket.range.above < (edges.get(at - 1) else no_upper_edge)
    }

    invariant every range: Range {
      (count_in(histogram.buckets, range) > 0)
        == any done in 0..at { counts[done] > 0 and is_range_at(range, edges, done) }
    }

    histogram.add(Bucket { range: range_at(edges, at), count })
  }

  histogram
}

pub fn are_rising(edges: [Edge]) -> Bool {
  every at in 1..edges.size { edges[at - 1] < edges[at] }
}

fn range_at(edges: [Edge], at: Int) -> Range {
  Range {
    above: if at == 0 { no_lower_edge } else { edges[at - 1] },
    up_to: if at == edges.size { no_upper_edge } else { edges[at] },
  }
}

// The rest are the terms that the claims use.

// The first `n` buckets of a post, without the empty ones.
pub spec fn posted_buckets(edges: [Edge], counts: [Count], n: Int) -> [Bucket] {
  require counts.size == edges.size + 1, are_rising(edges), 0 <= n <= counts.size

  if n == 0 { return [] }
  earlier = posted_buckets(edges, counts, n - 1)
  if counts[n - 1] == 0 { return earlier }
  earlier + [Bucket { range: posted_range(edges, n - 1), count: counts[n - 1] }]
}

pub spec fn posted_range(edges: [Edge], at: Int) -> Range {
  require are_rising(edges), 0 <= at <= edges.size

  Range { above: edges.get(at - 1) else no_lower_edge, up_to: edges.get(at) else no_upper_edge }
}

pub spec fn is_range_at(range: Range, edges: [Edge], at: Int) -> Bool {
  range.above == (edges.get(at - 1) else no_lower_edge)
    and range.up_to == (edges.get(at) else no_upper_edge)
}

// As `known_within` and `known_over`, for a histogram as it's posted.
pub spec fn posted_within(edges: [Edge], counts: [Count], limit: Int) -> Int {
  count = counts.last() else return 0
  at = counts.size - 1
  is_within = at < edges.size and edges[at] <= limit
  posted_within(edges, counts[..at], limit) + if is_within { count } else { 0 }
}

pub spec fn posted_over(edges: [Edge], counts: [Count], limit: Int) -> Int {
  count = counts.last() else return 0
  at = counts.size - 1
  is_over = 0 < at <= edges.size and edges[at - 1] >= limit
  posted_over(edges, counts[..at], limit) + if is_over { count } else { 0 }
}
