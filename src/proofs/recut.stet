// The lemmas behind the promise that advice makes.
part of recut

proof fn divided_counts_add_up(recut: Post, plain: Post, at: Int, edge: Edge) {
  require recut.divides(plain, at, edge)
  claim recut.counts.sum() == plain.counts.sum()

  prove recut.counts[..at] == plain.counts[..at]

  prove recut.counts[at + 2..] == plain.counts[at + 1..]
}

proof fn divided_counts_show_as_much(recut: Post, plain: Post, at: Int, edge: Edge, n: Int) {
  require recut.divides(plain, at, edge), 0 <= n <= plain.counts.size

  spec divided = recut.counts[..if n <= at { n } else { n + 1 }]
  claim posted_within(recut.edges, divided, edge)
    >= posted_within(plain.edges, plain.counts[..n], edge)
  claim posted_over(recut.edges, divided, edge) >= posted_over(plain.edges, plain.counts[..n], edge)

  if n == 0 { return }
  divided_counts_show_as_much(recut, plain, at, edge, n - 1)
}

// The range of `plain` that the bucket `i` of `recut` came from.
spec fn undivided(recut: Post, plain: Post, at: Int, edge: Edge, i: Int, range: Range) -> Range {
  opaque

  require recut.divides(plain, at, edge),
    0 <= i < recut.counts.size,
    is_range_at(range, recut.edges, i)

  spec source = if i <= at { i } else { i - 1 }
  claim is_range_at(result, plain.edges, source) and plain.counts[source] >= recut.counts[i]
  claim range == lower_piece(result, edge) or range == upper_piece(result, edge)

  prove every j in 0..recut.edges.size {
    (j < at) == (recut.edges[j] < edge) and (j > at) == (recut.edges[j] > edge)
  }

  prove if i >= at + 2 {
    recut.edges[i - 1] == plain.edges[i - 2] and recut.counts[i] == plain.counts[i - 1]
  }

  posted_range(plain.edges, if i <= at { i } else { i - 1 })
}

proof fn empty_bucket_divides_into_none(recut: Post, plain: Post, at: Int, edge: Edge, n: Int) {
  require recut.divides(plain, at, edge), plain.counts[at] == 0, 0 <= n <= plain.counts.size
  claim posted_buckets(recut.edges, recut.counts, if n <= at { n } else { n + 1 })
    == posted_buckets(plain.edges, plain.counts, n)

  if n == 0 { return }
  empty_bucket_divides_into_none(recut, plain, at, edge, n - 1)
}

proof fn merge_fits(
  recut: Histogram,
  recut_a: Histogram,
  recut_b: Histogram,
  plain: Histogram,
  a: Histogram,
  b: Histogram,
  edge: Edge,
) {
  require is_exact_if_it_fits(recut_a, a, edge), is_exact_if_it_fits(recut_b, b, edge)
  require is_merge_of(plain, a, b),
    is_merge_of(recut, recut_a, recut_b),
    widens_sparingly(recut, recut_a, recut_b)
  claim is_exact_if_it_fits(recut, plain, edge)

  prove every ranges: List<Range> {
    if ranges.size <= max_buckets and not plain.may_be_widened and has_pieces(ranges, plain, edge) {
      not recut.may_be_widened and uses_only(recut.buckets, ranges) and unsure(recut, edge) == 0
    }
  }
}

proof fn safe_edge_is_kept(recut: Histogram, plain: Histogram, edge: Edge) {
  require is_recut(recut, plain, edge), not is_at_risk(plain, edge)
  claim recut.total == plain.total and unsure(recut, edge) == 0
  claim shows_as_much(recut, plain, edge)

  if straddling(plain.buckets, edge) > 0 and not is_one_digit(edge) {
    cut = plain.buckets.filter(bucket => bucket.range.above < edge < bucket.range.up_to)
    ranges: List<Range> = plain.buckets.map(bucket => lower_piece(bucket.range, edge))
      + cut.map(bucket => upper_piece(bucket.range, edge))

    pieces_fit(recut, plain, edge, ranges)
  }
}

proof fn pieces_fit(recut: Histogram, plain: Histogram, edge: Edge, ranges: List<Range>) {
  require is_exact_if_it_fits(recut, plain, edge),
    ranges.size <= max_buckets,
    not plain.may_be_widened
  require every bucket in plain.buckets {
    ranges.has(lower_piece(bucket.range, edge)) and ranges.has(upper_piece(bucket.range, edge))
  }

  claim unsure(recut, edge) == 0
}

proof fn recut_rows_are_sure(recut: [Row], rows: [Row], window: Period, edge: Edge) {
  require are_recut(recut, rows, edge), every row in rows { not is_at_risk(row.histogram, edge) }
  claim are_sure(inside(recut, window), inside(rows, window), edge)
  claim are_sure(borderline(recut, window), borderline(rows, window), edge)

  if rows.size == 0 { return }
  last = rows.size - 1
  recut_rows_are_sure(recut[..last], rows[..last], window, edge)
  safe_edge_is_kept(recut[last].histogram, rows[last].histogram, edge)
  prove recut == recut[..last] + [recut[last]] and rows == rows[..last] + [rows[last]]
}

spec fn are_sure(recut: [Row], rows: [Row], edge: Edge) -> Bool {
  total_of(recut) == total_of(rows)
    and total_of(recut) == total_within(recut, edge) + total_over(recut, edge)
    and total_within(recut, edge) >= total_within(rows, edge)
    and total_over(recut, edge) >= total_over(rows, edge)
}
