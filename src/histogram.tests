fn bucket(above: EdgeOrEnd, up_to: EdgeOrEnd, count: Count) -> Bucket {
  Bucket { range: Range { above, up_to }, count }
}

test "a histogram is open at both ends, and leaves out its empty buckets" {
  expect Histogram.from_edges([10, 20], [1, 0, 3]).buckets
    == [bucket(no_lower_edge, 10, 1), bucket(20, no_upper_edge, 3)]
  expect Histogram.from_edges([], [4]).buckets == [bucket(no_lower_edge, no_upper_edge, 4)]
}

test "merging adds up the buckets that match, and keeps the others as they are" {
  var merged = Histogram.from_edges([10, 30], [1, 2, 0])
  merged.merge(Histogram.from_edges([10, 20, 40], [4, 0, 8, 0]))
  expect merged.buckets == [bucket(no_lower_edge, 10, 5), bucket(10, 30, 2), bucket(20, 40, 8)]
}

test "edges are rounded outward, and round ones and open ends stay" {
  expect Range { above: 12_399, up_to: 99_901 }.widened(3)
    == Range { above: 12_300, up_to: 100_000 }
  expect Range { above: 199, up_to: 201 }.widened(1) == Range { above: 100, up_to: 300 }
  above = each(no_lower_edge, 0, 7, 300)
  up_to = each(4000, highest_edge, no_upper_edge)
  expect Range { above, up_to }.widened(1) == Range { above, up_to }
}

// Returns a histogram with one request in each of `size` buckets, all 1 ns wide but the ends.
fn finely_cut(size: Size) -> Histogram {
  Histogram.from_edges(
    List.filled_by(size - 1, i => Edge(1_000_000 + i)),
    List.filled(size, Count(1)),
  )
}

test "a histogram is widened only when it has too many buckets" {
  var full = finely_cut(max_buckets), over = finely_cut(max_buckets + 1)
  full.limit_size()
  expect full == finely_cut(max_buckets)

  over.limit_size()
  expect over.buckets == [
    bucket(no_lower_edge, 1_000_000, 1),
    bucket(1_000_000, 1_010_000, 10_000),
    bucket(1_010_000, 1_020_000, 9999),
    bucket(1_010_000, no_upper_edge, 1),
  ]
}

test "even ranges of every width are brought within the limit" {
  var edges = List<EdgeOrEnd>(), histogram = Histogram {}
  edges.extend([no_lower_edge, 0])
  for power in 0..15 {
    for tenths in 10..100 by 5 { edges.push_unique(10.pow(power) * tenths / 10) }
  }

  edges.extend([highest_edge, no_upper_edge])
  for at, above in edges {
    for up_to in edges[at + 1..] { histogram.add(bucket(above, up_to, 1)) }
  }

  histogram.limit_size()
  expect histogram.buckets.size == 139 * 138 / 2  // 9 edges for each of 15 powers, and 4 others
}

test "a histogram stays marked as widened, on either side of a merge" {
  var wide = finely_cut(max_buckets + 1), plain = finely_cut(3)
  wide.limit_size()
  wide.merge(plain)
  expect wide.may_be_widened and not plain.may_be_widened
  plain.merge(wide)
  expect plain.may_be_widened
}

test "a histogram from the first version may have been widened, if it has enough requests" {
  (total, may_be_widened) = each((20_000, false), (20_001, true))
  buckets: List<Bucket> = [bucket(10, 20, total)]
  expect Histogram.upgrade(HistogramV1 { buckets, total })
    == Histogram { buckets, total, may_be_widened }
}
