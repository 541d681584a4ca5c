fn bucket(above: EdgeOrEnd, up_to: EdgeOrEnd, count: Count) -> Bucket {
  Bucket { range: Range { above, up_to }, count }
}

test "a histogram is open at both ends, and leaves out its empty buckets" {
  expect Histogram.from_edges([10, 20], [1, 0, 3]).buckets
    == [bucket(no_lower_edge, 10, 1), bucket(20, no_upper_edge, 3)]
  expect Histogram.from_edges([], [4]).buckets == [bucket(no_lower_edge, no_upper_edge, 4)]
}

test "merging adds up the buckets that match, and keeps the others as they are" {
  var merged = Histogram.from_edges([10, 30], [1, 2, 0])
  merged.merge(Histogram.from_edges([10, 20, 40], [4, 0, 8, 0]))
  expect merged.buckets == [bucket(no_lower_edge, 10, 5), bucket(10, 30, 2), bucket(20, 40, 8)]
}
