import ./histogram { highest_edge }

fn whole(edges: [Edge], counts: [Count]) -> Sample {
  Sample { inside: Histogram.from_edges(edges, counts) }
}

fn range(above: EdgeOrEnd, up_to: EdgeOrEnd) -> Range { Range { above, up_to } }

test "a percentile is in the bucket that has the request of its rank" {
  sample = whole([10, 20], [90, 9, 1])
  expect sample.bounds(90) == range(no_lower_edge, 10)
  expect sample.bounds(90.0001) == range(10, 20)
  expect sample.bounds(99) == range(10, 20)
  expect sample.bounds(100) == range(20, no_upper_edge)
}

test "the lowest and highest edges aren't taken for open ends" {
  sample = whole([0, highest_edge], [1, 1, 1])
  expect sample.bounds(0.0001) == range(no_lower_edge, 0)
  expect sample.bounds(50) == range(0, highest_edge)
  expect sample.bounds(100) == range(highest_edge, no_upper_edge)
}

test "there are no bounds without requests" { expect whole([10], [0, 0]).bounds(50) is none }

test "borderline requests widen the bounds only if there are enough of them to matter" {
  inside = Histogram.from_edges([10, 20], [0, 10, 0])
  few = Sample { inside, borderline: Histogram.from_edges([5, 30, 40], [9, 0, 10, 0]) }
  expect few.bounds(50) == range(10, 20)
  many = Sample { inside, borderline: Histogram.from_edges([5, 30, 40], [10, 0, 11, 0]) }
  expect many.bounds(50) == range(no_lower_edge, 40)
}

test "the largest counts don't overflow" {
  expect whole([10], [1 << 61, 1 << 61]).bounds(50.0001) == range(10, no_upper_edge)
}
