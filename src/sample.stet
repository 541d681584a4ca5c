// What's known about the requests of one period.
import ./evidence { Evidence, Percent }
import ./histogram {
  Count, Edge, EdgeOrEnd, Histogram, Range, is_merge_of, no_lower_edge, no_upper_edge,
}

pub data Sample {
  // The requests that are certainly in the period.
  inside: Histogram = Histogram.empty(),

  // Those of the slots that the period cuts through. Any of them may be in it, or none.
  borderline: Histogram = Histogram.empty(),

  // The most requests that its silent minutes may hide. They may have had any durations.
  hidden: Count = 0,
}

pub fn Sample.add(edit self, added: Histogram, is_inside: Bool) {
  claim @gained(old self, added, is_inside)

  if is_inside { @inside.merge(added) } else { @borderline.merge(added) }
}

pub spec fn Sample.gained(self, before: Sample, added: Histogram, is_inside: Bool) -> Bool {
  opaque
  if is_inside {
    is_merge_of(@inside, before.inside, added) and @borderline == before.borderline
  } else {
    is_merge_of(@borderline, before.borderline, added) and @inside == before.inside
  }
}

pub fn Sample.fewest_requests(self) -> Count { @inside.total }
pub fn Sample.most_requests(self) -> Count { @inside.total + @borderline.total + @hidden }

pub fn Sample.evidence(self, limit: Edge) -> Evidence {
  Evidence { inside: @inside.tally(limit), borderline: @borderline.tally(limit), hidden: @hidden }
}

// Returns the narrowest range that has to hold the percentile, or none if there were no requests.
pub fn Sample.bounds(self, percent: Percent) -> Range? {
  claim (result is none) == (@inside.total + @borderline.total + @hidden == 0)
  claim if result is some(range) {
    (range.up_to == no_upper_edge or @evidence(range.up_to).is_enough_at_worst(percent))
      and (range.above == no_lower_edge or not @evidence(range.above).is_enough_at_best(percent))
  }

  // Neither bound would pass the same test if it were any closer.
  claim if result is some(range) {
    (range.up_to == 0 or not @evidence(range.up_to - 1).is_enough_at_worst(percent))
      and (range.above + 1 == range.up_to or @evidence(range.above + 1).is_enough_at_best(percent))
  }

  if @most_requests() == 0 { return none }
  highest = lowest_limit(no_upper_edge, limit => @evidence(limit).is_enough_at_worst(percent))
  lowest = lowest_limit(highest, limit => @evidence(limit).is_enough_at_best(percent))
  Range { above: lowest - 1, up_to: highest }
}

// Finds the limit at which `passes` turns true by bisection, or returns `end` if it doesn't before.
fn lowest_limit(end: EdgeOrEnd, passes: fn(Edge) -> Bool) -> EdgeOrEnd {
  require end >= 0
  claim 0 <= result <= end
  claim result == end or passes(result)
  claim result == 0 or not passes(result - 1)

  var low = 0, high = Int(end)
  while low < high {
    middle = (low + high) / 2
    if passes(middle) { high = middle } else { low = middle + 1 }
  }

  high
}
