// Judges whether widening might round away an edge that advice would suggest.
part of histogram

// Whether some request might still straddle this edge, had all of them been posted with it. The
// edge cuts each bucket that straddles it in two, which may be what causes a widening.
pub fn Histogram.may_lose(self, edge: Edge) -> Bool {
  claim result == is_at_risk(self, edge)

  cut = @buckets.count(bucket => bucket.range.above < edge < bucket.range.up_to)
  may_widen = @may_be_widened or @buckets.size + cut > max_buckets
  cut > 0 and may_widen and not is_round(edge)
}

// Whether the edge has just one significant digit, so that no bucket is ever widened past it.
fn is_round(edge: Edge) -> Bool {
  claim result == is_one_digit(edge)

  var digits = Int(edge)
  while digits >= 10 and digits % 10 == 0 { digits /= 10 }

  digits < 10
}

// The rest are the terms that the claims use.

pub spec fn is_at_risk(histogram: Histogram, edge: Edge) -> Bool {
  cut = straddling(histogram.buckets, edge)
  cut > 0
    and not is_one_digit(edge)
    and (histogram.may_be_widened or histogram.buckets.size + cut > max_buckets)
}

pub spec fn straddling(buckets: [Bucket], edge: Edge) -> Int {
  buckets.count(bucket => bucket.range.above < edge < bucket.range.up_to)
}
