// Keeps a merged histogram small, by rounding its edges outward.
part of histogram

pub const max_buckets = 20_000

// A program whose edges keep changing would make a merged histogram grow without end. So past
// `max_buckets`, its edges are rounded outward until half of that is left. One significant digit
// always does it, as there are only 9,591 such ranges.
fn Histogram.limit_size(edit self) {
  claim @total == old @total
  claim shows_no_more(@buckets, old @buckets) and agree_at_round_edges(@buckets, old @buckets)
  claim if is_tidy(old @buckets) { is_tidy(@buckets) }
  claim if (old @buckets).size <= max_buckets { @buckets == old @buckets }

  if @buckets.size <= max_buckets { return }
  for digits in reverse 1..4 {
    self = @widened(digits)
    if @buckets.size <= max_buckets / 2 { return }
  }
}

type Digits = Int where 1 <= it <= 3

fn Histogram.widened(self, digits: Digits) -> Histogram {
  claim result.total == @total and shows_no_more(result.buckets, @buckets)
  claim is_tidy(result.buckets) and agree_at_round_edges(result.buckets, @buckets)

  var wide = Histogram { may_be_widened: true }
  for at, bucket in @buckets {
    invariant wide.total == @buckets[..at].sum(each => each.count)
    invariant shows_no_more(wide.buckets, @buckets[..at])
    invariant is_tidy(wide.buckets) and agree_at_round_edges(wide.buckets, @buckets[..at])

    wide.add(Bucket { range: bucket.range.widened(digits), count: bucket.count })
  }

  wide
}

fn Range.widened(self, digits: Digits) -> Range {
  claim result.above <= @above and @up_to <= result.up_to
  claim every edge: Edge {
    if is_one_digit(edge) {
      (result.above >= edge) == (@above >= edge) and (result.up_to <= edge) == (@up_to <= edge)
    }
  } by {
    rounding_stops_at(edge, @above, rounding_step(@above, digits))
    rounding_stops_at(edge, @up_to, rounding_step(@up_to, digits))
  }

  Range {
    above: @above - @above.floor_mod(rounding_step(@above, digits)),
    up_to: if @up_to == no_upper_edge {
      @up_to
    } else {
      @up_to.round_up(rounding_step(@up_to, digits))
    },
  }
}

// Returns the power of ten that leaves this many significant digits.
fn rounding_step(edge: EdgeOrEnd, digits: Digits) -> Int {
  claim is_power_of_ten(result) and 1 <= result <= max(edge, 1)

  var step = 1
  while edge / step >= 10.pow(digits) { step *= 10 }

  step
}

// The rest are the terms that the claims use.

pub spec fn shows_no_more(wide: [Bucket], narrow: [Bucket]) -> Bool {
  every limit: Edge {
    known_within(wide, limit) <= known_within(narrow, limit)
      and known_over(wide, limit) <= known_over(narrow, limit)
  }
}

spec fn agree_at_round_edges(wide: [Bucket], narrow: [Bucket]) -> Bool {
  every edge: Edge {
    if is_one_digit(edge) {
      known_within(wide, edge) == known_within(narrow, edge)
        and known_over(wide, edge) == known_over(narrow, edge)
    }
  }
}

pub spec fn is_one_digit(number: Int) -> Bool {
  number < 10 or (number % 10 == 0 and is_one_digit(number / 10))
}
