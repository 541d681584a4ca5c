// How a histogram is saved, and how a row that an older build saved is upgraded.
part of histogram

pub Histogram is store.Row {
  version = 2

  // The first version didn't record widening, which takes more than `max_buckets` requests.
  fn upgrade(take old: HistogramV1) -> Histogram {
    Histogram { buckets: old.buckets, total: old.total, may_be_widened: old.total > max_buckets }
  }
}

type HistogramV1 { buckets: List<Bucket> = [], total: Count = 0 }
  claim @total == @buckets.sum(bucket => bucket.count)

pub HistogramV1 is store.Row
