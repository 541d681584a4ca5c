// What's known about the requests of one period.
import ./histogram { Count, Histogram }

pub data Sample {
  // The requests that are certainly in the period.
  inside: Histogram = Histogram.empty(),

  // Those of the slots that the period cuts through. Any of them may be in it, or none.
  borderline: Histogram = Histogram.empty(),
}

pub fn Sample.fewest_requests(self) -> Count { @inside.total }
pub fn Sample.most_requests(self) -> Count { @inside.total + @borderline.total }
