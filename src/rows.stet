// What it means for an answer to be made from some stored rows. Only claims use this.
import ./calendar { Period }
import ./evidence { Evidence }
import ./histogram { Edge, Histogram, Tally, known_over, known_within }
import ./sample { Sample }
import ./state { Row }

pub spec fn inside(rows: [Row], period: Period) -> [Row] {
  rows.filter(row => period.covers(row.slot))
}

pub spec fn borderline(rows: [Row], period: Period) -> [Row] {
  rows.filter(row => not period.covers(row.slot))
}

pub spec fn total_of(rows: [Row]) -> Int { rows.sum(row => row.histogram.total) }

pub spec fn total_within(rows: [Row], limit: Int) -> Int {
  rows.sum(row => known_within(row.histogram.buckets, limit))
}

pub spec fn total_over(rows: [Row], limit: Int) -> Int {
  rows.sum(row => known_over(row.histogram.buckets, limit))
}

pub spec fn is_sample_of(sample: Sample, rows: [Row], period: Period) -> Bool {
  opaque
  merges(sample.inside, inside(rows, period))
    and merges(sample.borderline, borderline(rows, period))
}

// A merged histogram shows just what its rows do, or less if it's been widened.
pub spec fn merges(merged: Histogram, rows: [Row]) -> Bool {
  opaque
  merged.total == total_of(rows) and every limit: Edge {
    lost_within = total_within(rows, limit) - known_within(merged.buckets, limit)
    lost_over = total_over(rows, limit) - known_over(merged.buckets, limit)
    lost_within >= 0 and lost_over >= 0 and (merged.may_be_widened or lost_within + lost_over == 0)
  }
}

proof fn merges_one_more(after: Histogram, before: Histogram, rows: [Row], row: Row) {
  require histogram.is_merge_of(after, before, row.histogram)
  claim if merges(before, rows) { merges(after, rows + [row]) }
}

pub proof fn sample_gains_row(
  after: Sample,
  before: Sample,
  rows: [Row],
  row: Row,
  period: Period,
) {
  claim if is_sample_of(before, rows, period)
      and after.gained(before, row.histogram, period.covers(row.slot)) {
    is_sample_of(after, rows + [row], period)
  }

  if not after.gained(before, row.histogram, period.covers(row.slot)) { return }

  // The row joins one part, and the other stays as it was.
  if period.covers(row.slot) {
    merges_one_more(after.inside, before.inside, inside(rows, period), row)
  } else {
    merges_one_more(after.borderline, before.borderline, borderline(rows, period), row)
  }
}

pub spec fn overlapping(rows: [Row], period: Period) -> [Row] {
  rows.filter(row => period.overlaps(row.slot))
}

pub spec fn is_evidence_of(evidence: Evidence, rows: [Row], period: Period, limit: Edge) -> Bool {
  opaque
  tallies(evidence.inside, inside(rows, period), limit)
    and tallies(evidence.borderline, borderline(rows, period), limit)
    and evidence.may_lose_edge
      == (rows.count(row => histogram.is_at_risk(row.histogram, limit)) > 0)
}

pub spec fn tallies(tally: Tally, rows: [Row], limit: Edge) -> Bool {
  tally.fast == total_within(rows, limit)
    and tally.slow == total_over(rows, limit)
    and tally.fast + tally.unsure + tally.slow == total_of(rows)
}

pub proof fn evidence_gains_row(
  after: Evidence,
  before: Evidence,
  rows: [Row],
  row: Row,
  period: Period,
  limit: Edge,
) {
  claim if is_evidence_of(before, rows, period, limit)
      and after.gained(before, row.histogram, limit, period.covers(row.slot)) {
    is_evidence_of(after, rows + [row], period, limit)
  }
}
