// The answers that combine histograms over a period and a group of servers.
import json { Json, RawJson }
import server/http
import ./calendar { Period }
import ./evidence { Percent }
import ./histogram { Count, Histogram }
import ./inputs
import ./names { Group, Pattern }
import ./numbers { RequestCount }
import ./rows { is_sample_of }
import ./sample { Sample }
import ./silence { silence_of }
import ./state { Row, State, Visited }

data ServerView { name: Text, requests: Count }
pub data Servers is Json { servers: List<ServerView> }

pub fn list_servers(state: State) -> Servers {
  Servers {
    servers: state.reported.all().map(row => ServerView { name: row.key(), requests: row.value() }),
  }
}

// What was found for a question, along with the servers that it came from.
data Findings { sample: Sample, servers: List<Text>, rows: Visited }

fn gather(state: State, group: [Pattern], period: Period) -> Findings {
  claim if state.keeps_key_order() { state.finds(result.rows, group, period) }
  claim is_sample_of(result.sample, result.rows, period)

  var sample = Sample {}, servers = List<Text>()
  spec var seen: [Row] = []
  prove is_sample_of(sample, seen, period)  // This stays true after each row.
  visited = state.scan(group, period, (server, slot, histogram) => {
    spec before = sample
    sample.add(histogram, is_inside: period.covers(slot))
    if servers.last() != server { servers.push(server) }

    spec row = Row { server, slot, histogram }
    proof rows.sample_gains_row(sample, before, seen, row, period)
    spec seen = seen + [row]
  })

  prove seen == visited
  Findings { sample, servers, rows: visited }
}

fn request_count(sample: Sample) -> RequestCount {
  RequestCount { at_least: sample.fewest_requests(), at_most: sample.most_requests() }
}

pub data HistogramQuery is http.Query { from: Moment, to: Moment, server: Group }

data BucketView { above_ms: RawJson?, up_to_ms: RawJson?, count: Count }
BucketView is Json { writes_null = true }

pub data HistogramView is Json {
  servers: List<Text>,
  requests: RequestCount,
  buckets: List<BucketView>,
  borderline_buckets: List<BucketView>,
}

pub fn merged_histogram(state: State, query: HistogramQuery, _now: Moment) -> HistogramView {
  period = inputs.period(query.from, query.to)
  Findings { sample, servers, rows: _ } = gather(state, query.server, period)
  HistogramView {
    servers,
    requests: request_count(sample),
    buckets: bucket_views(sample.inside),
    borderline_buckets: bucket_views(sample.borderline),
  }
}

fn bucket_views(histogram: Histogram) -> List<BucketView> {
  histogram.buckets.map(bucket => BucketView {
    above_ms: numbers.edge_json(bucket.range.above),
    up_to_ms: numbers.edge_json(bucket.range.up_to),
    count: bucket.count,
  })
}

type Percents = List<Percent> where 1 <= it.size <= 100, "must have 1 to 100 percentiles"

pub data PercentilesQuery is http.Query { from: Moment, to: Moment, server: Group, p: Percents }

data BoundsView { percentile: RawJson, above_ms: RawJson?, up_to_ms: RawJson? }
BoundsView is Json { writes_null = true }

pub data Percentiles is Json {
  servers: List<Text>,
  requests: RequestCount,
  percentiles: List<BoundsView>,
  silent_minutes: Count,
}

pub fn percentile_bounds(state: State, query: PercentilesQuery, now: Moment) -> Percentiles {
  period = inputs.period(query.from, query.to)
  Findings { sample: posted, servers, rows: _ } = gather(state, query.server, period)
  silent = silence_of(state, query.server, period, now)
  sample = Sample { ..posted, hidden: silent.hidden }
  percentiles = query.p.filter_map(percent => bounds_view(sample, percent))
  Percentiles {
    servers,
    requests: request_count(sample),
    percentiles,
    silent_minutes: silent.minutes,
  }
}

fn bounds_view(sample: Sample, percent: Percent) -> BoundsView? {
  bounds = try sample.bounds(percent)
  BoundsView {
    percentile: numbers.percent_json(percent),
    above_ms: numbers.edge_json(bounds.above),
    up_to_ms: numbers.edge_json(bounds.up_to),
  }
}
