import ./evidence { MinRequests, Verdict }
import ./histogram { highest_edge }

fn whole(edges: [Edge], counts: [Count]) -> Sample {
  Sample { inside: Histogram.from_edges(edges, counts) }
}

fn range(above: EdgeOrEnd, up_to: EdgeOrEnd) -> Range { Range { above, up_to } }

test "a percentile is in the bucket that has the request of its rank" {
  sample = whole([10, 20], [90, 9, 1])
  expect sample.bounds(90) == range(no_lower_edge, 10)
  expect sample.bounds(90.0001) == range(10, 20)
  expect sample.bounds(99) == range(10, 20)
  expect sample.bounds(100) == range(20, no_upper_edge)
}

test "the lowest and highest edges aren't taken for open ends" {
  sample = whole([0, highest_edge], [1, 1, 1])
  expect sample.bounds(0.0001) == range(no_lower_edge, 0)
  expect sample.bounds(50) == range(0, highest_edge)
  expect sample.bounds(100) == range(highest_edge, no_upper_edge)
}

test "there are no bounds without requests" { expect whole([10], [0, 0]).bounds(50) is none }

test "borderline requests widen the bounds only if there are enough of them to matter" {
  inside = Histogram.from_edges([10, 20], [0, 10, 0])
  few = Sample { inside, borderline: Histogram.from_edges([5, 30, 40], [9, 0, 10, 0]) }
  expect few.bounds(50) == range(10, 20)
  many = Sample { inside, borderline: Histogram.from_edges([5, 30, 40], [10, 0, 11, 0]) }
  expect many.bounds(50) == range(no_lower_edge, 40)
}

test "the largest counts don't overflow" {
  expect whole([10], [1 << 61, 1 << 61]).bounds(50.0001) == range(10, no_upper_edge)
}

// The rest checks the answers against every way that a few requests could have fallen. That shows
// what isn't proved: that no closer bound, and no firmer verdict, would have been true.

// A request that took from `above + 1` to `above + width` ns.
data Counted { above: Few, width: Width, is_borderline: Bool }
type Few = Int where 0 <= it <= 3
type Width = Int where 1 <= it <= 3
type FewCounted = List<Counted> where 1 <= it.size <= 4

fn sample_of(requests: [Counted]) -> Sample {
  var sample = Sample {}
  for request in requests {
    edit part = if request.is_borderline { sample.borderline } else { sample.inside }
    part.merge(Histogram.from_edges([request.above, request.above + request.width], [0, 1, 0]))
  }

  sample
}

// Returns each list of durations that the period could have had.
fn placements(requests: [Counted]) -> List<List<Int>> {
  var lists: List<List<Int>> = [[]]
  for request in requests {
    var longer = if request.is_borderline { copy lists } else { List<List<Int>>() }
    for list in lists {
      for extra in 1..=request.width { longer.push(list + [request.above + extra]) }
    }

    lists = longer
  }

  lists
}

type WholePercent = Int where 1 <= it <= 100

fn nearest_rank(durations: [Int], percent: WholePercent) -> Int? {
  durations.sorted().get((durations.size * percent).ceil_div(100) - 1)
}

fn plain_verdict(
  requests: [Counted],
  percent: WholePercent,
  limit: Int,
  min_requests: MinRequests,
) -> Verdict {
  are_met = placements(requests).map(durations => {
    nearest_rank(durations, percent).map(took => durations.size < min_requests or took <= limit)
  })

  if are_met.all(it => it == true) { return :met }
  if are_met.all(it => it == false) { :missed } else { :undecided }
}

// From one that leaves no window quiet, to one that's over the most requests of any test here.
const minimums: [MinRequests] = [1, 2, 3, 4, 5, 6, 7]

test "both bounds can be reached" (requests: FewCounted, percent: WholePercent) {
  values = placements(requests).filter_map(durations => nearest_rank(durations, percent))
  bounds = sample_of(requests).bounds(Percent(percent)) else panic("there are requests")
  expect values.min() == bounds.above + 1 and values.max() == bounds.up_to
}

test "a verdict is undecided only if it could go either way" (
  requests: FewCounted,
  percent: WholePercent,
  limit: Width,
) {
  for min_requests in minimums {
    expect sample_of(requests).evidence(limit).verdict(Percent(percent), min_requests)
      == plain_verdict(requests, percent, limit, min_requests)
  }
}

// Returns each way that the requests could have been counted, had there been an edge here.
fn recounts(requests: [Counted], edge: Width) -> List<List<Counted>> {
  var lists: List<List<Counted>> = [[]]
  for request in requests {
    up_to = request.above + request.width
    var sides: List<Counted> = [request]
    if request.above < edge < up_to {
      sides = [
        Counted { ..request, width: edge - request.above },
        Counted { ..request, above: edge, width: up_to - edge },
      ]
    }

    lists = lists.flat_map(list => sides.map(side => list + [side]))
  }

  lists
}

test "an edge does what the advice says" (
  requests: FewCounted,
  percent: WholePercent,
  limit: Width,
  edge: Width,
) {
  for min_requests in minimums { check_advice(requests, percent, limit, min_requests, edge) }
}

// Returns each list of up to 4 requests that are within a limit of 1, straddle it or are over it.
fn small_mixes() -> List<List<Counted>> {
  kinds = [false, true].flat_map(is_borderline => [
    Counted { above: 0, width: 1, is_borderline },
    Counted { above: 0, width: 2, is_borderline },
    Counted { above: 1, width: 1, is_borderline },
  ])

  var mixes: List<List<Counted>> = [[]]
  for kind in kinds {
    mixes = mixes.flat_map(mix => List.filled_by(5 - mix.size, n => mix + List.filled(n, kind)))
  }

  mixes
}

// A plain run draws few lists in which borderline requests make no difference.
test "an edge at the limit does what the advice says, for every mix of a few requests" {
  min_requests = each(minimums)
  for requests in small_mixes()[1..] {
    for percent in [1, 25, 34, 50, 67, 75, 100] {
      check_advice(requests, percent, 1, min_requests, 1)
    }
  }
}

fn check_advice(
  requests: [Counted],
  percent: WholePercent,
  limit: Width,
  min_requests: MinRequests,
  edge: Width,
) {
  evidence = sample_of(requests).evidence(limit)
  verdict = plain_verdict(requests, percent, limit, min_requests)
  effect = evidence.edge_effect(Percent(percent), min_requests)
  expect evidence.verdict(Percent(percent), min_requests) == verdict
  if verdict != :undecided {
    expect effect == :no_help
    return
  }

  is_decided = recounts(requests, edge)
    .map(recount => plain_verdict(recount, percent, limit, min_requests) != :undecided)
  if edge != limit {
    expect is_decided.has(false)
    return
  }

  match effect {
    :settles => expect not is_decided.has(false)
    :may_settle => expect is_decided.has(true) and is_decided.has(false)
    :no_help => expect not is_decided.has(true)
  }
}

test "silence with no posted requests gives open bounds, and no verdict or advice" {
  sample = Sample { hidden: each(1, 1 << 62) }
  percent = each<Percent>(0.0001, 50, 100)
  expect sample.bounds(percent) == range(no_lower_edge, no_upper_edge)
  evidence = sample.evidence(each(0, highest_edge))
  min_requests = each<MinRequests>(1, 1_000_000_000)
  expect evidence.verdict(percent, min_requests) == :undecided
  expect evidence.edge_effect(percent, min_requests) == :no_help
}

// It may not have happened, and may have been on either side of a limit of 1.
const hidden_request = Counted { above: 0, width: 3, is_borderline: true }

test "with silence, verdicts and advice fit every mix of a few posted and hidden requests" {
  hidden = each(1, 2)
  min_requests = each(minimums)
  unseen = List.filled(hidden, hidden_request)
  for requests in small_mixes() {
    evidence = Sample { ..sample_of(requests), hidden }.evidence(1)
    for percent in [1, 25, 34, 50, 67, 75, 100] {
      verdict = plain_verdict(requests + unseen, percent, 1, min_requests)
      expect evidence.verdict(Percent(percent), min_requests) == verdict
      could_help = verdict == :undecided
        and recounts(requests, 1)
          .any(it => plain_verdict(it + unseen, percent, 1, min_requests) != :undecided)
      expect evidence.edge_effect(Percent(percent), min_requests)
        == if could_help { :may_settle } else { :no_help }
    }
  }
}

test "with silence, both bounds can be reached" (
  requests: FewCounted,
  percent: WholePercent,
  hidden: Width,
) {
  var choices: List<List<Int>> = [[]]
  for took in [0, 3, no_upper_edge] {
    choices =
      choices.flat_map(it => List.filled_by(hidden + 1 - it.size, n => it + List.filled(n, took)))
  }

  values = placements(requests)
    .flat_map(posted => choices.filter_map(it => nearest_rank(posted + it, percent)))
  bounds = Sample { ..sample_of(requests), hidden }.bounds(Percent(percent))
    else panic("there are requests")
  expect values.min() == bounds.above + 1 and values.max() == bounds.up_to
}
