// What the buckets show about one limit, and whether enough requests were within it.
import ./histogram { Count, Edge, Histogram, Tally, is_at_risk, known_over, known_within }

pub type Percent = Decimal(4) where 0 < it <= 100

const all_percent: Percent = 100

// A window that had some requests, but fewer than this, is quiet. It's met however slow they were.
pub type MinRequests = Int where 1 <= it <= 1_000_000_000

pub const never_quiet: MinRequests = 1

// The tallies of a Sample's two parts, and the most requests that its silence may hide.
pub data Evidence {
  inside: Tally = Tally {},
  borderline: Tally = Tally {},
  hidden: Count = 0,

  // Whether widening might have rounded away an edge at the limit, in any of their histograms.
  may_lose_edge: Bool = false,
}

// Whether this is `before` with one more histogram's tally at the limit.
pub spec fn Evidence.gained(
  self,
  before: Evidence,
  added: Histogram,
  limit: Edge,
  is_inside: Bool,
) -> Bool {
  opaque
  @may_lose_edge == (before.may_lose_edge or is_at_risk(added, limit))
    and @hidden == before.hidden
    and if is_inside {
      adds_tally(@inside, before.inside, added, limit) and @borderline == before.borderline
    } else {
      adds_tally(@borderline, before.borderline, added, limit) and @inside == before.inside
    }
}

spec fn adds_tally(after: Tally, before: Tally, added: Histogram, limit: Edge) -> Bool {
  fast = known_within(added.buckets, limit)
  slow = known_over(added.buckets, limit)
  after.fast == before.fast + fast
    and after.slow == before.slow + slow
    and after.unsure == before.unsure + added.total - fast - slow
}

pub type Verdict = met | missed | undecided | no_requests

pub fn Evidence.verdict(self, percent: Percent, min_requests: MinRequests) -> Verdict {
  if @inside.total() == 0 {
    // The period may have had no requests, and then nothing was met or missed.
    return if @borderline.total() == 0 and @hidden == 0 { :no_requests } else { :undecided }
  }

  if @may_be_quiet(min_requests) {
    return if @is_enough_unless_quiet(percent, min_requests) { :met } else { :undecided }
  }

  if @is_enough_at_worst(percent) { return :met }
  if @is_enough_at_best(percent) { :undecided } else { :missed }
}

fn Evidence.may_be_quiet(self, min_requests: MinRequests) -> Bool { @inside.total() < min_requests }

// What would have become of an undecided verdict if every histogram had had an edge at the limit.
// No other edge is sure to help, since the straddling requests could all be on the limit's side of
// it.
pub type EdgeEffect = settles | may_settle | no_help

pub fn Evidence.edge_effect(self, percent: Percent, min_requests: MinRequests) -> EdgeEffect {
  if @verdict(percent, min_requests) != :undecided { return :no_help }

  // No edge reveals hidden requests, or whether the window was quiet.
  can_promise = @hidden == 0 and not @may_be_quiet(min_requests)
  if can_promise and @is_decided_by_inside(percent) and not @may_lose_edge { return :settles }

  if_fast = Evidence { ..self, inside: all_fast(@inside), borderline: all_fast(@borderline) }
  if_slow = Evidence { ..self, inside: all_slow(@inside), borderline: all_slow(@borderline) }
  if if_fast.verdict(percent, min_requests) == :met
      or if_slow.verdict(percent, min_requests) == :missed {
    :may_settle
  } else {
    :no_help
  }
}

// An edge can't tell which borderline requests were in the period. So it's sure to give a verdict
// only if they make no difference to how many of the others have to be within the limit.
fn Evidence.is_decided_by_inside(self, percent: Percent) -> Bool {
  maybe_fast = @borderline.fast + @borderline.unsure
  maybe_slow = @borderline.slow + @borderline.unsure
  needed_at_best = fewest_enough(@inside.total() + maybe_fast, percent) - maybe_fast
  needed_at_worst = fewest_enough(@inside.total() + maybe_slow, percent)
  @inside.total() > 0 and needed_at_best == needed_at_worst
}

fn all_fast(tally: Tally) -> Tally { Tally { fast: tally.fast + tally.unsure, slow: tally.slow } }
fn all_slow(tally: Tally) -> Tally { Tally { fast: tally.fast, slow: tally.slow + tally.unsure } }

// In the worst case, every unsure request was slow, and the period had none of the borderline
// requests that were fast, but all of the others. Its silence was full of slow ones.
pub fn Evidence.is_enough_at_worst(self, percent: Percent) -> Bool {
  is_enough(@inside.fast, @most_slow(), percent)
}

fn Evidence.most_slow(self) -> Count {
  @inside.slow + @inside.unsure + @borderline.slow + @borderline.unsure + @hidden
}

// If that case is quiet, the worst one also has just enough of the fast borderline requests not to
// be. There may be too few of them for that.
fn Evidence.is_enough_unless_quiet(self, percent: Percent, min_requests: MinRequests) -> Bool {
  slow = @most_slow()
  fast = max(@inside.fast, min_requests - slow)
  fast > @inside.fast + @borderline.fast or is_enough(fast, slow, percent)
}

// The best case is the reverse. It takes at least one request to be within the limit.
pub fn Evidence.is_enough_at_best(self, percent: Percent) -> Bool {
  fast = @inside.fast + @inside.unsure + @borderline.fast + @borderline.unsure + @hidden
  fast > 0 and is_enough(fast, @inside.slow, percent)
}

fn is_enough(fast: Int, slow: Int, percent: Percent) -> Bool {
  i128(fast) * all_percent.units >= (i128(fast) + slow) * percent.units
}

// How many of these requests have to be within a limit for it to be met.
fn fewest_enough(requests: Count, percent: Percent) -> Count {
  Count((i128(requests) * percent.units + all_percent.units - 1) / all_percent.units)
}
