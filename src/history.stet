// The promises of honesty.stet, carried from the posts, through the store and its folds, to the
// answers. None of this is built into the program.
//
// A new store is true of no requests, and each kind of change that `State.follows` allows keeps it
// true. The last two lemmas start from what `gather` and `evidence_by_group` claim. They also
// take the durations of any hidden requests, which hidden.stet shows that there's room for.
part proofs/history

import ./calendar { Period, Slot }
import ./evidence { Evidence, MinRequests, Percent }
import ./histogram { Edge, Histogram, no_lower_edge, no_upper_edge }
import ./honesty { Truth, count_within, is_met, is_percentile, is_true_of, true_verdict }
import ./names { Pattern, is_in_group }
import ./rows {
  borderline, inside, is_evidence_of, is_sample_of, total_of, total_over, total_within,
}
import ./sample { Sample }
import ./state { Row, State, slot_key }

pub type Nanoseconds = Int where it >= 0

// A request as it really happened, and the slot that it's stored in now.
pub data Served { server: Text, at: Moment, took: Nanoseconds, slot: Slot }

pub spec fn durations(log: [Served]) -> [Int] { log.map(served => served.took) }

spec fn stored_in(log: [Served], server: Text, slot: Slot) -> [Served] {
  log.filter(served => served.server == server and served.slot == slot)
}

// Whether the store has just these requests, each under its own server, in a slot that it happened
// in, and in a histogram that's true of it.
pub spec fn holds(state: State, log: [Served]) -> Bool {
  are_in_their_slots(log) and are_stored(state, log) and are_reported(state, log)
}

spec fn are_in_their_slots(log: [Served]) -> Bool {
  every served in log { served.slot.has(served.at) }
}

spec fn are_stored(state: State, log: [Served]) -> Bool {
  every server: Text, slot: Slot { is_row_true(state, log, server, slot) }
}

spec fn is_row_true(state: State, log: [Served], server: Text, slot: Slot) -> Bool {
  opaque
  is_true_of(state.stored(slot_key(server, slot)), durations(stored_in(log, server, slot)))
}

spec fn are_reported(state: State, log: [Served]) -> Bool {
  every server: Text {
    (state.reported.row(server) else 0) == log.count(served => served.server == server)
  }
}

pub proof fn new_store_holds_nothing() { claim holds(State.initial(), []) }

pub proof fn post_adds_its_requests(
  after: State,
  before: State,
  log: [Served],
  server: Text,
  minute: Slot,
  posted: Histogram,
  added: [Served],
) {
  require holds(before, log), after.follows_post(before, server, minute, posted)
  require is_true_of(posted, durations(added))
  require every served in added {
    served.server == server and served.slot == minute and minute.has(served.at)
  }

  claim holds(after, log + added)

  prove every name: Text, slot: Slot { is_row_true(after, log + added, name, slot) } by {
    row_after_post(after, before, log, server, minute, posted, added, name, slot)
  }
}

// The same requests, with those of one slot now stored in another.
pub spec fn moved(log: [Served], server: Text, slot: Slot, into: Slot) -> [Served] {
  log.map(served => if served.server == server and served.slot == slot {
    Served { ..served, slot: into }
  } else {
    served
  })
}

pub proof fn fold_keeps_the_requests(
  after: State,
  before: State,
  log: [Served],
  server: Text,
  slot: Slot,
  into: Slot,
) {
  require holds(before, log), after.follows_fold(before, server, slot, into)
  claim holds(after, moved(log, server, slot, into))

  prove every name: Text, other: Slot {
    is_row_true(after, moved(log, server, slot, into), name, other)
  } by {
    row_after_fold(after, before, log, server, slot, into, name, other)
  }
}

pub proof fn other_changes_keep_the_requests(after: State, before: State, log: [Served]) {
  require holds(before, log), after.has_requests_of(before)
  claim holds(after, log)
}

// The durations of the requests that a question is really about.
pub spec fn asked_about(log: [Served], group: [Pattern], period: Period) -> [Int] {
  durations(log.filter(served => is_in_group(served.server, group) and period.has(served.at)))
}

pub proof fn gathered_bounds_are_true(
  state: State,
  log: [Served],
  group: [Pattern],
  period: Period,
  rows: [Row],
  sample: Sample,
  hidden: [Int],
  percent: Percent,
  value: Int,
) {
  require holds(state, log), state.finds(rows, group, period), is_sample_of(sample, rows, period)
  require hidden.size <= sample.hidden, every took in hidden { 0 <= took <= Int.max_value() }

  spec asked = asked_about(log, group, period) + hidden
  claim sample.fewest_requests() <= asked.size <= sample.most_requests()
  claim if is_percentile(asked, percent, value) {
    sample.bounds(percent) is some(range)
      and (range.above == no_lower_edge or range.above < value)
      and (range.up_to == no_upper_edge or value <= range.up_to)
  }

  truth = Truth { ..truth_of(log, group, period), hidden }
  rows_fit_truth(state, log, group, period, rows)
  truth_is_what_was_asked(log, group, period)
  prove truth.fits(sample)
  if is_percentile(asked, percent, value) {
    percentile_is_a_duration(
      log.filter(each => is_in_group(each.server, group) and period.has(each.at)),
      hidden,
      percent,
      value,
    )
    honesty.percentile_is_within_bounds(sample, truth, percent, value)
  }
}

pub proof fn gathered_verdict_is_true(
  state: State,
  log: [Served],
  group: [Pattern],
  window: Period,
  rows: [Row],
  evidence: Evidence,
  hidden: [Int],
  percent: Percent,
  limit: Edge,
  min_requests: MinRequests,
) {
  require holds(state, log),
    state.finds(rows, group, window),
    is_evidence_of(evidence, rows, window, limit),
    hidden.size <= evidence.hidden

  spec asked = asked_about(log, group, window) + hidden
  claim match evidence.verdict(percent, min_requests) {
    :undecided =>
      evidence.inside.unsure > 0 or evidence.borderline.total() > 0 or evidence.hidden > 0
    decided => decided == true_verdict(asked, percent, limit, min_requests)
  }

  truth = Truth { ..truth_of(log, group, window), hidden }
  rows_fit_truth(state, log, group, window, rows)
  truth_is_what_was_asked(log, group, window)
  honesty.verdict_is_true(evidence, truth, percent, limit, min_requests)
}
