// The promises of honesty.stet, carried from the posts, through the store and its folds, to the
// answers. None of this is built into the program.
//
// A new store is true of no requests, and each kind of change that `State.follows` allows keeps it
// true.
part proofs/history

import ./calendar { Period, Slot }
import ./histogram { Histogram }
import ./honesty { count_within, is_true_of }
import ./state { State, slot_key }

// A request as it really happened, and the slot that it's stored in now.
pub data Served { server: Text, at: Moment, took: Int, slot: Slot }

pub spec fn durations(log: [Served]) -> [Int] { log.map(served => served.took) }

spec fn stored_in(log: [Served], server: Text, slot: Slot) -> [Served] {
  log.filter(served => served.server == server and served.slot == slot)
}

// Whether the store has just these requests, each under its own server, in a slot that it happened
// in, and in a histogram that's true of it.
pub spec fn holds(state: State, log: [Served]) -> Bool {
  are_in_their_slots(log) and are_stored(state, log) and are_reported(state, log)
}

spec fn are_in_their_slots(log: [Served]) -> Bool {
  every served in log { served.slot.has(served.at) }
}

spec fn are_stored(state: State, log: [Served]) -> Bool {
  every server: Text, slot: Slot { is_row_true(state, log, server, slot) }
}

spec fn is_row_true(state: State, log: [Served], server: Text, slot: Slot) -> Bool {
  opaque
  is_true_of(state.stored(slot_key(server, slot)), durations(stored_in(log, server, slot)))
}

spec fn are_reported(state: State, log: [Served]) -> Bool {
  every server: Text {
    (state.reported.row(server) else 0) == log.count(served => served.server == server)
  }
}

pub proof fn new_store_holds_nothing() { claim holds(State.initial(), []) }

pub proof fn post_adds_its_requests(
  after: State,
  before: State,
  log: [Served],
  server: Text,
  minute: Slot,
  posted: Histogram,
  added: [Served],
) {
  require holds(before, log), after.follows_post(before, server, minute, posted)
  require is_true_of(posted, durations(added))
  require every served in added {
    served.server == server and served.slot == minute and minute.has(served.at)
  }

  claim holds(after, log + added)

  prove every name: Text, slot: Slot { is_row_true(after, log + added, name, slot) } by {
    row_after_post(after, before, log, server, minute, posted, added, name, slot)
  }
}

// The same requests, with those of one slot now stored in another.
pub spec fn moved(log: [Served], server: Text, slot: Slot, into: Slot) -> [Served] {
  log.map(served => if served.server == server and served.slot == slot {
    Served { ..served, slot: into }
  } else {
    served
  })
}

pub proof fn fold_keeps_the_requests(
  after: State,
  before: State,
  log: [Served],
  server: Text,
  slot: Slot,
  into: Slot,
) {
  require holds(before, log), after.follows_fold(before, server, slot, into)
  claim holds(after, moved(log, server, slot, into))

  prove every name: Text, other: Slot {
    is_row_true(after, moved(log, server, slot, into), name, other)
  } by {
    row_after_fold(after, before, log, server, slot, into, name, other)
  }
}

pub proof fn other_changes_keep_the_requests(after: State, before: State, log: [Served]) {
  require holds(before, log), after.has_requests_of(before)
  claim holds(after, log)

  prove every server: Text, slot: Slot { is_row_true(after, log, server, slot) } by {
    prove is_row_true(before, log, server, slot)
  }
}
