// The lemmas behind the promises about the store.
part of history

proof fn row_after_post(
  after: State,
  before: State,
  log: [Served],
  server: Text,
  minute: Slot,
  posted: Histogram,
  added: [Served],
  name: Text,
  slot: Slot,
) {
  require is_row_true(before, log, name, slot), after.follows_post(before, server, minute, posted)
  require is_true_of(posted, durations(added))
  require every served in added { served.server == server and served.slot == minute }
  claim is_row_true(after, log + added, name, slot)

  key = slot_key(name, slot)
  earlier = durations(stored_in(log, name, slot))
  if name == server and slot == minute {
    honesty.merged_histogram_is_true(
      after.stored(key),
      before.stored(key),
      posted,
      earlier,
      durations(added),
    )
    prove stored_in(added, name, slot) == added
    prove durations(stored_in(log + added, name, slot)) == earlier + durations(added)
  } else {
    prove key != slot_key(server, minute)
    prove stored_in(added, name, slot).size == 0
    prove stored_in(log + added, name, slot) == stored_in(log, name, slot)
  }
}

// Whether these have the same durations, in any order.
spec fn are_alike(a: [Int], b: [Int]) -> Bool {
  a.size == b.size and every limit: Int { count_within(a, limit) == count_within(b, limit) }
}

proof fn count_stored(log: [Served], server: Text, slot: Slot) {
  claim every limit: Int {
    count_within(durations(stored_in(log, server, slot)), limit) == log.count(
      served => served.server == server and served.slot == slot and served.took <= limit
    )
  }
}

proof fn count_moved(
  log: [Served],
  server: Text,
  slot: Slot,
  into: Slot,
  is_counted: fn(Int) -> Bool,
) {
  require slot != into
  claim moved(log, server, slot, into)
      .count(each => each.server == server and each.slot == into and is_counted(each.took))
    == log.count(each => each.server == server and each.slot == into and is_counted(each.took))
      + log.count(each => each.server == server and each.slot == slot and is_counted(each.took))
}

proof fn moved_requests_join(log: [Served], server: Text, slot: Slot, into: Slot) {
  require slot != into
  claim are_alike(
    durations(stored_in(moved(log, server, slot, into), server, into)),
    durations(stored_in(log, server, into)) + durations(stored_in(log, server, slot)),
  )

  count_stored(moved(log, server, slot, into), server, into)
  count_stored(log, server, into)
  count_stored(log, server, slot)
  count_moved(log, server, slot, into, _ => true)
  joined = durations(stored_in(moved(log, server, slot, into), server, into))
  prove every limit: Int {
    count_within(joined, limit)
      == count_within(durations(stored_in(log, server, into)), limit)
        + count_within(durations(stored_in(log, server, slot)), limit)
  } by {
    count_moved(log, server, slot, into, took => took <= limit)
  }
}

proof fn other_requests_stay(
  log: [Served],
  server: Text,
  slot: Slot,
  into: Slot,
  name: Text,
  other: Slot,
) {
  require name != server or (other != slot and other != into)
  claim are_alike(
    durations(stored_in(moved(log, server, slot, into), name, other)),
    durations(stored_in(log, name, other)),
  )

  count_stored(moved(log, server, slot, into), name, other)
  count_stored(log, name, other)
}

proof fn row_after_fold(
  after: State,
  before: State,
  log: [Served],
  server: Text,
  slot: Slot,
  into: Slot,
  name: Text,
  other: Slot,
) {
  require is_row_true(before, log, name, other), is_row_true(before, log, server, slot)
  require after.follows_fold(before, server, slot, into)
  claim is_row_true(after, moved(log, server, slot, into), name, other)

  key = slot_key(name, other)
  if name == server and other == into {
    honesty.merged_histogram_is_true(
      after.stored(key),
      before.stored(key),
      before.stored(slot_key(server, slot)),
      durations(stored_in(log, server, into)),
      durations(stored_in(log, server, slot)),
    )
    moved_requests_join(log, server, slot, into)
  } else if name == server and other == slot {
    prove stored_in(moved(log, server, slot, into), server, slot).size == 0
  } else {
    prove key != slot_key(server, slot) and key != slot_key(server, into)
    other_requests_stay(log, server, slot, into, name, other)
  }
}
