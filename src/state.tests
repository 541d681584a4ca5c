// Returns whether the rules let 3 requests be stored, when this many were reported.
fn may_store_three(reported: Count) -> Bool {
  var after = State {}, tx = saved_state.fake_tx("", Moment.epoch())
  after.add_histogram("a", Slot.containing(:minute, Moment.epoch()), Histogram.from_edges([], [3]))
  after.reported.put("a", reported)
  saved_state.run_rules(State {}, after, edit tx)
  tx.broken_rule is none
}

test "a change can't lose a request, or make one up" {
  expect may_store_three(3) and not may_store_three(4) and not may_store_three(2)
}
