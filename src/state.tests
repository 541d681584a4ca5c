import ./advice
import ./review { Goal, GoalsByGroup }

// Returns whether the rules let 3 requests be stored, when this many were reported.
fn may_store_three(reported: Count) -> Bool {
  var after = State {}, tx = saved_state.fake_tx("", Moment.epoch())
  after.add_histogram("a", Slot.containing(:minute, Moment.epoch()), Histogram.from_edges([], [3]))
  after.reported.put("a", reported)
  saved_state.run_rules(State {}, after, edit tx)
  tx.broken_rule is none
}

test "a change can't lose a request, or make one up" {
  expect may_store_three(3) and not may_store_three(4) and not may_store_three(2)
}

// Names that start with one another, and slots on both sides of 1970.
const test_names = ["a", "a-", "a0", "B"]
const test_slots = [-1_000_000, -256, -1, 0, 1, 255, 256, 1_000_000]

type NameAt = Int where 0 <= it < test_names.size
type SlotAt = Int where 0 <= it < test_slots.size
data TestKey { name: NameAt, grain: Grain, slot: SlotAt }

fn TestKey.key(self) -> SlotKey {
  start = Moment.epoch() + @grain.length * test_slots[@slot]
  slot_key(test_names[@name], Slot { grain: @grain, start })
}

// This is `keeps_key_order`, which the proofs suppose.
test "the store gives just the rows between two keys" (
  stored: List<TestKey>,
  first: TestKey,
  end: TestKey,
) {
  var state = State {}
  for each in stored + [first, end] { state.histograms.put(each.key(), Histogram.empty()) }
  expect state.between(first.key(), end.key()).keys()
    == state.histograms.all().keys().filter(key => first.key() <= key and key < end.key())
}

test "advice names a server whose hour is folded, when another's minute isn't yet" {
  var state = State {}
  minute = Slot.containing(:minute, Moment.epoch() + 1m)
  for server in ["a", "b"] {
    state.record(server, minute, Histogram.from_edges([10, 30], [0, 1, 0]))
  }

  state.fold(slot_key("a", minute))

  var targets: GoalsByGroup = Map()
  targets[["*"]] = [Goal { name: "median", percentile: 50, limit: 20 }]
  windows = Period { from: Moment.epoch(), to: minute.end() }.split(:minute, 2)
    else panic("it has two minutes")
  advised = advice.advise(state, targets, windows).suggestions[0]
  expect advised.may_settle == 1 and advised.servers.keys() == ["a", "b"]
}
