import ./advice
import ./duty { Span }
import ./gathering { Goal, GroupedGoals }
import ./minutes { start_of }
import ./silence { silent_minutes }

// Returns whether the rules let 3 requests be stored, when this many were reported.
fn may_store_three(reported: Count) -> Bool {
  var after = State {}, tx = saved_state.fake_tx("", Moment.epoch())
  after.add_histogram("a", Slot.containing(:minute, Moment.epoch()), Histogram.from_edges([], [3]))
  after.reported.put("a", reported)
  saved_state.run_rules(State {}, after, edit tx)
  tx.broken_rule is none
}

test "a change can't lose a request, or make one up" {
  expect may_store_three(3) and not may_store_three(4) and not may_store_three(2)
}

// Names that start with one another, and slots on both sides of 1970.
const test_names = ["a", "a-", "a0", "B"]
const test_slots = [-1_000_000, -256, -1, 0, 1, 255, 256, 1_000_000]

type NameAt = Int where 0 <= it < test_names.size
type SlotAt = Int where 0 <= it < test_slots.size
data TestKey { name: NameAt, grain: Grain, slot: SlotAt }

fn TestKey.key(self) -> SlotKey {
  start = Moment.epoch() + @grain.length * test_slots[@slot]
  slot_key(test_names[@name], Slot { grain: @grain, start })
}

// This is `keeps_key_order`, which the proofs suppose.
test "the store gives just the rows between two keys" (
  stored: List<TestKey>,
  first: TestKey,
  end: TestKey,
) {
  var state = State {}
  for each in stored + [first, end] { state.histograms.put(each.key(), Histogram.empty()) }
  expect state.between(first.key(), end.key()).keys()
    == state.histograms.all().keys().filter(key => first.key() <= key and key < end.key())
}

test "advice names a server whose hour is folded, when another's minute isn't yet" {
  var state = State {}
  minute = Slot.containing(:minute, Moment.epoch() + 1m)
  for server in ["a", "b"] {
    state.record(server, minute, Histogram.from_edges([10, 30], [0, 1, 0]))
  }

  state.fold(slot_key("a", minute))

  goal = Goal { name: "median", percentile: 50, limit: 20, min_requests: 1 }
  goals = GroupedGoals(Map.of_pairs([(["*"], [goal])]))
  windows = Period { from: Moment.epoch(), to: minute.end() }.split(:minute, 2)
    else panic("it has two minutes")
  advised = advice.advise(state, goals, windows, now: minute.end()).suggestions[0]
  expect advised.may_settle == 1 and advised.servers == ["a", "b"]
}

const midnight = minute_of(Moment.from_seconds(1_803_859_200))

// Minutes from midnight, on both sides of where hours and days end.
const offsets = [-1441, -1440, -61, -60, -2, -1, 0, 1, 59, 60, 1439, 1440]

type Offset = Int where 0 <= it < offsets.size
type Host = a | a0
type Step = post(Host, Offset) | fold(u8)

fn time_at(offset: Int) -> Moment { start_of(midnight + offset) }

test "the silent minutes are those that were never posted, in any order of posts and folds" (
  steps: List<Step>,
) {
  var state = State {}, posted = List<Int>()
  state.roster.put("a", Duty {
    max_per_minute: 1,
    spans: [Span { from: time_at(-1440), to: none }],
  })

  for step in steps {
    match step {
      :post(host, at) => {
        state.record(host.name, Slot.containing(:minute, time_at(offsets[at])), Histogram.empty())
        if host == :a and -1440 <= offsets[at] < 1440 { posted.push_unique(midnight + offsets[at]) }
      }
      :fold(choice) => {
        keys = state.histograms.all().keys().filter(key => key.1 != "day")
        if not keys.is_empty() { state.fold(keys[choice % keys.size]) }
      }
    }

    // There's a gap between any two of these that aren't consecutive.
    fences = [midnight - 1441] + posted.sorted() + [midnight + 1440]
    gaps = List.filled_by(fences.size - 1, at => Run { from: fences[at] + 1, to: fences[at + 1] })
    period = Period { from: time_at(-3000), to: time_at(3000) }
    expect silent_minutes(state, "a", period, now: time_at(1441) - 1us).runs
      == gaps.filter(gap => gap.from < gap.to)
  }
}
