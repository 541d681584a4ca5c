// The stored data, and the rules that every change to it follows.
import server/saved_state { Tx }
import server/store
import ./calendar { Grain, Period, Slot }
import ./evidence { Percent }
import ./histogram { Count, Edge, Histogram }
import ./names { Group, Pattern }

// A server, the name of a grain, and the start of a slot of that grain.
pub type SlotKey = (Text, Text, Moment)

fn slot_key(server: Str, slot: Slot) -> SlotKey { (server, slot.grain.name, slot.start) }

fn slot_of(key: SlotKey) -> Slot {
  Slot { grain: Grain.from_name(key.1) else panic("a key names a grain"), start: key.2 }
}

pub data HistogramIndexes { folds: store.Due }

pub HistogramIndexes is store.Indexes<SlotKey, Histogram> {
  fn add_keys(edit self, key: SlotKey, _histogram: Histogram) {
    @folds.add(slot_of(key).fold()?.due)
  }
}

// At least `percentile` of these servers' requests, taken together, should be within `limit`.
pub data Target { percentile: Percent, limit: Edge, servers: Group }

pub type State {
  pub readonly histograms: store.Table<SlotKey, Histogram, store.OnDisk, HistogramIndexes> =
    store.Table(),

  // How many requests each server has ever reported.
  pub readonly reported: store.Table<Text, Count> = store.Table(),
  pub targets: store.Table<Text, Target> = store.Table(),  // by name
}

pub State is store.Tables

pub const database = saved_state.Database<State>.new()

pub State is saved_state.Stored {
  fn rules(before: State, after: State, edit tx: Tx) {
    State { histograms, reported, targets: _ } = after

    adds_up = histograms.total_change(before.histograms, histogram => histogram.total)
      == reported.total_change(before.reported, count => count)

    kept_count = tx.keeps_rule("the histograms hold just the requests that were reported", adds_up)
    proved require kept_count
  }
}

pub fn State.record(edit self, server: Str, minute: Slot, posted: Histogram) {
  @add_histogram(server, minute, posted)
  @reported.put(server, (@reported.get(server) else 0) + posted.total)
}

// Moves a minute's requests into its hour, or an hour's into its day.
pub fn State.fold(edit self, key: SlotKey) {
  fold = slot_of(key).fold() else panic("a day never falls due")
  folded = @histograms.get(key) else panic("a row that's due is there")
  @histograms.remove(key)
  @add_histogram(key.0, fold.into, folded)
}

// Adds to whatever the server already has for that slot.
fn State.add_histogram(edit self, server: Str, slot: Slot, added: Histogram) {
  key = slot_key(server, slot)
  var merged = @histograms.get(key) else Histogram.empty()
  merged.merge(added)
  @histograms.put(key, merged)
}

// Returns each server that has posted and is in the group, once and in order.
pub fn State.servers_in(self, group: [Pattern]) -> List<Text> {
  var servers = Set<Text>()
  for pattern in group {
    if pattern.strip_suffix("*") is some(prefix) {
      servers.extend(@reported.all().with_prefix(prefix).keys())
    } else if @reported.has(pattern) {
      servers.add(pattern)
    }
  }

  servers.keys().sorted()
}

// Visits each of the server's histograms whose slot shares any time with the period.
pub fn State.scan(self, server: Str, period: Period, visit: fn(Slot, Histogram)) {
  for grain in Grain.all {
    first = slot_key(server, Slot.containing(grain, period.from))
    for row in @histograms.all().from(first).before((server, grain.name, period.to)) {
      visit(Slot { grain, start: row.key().2 }, row.value())
    }
  }
}
