// The stored data, and the rules that every change to it follows.
import server/saved_state { Tx }
import server/store
import ./calendar { Slot }
import ./histogram { Histogram }

pub type Name = Text where is_name(it), "must be 1 to 200 letters, digits or any of - _ . :"

fn is_name(text: Str) -> Bool {
  1 <= text.size <= 200 and text.bytes.all(c => c.is_letter() or c.is_digit() or "-_.:".has(c))
}

// A server, the name of a grain, and the start of a slot of that grain.
pub type SlotKey = (Text, Text, Moment)

pub fn slot_key(server: Str, slot: Slot) -> SlotKey { (server, slot.grain.name, slot.start) }

pub type State { pub histograms: store.Table<SlotKey, Histogram, store.OnDisk> = store.Table() }

pub State is store.Tables

pub const database = saved_state.Database<State>.new()

pub State is saved_state.Stored {
  fn rules(_before: State, after: State, edit _tx: Tx) { State { histograms: _ } = after }
}

// Adds to whatever the server already has for that slot.
pub fn State.add_histogram(edit self, server: Str, slot: Slot, added: Histogram) {
  key = slot_key(server, slot)
  var merged = @histograms.get(key) else Histogram.empty()
  merged.merge(added)
  @histograms.put(key, merged)
}
