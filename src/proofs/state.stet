// Lemmas about the keys of the stored histograms.
part of state

proof fn key_names_one_slot(server: Text, slot: Slot) {
  claim every name: Text, other: Slot {
    (slot_key(name, other) == slot_key(server, slot)) == (name == server and other == slot)
  }
}

// The keys from `first` up to `end` are those of the server's slots that overlap the period.
proof fn keys_of_period(server: Text, grain: Grain, period: Period, first: SlotKey, end: SlotKey) {
  require first == slot_key(server, Slot.containing(grain, period.from))
  require end.0 == server, end.1 == grain.name, end.2 == period.to
  claim every key: SlotKey {
    (first <= key and key < end)
      == (key.0 == server and key.1 == grain.name and first.2 <= key.2 < end.2)
  }

  claim every slot: Slot {
    (slot.grain.name == grain.name and first.2 <= slot.start < end.2)
      == (slot.grain == grain and period.overlaps(slot))
  }
}
