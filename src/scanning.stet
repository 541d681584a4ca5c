// Finds the stored histograms for a period and a group of servers.
part of state

pub spec fn State.is_member(self, server: Str, group: [Pattern]) -> Bool {
  @reported.row(server) is not none and is_in_group(server, group)
}

// Returns each server that has a row in the table and is in the group, once and in order.
pub fn servers_in<V: Copy + Owned>(
  by_server: store.Table<Text, V>,
  group: [Pattern],
) -> List<Text> {
  claim every server: Text {
    result.has(server) == (by_server.row(server) is not none and is_in_group(server, group))
  }

  claim result.all_distinct(server => server)

  var servers = Set<Text>()
  for at, pattern in group {
    invariant every server: Text {
      servers.has(server)
        == (by_server.row(server) is not none and is_in_group(server, group[..at]))
    }

    if pattern.strip_suffix("*") is some(prefix) {
      servers.extend(by_server.all().with_prefix(prefix).keys())
    } else if by_server.has(pattern) {
      servers.add(pattern)
    }
  }

  servers.keys().sorted()
}

pub data Row { server: Text, slot: Slot, histogram: Histogram }
pub type Visited = ProofOnly<List<Row>>

pub spec fn Row.key(self) -> SlotKey { slot_key(@server, @slot) }
pub spec fn State.has_row(self, row: Row) -> Bool { @histograms.row(row.key()) == row.histogram }

// Whether these are just the group's rows that share any time with the period, each listed once.
pub spec fn State.finds(self, rows: [Row], group: [Pattern], period: Period) -> Bool {
  every row: Row {
    is_wanted = @has_row(row) and @is_member(row.server, group) and period.overlaps(row.slot)
    rows.count_of(row) == if is_wanted { 1 } else { 0 }
  }
}

// Visits each of the group's histograms whose slot shares any time with the period, a server at a
// time. For proofs, it returns the rows that it visited.
pub fn State.scan(
  self,
  group: [Pattern],
  period: Period,
  visit: fn(Str, Slot, Histogram),
) -> Visited {
  claim if @keeps_key_order() { @finds(result, group, period) }

  var seen: Visited = proof_only([])
  servers = servers_in(@reported, group)
  for at, server in servers {
    invariant if @keeps_key_order() {
      every row: Row {
        seen.count_of(row)
          == if servers[..at].has(row.server) { @times_found(row, period) } else { 0 }
      }
    }

    for done, grain in Grain.all {
      invariant if @keeps_key_order() {
        every row: Row {
          is_done =
            servers[..at].has(row.server) or (row.server == server and Int(row.slot.grain) < done)
          seen.count_of(row) == if is_done { @times_found(row, period) } else { 0 }
        }
      }

      walk = @walk(server, grain, period)
      spec all = walk.rows_left()
      spec earlier = seen
      for found in walk {
        invariant if @keeps_key_order() {
          every row: Row {
            is_done = all.get(row.key()) == row.histogram and not _rest.rows_left().has(row.key())
            seen.count_of(row) == earlier.count_of(row) + if is_done { 1 } else { 0 }
          }
        }

        key = found.key()
        slot = Slot { grain, start: key.2 }
        histogram = found.value()
        prove all.get(key) == histogram
        prove if @keeps_key_order() { key == slot_key(server, slot) }
        proof key_names_one_slot(server, slot)
        visit(server, slot, histogram)
        seen = proof_only(seen + [Row { server, slot, histogram }])
      }
    }
  }

  seen
}

spec fn State.times_found(self, row: Row, period: Period) -> Int {
  opaque

  claim 0 <= result <= 1

  if @has_row(row) and period.overlaps(row.slot) { 1 } else { 0 }
}

// Returns a server's rows of one grain that share any time with the period.
fn State.walk(self, server: Str, grain: Grain, period: Period) -> Walk {
  from self
  claim if @keeps_key_order() {
    every key: SlotKey {
      if result.rows_left().has(key) { key.0 == server and key.1 == grain.name }
    }
  }

  claim if @keeps_key_order() {
    every row: Row {
      (result.rows_left().get(row.key()) == row.histogram)
        == (row.server == server and row.slot.grain == grain and @times_found(row, period) == 1)
    }
  }

  first = slot_key(server, Slot.containing(grain, period.from))
  end: SlotKey = (server, grain.name, period.to)
  proof keys_of_period(server, grain, period, first, end)
  @between(first, end)
}

pub type Walk = store.Iter<SlotKey, Histogram, store.OnDisk>

pub fn State.between(self, first: SlotKey, end: SlotKey) -> Walk {
  from self

  @histograms.all().from(first).before(end)
}

// Whether the store gives just the rows between two keys, as it's documented to. The prover knows
// that of keys with one or two parts, but not of these, so the claims suppose it and it's tested.
pub spec fn State.keeps_key_order(self) -> Bool {
  opaque
  every first: SlotKey, end: SlotKey, key: SlotKey {
    @between(first, end).rows_left().get(key)
      == if first <= key and key < end { @histograms.row(key) } else { none }
  }
}
