// The stored data, and the rules that every change to it follows.
part scanning, proofs/state

import server/saved_state { Tx }
import server/store
import ./calendar { Grain, Period, Slot }
import ./duty { Duty }
import ./evidence { MinRequests, Percent }
import ./histogram { Count, Edge, Histogram, is_merge_of }
import ./minutes { DayMinutes, Minutes, Run, minute_of, minutes_per_day }
import ./names { Group, Pattern, is_in_group }
import ./retries { KeyedPosts }

// A server, the name of a grain, and the start of a slot of that grain.
pub type SlotKey = (Text, Text, Moment)

pub fn slot_key(server: Str, slot: Slot) -> SlotKey { (server, slot.grain.name, slot.start) }

fn slot_of(key: SlotKey) -> Slot {
  Slot { grain: Grain.from_name(key.1) else panic("a key names a grain"), start: key.2 }
}

pub data HistogramIndexes { folds: store.Due }

pub HistogramIndexes is store.Indexes<SlotKey, Histogram> {
  fn add_keys(edit self, key: SlotKey, _histogram: Histogram) {
    @folds.add(slot_of(key).fold()?.due)
  }
}

// At least `percentile` of these servers' requests, taken together, should be within `limit`,
// in any window that isn't quiet.
pub data Target {
  percentile: Percent,
  limit: Edge,
  servers: Group,
  min_requests: MinRequests? = none,
}

pub type State {
  pub readonly histograms: store.Table<SlotKey, Histogram, store.OnDisk, HistogramIndexes> =
    store.Table(),

  // Which minutes had a histogram that has since been folded, by server and days from 1970.
  pub readonly folded_minutes: store.Table<(Text, Int), DayMinutes, store.OnDisk> = store.Table(),

  // How many requests each server has ever reported.
  pub readonly reported: store.Table<Text, Count> = store.Table(),
  pub targets: store.Table<Text, Target> = store.Table(),  // by name
  pub roster: store.Table<Text, Duty> = store.Table(),     // by server
  pub keyed_posts: KeyedPosts = store.Table(),
}

pub State is store.Tables

pub const database = saved_state.Database<State>.new()

pub State is saved_state.Stored {
  fn rules(before: State, after: State, edit tx: Tx) {
    State { histograms, folded_minutes: _, reported, targets: _, roster: _, keyed_posts: _ } = after

    adds_up = histograms.total_change(before.histograms, histogram => histogram.total)
      == reported.total_change(before.reported, count => count)

    kept_count = tx.keeps_rule("the histograms hold just the requests that were reported", adds_up)
    proved require kept_count

    // This is what makes the stored histograms stay true (honesty.stet). It's proved of every route
    // and job, and isn't checked as they run.
    if not tx.skips_proof {
      proved require after.follows(before)
    }
  }
}

pub spec fn State.initial() -> State { State {} }

// Whether a change is one post or one fold, or else leaves the requests alone.
pub spec fn State.follows(self, before: State) -> Bool {
  @has_requests_of(before)
    or any server: Text, slot: Slot, posted: Histogram {
      @follows_post(before, server, slot, posted)
    }
    or any server: Text, slot: Slot, into: Slot { @follows_fold(before, server, slot, into) }
}

pub spec fn State.has_requests_of(self, before: State) -> Bool {
  every key: SlotKey { @stored(key) == before.stored(key) }
    and @has_reports_of(before)
    and @has_minutes_of(before)
}

// A post adds to one histogram, and to the count of the server that it belongs to.
pub spec fn State.follows_post(
  self,
  before: State,
  server: Str,
  slot: Slot,
  posted: Histogram,
) -> Bool {
  key = slot_key(server, slot)
  is_merge_of(@stored(key), before.stored(key), posted)
    and every other: SlotKey { other == key or @stored(other) == before.stored(other) }
    and (@reported.row(server) is some(count)
      and count == (before.reported.row(server) else 0) + posted.total)
    and every other: Text {
      other == server or @reported.row(other) == before.reported.row(other)
    }
    and @gains_minute(before, server, minute_of(slot.start))
}

// A fold moves a slot's requests to a longer slot that contains it, of the same server.
pub spec fn State.follows_fold(self, before: State, server: Str, slot: Slot, into: Slot) -> Bool {
  from = slot_key(server, slot)
  to = slot_key(server, into)
  slot.is_part_of(into)
    and @stored(from) == Histogram.empty()
    and is_merge_of(@stored(to), before.stored(to), before.stored(from))
    and every other: SlotKey {
      other == from or other == to or @stored(other) == before.stored(other)
    }
    and @has_reports_of(before)
    and @has_minutes_of(before)
}

spec fn State.has_reports_of(self, before: State) -> Bool {
  every server: Text { @reported.row(server) == before.reported.row(server) }
}

// Whether a post is known to have named this minute.
pub spec fn State.has_posted(self, server: Str, minute: Int) -> Bool {
  @has_unfolded(server, minute) or @has_folded(server, minute)
}

pub spec fn State.has_unfolded(self, server: Str, minute: Int) -> Bool {
  any key: SlotKey {
    names_minute(key, server, minute) and @histograms.row(key) is not none
  }
}

pub spec fn names_minute(key: SlotKey, server: Str, minute: Int) -> Bool {
  key.0 == server and key.1 == Grain.minute.name and minute_of(key.2) == minute
}

pub spec fn State.has_folded(self, server: Str, minute: Int) -> Bool {
  @folded_minutes.row((server, minute.floor_div(minutes_per_day))) is some(folded)
    and folded.has(minute.floor_mod(minutes_per_day))
}

spec fn State.has_minutes_of(self, before: State) -> Bool {
  opaque
  every server: Text, minute: Int {
    @has_posted(server, minute) == before.has_posted(server, minute)
  }
}

spec fn State.gains_minute(self, before: State, poster: Str, posted: Int) -> Bool {
  opaque
  every server: Text, minute: Int {
    @has_posted(server, minute)
      == (before.has_posted(server, minute) or (server == poster and minute == posted))
  }
}

pub spec fn State.stored(self, key: SlotKey) -> Histogram {
  @histograms.row(key) else Histogram.empty()
}

pub fn State.record(edit self, server: Str, minute: Slot, posted: Histogram) {
  require minute.grain == :minute
  claim @follows_post(old self, server, minute, posted)

  @add_histogram(server, minute, posted)
  @reported.put(server, (@reported.get(server) else 0) + posted.total)
}

// Moves a minute's requests into its hour, or an hour's into its day.
pub fn State.fold(edit self, key: SlotKey) {
  claim slot_of(key).fold() is some(due) and @follows_fold(old self, key.0, slot_of(key), due.into)

  slot = slot_of(key)
  fold = slot.fold() else panic("a day never falls due")
  folded = @histograms.get(key) else panic("a row that's due is there")
  @histograms.remove(key)
  @add_histogram(key.0, fold.into, folded)
  if slot.grain == :minute { @add_folded_minute(key.0, minute_of(slot.start)) }
}

fn State.add_folded_minute(edit self, server: Str, minute: Int) {
  claim every name: Text, other: Int {
    @has_folded(name, other)
      == ((old self).has_folded(name, other) or (name == server and other == minute))
  }

  key: (Text, Int) = (server, minute.floor_div(minutes_per_day))
  of_day = minute.floor_mod(minutes_per_day)
  var folded: Minutes = @folded_minutes.get(key) else Minutes.empty()
  folded.add(Run { from: of_day, to: of_day + 1 })

  // allow(slow-guard): a day has at most 720 runs, and saving it goes through them anyway.
  @folded_minutes.put(key, folded)
}

// Adds to whatever the server already has for that slot.
fn State.add_histogram(edit self, server: Str, slot: Slot, added: Histogram) {
  key = slot_key(server, slot)
  var merged = @histograms.get(key) else Histogram.empty()
  merged.merge(added)
  @histograms.put(key, merged)
}
