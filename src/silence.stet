// Finds the minutes in which a server should have posted, and didn't.
part proofs/silence

import ./calendar { Grain, Period, Windows, whole }
import ./groups { Groups }
import ./histogram { Count }
import ./minutes { Minutes, Run, minute_of, minutes_per_day, start_of }
import ./names { Group, Pattern, is_in_group }
import ./silence_totals { Totals }
import ./state { SlotKey, State, names_minute, servers_in }

// Whether the minute is in one of the server's spans, has ended, and has no post.
pub spec fn is_silent(state: State, server: Str, minute: Int, now: Moment) -> Bool {
  (state.roster.row(server) is some(duty) and duty.has(minute))
    and minute < minute_of(now)
    and not state.has_posted(server, minute)
}

// Returns the server's silent minutes that overlap the period. Only what it posted is read, so the
// length of a silence costs nothing.
pub fn silent_minutes(state: State, server: Str, period: Period, now: Moment) -> Minutes {
  claim if state.keeps_key_order() {
    every minute: Int {
      result.has(minute)
        == (Run.around(period).has(minute) and is_silent(state, server, minute, now))
    }
  }

  duty = state.roster.get(server) else return Minutes.empty()
  asked = Run.around(period)
  var silent = duty.minutes_in(Run { ..asked, to: min(asked.to, minute_of(now)) })
  if silent.runs.is_empty() { return silent }

  proof minutes.runs_are_in_order(silent)
  searched = Run { from: silent.runs[0].from, to: silent.runs[silent.runs.size - 1].to }
  remove_folded(edit silent, state, server, searched)
  remove_unfolded(edit silent, state, server, searched)
  silent
}

fn remove_folded(edit silent: Minutes, state: State, server: Str, searched: Run) {
  proved require every minute: Int {
    if silent.has(minute) { searched.has(minute) }
  }

  claim every minute: Int {
    silent.has(minute) == ((old silent).has(minute) and not state.has_folded(server, minute))
  }

  first: (Text, Int) = (server, searched.from.floor_div(minutes_per_day))
  end: (Text, Int) = (server, searched.to.ceil_div(minutes_per_day))
  for row in state.folded_minutes.all().from(first).before(end) {
    invariant every minute: Int {
      is_done = not _rest.rows_left().has((server, minute.floor_div(minutes_per_day)))
      silent.has(minute)
        == ((old silent).has(minute) and not (is_done and state.has_folded(server, minute)))
    }

    silent.remove_of_day(row.value(), day: row.key().1)
  }
}

// Until it's folded, a minute that was posted has a histogram, even if that has no requests.
fn remove_unfolded(edit silent: Minutes, state: State, server: Str, searched: Run) {
  proved require every minute: Int {
    if silent.has(minute) { searched.has(minute) }
  }

  proved require searched.to <= minute_of(calendar.last_moment)
  claim if state.keeps_key_order() {
    every minute: Int {
      silent.has(minute) == ((old silent).has(minute) and not state.has_unfolded(server, minute))
    }
  }

  first: SlotKey = (server, Grain.minute.name, start_of(searched.from))
  end: SlotKey = (server, Grain.minute.name, start_of(searched.to))
  keys = state.between(first, end).keys()
  prove every key: SlotKey, minute: Int {
    if searched.has(minute) and minute_of(key.2) == minute {
      names_minute(key, server, minute) == (first <= key and key < end)
    }
  }

  for at, key in keys {
    invariant every minute: Int {
      silent.has(minute)
        == ((old silent).has(minute) and every done in keys[..at] { minute_of(done.2) != minute })
    }

    minute = minute_of(key.2)
    silent.remove(Run { from: minute, to: minute + 1 })
  }
}

// How many minutes were silent, over all of a group's servers, and the most requests that they
// hide.
pub data Silence { minutes: Count, hidden: Count }

pub spec fn count_silent(state: State, server: Str, window: Run, now: Moment) -> Int {
  opaque
  range_list(window.from, window.to).count(minute => is_silent(state, server, minute, now))
}

pub spec fn max_per_minute(state: State, server: Str) -> Int {
  if state.roster.row(server) is some(duty) { duty.max_per_minute } else { 0 }
}

pub spec fn most_hidden(state: State, server: Str, window: Run, now: Moment) -> Int {
  max_per_minute(state, server) * count_silent(state, server, window, now)
}

// Whether it counts each of the group's servers that's on the roster, once.
pub spec fn is_silence_of(
  silence: Silence,
  state: State,
  group: [Pattern],
  window: Period,
  now: Moment,
) -> Bool {
  opaque
  asked = Run.around(window)
  any servers: List<Text> {
    are_on_roster(servers, state, group)
      and silence.minutes == servers.sum(server => count_silent(state, server, asked, now))
      and silence.hidden == servers.sum(server => most_hidden(state, server, asked, now))
  }
}

pub spec fn are_on_roster(servers: [Text], state: State, group: [Pattern]) -> Bool {
  servers.all_distinct(server => server) and every server: Text {
    servers.has(server) == (state.roster.row(server) is not none and is_in_group(server, group))
  }
}

pub spec fn are_silences_of(
  silences: [Silence],
  state: State,
  group: [Pattern],
  windows: [Period],
  now: Moment,
) -> Bool {
  opaque
  silences.size == windows.size
    and every at, window in windows { is_silence_of(silences[at], state, group, window, now) }
}

pub fn silence_of(state: State, group: Group, period: Period, now: Moment) -> Silence {
  claim if state.keeps_key_order() { is_silence_of(result, state, group, period, now) }

  [[only]] = silence_by_group(state, Groups([group]), [period], now)
    else panic("there's one group and one window")
  only
}

// Returns each group's silence in each window. A server's minutes are read once, however many of
// the groups it's in.
pub fn silence_by_group(
  state: State,
  groups: Groups,
  windows: Windows,
  now: Moment,
) -> List<List<Silence>> {
  claim result.size == groups.all.size and every each in result { each.size == windows.size }
  claim if state.keeps_key_order() {
    every at, group in groups.all { are_silences_of(result[at], state, group, windows, now) }
  }

  var by_group = List.filled(groups.all.size, Totals(windows))
  servers = servers_in(state.roster, groups.patterns())
  period = whole(windows)
  proof new_totals_count_nobody(by_group, state, groups, windows, now)
  for done, server in servers {
    invariant if state.keeps_key_order() {
      are_totals_of(by_group, state, groups, servers[..done], now)
    }

    duty = state.roster.get(server) else panic("it's on the roster")
    found = silent_minutes(state, server, period, now)
    prove if state.keeps_key_order() { is_found_of(found, state, server, windows, now) } by {
      found_in_each_window(found, state, server, period, windows, now)
    }

    spec before = by_group
    positions = groups.having(server)
    add_to_groups(edit by_group, positions, found, duty.max_per_minute)
    proof totals_gain_server(
      by_group,
      before,
      positions,
      found,
      state,
      groups,
      servers[..done],
      server,
      windows,
      now,
    )
  }

  silences = silences_of(by_group)
  proof all_totals_are_silences(silences, by_group, state, groups, servers, windows, now)
  silences
}

fn silences_of(by_group: [Totals]) -> List<List<Silence>> {
  claim result.size == by_group.size
    and every at, totals in by_group { are_read_from(result[at], totals) }

  by_group.map(totals => silences_in(totals))
}

fn silences_in(totals: Totals) -> List<Silence> {
  claim are_read_from(result, totals)

  (counts, most) = totals.by_window()
  List.filled_by(counts.size, at => Silence { minutes: counts[at], hidden: most[at] })
}

fn add_to_groups(edit by_group: List<Totals>, positions: [Int], found: Minutes, per_minute: Int) {
  proved require positions.all_distinct(at => at)
  claim groups_gained(by_group, old by_group, positions, found, per_minute)

  for at in positions { by_group[at].add(found, per_minute) }
}
