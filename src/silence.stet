// Finds the minutes in which a server should have posted, and didn't.
import ./calendar { Grain, Period, Windows, whole }
import ./histogram { Count }
import ./minutes { Minutes, Run, minute_of, minutes_per_day, start_of }
import ./names { Pattern, is_in_group }
import ./overlaps { Overlaps }
import ./state { SlotKey, State, names_minute, servers_in }

// Whether the minute is in one of the server's spans, has ended, and has no post.
pub spec fn is_silent(state: State, server: Str, minute: Int, now: Moment) -> Bool {
  (state.roster.row(server) is some(duty) and duty.has(minute))
    and minute < minute_of(now)
    and not state.has_posted(server, minute)
}

// Returns the server's silent minutes that overlap the period. Only what it posted is read, so the
// length of a silence costs nothing.
pub fn silent_minutes(state: State, server: Str, period: Period, now: Moment) -> Minutes {
  claim if state.keeps_key_order() {
    every minute: Int {
      result.has(minute)
        == (Run.around(period).has(minute) and is_silent(state, server, minute, now))
    }
  }

  duty = state.roster.get(server) else return Minutes.empty()
  asked = Run.around(period)
  var silent = duty.minutes_in(Run { ..asked, to: min(asked.to, minute_of(now)) })
  if silent.runs.is_empty() { return silent }

  proof minutes.runs_are_in_order(silent)
  searched = Run { from: silent.runs[0].from, to: silent.runs[silent.runs.size - 1].to }
  remove_folded(edit silent, state, server, searched)
  remove_unfolded(edit silent, state, server, searched)
  silent
}

fn remove_folded(edit silent: Minutes, state: State, server: Str, searched: Run) {
  proved require every minute: Int {
    if silent.has(minute) { searched.has(minute) }
  }

  claim every minute: Int {
    silent.has(minute) == ((old silent).has(minute) and not state.has_folded(server, minute))
  }

  first: (Text, Int) = (server, searched.from.floor_div(minutes_per_day))
  end: (Text, Int) = (server, searched.to.ceil_div(minutes_per_day))
  for row in state.folded_minutes.all().from(first).before(end) {
    invariant every minute: Int {
      is_done = not _rest.rows_left().has((server, minute.floor_div(minutes_per_day)))
      silent.has(minute)
        == ((old silent).has(minute) and not (is_done and state.has_folded(server, minute)))
    }

    silent.remove_of_day(row.value(), day: row.key().1)
  }
}

// Until it's folded, a minute that was posted has a histogram, even if that has no requests.
fn remove_unfolded(edit silent: Minutes, state: State, server: Str, searched: Run) {
  proved require every minute: Int {
    if silent.has(minute) { searched.has(minute) }
  }

  proved require searched.to <= minute_of(calendar.last_moment)
  claim if state.keeps_key_order() {
    every minute: Int {
      silent.has(minute) == ((old silent).has(minute) and not state.has_unfolded(server, minute))
    }
  }

  first: SlotKey = (server, Grain.minute.name, start_of(searched.from))
  end: SlotKey = (server, Grain.minute.name, start_of(searched.to))
  keys = state.between(first, end).keys()
  prove every key: SlotKey, minute: Int {
    if searched.has(minute) and minute_of(key.2) == minute {
      names_minute(key, server, minute) == (first <= key and key < end)
    }
  }

  for at, key in keys {
    invariant every minute: Int {
      silent.has(minute)
        == ((old silent).has(minute) and every done in keys[..at] { minute_of(done.2) != minute })
    }

    minute = minute_of(key.2)
    silent.remove(Run { from: minute, to: minute + 1 })
  }
}

// How many minutes were silent, over all of a group's servers, and the most requests that they
// hide.
pub data Silence { minutes: Count, hidden: Count }

pub spec fn count_silent(state: State, server: Str, window: Run, now: Moment) -> Int {
  opaque
  range_list(window.from, window.to).count(minute => is_silent(state, server, minute, now))
}

pub spec fn max_per_minute(state: State, server: Str) -> Int {
  if state.roster.row(server) is some(duty) { duty.max_per_minute } else { 0 }
}

pub spec fn most_hidden(state: State, server: Str, window: Run, now: Moment) -> Int {
  max_per_minute(state, server) * count_silent(state, server, window, now)
}

// Whether it counts each of the group's servers that's on the roster, once.
pub spec fn is_silence_of(
  silence: Silence,
  state: State,
  group: [Pattern],
  window: Period,
  now: Moment,
) -> Bool {
  opaque
  asked = Run.around(window)
  any servers: List<Text> {
    are_on_roster(servers, state, group)
      and silence.minutes == servers.sum(server => count_silent(state, server, asked, now))
      and silence.hidden == servers.sum(server => most_hidden(state, server, asked, now))
  }
}

pub spec fn are_on_roster(servers: [Text], state: State, group: [Pattern]) -> Bool {
  servers.all_distinct(server => server) and every server: Text {
    servers.has(server) == (state.roster.row(server) is not none and is_in_group(server, group))
  }
}

pub fn silence_by_window(
  state: State,
  group: [Pattern],
  windows: Windows,
  now: Moment,
) -> List<Silence> {
  claim result.size == windows.size
  claim if state.keeps_key_order() {
    every at, window in windows { is_silence_of(result[at], state, group, window, now) }
  }

  var silent = Overlaps(windows), hidden = Overlaps(windows)
  servers = servers_in(state.roster, group)
  period = whole(windows)
  for done, server in servers {
    invariant silent.windows.size == windows.size and hidden.windows == silent.windows
    invariant every at, window in windows { silent.windows[at] == Run.around(window) }
    invariant if state.keeps_key_order() {
      every at, window in silent.windows {
        silent.total(at) == servers[..done].sum(each => count_silent(state, each, window, now))
          and hidden.total(at) == servers[..done].sum(each => most_hidden(state, each, window, now))
      }
    }

    duty = state.roster.get(server) else panic("it's on the roster")
    found = silent_minutes(state, server, period, now)
    prove every window in silent.windows {
      if state.keeps_key_order() {
        found.count_in(window) == count_silent(state, server, window, now)
      }
    }

    silent.add(found, 1)
    hidden.add(found, duty.max_per_minute)
  }

  (counts, most) = (silent.totals(), hidden.totals())
  List.filled_by(windows.size, at => Silence { minutes: counts[at], hidden: most[at] })
}
