// The promise about requests that were never posted. None of this is built into the program.
part proofs/hidden

import ./calendar { Period }
import ./minutes { Run, minute_of }
import ./names { Pattern, is_in_group }
import ./silence {
  Silence, are_on_roster, count_silent, is_silence_of, is_silent, max_per_minute, most_hidden,
}
import ./state { State }

pub data Unposted { server: Text, at: Moment, took: Int } where took >= 0

// Whether these were all in silent minutes, and no minute had more than its `max_per_minute`.
pub spec fn hides(state: State, unposted: [Unposted], now: Moment) -> Bool {
  every server: Text, minute: Int {
    unposted.count(each => each.server == server and minute_of(each.at) == minute)
      <= if is_silent(state, server, minute, now) { max_per_minute(state, server) } else { 0 }
  }
}

// The durations of those that a question is about.
pub spec fn hidden_durations(unposted: [Unposted], group: [Pattern], period: Period) -> [Int] {
  unposted
    .filter(each => is_in_group(each.server, group) and period.has(each.at))
    .map(each => each.took)
}

pub proof fn silence_has_room(
  state: State,
  unposted: [Unposted],
  group: [Pattern],
  period: Period,
  now: Moment,
  found: Silence,
) {
  require hides(state, unposted, now), is_silence_of(found, state, group, period, now)
  claim hidden_durations(unposted, group, period).size <= found.hidden

  window = Run.around(period)
  prove every servers: List<Text> {
    if are_on_roster(servers, state, group) {
      hidden_durations(unposted, group, period).size
        <= servers.sum(server => most_hidden(state, server, window, now))
    }
  } by {
    servers_have_room(state, unposted, servers, window, now)
    hidden_are_of_servers(state, unposted, group, period, servers, now)
  }
}

pub proof fn only_silence_hides(
  state: State,
  group: [Pattern],
  period: Period,
  now: Moment,
  found: Silence,
) {
  require is_silence_of(found, state, group, period, now)
  claim (found.hidden == 0) == (found.minutes == 0)

  window = Run.around(period)
  prove every servers: List<Text> {
    (servers.sum(server => most_hidden(state, server, window, now)) == 0)
      == (servers.sum(server => count_silent(state, server, window, now)) == 0)
  } by {
    silent_servers_hide(state, servers, window, now)
  }
}
