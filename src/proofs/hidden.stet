// The lemmas behind the promise about requests that were never posted.
part of hidden

proof fn server_has_room(
  state: State,
  unposted: [Unposted],
  server: Text,
  window: Run,
  now: Moment,
) {
  require hides(state, unposted, now)
  decreases max(0, window.to - window.from)
  claim unposted.count(each => each.server == server and window.has(minute_of(each.at)))
    <= most_hidden(state, server, window, now)

  if window.to <= window.from { return }
  earlier = Run { from: window.from, to: window.to - 1 }
  server_has_room(state, unposted, server, earlier, now)
  prove unposted.count(each => each.server == server and window.has(minute_of(each.at)))
    == unposted.count(each => each.server == server and earlier.has(minute_of(each.at)))
      + unposted.count(each => each.server == server and minute_of(each.at) == earlier.to)
}

proof fn servers_have_room(
  state: State,
  unposted: [Unposted],
  servers: [Text],
  window: Run,
  now: Moment,
) {
  require hides(state, unposted, now)
  claim unposted.count(each => servers.has(each.server) and window.has(minute_of(each.at)))
    <= servers.sum(server => most_hidden(state, server, window, now))

  last = servers.last() else return
  rest = servers[..servers.size - 1]
  servers_have_room(state, unposted, rest, window, now)
  server_has_room(state, unposted, last, window, now)
}

proof fn hidden_are_of_servers(
  state: State,
  unposted: [Unposted],
  group: [Pattern],
  period: Period,
  servers: [Text],
  now: Moment,
) {
  require hides(state, unposted, now)

  spec window = Run.around(period)
  claim if are_on_roster(servers, state, group) {
    hidden_durations(unposted, group, period).size
      <= unposted.count(each => servers.has(each.server) and window.has(minute_of(each.at)))
  }

  prove every one in unposted { is_silent(state, one.server, minute_of(one.at), now) }
}

proof fn silent_servers_hide(state: State, servers: [Text], window: Run, now: Moment) {
  spec silent = servers.sum(server => count_silent(state, server, window, now))
  spec most = servers.sum(server => most_hidden(state, server, window, now))
  claim 0 <= silent <= most and (silent > 0 or most == 0)

  if servers.size > 0 {
    silent_servers_hide(state, servers[..servers.size - 1], window, now)
  }
}
