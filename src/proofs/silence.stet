// Lemmas about adding up each group's silence.
part of silence

spec fn is_for(totals: Totals, windows: [Period]) -> Bool {
  totals.windows.size == windows.size
    and every at, window in windows { totals.windows[at] == Run.around(window) }
}

spec fn are_all_for(by_group: [Totals], windows: [Period]) -> Bool {
  opaque
  every totals in by_group { is_for(totals, windows) }
}

spec fn group_count_silent(
  state: State,
  servers: [Text],
  group: [Pattern],
  window: Run,
  now: Moment,
) -> Int {
  servers.sum(each => if is_in_group(each, group) {
    count_silent(state, each, window, now)
  } else {
    0
  })
}

spec fn group_most_hidden(
  state: State,
  servers: [Text],
  group: [Pattern],
  window: Run,
  now: Moment,
) -> Int {
  servers.sum(each => if is_in_group(each, group) {
    most_hidden(state, each, window, now)
  } else {
    0
  })
}

// Whether the totals count just those of the servers that are in the group.
spec fn counts_group(
  totals: Totals,
  state: State,
  servers: [Text],
  group: [Pattern],
  now: Moment,
) -> Bool {
  opaque
  every at, window in totals.windows {
    totals.silent_at(at) == group_count_silent(state, servers, group, window, now)
      and totals.hidden_at(at) == group_most_hidden(state, servers, group, window, now)
  }
}

spec fn are_totals_of(
  by_group: [Totals],
  state: State,
  groups: Groups,
  servers: [Text],
  now: Moment,
) -> Bool {
  opaque
  by_group.size == groups.all.size
    and every at, group in groups.all { counts_group(by_group[at], state, servers, group, now) }
}

proof fn new_totals_count_nobody(
  by_group: [Totals],
  state: State,
  groups: Groups,
  windows: [Period],
  now: Moment,
) {
  require by_group.size == groups.all.size
  require every totals in by_group {
    is_for(totals, windows)
      and every at in 0..windows.size { totals.silent_at(at) == 0 and totals.hidden_at(at) == 0 }
  }

  claim are_all_for(by_group, windows) and are_totals_of(by_group, state, groups, [], now)
}

spec fn totals_gained(after: Totals, before: Totals, found: Minutes, per_minute: Int) -> Bool {
  opaque
  after.windows == before.windows and every at, window in after.windows {
    after.gained_at(at, before, found.count_in(window), per_minute)
  }
}

// Whether the minutes were added to just the groups at these positions.
spec fn groups_gained(
  after: [Totals],
  before: [Totals],
  positions: [Int],
  found: Minutes,
  per_minute: Int,
) -> Bool {
  after.size == before.size and every at, totals in after {
    if positions.has(at) {
      totals_gained(totals, before[at], found, per_minute)
    } else {
      identical(totals, before[at])
    }
  }
}

spec fn is_found_of(
  found: Minutes,
  state: State,
  server: Str,
  windows: [Period],
  now: Moment,
) -> Bool {
  opaque
  every window in windows {
    found.count_in(Run.around(window)) == count_silent(state, server, Run.around(window), now)
  }
}

proof fn found_in_each_window(
  found: Minutes,
  state: State,
  server: Text,
  period: Period,
  windows: [Period],
  now: Moment,
) {
  require every window in windows { period.from <= window.from and window.to <= period.to }
  require every minute: Int {
    found.has(minute) == (Run.around(period).has(minute) and is_silent(state, server, minute, now))
  }

  claim is_found_of(found, state, server, windows, now)
}

proof fn totals_gain_server(
  after: [Totals],
  before: [Totals],
  positions: [Int],
  found: Minutes,
  state: State,
  groups: Groups,
  servers: [Text],
  server: Text,
  windows: [Period],
  now: Moment,
) {
  require groups_gained(after, before, positions, found, max_per_minute(state, server))
  require groups.are_positions_of(positions, server), are_all_for(before, windows)
  claim are_all_for(after, windows)
  claim if is_found_of(found, state, server, windows, now)
      and are_totals_of(before, state, groups, servers, now) {
    are_totals_of(after, state, groups, servers + [server], now)
  }

  if not is_found_of(found, state, server, windows, now) { return }
  if not are_totals_of(before, state, groups, servers, now) { return }
  prove every at, group in groups.all {
    counts_group(after[at], state, servers + [server], group, now)
  } by {
    group_gains_server(after[at], before[at], found, state, group, servers, server, windows, now)
  }
}

proof fn group_gains_server(
  after: Totals,
  before: Totals,
  found: Minutes,
  state: State,
  group: [Pattern],
  servers: [Text],
  server: Text,
  windows: [Period],
  now: Moment,
) {
  require counts_group(before, state, servers, group, now), is_for(before, windows)
  require is_found_of(found, state, server, windows, now)
  require if is_in_group(server, group) {
    totals_gained(after, before, found, max_per_minute(state, server))
  } else {
    identical(after, before)
  }

  claim counts_group(after, state, servers + [server], group, now)
}

spec fn are_read_from(silences: [Silence], totals: Totals) -> Bool {
  opaque
  silences.size == totals.windows.size and every at, silence in silences {
    silence.minutes == totals.silent_at(at) and silence.hidden == totals.hidden_at(at)
  }
}

proof fn all_totals_are_silences(
  silences: [List<Silence>],
  by_group: [Totals],
  state: State,
  groups: Groups,
  servers: List<Text>,
  windows: [Period],
  now: Moment,
) {
  require silences.size == by_group.size
    and every at, totals in by_group { are_read_from(silences[at], totals) }
  require are_all_for(by_group, windows), servers.all_distinct(server => server)
  require every group in groups.all { has_roster_of(servers, state, group) }
  claim every each in silences { each.size == windows.size }
  claim if are_totals_of(by_group, state, groups, servers, now) {
    every at, group in groups.all { are_silences_of(silences[at], state, group, windows, now) }
  }

  if not are_totals_of(by_group, state, groups, servers, now) { return }
  prove every at, group in groups.all {
    are_silences_of(silences[at], state, group, windows, now)
  } by {
    totals_are_silences(silences[at], by_group[at], state, group, servers, windows, now)
  }
}

spec fn has_roster_of(servers: [Text], state: State, group: [Pattern]) -> Bool {
  every server: Text {
    if is_in_group(server, group) {
      servers.has(server) == (state.roster.row(server) is not none)
    }
  }
}

proof fn totals_are_silences(
  silences: [Silence],
  totals: Totals,
  state: State,
  group: [Pattern],
  servers: List<Text>,
  windows: [Period],
  now: Moment,
) {
  require are_read_from(silences, totals),
    is_for(totals, windows),
    counts_group(totals, state, servers, group, now)
  require servers.all_distinct(server => server), has_roster_of(servers, state, group)
  claim are_silences_of(silences, state, group, windows, now)

  prove every at, window in windows { is_silence_of(silences[at], state, group, window, now) } by {
    members_make_silence(silences[at], state, group, servers, window, now)
  }
}

proof fn members_make_silence(
  silence: Silence,
  state: State,
  group: [Pattern],
  servers: List<Text>,
  window: Period,
  now: Moment,
) {
  require servers.all_distinct(server => server), has_roster_of(servers, state, group)
  require silence.minutes == group_count_silent(state, servers, group, Run.around(window), now)
  require silence.hidden == group_most_hidden(state, servers, group, Run.around(window), now)
  claim is_silence_of(silence, state, group, window, now)

  asked = Run.around(window)
  members = servers.filter(server => is_in_group(server, group))
  prove are_on_roster(members, state, group)
  prove silence.hidden == members.sum(server => most_hidden(state, server, asked, now))
}
