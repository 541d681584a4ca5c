// Lemmas about adding up each group's silence.
part of silence

spec fn Totals.are_for(self, windows: [Period]) -> Bool {
  @silent.windows.size == windows.size
    and @hidden.windows == @silent.windows
    and every at, window in windows { @silent.windows[at] == Run.around(window) }
}

spec fn are_all_for(by_group: [Totals], windows: [Period]) -> Bool {
  opaque
  every totals in by_group { totals.are_for(windows) }
}

spec fn silent_in(
  state: State,
  servers: [Text],
  group: [Pattern],
  window: Run,
  now: Moment,
) -> Int {
  servers.sum(each => if is_in_group(each, group) {
    count_silent(state, each, window, now)
  } else {
    0
  })
}

spec fn hidden_in(
  state: State,
  servers: [Text],
  group: [Pattern],
  window: Run,
  now: Moment,
) -> Int {
  servers.sum(each => if is_in_group(each, group) {
    most_hidden(state, each, window, now)
  } else {
    0
  })
}

// Whether they count just those of the servers that are in the group.
spec fn Totals.count(self, state: State, servers: [Text], group: [Pattern], now: Moment) -> Bool {
  opaque
  @hidden.windows == @silent.windows and every at, window in @silent.windows {
    @silent.total(at) == silent_in(state, servers, group, window, now)
      and @hidden.total(at) == hidden_in(state, servers, group, window, now)
  }
}

spec fn are_totals_of(
  by_group: [Totals],
  state: State,
  groups: Groups,
  servers: [Text],
  now: Moment,
) -> Bool {
  opaque
  by_group.size == groups.all.size
    and every at, group in groups.all { by_group[at].count(state, servers, group, now) }
}

proof fn new_totals_count_nobody(
  by_group: [Totals],
  state: State,
  groups: Groups,
  windows: [Period],
  now: Moment,
) {
  require by_group.size == groups.all.size
  require every totals in by_group {
    totals.are_for(windows) and every at in 0..windows.size {
      totals.silent.total(at) == 0 and totals.hidden.total(at) == 0
    }
  }

  claim are_all_for(by_group, windows) and are_totals_of(by_group, state, groups, [], now)
}

spec fn Totals.gained(self, before: Totals, found: Minutes, per_minute: Int) -> Bool {
  opaque
  @silent.windows == before.silent.windows
    and @hidden.windows == before.hidden.windows
    and every at, window in @silent.windows {
      @silent.total(at) == before.silent.total(at) + found.count_in(window)
    }
    and every at, window in @hidden.windows {
      @hidden.total(at) == before.hidden.total(at) + per_minute * found.count_in(window)
    }
}

// Whether the minutes were added to just the groups at these positions.
spec fn groups_gained(
  after: [Totals],
  before: [Totals],
  positions: [Int],
  found: Minutes,
  per_minute: Int,
) -> Bool {
  after.size == before.size and every at, totals in after {
    if positions.has(at) {
      totals.gained(before[at], found, per_minute)
    } else {
      identical(totals, before[at])
    }
  }
}

spec fn is_found_of(
  found: Minutes,
  state: State,
  server: Str,
  windows: [Period],
  now: Moment,
) -> Bool {
  opaque
  every window in windows {
    found.count_in(Run.around(window)) == count_silent(state, server, Run.around(window), now)
  }
}

proof fn found_in_each_window(
  found: Minutes,
  state: State,
  server: Text,
  period: Period,
  windows: [Period],
  now: Moment,
) {
  require every window in windows { period.from <= window.from and window.to <= period.to }
  require every minute: Int {
    found.has(minute) == (Run.around(period).has(minute) and is_silent(state, server, minute, now))
  }

  claim is_found_of(found, state, server, windows, now)
}

proof fn totals_gain_server(
  after: [Totals],
  before: [Totals],
  positions: [Int],
  found: Minutes,
  state: State,
  groups: Groups,
  servers: [Text],
  server: Text,
  windows: [Period],
  now: Moment,
) {
  require groups_gained(after, before, positions, found, max_per_minute(state, server))
  require groups.are_positions_of(positions, server), are_all_for(before, windows)
  claim are_all_for(after, windows)
  claim if is_found_of(found, state, server, windows, now)
      and are_totals_of(before, state, groups, servers, now) {
    are_totals_of(after, state, groups, servers + [server], now)
  }

  if not is_found_of(found, state, server, windows, now) { return }
  if not are_totals_of(before, state, groups, servers, now) { return }
  prove every at, group in groups.all {
    after[at].count(state, servers + [server], group, now)
  } by {
    group_gains_server(after[at], before[at], found, state, group, servers, server, windows, now)
  }
}

proof fn group_gains_server(
  after: Totals,
  before: Totals,
  found: Minutes,
  state: State,
  group: [Pattern],
  servers: [Text],
  server: Text,
  windows: [Period],
  now: Moment,
) {
  require before.count(state, servers, group, now), before.are_for(windows)
  require is_found_of(found, state, server, windows, now)
  require if is_in_group(server, group) {
    after.gained(before, found, max_per_minute(state, server))
  } else {
    identical(after, before)
  }

  claim after.count(state, servers + [server], group, now)
}

spec fn Totals.gives(self, silences: [Silence]) -> Bool {
  opaque
  silences.size == @silent.windows.size and every at, silence in silences {
    silence.minutes == @silent.total(at)
      and at < @hidden.windows.size
      and silence.hidden == @hidden.total(at)
  }
}

proof fn all_totals_are_silences(
  silences: [List<Silence>],
  by_group: [Totals],
  state: State,
  groups: Groups,
  servers: List<Text>,
  windows: [Period],
  now: Moment,
) {
  require silences.size == by_group.size
    and every at, totals in by_group { totals.gives(silences[at]) }
  require are_all_for(by_group, windows), servers.all_distinct(server => server)
  require every group in groups.all { has_roster_of(servers, state, group) }
  claim every each in silences { each.size == windows.size }
  claim if are_totals_of(by_group, state, groups, servers, now) {
    every at, group in groups.all { are_silences_of(silences[at], state, group, windows, now) }
  }

  if not are_totals_of(by_group, state, groups, servers, now) { return }
  prove every at, group in groups.all {
    are_silences_of(silences[at], state, group, windows, now)
  } by {
    totals_are_silences(silences[at], by_group[at], state, group, servers, windows, now)
  }
}

spec fn has_roster_of(servers: [Text], state: State, group: [Pattern]) -> Bool {
  every server: Text {
    if is_in_group(server, group) {
      servers.has(server) == (state.roster.row(server) is not none)
    }
  }
}

proof fn totals_are_silences(
  silences: [Silence],
  totals: Totals,
  state: State,
  group: [Pattern],
  servers: List<Text>,
  windows: [Period],
  now: Moment,
) {
  require totals.gives(silences), totals.are_for(windows), totals.count(state, servers, group, now)
  require servers.all_distinct(server => server), has_roster_of(servers, state, group)
  claim are_silences_of(silences, state, group, windows, now)

  prove every at, window in windows { is_silence_of(silences[at], state, group, window, now) } by {
    members_make_silence(silences[at], state, group, servers, window, now)
  }
}

proof fn members_make_silence(
  silence: Silence,
  state: State,
  group: [Pattern],
  servers: List<Text>,
  window: Period,
  now: Moment,
) {
  require servers.all_distinct(server => server), has_roster_of(servers, state, group)
  require silence.minutes == silent_in(state, servers, group, Run.around(window), now)
  require silence.hidden == hidden_in(state, servers, group, Run.around(window), now)
  claim is_silence_of(silence, state, group, window, now)

  asked = Run.around(window)
  members = servers.filter(server => is_in_group(server, group))
  prove are_on_roster(members, state, group)
  prove silence.hidden == members.sum(server => most_hidden(state, server, asked, now))
}
