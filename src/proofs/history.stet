// The lemmas behind the promises about the store.
part of history

proof fn row_after_post(
  after: State,
  before: State,
  log: [Served],
  server: Text,
  minute: Slot,
  posted: Histogram,
  added: [Served],
  name: Text,
  slot: Slot,
) {
  require is_row_true(before, log, name, slot), after.follows_post(before, server, minute, posted)
  require is_true_of(posted, durations(added))
  require every served in added { served.server == server and served.slot == minute }
  claim is_row_true(after, log + added, name, slot)

  key = slot_key(name, slot)
  earlier = durations(stored_in(log, name, slot))
  if name == server and slot == minute {
    honesty.merged_histogram_is_true(
      after.stored(key),
      before.stored(key),
      posted,
      earlier,
      durations(added),
    )
  }
}

// Whether these have the same durations, in any order.
spec fn are_alike(a: [Int], b: [Int]) -> Bool {
  a.size == b.size and every limit: Int { count_within(a, limit) == count_within(b, limit) }
}

proof fn count_stored(log: [Served], server: Text, slot: Slot) {
  claim every limit: Int {
    count_within(durations(stored_in(log, server, slot)), limit) == log.count(
      served => served.server == server and served.slot == slot and served.took <= limit
    )
  }
}

proof fn count_moved(
  log: [Served],
  server: Text,
  slot: Slot,
  into: Slot,
  is_counted: fn(Int) -> Bool,
) {
  require slot != into
  claim moved(log, server, slot, into)
      .count(each => each.server == server and each.slot == into and is_counted(each.took))
    == log.count(each => each.server == server and each.slot == into and is_counted(each.took))
      + log.count(each => each.server == server and each.slot == slot and is_counted(each.took))
}

proof fn moved_requests_join(log: [Served], server: Text, slot: Slot, into: Slot) {
  require slot != into
  claim are_alike(
    durations(stored_in(moved(log, server, slot, into), server, into)),
    durations(stored_in(log, server, into)) + durations(stored_in(log, server, slot)),
  )

  count_stored(moved(log, server, slot, into), server, into)
  count_stored(log, server, into)
  count_stored(log, server, slot)
  count_moved(log, server, slot, into, _ => true)
  joined = durations(stored_in(moved(log, server, slot, into), server, into))
  prove every limit: Int {
    count_within(joined, limit)
      == count_within(durations(stored_in(log, server, into)), limit)
        + count_within(durations(stored_in(log, server, slot)), limit)
  } by {
    count_moved(log, server, slot, into, took => took <= limit)
  }
}

proof fn other_requests_stay(
  log: [Served],
  server: Text,
  slot: Slot,
  into: Slot,
  name: Text,
  other: Slot,
) {
  require name != server or (other != slot and other != into)
  claim are_alike(
    durations(stored_in(moved(log, server, slot, into), name, other)),
    durations(stored_in(log, name, other)),
  )

  count_stored(moved(log, server, slot, into), name, other)
  count_stored(log, name, other)
}

proof fn row_after_fold(
  after: State,
  before: State,
  log: [Served],
  server: Text,
  slot: Slot,
  into: Slot,
  name: Text,
  other: Slot,
) {
  require is_row_true(before, log, name, other), is_row_true(before, log, server, slot)
  require after.follows_fold(before, server, slot, into)
  claim is_row_true(after, moved(log, server, slot, into), name, other)

  key = slot_key(name, other)
  if name == server and other == into {
    honesty.merged_histogram_is_true(
      after.stored(key),
      before.stored(key),
      before.stored(slot_key(server, slot)),
      durations(stored_in(log, server, into)),
      durations(stored_in(log, server, slot)),
    )
    moved_requests_join(log, server, slot, into)
  } else if name == server and other == slot {
    // The slot that was folded is left empty.
    prove stored_in(moved(log, server, slot, into), server, slot).size == 0
  } else {
    other_requests_stay(log, server, slot, into, name, other)
  }
}

// Whether the request's row is found, and is inside the period or else on its border.
spec fn Served.is_found(self, group: [Pattern], period: Period, is_inside: Bool) -> Bool {
  opaque
  is_in_group(@server, group) and period.overlaps(@slot) and period.covers(@slot) == is_inside
}

spec fn chosen(log: [Served], is_chosen: fn(Served) -> Bool) -> [Int] {
  opaque

  claim result.size == log.count(is_chosen)
  claim every limit: Int {
    count_within(result, limit) == log.count(each => is_chosen(each) and each.took <= limit)
  }

  prove every limit: Int {
    count_within(durations(log.filter(is_chosen)), limit)
      == log.count(each => is_chosen(each) and each.took <= limit)
  } by {
    count_chosen(log, is_chosen, limit)
  }

  durations(log.filter(is_chosen))
}

proof fn count_chosen(log: [Served], is_chosen: fn(Served) -> Bool, limit: Int) {
  claim count_within(durations(log.filter(is_chosen)), limit)
    == log.count(each => is_chosen(each) and each.took <= limit)

  last = log.last() else return
  rest = log[..log.size - 1]
  count_chosen(rest, is_chosen, limit)
  prove log == rest + [last]
}

proof fn percentile_is_a_duration(log: [Served], hidden: [Int], percent: Percent, value: Int) {
  require every took in hidden { 0 <= took <= Int.max_value() }
  claim if is_percentile(durations(log) + hidden, percent, value) { 0 <= value <= Int.max_value() }
}

spec fn truth_of(log: [Served], group: [Pattern], period: Period) -> Truth {
  opaque
  Truth {
    inside: chosen(log, each => each.is_found(group, period, true)),
    borderline_in: chosen(log, each => each.is_found(group, period, false) and period.has(each.at)),
    borderline_out: chosen(
      log,
      each => each.is_found(group, period, false) and not period.has(each.at),
    ),
    hidden: [],
  }
}

proof fn truth_is_what_was_asked(log: [Served], group: [Pattern], period: Period) {
  require are_in_their_slots(log)
  claim are_alike(truth_of(log, group, period).in_period(), asked_about(log, group, period))

  prove every each in log {
    is_inside = each.is_found(group, period, true)
    is_borderline = each.is_found(group, period, false)
    not (is_inside and is_borderline)
      and (is_in_group(each.server, group) and period.has(each.at))
        == (is_inside or (is_borderline and period.has(each.at)))
  }

  chosen_in_two(
    log,
    each => is_in_group(each.server, group) and period.has(each.at),
    each => each.is_found(group, period, true),
    each => each.is_found(group, period, false) and period.has(each.at),
  )
}

proof fn chosen_in_two(
  log: [Served],
  either: fn(Served) -> Bool,
  a: fn(Served) -> Bool,
  b: fn(Served) -> Bool,
) {
  require every each in log {
    either(each) == (a(each) or b(each)) and not (a(each) and b(each))
  }

  claim are_alike(chosen(log, a) + chosen(log, b), chosen(log, either))
}

spec fn Served.is_in(self, rows: [Row]) -> Bool {
  opaque
  rows.count(row => row.server == @server and row.slot == @slot) > 0
}

// As `is_true_of`, for several histograms.
spec fn are_true_of(rows: [Row], took: [Int]) -> Bool {
  total_of(rows) == took.size and every limit: Edge {
    total_within(rows, limit) <= count_within(took, limit) <= took.size - total_over(rows, limit)
  }
}

proof fn rows_are_true(state: State, log: [Served], rows: [Row]) {
  require are_stored(state, log),
    every row: Row {
      rows.count_of(row) <= if state.has_row(row) { 1 } else { 0 }
    }

  claim are_true_of(rows, chosen(log, each => each.is_in(rows)))

  last = rows.last() else return
  rest = rows[..rows.size - 1]
  prove rows == rest + [last]
  rows_are_true(state, log, rest)
  last_row_is_new(state, rest, last)
  prove is_row_true(state, log, last.server, last.slot)
  chosen_in_two(
    log,
    each => each.is_in(rows),
    each => each.is_in(rest),
    each => each.server == last.server and each.slot == last.slot,
  )
}

proof fn last_row_is_new(state: State, rest: [Row], last: Row) {
  require every row: Row {
    (rest + [last]).count_of(row) <= if state.has_row(row) { 1 } else { 0 }
  }

  claim state.has_row(last)
  claim every each: Served {
    is_in_last = each.server == last.server and each.slot == last.slot
    each.is_in(rest + [last]) == (each.is_in(rest) or is_in_last)
      and not (each.is_in(rest) and is_in_last)
  }

  prove every row in rest { row.server != last.server or row.slot != last.slot }
}

proof fn request_is_found(
  state: State,
  log: [Served],
  group: [Pattern],
  period: Period,
  rows: [Row],
  served: Served,
) {
  require holds(state, log), state.finds(rows, group, period), log.has(served)
  claim served.is_in(inside(rows, period)) == served.is_found(group, period, true)
  claim served.is_in(borderline(rows, period)) == served.is_found(group, period, false)

  own = Row {
    server: served.server,
    slot: served.slot,
    histogram: state.stored(slot_key(served.server, served.slot)),
  }

  prove state.has_row(own) and state.reported.row(served.server) is not none
  prove every row in rows {
    (row.server == served.server and row.slot == served.slot) == (row == own)
  }

  prove served.is_in(rows) == (rows.count_of(own) > 0)
  parts_of_rows(rows, period, served)
}

proof fn parts_of_rows(rows: [Row], period: Period, served: Served) {
  claim served.is_in(inside(rows, period)) == (served.is_in(rows) and period.covers(served.slot))
  claim served.is_in(borderline(rows, period))
    == (served.is_in(rows) and not period.covers(served.slot))
}

proof fn parts_have_no_more(rows: [Row], period: Period) {
  claim every row: Row { inside(rows, period).count_of(row) <= rows.count_of(row) }
  claim every row: Row { borderline(rows, period).count_of(row) <= rows.count_of(row) }
}

proof fn rows_fit_truth(
  state: State,
  log: [Served],
  group: [Pattern],
  period: Period,
  rows: [Row],
) {
  require holds(state, log), state.finds(rows, group, period)

  spec truth = truth_of(log, group, period)
  claim are_true_of(inside(rows, period), truth.inside)
  claim are_true_of(borderline(rows, period), truth.borderline_in + truth.borderline_out)

  parts_have_no_more(rows, period)
  rows_are_true(state, log, inside(rows, period))
  rows_are_true(state, log, borderline(rows, period))
  prove every each in log {
    each.is_in(inside(rows, period)) == each.is_found(group, period, true)
      and each.is_in(borderline(rows, period)) == each.is_found(group, period, false)
  } by {
    request_is_found(state, log, group, period, rows, each)
  }

  chosen_in_two(
    log,
    each => each.is_in(inside(rows, period)),
    each => each.is_found(group, period, true),
    _ => false,
  )
  chosen_in_two(
    log,
    each => each.is_in(borderline(rows, period)),
    each => each.is_found(group, period, false) and period.has(each.at),
    each => each.is_found(group, period, false) and not period.has(each.at),
  )
}
