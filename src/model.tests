// Compares the server with a plain list of the requests' true times and durations. Each answer has
// to be just what the model works out from the requests' buckets, and true of the requests
// themselves. The model shares no code with the server.
import json { Json }
import server/scenarios { anonymous, day, wait }
import ./scenes { get, post_durations, restart, set_entry, set_target, with_server }

with scenarios

table Host | edges: [Int] {
  db       | [1, 5]
  web1     | [2, 4]
  web10    | [0, 3, 4]
}

table Group  | patterns: [Str]        | hosts: [Host] {
  everything | ["*"]                  | [:db, :web1, :web10]
  web        | ["web*", "web1"]       | [:web1, :web10]
  mixed      | ["web1", "db", "gone"] | [:db, :web1]
}

table Goal | percent: Int | limit: Int | group: Group | min_requests: Int? {
  fast     | 25           | 1          | :everything  | none
  lenient  | 50           | 1          | :everything  | 7
  median   | 50           | 3          | :mixed       | none
  most     | 75           | 3          | :web         | none
  night    | 75           | 3          | :mixed       | 3
  slowest  | 100          | 5          | :web         | none
}

fn Goal.is_quiet(self, requests: Int) -> Bool {
  @min_requests is some(least) and 0 < requests < least
}

const percents = [1, 50, 75, 100]

table Per | seconds: Int {
  minute  | 60
  hour    | 3600
  day     | 86_400
}

// Seconds from 2027-03-01T00:00:00Z, on both sides of where minutes, hours and days end.
const instants = [-3601, -1, 0, 30, 60, 119, 3599, 3600, 3660, 86_399, 86_400, 86_430]
const midnight = 1_803_859_200

fn time_of(second: Int) -> Moment { Moment.from_seconds(midnight + second) }

data Span { from: Int, to: Int }

const all_days = Span { from: -86_400, to: 2 * 86_400 }

fn Span.query(self) -> Text { "from={time_of(@from)}&to={time_of(@to)}" }

fn Per.around(self, second: Int) -> Span {
  from = second - second.floor_mod(@seconds)
  Span { from, to: from + @seconds }
}

// Roster entries, whose spans are in seconds.
table Entry | most: Size | spans: [(Int, Int)] {
  brief     | 3          | [(120, 180)]
  touching  | 1          | [(-60, 0), (0, 180)]
  scattered | 1          | [(-3660, -3600), (3540, 3720), (86_340, 86_460)]
}

data Served { host: Host, second: Int, took: Int }

data Model {
  served: List<Served> = [],
  posted: List<(Host, Int)> = [],  // with the second that each minute starts at
  roster: Map<Host, Entry> = Map(),
  days_on: Int = 0,
}

fn Model.now(self) -> Int { @days_on * 86_400 + 9 * 3600 }

data Silent { host: Host, start: Int, most: Size }

fn Model.silent(self, group: Group, span: Span) -> List<Silent> {
  var silent = List<Silent>()
  for host in group.hosts {
    entry = @roster.get(host) else continue
    for (from, to) in entry.spans {
      for begins in from..to by 60 {
        is_asked = span.from < begins + 60 and begins < span.to
        if is_asked and begins + 60 <= @now() and not @posted.has((host, begins)) {
          silent.push(Silent { host, start: begins, most: entry.most })
        }
      }
    }
  }

  silent
}

// The requests that it really had, which the server never hears of.
fn Silent.served(self) -> List<Served> {
  seed = @start / 60 + Int(@host)
  List.filled_by(seed.floor_mod(@most + 1), n => Served {
    host: @host,
    second: @start + 29 * n,
    took: (seed + n * 3).floor_mod(8),
  })
}

// Returns the slot that a request is stored in by now.
fn Model.slot(self, second: Int) -> Span {
  now = @now()
  if now >= Per.day.around(second).to + 60 * 86_400 { return Per.day.around(second) }
  if now >= Per.hour.around(second).to + 2 * 86_400 { return Per.hour.around(second) }
  Per.minute.around(second)
}

// These stand for the open ends.
const open_below = -1
const open_above = 99

// What the server can know of a request that may be in a period.
data Known { host: Host, above: Int, up_to: Int, is_borderline: Bool, is_hidden: Bool = false }

fn Model.known(self, group: Group, span: Span) -> List<Known> {
  hidden = @silent(group, span).flat_map(it => List.filled(it.most, Known {
    host: it.host,
    above: open_below,
    up_to: open_above,
    is_borderline: true,
    is_hidden: true,
  }))

  hidden + @served.filter_map(request => {
    slot = @slot(request.second)
    if slot.to <= span.from or span.to <= slot.from or not group.hosts.has(request.host) {
      return none
    }

    edges = request.host.edges
    some(Known {
      host: request.host,
      above: edges.filter(edge => edge < request.took).max() else open_below,
      up_to: edges.filter(edge => edge >= request.took).min() else open_above,
      is_borderline: slot.from < span.from or span.to < slot.to,
    })
  })
}

fn nearest_rank(durations: [Int], percent: Int) -> Int? {
  durations.sorted().get((durations.size * percent).ceil_div(100) - 1)
}

fn Model.true_durations(self, group: Group, span: Span) -> List<Int> {
  served = @served + @silent(group, span).flat_map(it => it.served())
  asked = served.filter(it => group.hosts.has(it.host) and span.from <= it.second < span.to)
  asked.map(it => it.took)
}

// Returns the percentile with each number of the borderline durations, taken from the front.
fn with_any_of(inside: [Int], borderline: [Int], percent: Int) -> List<Int> {
  List
    .filled_by(borderline.size + 1, n => n)
    .filter_map(n => nearest_rank(inside + borderline[..n], percent))
}

fn bounds(known: [Known], percent: Int) -> (Int, Int)? {
  inside = known.filter(it => not it.is_borderline)
  borderline = known.filter(it => it.is_borderline)
  fastest_first = borderline.map(it => it.above).sorted()
  slowest_first = borderline.map(it => it.up_to).sorted().reversed()
  above = try with_any_of(inside.map(it => it.above), fastest_first, percent).min()
  up_to = try with_any_of(inside.map(it => it.up_to), slowest_first, percent).max()
  (above, up_to)
}

type Verdict = met | missed | undecided | no_requests

fn true_verdict(durations: [Int], goal: Goal) -> Verdict {
  took = nearest_rank(durations, goal.percent) else return :no_requests
  if goal.is_quiet(durations.size) or took <= goal.limit { :met } else { :missed }
}

// Tries each number of the borderline requests, at their slowest and at their fastest.
fn verdict_on(known: [Known], goal: Goal) -> Verdict {
  inside = known.filter(it => not it.is_borderline)
  borderline = known.filter(it => it.is_borderline)
  slowest = inside.map(it => it.up_to) + borderline.map(it => it.up_to).sorted().reversed()
  fastest = inside.map(it => it.above + 1) + borderline.map(it => it.above + 1).sorted()
  verdict = true_verdict(slowest, goal)
  is_sure = every size in inside.size..=known.size {
    true_verdict(slowest[..size], goal) == verdict
      and true_verdict(fastest[..size], goal) == verdict
  }

  if is_sure { verdict } else { :undecided }
}

data Count { at_least: Int, at_most: Int }

fn count_of(known: [Known]) -> Count {
  Count { at_least: known.count(it => not it.is_borderline), at_most: known.size }
}

fn names_of(known: [Known]) -> List<Text> {
  Host.all
    .filter(host => known.any(it => it.host == host and not it.is_hidden))
    .map(host => "{host.name}")
}

// A server is listed for any post, even one of all zeros.
fn Model.posters(self, group: Group, span: Span) -> List<Text> {
  found = @posted.filter(it => @slot(it.1).from < span.to and span.from < @slot(it.1).to)
  group.hosts.filter(host => found.any(it => it.0 == host)).map(host => "{host.name}")
}

data Bounds { above_ms: Int?, up_to_ms: Int? }

data Percentiles is Json {
  servers: List<Text>,
  requests: Count,
  percentiles: List<Bounds>,
  silent_minutes: Int,
}

data Bucket { above_ms: Int?, up_to_ms: Int?, count: Size }
data Merged is Json { buckets: List<Bucket>, borderline_buckets: List<Bucket> }

data Gap { server: Host, from: Moment, to: Moment }
data Gaps is Json { silent_minutes: Int, gaps: List<Gap> }

fn gaps_of(silent: [Silent]) -> Gaps {
  var gaps = List<Gap>()
  for each in silent {
    (from, to) = (time_of(each.start), time_of(each.start + 60))
    if gaps.last() is some(last) and last.server == each.host and last.to == from {
      gaps[gaps.size - 1].to = to
    } else {
      gaps.push(Gap { server: each.host, from, to })
    }
  }

  Gaps { silent_minutes: silent.size, gaps }
}

fn closed(above: Int?, up_to: Int?) -> (Int, Int) { (above else open_below, up_to else open_above) }

fn Model.check_group(self, group: Group, span: Span) {
  query = "{span.query()}&server={group.patterns.join("&server=")}"
  silent = @silent(group, span)
  expect json.decode<Gaps>(get("/gaps?{query}").body) == gaps_of(silent)

  known = @known(group, span)
  merged = json.decode<Merged>(get("/histogram?{query}").body)
  for is_borderline in [false, true] {
    buckets = if is_borderline { merged.borderline_buckets } else { merged.buckets }
    expect buckets.flat_map(it => List.filled(it.count, closed(it.above_ms, it.up_to_ms)))
      == known
        .filter(it => it.is_borderline == is_borderline and not it.is_hidden)
        .map(it => (it.above, it.up_to))
        .sorted()
  }

  asked = percents.map(percent => "&p={percent}").join("")
  reply = json.decode<Percentiles>(get("/percentiles?{query}{asked}").body)
  expect reply.servers == @posters(group, span) and reply.requests == count_of(known)
  expect reply.silent_minutes == silent.size
  given = reply.percentiles.map(it => closed(it.above_ms, it.up_to_ms))
  expect given == percents.filter_map(percent => bounds(known, percent))
  for at, percent in percents {
    truth = nearest_rank(@true_durations(group, span), percent) else continue
    expect given[at].0 < truth <= given[at].1
  }
}

// Returns the query for verdicts on the span, and the windows that they're about.
fn windows_of(span: Span, per: Per?) -> (Text, List<Span>) {
  unit = per else return (span.query(), [span])
  var windows = List<Span>()
  for from in unit.around(span.from).from..span.to by unit.seconds {
    windows.push(Span { from: max(from, span.from), to: min(from + unit.seconds, span.to) })
  }

  ("{span.query()}&per={unit.name}", windows)
}

data Judged {
  target: Goal,
  from: Moment,
  to: Moment,
  verdict: Verdict,
  requests: Count,
  within_limit: Count,
  silent_minutes: Int,
}

data Verdicts is Json { verdicts: List<Judged> }

fn Model.check_verdicts(self, query: Str, windows: [Span]) {
  given = json.decode<Verdicts>(get("/verdicts?{query}").body).verdicts
  expect given.size == Goal.all.size * windows.size
  for at, judged in given {
    (goal, window) = (Goal.all[at / windows.size], windows[at % windows.size])
    known = @known(goal.group, window)
    expect judged == Judged {
      target: goal,
      from: time_of(window.from),
      to: time_of(window.to),
      verdict: verdict_on(known, goal),
      requests: count_of(known),
      within_limit: Count {
        at_least: known.count(it => not it.is_borderline and it.up_to <= goal.limit),
        at_most: known.count(it => it.above < goal.limit),
      },
      silent_minutes: @silent(goal.group, window).size,
    }

    truth = true_verdict(@true_durations(goal.group, window), goal)
    expect judged.verdict == :undecided or judged.verdict == truth
  }
}

data Edge {
  edge_ms: Int,
  settles: Int = 0,
  may_settle: Int = 0,
  targets: List<Goal> = [],
  servers: List<Text> = [],
}

data Advice is Json { undecided: Int, edges: List<Edge> }

fn Known.straddles(self, limit: Int) -> Bool { not @is_hidden and @above < limit < @up_to }

// Returns each way that an edge at the limit could have divided the requests that straddle it. All
// that matters is how many of them it would have shown to be fast.
fn divisions(known: [Known], limit: Int) -> List<List<Known>> {
  others = known.filter(it => not it.straddles(limit))
  straddling = known.filter(it => it.straddles(limit))
  fast = straddling.map(it => Known { ..it, up_to: limit })
  slow = straddling.map(it => Known { ..it, above: limit })
  List.filled_by(straddling.size + 1, n => others + fast[..n] + slow[n..])
}

// Returns whether there'd have been a verdict, for each way that the requests could have divided.
fn is_decided_with_edge(known: [Known], goal: Goal) -> List<Bool> {
  borderline = divisions(known.filter(it => it.is_borderline), goal.limit)
  divisions(known.filter(it => not it.is_borderline), goal.limit)
    .flat_map(inside => borderline.map(rest => verdict_on(inside + rest, goal) != :undecided))
}

fn Model.advice(self, windows: [Span]) -> Advice {
  var advice = Advice { undecided: 0, edges: [] }
  for limit in 0..=6 {
    var edge = Edge { edge_ms: limit }, straddling = List<Known>()
    for goal in Goal.all.filter(goal => goal.limit == limit) {
      for window in windows {
        known = @known(goal.group, window)
        if verdict_on(known, goal) != :undecided { continue }
        advice.undecided += 1
        is_decided = is_decided_with_edge(known, goal)
        if not is_decided.has(true) { continue }
        if is_decided.has(false) or known.any(it => it.is_hidden) {
          edge.may_settle += 1
        } else {
          edge.settles += 1
        }

        edge.targets.push_unique(goal)
        straddling.extend(known.filter(it => it.straddles(limit)))
      }
    }

    edge.servers = names_of(straddling)
    if not edge.targets.is_empty() { advice.edges.push(edge) }
  }

  advice.edges.sort_with((a, b) => (a.settles, a.may_settle) > (b.settles, b.may_settle))
  advice
}

// Asks every kind of question about the span.
fn Model.check(self, span: Span) {
  for group in Group.all { @check_group(group, span) }

  // A verdict on each minute of several days would make the test slow.
  units = Per.all.filter(per => span.to - span.from <= 125 * per.seconds)
  for per in units.map(unit => some(unit)) + [none] {
    (query, windows) = windows_of(span, per)
    @check_verdicts(query, windows)
    expect json.decode<Advice>(get("/advice?{query}").body) == @advice(windows)
  }
}

type Instant = Int where 0 <= it < instants.size
type Took = Int where 0 <= it <= 6

type Action =
  | serve(Host, Instant, Took, Took)
  | post_zeros(Host, Instant)
  | enlist(Host, Entry)
  | discharge(Host)
  | wait_days
  | wait_months
  | crash

type Actions = List<Action> where it.size <= 12

// Sets the targets on a new server.
fn Model.begin() -> Model {
  for goal in Goal.all {
    servers = json.encode(goal.group.patterns)
    least = goal.min_requests.map(it => "{it}")
    expect set_target(goal.name, "{goal.percent}", "{goal.limit}", servers, least).status() == 201
  }

  Model {}
}

fn Model.post(edit self, host: Host, second: Int, durations: [Int]) {
  minute = Per.minute.around(second).from
  post_durations(host.name, "{time_of(minute)}", host.edges, durations)
  @posted.push((host, minute))
  for took in durations { @served.push(Served { host, second, took }) }
}

fn Model.act(edit self, action: Action) {
  match action {
    :serve(host, instant, first, other) => @post(host, instants[instant], [first, other])
    :post_zeros(host, instant) => @post(host, instants[instant], [])
    :enlist(host, entry) => {
      spans =
        entry.spans.map(((from, to)) => "\{\"from\":\"{time_of(from)}\",\"to\":\"{time_of(to)}\"}")
      status = if @roster.has(host) { 200 } else { 201 }
      expect set_entry(host.name, entry.most, spans).status() == status
      @roster[host] = entry
    }
    :discharge(host) => {
      status = if @roster.swap_remove(host) is none { 404 } else { 204 }
      expect anonymous().delete("/roster/{host.name}").status() == status
    }
    :wait_days | :wait_months => {
      days = if action == :wait_days { 2 } else { 60 }
      wait(days * day)
      @days_on += days
    }
    :crash => restart(:power_cut)
  }
}

test "the answers fit the true requests, through folds and crashes" (
  actions: Actions,
  a: Instant,
  b: Instant,
) {
  with_server(() => {
    var model = Model.begin()
    for action in actions {
      model.act(action)
      wait(2m)  // for the folds that are due
      if a != b {
        model.check(Span { from: instants[min(a, b)], to: instants[max(a, b)] })
      }

      model.check(all_days)
    }
  })
}

// A plain run gives the test above only a few short lists, so this one leaves nothing to chance.
test "the answers fit for every period, at each stage of folding" {
  set_time_limit(120s)

  // The rows are minutes, then minutes and hours, then hours and days, and then days.
  waits = each<[Action]>([], [:wait_days], [:wait_months], [:wait_months, :wait_days])
  has_roster = each(false, true)
  with_server(() => {
    var model = Model.begin()
    for at in 0..instants.size {
      for n, host in Host.all {
        if (at + n) % 3 != 0 {
          model.act(:serve(host, at, (at * 3 + n) % 7, (at * at + 2 * n) % 7))
        }
      }
    }

    if has_roster {
      for n, host in Host.all { model.act(:enlist(host, Entry.all[n])) }
    }

    for action in waits { model.act(action) }
    model.act(:crash)
    wait(2m)
    model.check(all_days)
    for at, from in instants {
      for to in instants[at + 1..] { model.check(Span { from, to }) }
    }
  })
}
