// Compares the server with a plain list of the requests' true times and durations.
import server/scenarios { day, power_loss, start, wait }
import ./scenes { get, post, set_target, with_server }

with scenarios

table Host | layout: Str | edges: [Int] {
  web1     | "[2,4]"     | [2, 4]
  web2     | "[0,3,4]"   | [0, 3, 4]
  db       | "[1,5]"     | [1, 5]
}

// Seconds from 2027-03-01T00:00:00Z, on both sides of where minutes, hours and days end.
const instants = [-3601, -1, 0, 30, 60, 119, 3599, 3600, 3660, 86_399, 86_400, 86_430]
const midnight = 1_803_859_200

type Instant = Int where 0 <= it < instants.size
type Took = Int where 0 <= it <= 6
type Action = serve(Host, Instant, Took, Took) | wait_days | wait_months | crash
type Actions = List<Action> where it.size <= 12

data Served { second: Int, took: Int }

fn time_of(second: Int) -> Moment { Moment.from_seconds(midnight + second) }

fn post_served(host: Host, second: Int, durations: [Int]) {
  var counts = List.filled(host.edges.size + 1, 0)
  for took in durations { counts[host.edges.count(edge => edge < took)] += 1 }
  minute = time_of(second - second.floor_mod(60))
  expect post(host.name, "{minute}", host.layout, "{counts}").status() == 201
}

// Returns the first second and the length of the slot that holds a request, this many days on.
fn stored_slot(second: Int, days_on: Int) -> (Int, Int) {
  now = days_on * 86_400 + 9 * 3600
  hour_start = second - second.floor_mod(3600)
  day_start = second - second.floor_mod(86_400)
  if now >= day_start + 61 * 86_400 { return (day_start, 86_400) }
  if now >= hour_start + 3600 + 2 * 86_400 { return (hour_start, 3600) }
  (second - second.floor_mod(60), 60)
}

fn check_period(served: [Served], from: Int, to: Int, days_on: Int) {
  period = "from={time_of(from)}&to={time_of(to)}"
  reply = get("/percentiles?{period}&server=web*&p=75")
  slots = served.map(request => stored_slot(request.second, days_on))
  expect reply.int_at("requests.at_least")
    == slots.count(((start, length)) => from <= start and start + length <= to)
  expect reply.int_at("requests.at_most")
    == slots.count(((start, length)) => start < to and from < start + length)

  judged = get("/verdicts?{period}")
  expect judged.json_at("verdicts.0.requests") == reply.json_at("requests")
  verdict = judged.text_at("verdicts.0.verdict")
  durations =
    served.filter(request => from <= request.second < to).map(request => request.took).sorted()
  truth = durations.get((durations.size * 3).ceil_div(4) - 1) else {
    expect verdict == "undecided" or verdict == "no_requests"
    return
  }

  above = reply.json_at("percentiles.0.above_ms")
  up_to = reply.json_at("percentiles.0.up_to_ms")
  expect above == "null" or (above.to_int() is some(edge) and edge < truth)
  expect up_to == "null" or (up_to.to_int() is some(edge) and truth <= edge)
  expect verdict == "undecided" or verdict == if truth <= 3 { "met" } else { "missed" }
}

test "the answers fit the true requests, through folds and crashes" (
  actions: Actions,
  a: Instant,
  b: Instant,
) {
  with_server(() => {
    _ = set_target("web", "75", "3", `["web*"]`)
    var served = List<Served>(), days_on = 0
    for action in actions {
      match action {
        :serve(host, instant, first, second) => {
          post_served(host, instants[instant], [first, second])
          if host != :db {
            for took in [first, second] { served.push(Served { second: instants[instant], took }) }
          }
        }
        :wait_days | :wait_months => {
          days = if action == :wait_days { 2 } else { 60 }
          wait(days * day)
          days_on += days
        }
        :crash => {
          power_loss()
          start([])
        }
      }

      wait(2m)  // for the folds that are due
      if a != b {
        check_period(served, instants[min(a, b)], instants[max(a, b)], days_on)
      }

      check_period(served, -86_400, 2 * 86_400, days_on)
    }
  })
}
