// When folds happen and what they keep, and then what may arrive while one is under way.
import tasks
import server/scenarios { day, move_clock, set_disk_fault, wait }
import ./scenes {
  between, eight, get, morning, post, requests_between, set_entry, set_target, verdicts,
  with_server,
}

with scenarios

const whole_day = "/histogram?server=*&from=2027-03-01T00:00:00Z&to=2027-03-02T00:00:00Z"

fn post_three_minutes() {
  _ = post("a", eight, "[10]", "[1,0]")
  _ = post("a", "2027-03-01T08:59:00Z", "[20]", "[0,2]")
  _ = post("a", "2027-03-01T09:00:00Z", "[10]", "[4,0]")
}

test "minutes fold into hours after 2 days, and hours into days after 60" {
  with_server(() => {
    post_three_minutes()
    unfolded = get(whole_day).body
    wait(2 * day - 5m)
    expect requests_between("08:00:00", "08:01:00") == (1, 1)

    wait(10m)
    expect requests_between("08:00:00", "08:01:00") == (0, 3)
    expect requests_between("08:00:00", "09:01:00") == (7, 7)

    wait(58 * day + 14h + 50m)
    expect requests_between("08:00:00", "09:00:00") == (3, 3)

    wait(10m)
    expect requests_between("08:00:00", "09:00:00") == (0, 7)
    expect get(whole_day).body == unfolded
  })
}

test "a late histogram joins the day that has already been folded" {
  with_server(() => {
    for minute in ["1969-12-31T00:00:00Z", "1969-12-31T23:59:00Z"] {
      expect post("a", minute, "[10]", "[1,2]").status() == 201
      wait(2m)
    }

    path = "/histogram?server=a&from=1969-12-31T00:00:00Z"
    expect get("{path}&to=1970-01-01T00:00:00Z").int_at("requests.at_least") == 6
    expect get("{path}&to=1969-12-31T12:00:00Z").json_at("requests") == `{"at_least":0,"at_most":6}`
  })
}

test "a folded hour decides nothing about its minutes alone" {
  with_server(() => {
    _ = set_target("all", "50", "10")
    post_three_minutes()
    query = "{between("08:58:00", "09:00:30")}&per=minute"
    expect verdicts(query) == "no_requests missed undecided"
    wait(2 * day + 5m)
    expect verdicts(query) == "undecided undecided undecided"
    expect verdicts("{between("08:00:00", "10:00:00")}&per=hour") == "missed met"

    // Even with both of the slow requests from before 09:00, most were fast.
    expect verdicts(between("08:30:00", "10:00:00")) == "met"
  })
}

test "whatever fails while minutes are folded, each request is kept once, and its minute stays posted" {
  with_server(() => {
    post_three_minutes()
    unfolded = get(whole_day).body
    wait(2 * day - 1m)
    simulate(() => wait(2m))
    wait(5m)
    expect get(whole_day).body == unfolded
    expect requests_between("08:00:00", "08:01:00") == (0, 3)

    _ = set_entry("a", 1, [`{"from":"2027-03-01T08:00:00Z","to":"2027-03-01T09:01:00Z"}`])
    expect get("/gaps?{morning}&server=a").int_at("silent_minutes") == 58
  })
}

// Posts 4 requests for each of these minutes after 08:00, which are due to fold in 2 days.
fn post_minutes(minutes: Int) {
  _ = set_target("all", "50", "15")
  _ = set_entry("s0", 1, [`{"from":"2027-03-01T08:00:00Z","to":"2027-03-01T08:04:00Z"}`])
  for n in 0..minutes {
    expect post("s{n % 2}", "2027-03-01T08:{n.zero_pad(2)}:00Z", "[10,{20 + n}]", "[1,2,1]")
        .status()
      == 201
  }
}

// The answers that a fold mustn't change, as they're about whole hours.
fn answers() -> List<Text> {
  hours = between("07:00:00", "10:00:00")
  [
    "/servers",
    "/gaps?{hours}&server=*",
    "/histogram?{hours}&server=*",
    "/percentiles?{hours}&server=*&p=50&p=99",
    "/verdicts?{hours}&per=hour",
    "/advice?{hours}&per=hour",
  ].map(path => {
    reply = get(path)
    expect reply.status() == 200
    reply.body
  })
}

fn unfolded_requests() -> Int { requests_between("08:00:00", "08:59:00").0 }

test "the answers stay the same while an hour is part folded" {
  with_server(() => {
    post_minutes(40)
    expected = answers()
    set_disk_fault(:slow(200ms))
    move_clock(2 * day)

    var stages = List<Int>()
    for _ in 0..1000 {
      expect answers() == expected
      (at_least, at_most) = requests_between("08:00:00", "08:59:00")
      expect at_most == 160
      stages.push_unique(at_least)
      if at_least == 0 { break }
      wait(100ms)
    }

    // Some of those questions did come between the first minute's fold and the last's.
    expect stages.size > 2 and stages.last() == 0
  })
}

fn counts_until_folded() -> List<(Int, Int)> {
  var counts = List<(Int, Int)>()
  while unfolded_requests() > 0 {
    expect counts.size < 100
    counts.push(requests_between("08:00:00", "09:00:00"))
    wait(200ms)
  }

  counts
}

test "a question, a late post and a fold at the same time each count every request once" {
  with_server(() => {
    post_minutes(4)
    set_disk_fault(:slow(200ms))
    (counted, _) = simulate(only: [], () => {
      move_clock(2 * day)
      tasks.all(
        () => counts_until_folded(),
        () => {
          expect post("s0", "2027-03-01T08:00:00Z", "[]", "[100]").status() == 201
        },
      )
    })

    expect counted.size > 1
    expect counted.all(count => count == (16, 16) or count == (116, 116)) and counted.is_sorted()
    wait(10s)
    expect unfolded_requests() == 0 and requests_between("08:00:00", "09:00:00") == (116, 116)
  })
}

fn silent_minutes() -> Int {
  get("/gaps?{between("08:00:00", "09:00:00")}&server=*").int_at("silent_minutes")
}

test "a fold, a late post and a new entry at the same time leave the same minutes silent" {
  with_server(() => {
    post_minutes(4)
    expect silent_minutes() == 2
    set_disk_fault(:slow(200ms))
    simulate(only: [], () => {
      move_clock(2 * day)
      while unfolded_requests() == 16 { wait(100ms) }
      _ = tasks.all(
        () => post("s0", "2027-03-01T08:01:00Z", "[]", "[0]"),
        () => set_entry("s1", 1, [`{"from":"2027-03-01T08:00:00Z","to":"2027-03-01T08:04:00Z"}`]),
      )
    })

    expect silent_minutes() == 3
    wait(10s)
    expect unfolded_requests() == 0 and silent_minutes() == 3
  })
}
