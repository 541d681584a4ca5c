// Compares which posts the server counts with a plain list of those that it has counted, as several
// addresses send a few posts under a few keys, written in several ways.
import json { Json }
import server/scenarios { wait }
import ./scenes { get, restart, send_from, with_proxied_server }

with scenarios

type Sender = first | standby | third
type Key = one | two

// Each differs from the first in one thing. An edge between empty buckets isn't even stored.
table Post   | server: Str | minute: Int | edges: [Int]    | counts: [Int] {
  usual      | "a"         | 0           | [100, 500, 900] | [3, 0, 0, 0]
  elsewhere  | "b"         | 0           | [100, 500, 900] | [3, 0, 0, 0]
  later      | "a"         | 1           | [100, 500, 900] | [3, 0, 0, 0]
  other_edge | "a"         | 0           | [100, 500, 901] | [3, 0, 0, 0]
  slower     | "a"         | 0           | [100, 500, 900] | [2, 1, 0, 0]
}

type Spelling = plain | spaced | reversed | decimals | exponents | offset | escaped

fn Post.written(self, spelling: Spelling) -> Text {
  server = if spelling == :escaped { "\\u00{Int(@server[0]).hex(2)}" } else { "{@server}" }
  time = if spelling == :offset { "11:0{@minute}:00.000+01:00" } else { "10:0{@minute}:00Z" }
  edges = @edges.map(edge => match spelling {
    :decimals => "{edge}.0"
    :exponents => "{edge}0e-1"
    else => "{edge}"
  })

  var fields: List<Text> = [
    "\"server\":\"{server}\"",
    "\"minute\":\"2027-02-28T{time}\"",
    "\"edges_ms\":[{edges.join(",")}]",
    "\"counts\":{@counts}",
  ]

  if spelling == :reversed { fields.reverse() }
  "\{{fields.join(if spelling == :spaced { " ,\n" } else { "," })}}"
}

data Sent { sender: Sender, key: Key?, post: Post, spelling: Spelling }
type Action = send(Sent) | wait_hours | crash
type Actions = List<Action> where it.size <= 30

data Counted { sent: Sent, hour: Int }
data Model { counted: List<Counted> = [], hour: Int = 0 }

type Outcome = counted | repeated | key_reused | unsure

fn Model.outcome(self, sent: Sent) -> Outcome {
  if sent.key is none { return :counted }
  under_key = @counted.filter(it => it.sent.key == sent.key and @hour - it.hour < 24)
  if under_key.first_where(it => it.sent.sender == sent.sender) is some(own) {
    return if own.sent == sent { :repeated } else { :key_reused }
  }

  if under_key.any(it => it.sent.post == sent.post) { :unsure } else { :counted }
}

fn Model.send(edit self, sent: Sent) {
  address = "10.0.{Int(sent.sender)}.1"
  reply = send_from(address, sent.key.map(key => key.name), sent.post.written(sent.spelling))
  outcome = @outcome(sent)
  if outcome is :counted | :repeated {
    expect reply.status() == 201
  } else {
    expect reply.status() == 409 and reply.text_at("error") == outcome.name
  }

  if outcome == :counted { @counted.push(Counted { sent, hour: @hour }) }
}

data Reported { requests: Int }
data Servers is Json { servers: List<Reported> }

fn Model.act(edit self, action: Action) {
  match action {
    :send(sent) => @send(sent)
    :wait_hours => {
      wait(13h)
      @hour += 13
    }
    :crash => restart(:power_cut)
  }

  reported = json.decode<Servers>(get("/servers").body).servers
  expect reported.sum(it => it.requests) == @counted.sum(it => it.sent.post.counts.sum())
}

test "a post counts unless it has been counted under its key within a day" (actions: Actions) {
  with_proxied_server(() => {
    var model = Model {}
    for action in actions { model.act(action) }
  })
}

// Short lists seldom have a retry, so this has one of each kind, before and after the day ends.
test "any second post is told apart from a retry" {
  set_time_limit(120s)

  (sender, post, spelling) =
    (each(Sender.first, Sender.standby), each(Post.all), each(Spelling.all))
  with_proxied_server(() => {
    var model = Model {}
    model.act(:send(Sent { sender: :first, key: :one, post: :usual, spelling: :plain }))
    for _ in 0..3 {
      model.act(:send(Sent { sender, key: :one, post, spelling }))
      model.act(:send(Sent { sender: :third, key: :one, post, spelling: :spaced }))
      model.act(:wait_hours)
    }
  })
}
