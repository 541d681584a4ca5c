// The route by which servers post their histograms.
import error
import json { Json }
import server/http { Anyone, Created, NoLimit, Request, Response }
import server/rules
import server/verbs { Verbs }
import ./calendar { Slot }
import ./histogram { Count, Histogram, are_rising }
import ./inputs { invalid }
import ./numbers { Millis }
import ./names { Name }
import ./retries
import ./state { database }

pub fn add_routes(edit router: http.Router<()>) { router.write("POST /histograms", accept) }

type Edges = List<Millis> where it.size <= 1000, "can't have more than 1000 edges"
type PostedCount = Int where 0 <= it <= 1_000_000_000

data Posted is Json { server: Name, minute: Moment, edges_ms: Edges, counts: List<PostedCount> }
data Receipt is Json { requests: Count }

fn accept(_: Anyone<NoLimit>, request: Request, posted: Posted) -> Response {
  minute = Slot.containing(:minute, posted.minute)
  if minute.start != posted.minute { fail invalid("minute", "must be the start of a minute") }

  added = posted.histogram()
  database.write(request, rules.no_caller(), (state, tx) => {
    if request.header("idempotency-key") is some(key)
        and not retries.admit(edit state.keyed_posts, retries.fingerprint(key, posted), tx.now) {
      fail unsure()
    }

    state.record(posted.server, minute, added)
    Created(Receipt { requests: added.total }).respond()
  })
}

// This is what the library says of an exact copy from another address.
fn unsure() -> error.Error {
  error.new_with_cause(
    409,
    "this request was already made with this key, though perhaps by someone else. Check what was done before you send it with a new key",
    :key_conflict,
    code: "unsure",
  )
}

fn Posted.histogram(self) -> Histogram {
  edges = @edges_ms.map(edge => numbers.to_edge(edge))
  if not are_rising(edges) {
    fail invalid("edges_ms", "must each be higher than the last")
  }

  if @counts.size != edges.size + 1 {
    fail invalid("counts", "must have one more item than edges_ms")
  }

  Histogram.from_edges(edges, @counts.map(count => Count(count)))
}
