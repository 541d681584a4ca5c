// The route by which servers post their histograms.
import json { Json }
import server/http { Anyone, Created, NoLimit, Request, Response }
import server/rules
import server/verbs { Verbs }
import ./calendar { Slot }
import ./histogram { Count, Histogram, are_rising }
import ./inputs { invalid }
import ./numbers { Millis }
import ./names { Name }
import ./state { database }

pub fn add_routes(edit router: http.Router<()>) { router.write("POST /histograms", post) }

type Edges = List<Millis> where it.size <= 1000, "can't have more than 1000 edges"
type PostedCount = Int where 0 <= it <= 1_000_000_000

data Posted is Json { server: Name, minute: Moment, edges_ms: Edges, counts: List<PostedCount> }
data Receipt is Json { requests: Count }

fn post(_: Anyone<NoLimit>, request: Request, posted: Posted) -> Response {
  minute = Slot.containing(:minute, posted.minute)
  if minute.start != posted.minute { fail invalid("minute", "must be the start of a minute") }

  added = posted.histogram()
  database.write(request, rules.no_caller(), (state, _) => {
    state.record(posted.server, minute, added)
    Created(Receipt { requests: added.total }).respond()
  })
}

fn Posted.histogram(self) -> Histogram {
  edges = @edges_ms.map(edge => numbers.to_edge(edge))
  if not are_rising(edges) {
    fail invalid("edges_ms", "must each be higher than the last")
  }

  if @counts.size != edges.size + 1 {
    fail invalid("counts", "must have one more item than edges_ms")
  }

  Histogram.from_edges(edges, @counts.map(count => Count(count)))
}
