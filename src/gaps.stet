// The route that lists when servers were silent.
import error
import json { Json }
import server/http { Anyone, Request, Response }
import server/verbs { Verbs }
import ./inputs
import ./minutes { start_of }
import ./names { Group }
import ./questions
import ./silence { silent_minutes }
import ./state { servers_in }

pub fn add_routes(edit router: http.Router<()>) { router.read("GET /gaps", list) }

const max_gaps = 100_000

data GapsQuery is http.Query { from: Moment, to: Moment, server: Group }
data Gap { server: Text, from: Moment, to: Moment }
data Gaps is Json { silent_minutes: Int = 0, gaps: List<Gap> = [] }

fn list(_: Anyone, request: Request, query: GapsQuery) -> Response {
  inputs.refuse_unknown_names(request, query)
  period = inputs.period(query.from, query.to)
  now = Clock.now()
  questions.answer(request, state => {
    var found = Gaps {}
    for server in servers_in(state.roster, query.server) {
      for run in silent_minutes(state, server, period, now).runs {
        if found.gaps.size == max_gaps { fail error.bad_request("there are over 100000 gaps") }
        found.gaps.push(Gap { server, from: start_of(run.from), to: start_of(run.to) })
        found.silent_minutes += run.to - run.from
      }
    }

    found
  })
}
