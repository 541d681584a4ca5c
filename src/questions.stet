// The routes that read the store, and all that they have in common. package.stet lets no other
// module read it, so a new question has to be added here.
import error
import format
import json { Json }
import url
import server/http { Anyone, Request, Response }
import server/verbs { Verbs }
import ./gaps { GapsQuery }
import ./inputs { invalid }
import ./reports { HistogramQuery, PercentilesQuery }
import ./roster
import ./state { State, database }
import ./targets
import ./verdicts { VerdictsQuery }

pub fn add_routes(edit router: http.Router<()>) {
  // A question may read millions of rows. Its CPU limit is out of reach, so that only its 30 s time
  // limit ends it. `slow` isn't enough, as a request can still reach the limit just after its read.
  router.with(http.Options { cpu: 60s }, group => {
    // The lists ignore their queries.
    group.read(
      "GET /servers",
      (_: Anyone, request: Request) => respond(request, reports.list_servers),
    )
    group.read("GET /targets", (_: Anyone, request: Request) => respond(request, targets.list))
    group.read("GET /roster", (_: Anyone, request: Request) => respond(request, roster.list))

    group.read("GET /histogram", (_: Anyone, request: Request, query: HistogramQuery) => {
      answer(request, query, reports.merged_histogram)
    })

    group.read("GET /percentiles", (_: Anyone, request: Request, query: PercentilesQuery) => {
      answer(request, query, reports.percentile_bounds)
    })

    group.read("GET /gaps", (_: Anyone, request: Request, query: GapsQuery) => {
      answer(request, query, gaps.list)
    })

    // The index of 1000 of the largest groups takes most of a request's usual 256 MiB.
    group.with(http.Options { memory: 512 << 20 }, large => {
      large.read("GET /verdicts", (_: Anyone, request: Request, query: VerdictsQuery) => {
        answer(request, query, verdicts.judge)
      })

      large.read("GET /advice", (_: Anyone, request: Request, query: VerdictsQuery) => {
        answer(request, query, verdicts.advise)
      })
    })
  })
}

fn answer<Q: http.Query, T: Json>(
  request: Request,
  query: Q,
  find: fn(State, Q, Moment) -> T fails error.Error,
) -> Response {
  refuse_unknown_names<Q>(request)
  now = Clock.now()
  respond(request, state => find(state, query, now))
}

// Works out an answer and writes its JSON. Both may take long, and only inside the read do they
// take turns with posts.
fn respond<T: Json>(request: Request, find: fn(State) -> T fails error.Error) -> Response {
  database.read(request, state => http.json_of(200, find(state)))
}

// The library ignores a name that the query's type doesn't have. The answer would then be to
// another question than the one that was asked.
fn refuse_unknown_names<Q: http.Query>(request: Request) {
  (_, sent) = request.target().cut('?')
  for param in url.parse_query(sent else return) {
    if not names_in<Q>.has(param.name) { fail invalid(param.name, "isn't part of this question") }
  }
}

const names_in<Q: http.Query>: List<Str> = format.names_of<Q, http.InQuery>()
