// Lists when servers were silent.
import error
import json { Json }
import server/http
import ./inputs
import ./minutes { start_of }
import ./names { Group }
import ./silence { silent_minutes }
import ./state { State, servers_in }

const max_gaps = 100_000

pub data GapsQuery is http.Query { from: Moment, to: Moment, server: Group }
data Gap { server: Text, from: Moment, to: Moment }
pub data Gaps is Json { silent_minutes: Int = 0, gaps: List<Gap> = [] }

pub fn list(state: State, query: GapsQuery, now: Moment) -> Gaps {
  period = inputs.period(query.from, query.to)
  var found = Gaps {}
  for server in servers_in(state.roster, query.server) {
    for run in silent_minutes(state, server, period, now).runs {
      if found.gaps.size == max_gaps { fail error.bad_request("there are over 100000 gaps") }
      found.gaps.push(Gap { server, from: start_of(run.from), to: start_of(run.to) })
      found.silent_minutes += run.to - run.from
    }
  }

  found
}
