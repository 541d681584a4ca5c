// The routes that set and remove speed targets, and the list of them.
import error
import json { Json, RawJson }
import server/http { Anyone, Created, NoLimit, Request, Response }
import server/rules
import server/verbs { Verbs }
import ./evidence { MinRequests, Percent }
import ./names { Group, Name }
import ./numbers { Millis }
import ./state { State, Target, database }

pub fn add_routes(edit router: http.Router<()>) {
  router.write("PUT /targets/:name", set)
  router.write("DELETE /targets/:name", remove)
}

const max_targets = 1000

data TargetView is Json {
  name: Text,
  percentile: RawJson,
  limit_ms: RawJson?,
  servers: Group,
  min_requests: MinRequests?,
}

fn view(name: Str, target: Target) -> TargetView {
  TargetView {
    name,
    percentile: numbers.percent_json(target.percentile),
    limit_ms: numbers.edge_json(target.limit),
    servers: target.servers,
    min_requests: target.min_requests,
  }
}

pub data Targets is Json { targets: List<TargetView> }

pub fn list(state: State) -> Targets {
  Targets { targets: state.targets.all().map(row => view(row.key(), row.value())) }
}

data NewTarget is Json {
  percentile: Percent,
  limit_ms: Millis,
  servers: Group,
  min_requests: MinRequests?,
}

fn set(_: Anyone<NoLimit>, request: Request, name: Name, new: NewTarget) -> Response {
  limit = numbers.to_edge(new.limit_ms)
  target = Target {
    percentile: new.percentile,
    limit,
    servers: new.servers,
    min_requests: new.min_requests,
  }

  database.write(request, rules.no_caller(), (state, _) => {
    is_new = not state.targets.has(name)
    if is_new and state.targets.size() >= max_targets {
      fail error.conflict("there can't be more than 1000 targets", code: "too_many_targets")
    }

    state.targets.put(name, copy target)
    http.json_of(if is_new { 201 } else { 200 }, view(name, target))
  })
}

fn remove(_: Anyone<NoLimit>, request: Request, name: Name) -> Response {
  database.write(request, rules.no_caller(), (state, _) => {
    if not state.targets.has(name) { fail error.not_found() }
    state.targets.remove(name)
    http.empty(204)
  })
}
