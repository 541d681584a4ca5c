// The routes that say which servers should be posting, and the list of them.
import error
import json { Json }
import server/http { Anyone, NoLimit, Request, Response }
import server/rules
import server/verbs { Verbs }
import ./duty { Duty, PerMinute, Spans }
import ./names { Name }
import ./state { State, database }

pub fn add_routes(edit router: http.Router<()>) {
  router.write("PUT /roster/:name", set)
  router.write("DELETE /roster/:name", remove)
}

const max_entries = 10_000

data EntryView is Json { name: Text, max_per_minute: PerMinute, spans: Spans }

fn view(name: Str, duty: Duty) -> EntryView {
  EntryView { name, max_per_minute: duty.max_per_minute, spans: duty.spans }
}

pub data Roster is Json { roster: List<EntryView> }

pub fn list(state: State) -> Roster {
  Roster { roster: state.roster.all().map(row => view(row.key(), row.value())) }
}

data NewEntry is Json { max_per_minute: PerMinute, spans: Spans }

fn set(_: Anyone<NoLimit>, request: Request, name: Name, new: NewEntry) -> Response {
  duty = Duty { max_per_minute: new.max_per_minute, spans: new.spans }
  database.write(request, rules.no_caller(), (state, _) => {
    is_new = not state.roster.has(name)
    if is_new and state.roster.size() >= max_entries {
      fail error.conflict("the roster can't have more than 10000 servers", code: "too_many_servers")
    }

    state.roster.put(name, copy duty)
    http.json_of(if is_new { 201 } else { 200 }, view(name, duty))
  })
}

fn remove(_: Anyone<NoLimit>, request: Request, name: Name) -> Response {
  database.write(request, rules.no_caller(), (state, _) => {
    if not state.roster.has(name) { fail error.not_found() }
    state.roster.remove(name)
    http.empty(204)
  })
}
