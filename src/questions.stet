// What the routes that read the store have in common.
import error
import json { Json }
import server/http { Request, Response }
import ./state { State, database }

// Works out an answer and writes its JSON. Both may take long, and only inside the read can a
// request take turns with others and go past its limit on CPU time. So package.stet lets no other
// module read.
pub fn answer<T: Json>(request: Request, find: pure fn(State) -> T fails error.Error) -> Response {
  database.read(request, state => http.json_of(200, find(state)))
}
