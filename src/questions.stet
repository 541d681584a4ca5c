// What the routes that read the store have in common.
import error
import json { Json }
import server/http { Request, Response }
import ./state { State, database }

// A question may read millions of rows. Its CPU limit is out of reach, so that only its 30 s time
// limit ends it. `slow` isn't enough, as a request can still reach the limit just after its read.
pub const options = http.Options { cpu: 60s }

// Works out an answer and writes its JSON. Both may take long, and only inside the read do they
// take turns with posts. So package.stet lets no other module read.
pub fn answer<T: Json>(request: Request, find: fn(State) -> T fails error.Error) -> Response {
  database.read(request, state => http.json_of(200, find(state)))
}
