// Checks of a request that its types can't make.
import error
import format
import url
import server/http { Request }
import ./calendar { Period }

pub fn invalid(field: Str, take reason: error.Sentence) -> error.Error {
  error.with_field(error.bad_request(reason), field)
}

pub fn period(from: Moment, to: Moment) -> Period {
  if to <= from { fail invalid("to", "must be later than from") }
  Period { from, to }
}

// The library ignores a name that the query's type doesn't have. The answer would then be to
// another question than the one that was asked.
pub fn refuse_unknown_names<Q: http.Query>(request: Request, _query: Q) {
  (_, sent) = request.target().cut('?')
  for param in url.parse_query(sent else return) {
    if not names_in<Q>.has(param.name) { fail invalid(param.name, "isn't part of this question") }
  }
}

const names_in<Q: http.Query>: List<Str> = format.names_of<Q, http.InQuery>()
