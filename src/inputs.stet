// Checks of a request that its types can't make.
import error
import ./calendar { Period }

pub fn invalid(field: Str, take reason: error.Sentence) -> error.Error {
  error.with_field(error.bad_request(reason), field)
}

pub fn period(from: Moment, to: Moment) -> Period {
  if to <= from { fail invalid("to", "must be later than from") }
  Period { from, to }
}
