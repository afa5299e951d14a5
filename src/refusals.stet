import error

// Returns the 400 for an input field that can't be accepted.
pub fn invalid(field: Str, reason: error.Sentence, code: error.Sentence) -> error.Error {
  error.with_field(error.bad_request(reason, code), field)
}
