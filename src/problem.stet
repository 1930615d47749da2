import error

// Returns the 422 for input that's well formed but makes no sense. `path` says which part.
pub fn at(path: Str, code: error.Sentence, reason: error.Sentence) -> error.Error {
  error.with_field(error.new(422, reason, code: code), path)
}

// Returns the path of a field, as in "customers.orders". The top of a request has the path "".
pub fn path_to(parent: Str, key: Str) -> Text {
  if parent.is_empty() { key } else { "{parent}.{key}" }
}
