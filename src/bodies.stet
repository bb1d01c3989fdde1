// The check on a request's body, for the routes that take no fields.
import json { Json }
import server/http { Body, Later }

pub data NoFields is Json {}

// Fails with 400 unless the body is empty or `{}`, whatever its content type. A handler that takes
// no body accepts any, and so would do everything when it was asked to do a part.
//
// It takes the body in two forms, because an empty one isn't valid JSON. The bytes show whether
// it's empty, and reading any other as JSON gives the same errors as on the routes that take
// fields.
pub fn require_no_fields(body: Body, as_json: Later<NoFields>) {
  if not body.bytes.is_empty() { _ = as_json.read() }
}
