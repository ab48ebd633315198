// The library's errors can't name a release, since their messages are logged. This has their shape.
import json
import server/http { Response }

// Returned from a change, it discards the change's edits.
pub fn conflict(code: Str, message: Str) -> Response {
  http.json(409, json.object().put("error", code).put("message", message).finish())
}
