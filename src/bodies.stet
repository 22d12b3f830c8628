// Refuses a body that its route has no use for. The library would ignore it, and so do something
// other than what was asked.
import error
import json
import server/http

// An empty body, or `{}`. Inputs are read in order, so put it before the path's, which can
// give 404.
pub data NoBody {}

pub NoBody is http.Input {
  source = :body
  fn read(request: http.Request, _name: Str) -> NoBody {
    require_nothing_in(request.any_sent().body())
    NoBody {}
  }
}

fn require_nothing_in(body: [u8]) {
  if body.is_empty() { return }
  options = json.Options { allow_duplicates: true, keep_deeper_raw: true, from_request: true }
  names = json.parse_with(body, options).root().entries().map(member => copy member.name) catch _ {
    fail error.bad_request("the body has to be empty, or \{}")
  }

  // An error can't name the member "", so any other comes first.
  name = names.first_where(each => not each.is_empty()) else names.first() else return
  fail error.with_field(error.bad_request("isn't a known name", code: "unknown_name"), name)
}
