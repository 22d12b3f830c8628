// Refuses a query name that its route doesn't have. The library would ignore it, and so answer a
// different question from the one that was asked.
import error
import url
import server/http

// These are the fields of each handler's `http.Query` inputs. A route that isn't listed has none.
table names_of(method: Str, route: Str) -> [Str] {
  "GET" or "HEAD" | "/accounts"             => ["limit", "after"]
  "GET" or "HEAD" | "/pages"                => ["limit", "after"]
  "GET" or "HEAD" | "/revisions"            => ["campaign", "status", "limit", "after"]
  "GET" or "HEAD" | "/pages/:name/lineup"   => ["at", "audience", "preview"]
  "GET" or "HEAD" | "/pages/:name/timeline" => ["starts_at", "ends_at", "audience", "preview"]
  "GET" or "HEAD" | "/campaigns/:campaign/revisions/:revision/impact" => ["starts_at", "ends_at"]
  "POST"          | "/products/:key/impact" => ["starts_at", "ends_at"]
  "POST"          | "/offers/:key/impact"   => ["starts_at", "ends_at"]
  _               | _                       => []
}

// Every request but the health check comes through here, so a new route can't forget the rule.
pub data KnownNamesOnly {}

pub KnownNamesOnly is http.Order<Text> {
  fn answer(self, edit arrived: http.Arrived<Text>, steps: http.OrderSteps<Text>) -> http.Response {
    // No route runs until its query has passed the check.
    claim before http.Arrived.run(_, _, _) { first_unknown returned none }

    arrived.require_path()
    route = arrived.require_route()
    names = names_of(route.method, arrived.pattern(route))
    if first_unknown(query_of(arrived.request()), names) is some(name) {
      if arrived.caller() is none { arrived.require_caller() }  // A stranger gets 401 instead.
      refusal = error.bad_request("isn't a known query name", code: "unknown_name")
      fail error.with_field(refusal, name)
    }

    arrived.run(steps, route)
  }
}

fn query_of(request: http.Request) -> List<url.Param> {
  (_, query) = request.target().cut('?')
  url.parse_query(query else "")
}

fn first_unknown(sent: [url.Param], names: [Str]) -> Text? {
  claim (result is none) == sent.all(param => names.has(param.name))

  sent.first_where(param => not names.has(param.name))?.name
}
