// Reads replies, in forms that are short to compare.
import json
import server/scenarios { Reply, TestClient }
import /src/catalog { Item }
import /src/dates { Dates }
import /src/differences { View }
import /src/lineup { Card }
import /src/names { Slug }
import /src/timeline { Change }
import ./calendar { hour }

// ## Refusals

pub fn is_conflict(reply: Reply, code: Str) -> Bool {
  reply.status() == 409 and reply.text_at("code") == code
}

pub fn is_unknown_name(reply: Reply, name: Str) -> Bool {
  reply.status() == 400
    and reply.body.contains(`"code":"unknown_name"`)
    and reply.text_at("field") == name
}

// ## Lineups and timelines

pub data PositionSent is json.Json { position: Slug, banner: Card? }
pub data LineupSent is json.Json { at: Moment, positions: List<PositionSent> }
pub data TimelineSent is json.Json { first: LineupSent, changes: List<Change> }

// A banner's key and revision, such as "sale.1".
pub fn label(banner: Card?) -> Text {
  card = banner else return "null"
  "{card.key}.{card.revision}"
}

pub fn labels(sent: LineupSent) -> Text { sent.positions.map(each => label(each.banner)).join(" ") }

// The banner in each of the page's positions, such as "sale.1 null".
pub fn shown_to(client: TestClient, query: Str = "", page: Str = "home") -> Text {
  labels(json.decode<LineupSent>(client.get("/pages/{page}/lineup?{query}").body))
}

// ## Impacts

pub data ViewsSent is json.Json { views: List<View> }

pub fn views_in(reply: Reply) -> List<Text> {
  json.decode<ViewsSent>(reply.body).views.map(view => {
    listed = view.differences.map(each => {
      "{each.position} {in_hours(each.dates.value)} {label(each.before)} > {label(each.after)}"
    })

    "{view.page} {view.audience else "null"} [{listed.join(", ")}]"
  })
}

// Such as "4-12", or "10-" if they never end.
fn in_hours(times: Dates) -> Text {
  end = times.ends_at.map(at => "{(at - hour(0)).seconds() / 3600}") else ""
  "{(times.starts_at - hour(0)).seconds() / 3600}-{end}"
}

pub fn gap(placement: Int, times: Dates, reason: Str, missing: [Item] = []) -> Text {
  var fields = json.object()
    .put("reason", reason)
    .put("placement", placement)
    .put("starts_at", times.starts_at)
  if times.ends_at is some(end) { fields = fields.put("ends_at", end) }
  if missing.is_empty() { fields.finish() } else { fields.put("items", missing).finish() }
}

pub fn expect_gaps(reply: Reply, expected: [Text]) {
  expect reply.json_at("gaps") == "[{expected.join(",")}]"
}
