// How a scene starts the server, and the rules that every route has to keep. Each route's own
// scenes are beside it in src/routes, and what they share is in src/scenes.
import sql { Sql }
import server/db { Schema }
import server/scenarios { TestClient, anonymous }
import server/test_db
import ./scenes/replies { is_unknown_name }
import ./scenes/shops { hero_plan }
import ./scenes/team { Team, admin, available, saved_rows, set_up }

with main

// Runs a scene beside the real server and an empty database, on a simulated network and clock.
pub fn with_server(scene: fn()) { with_server_on(database.Migrations.steps, [], scene) }

// The database starts with just these migrations and rows, and the server upgrades it.
pub fn with_server_on(migrations: [db.Step], inserts: [Sql], scene: fn()) {
  test_db.run(main, migrations, inserts: inserts, scene)
}

// ## Every route

// A method, a path, a body, and who may send it. Each works once those above it have.
fn every_route() -> List<(Text, Text, Text, Text)> {
  everyone = "admin catalog merchandiser editor storefront"
  sale = hero_plan("sale")
  [
    ("POST", "/accounts", `{"name":"ann","role":"editor"}`, "admin"),
    ("POST", "/accounts/5/token", "", "admin"),
    ("GET", "/accounts", "", "admin"),
    ("PUT", "/pages/cart", `{"positions":[]}`, "admin"),
    ("GET", "/pages", "", everyone),
    ("PUT", "/products/boots", available([]), "catalog"),
    ("PUT", "/offers/spring", available([]), "catalog"),
    ("GET", "/products/boots", "", everyone),
    ("GET", "/offers/spring", "", everyone),
    ("POST", "/campaigns", sale, "merchandiser"),
    ("PUT", "/campaigns/1/revisions/2", sale, "merchandiser"),
    ("GET", "/campaigns/1/revisions/2", "", "merchandiser editor"),
    ("GET", "/revisions", "", "merchandiser editor"),
    ("GET", "/campaigns/1/revisions/2/impact", "", "merchandiser editor"),
    ("POST", "/products/boots/impact", available([]), "catalog merchandiser editor"),
    ("POST", "/offers/spring/impact", available([]), "catalog merchandiser editor"),
    ("POST", "/campaigns/1/revisions/2/approve", "", "editor"),
    ("POST", "/campaigns/1/revisions/2/banners/sale/pause", "", "editor"),
    ("POST", "/campaigns/1/revisions/2/banners/sale/resume", "", "editor"),
    ("POST", "/campaigns/1/revisions/2/withdraw", "", "merchandiser editor"),
    ("POST", "/campaigns/1/revisions/2/reject", "", "merchandiser editor"),
    ("GET", "/pages/home/lineup", "", everyone),
    ("GET", "/pages/home/timeline", "", everyone),
    ("GET", "/reports/never-seen", "", "merchandiser editor"),
  ]
}

fn Team.callers(self) -> List<(Text, TestClient)> {
  [
    ("admin", admin()),
    ("catalog", @catalog),
    ("merchandiser", @author),
    ("editor", @editor),
    ("storefront", @storefront),
  ]
}

test "each route lets in just the roles that it's for" {
  with_server(() => {
    callers = set_up().callers()
    for (method, path, body, allowed) in every_route() {
      expect anonymous().call(method, path, body).status() == 401
      for (role, client) in callers {
        status = client.call(method, path, body).status()
        expect if allowed.contains(role) { 200 <= status <= 204 } else { status == 403 }
      }
    }
  })
}

test "each route refuses an unknown query name from anyone who's signed in, and saves nothing" {
  with_server(() => {
    callers = set_up().callers()
    for (method, path, body, allowed) in every_route() {
      before = saved_rows()
      expect anonymous().call(method, "{path}?dry_run=true", body).status() == 401
      for (_, client) in callers {
        expect is_unknown_name(client.call(method, "{path}?dry_run=true", body), "dry_run")
      }

      expect saved_rows() == before
      for (role, client) in callers {
        if allowed.contains(role) {
          expect 200 <= client.call(method, "{path}?", body).status() <= 204
        }
      }
    }
  })
}

// No name takes "!" as its value, so a route that accepted one would be ignoring it.
test "each route either reads a query name or refuses it" {
  with_server(() => {
    // The editor goes first, since only a planner's preview is read.
    callers = set_up().callers().sorted_by(((role, _)) => role != "editor")
    var were_read = List<Text>()
    for (method, path, body, allowed) in every_route() {
      (_, client) = callers.first_where(((role, _)) => allowed.contains(role))
        else panic("each route is for someone")
      for name in "at audience starts_at ends_at campaign status limit after preview".words() {
        reply = client.call(method, "{path}?{name}=!", body)
        expect reply.status() == 400
        if not is_unknown_name(reply, name) { were_read.push("{method} {path}?{name}") }
      }

      expect 200 <= client.call(method, path, body).status() <= 204
    }

    expect were_read == [
      "GET /accounts?limit",
      "GET /accounts?after",
      "GET /pages?limit",
      "GET /pages?after",
      "GET /revisions?campaign",
      "GET /revisions?status",
      "GET /revisions?limit",
      "GET /revisions?after",
      "GET /campaigns/1/revisions/2/impact?starts_at",
      "GET /campaigns/1/revisions/2/impact?ends_at",
      "POST /products/boots/impact?starts_at",
      "POST /products/boots/impact?ends_at",
      "POST /offers/spring/impact?starts_at",
      "POST /offers/spring/impact?ends_at",
      "GET /pages/home/lineup?at",
      "GET /pages/home/lineup?audience",
      "GET /pages/home/lineup?preview",
      "GET /pages/home/timeline?audience",
      "GET /pages/home/timeline?starts_at",
      "GET /pages/home/timeline?ends_at",
      "GET /pages/home/timeline?preview",
    ]
  })
}

// Each of these is the body with something more, which no route has a use for.
fn with_extras(body: Str) -> List<Text> {
  whole = if body.is_empty() { `{}` } else { body }
  var bodies: List<Text> = ["junk", "[]", "null", "0", `""`, " ", "a=1", whole + "x", whole + whole]
  for at, byte in whole.bytes {
    if byte != '{' { continue }
    comma = if whole[at + 1] == '}' { "" } else { "," }
    for member in [`"extra":1`, `"extra":null`, `"extra":{}`, `"":1`] {
      bodies.push("{whole[..at + 1]}{member}{comma}{whole[at + 1..]}")
    }
  }

  bodies
}

test "no write succeeds while any of its body is ignored" {
  with_server(() => {
    callers = set_up().callers()
    for (method, path, body, allowed) in every_route() {
      if method == "GET" { continue }
      (_, client) = callers.first_where(((role, _)) => allowed.contains(role))
        else panic("each route is for someone")
      before = saved_rows()
      for sent in with_extras(body) {
        expect (path, sent, client.call(method, path, sent).status()) == (path, sent, 400)
      }

      expect saved_rows() == before
      expect 200 <= client.call(method, path, body).status() <= 204
    }
  })
}
