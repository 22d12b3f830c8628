// These tests run the real server beside an empty database, on a simulated network and clock. The
// clock starts on Monday 2027-03-01, just after 09:00 UTC.
import json
import keys { FakeKeys }
import server/db { Schema }
import server/scenarios { TestClient, anonymous, as_user }
import server/test_db
import ./access { Role }

with scenarios

const admin_token: Str = "the admin's token for tests"

// The test database accepts any client, so its password is empty.
with Keys, KeyChecks =
  FakeKeys.with_keys([("DATABASE_URL", "".bytes), ("ADMIN_TOKEN", admin_token.bytes)])

fn with_server(scene: fn()) { test_db.run(main, database.Migrations.steps, scene) }

fn with_token(name: Str, token: Str) -> TestClient {
  as_user(name).with_header("authorization", "Bearer {token}")
}

fn admin() -> TestClient { with_token("admin", admin_token) }

fn add_account(role: Role) -> TestClient {
  body = json.object().text("name", role.name).text("role", role.name).finish()
  id = admin().post("/accounts", body).int_at("id")
  with_token(role.name, admin().post("/accounts/{id}/token", "").text_at("token"))
}

// ## Accounts

test "only the admin hands out tokens, and a new token ends the last one" {
  with_server(() => {
    editor = add_account(:editor)
    expect anonymous().post("/accounts/1/token", "").status() == 401
    expect editor.post("/accounts/1/token", "").status() == 403
    expect admin().post("/accounts/1/token", "").status() == 201
    expect editor.post("/accounts/1/token", "").status() == 401
    expect admin().post("/accounts", `{"name":"eve","role":"admin"}`).status() == 400
  })
}
