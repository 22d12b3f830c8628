// The people in a scene, and the requests that they make.
import json
import server/db
import server/scenarios { Reply, TestClient, as_user }
import server/test_db
import /src/access { Role }
import /src/catalog { Availability, Item }
import /src/dates { Dates }
import /src/main { admin_token }
import /src/page { Page }

// ## Accounts

pub fn with_token(name: Str, token: Str) -> TestClient {
  as_user(name).with_header("authorization", "Bearer {token}")
}

pub fn admin() -> TestClient { with_token("admin", admin_token) }

pub fn add_without_token(name: Str, role: Role) -> Int {
  body = json.object().text("name", name).text("role", role.name).finish()
  admin().post("/accounts", body).int_at("id")
}

pub fn new_token(id: Int) -> Text { admin().post("/accounts/{id}/token", "").text_at("token") }

pub fn signed_in_as(role: Role) -> TestClient {
  with_token(role.name, new_token(add_without_token(role.name, role)))
}

pub data Team {
  catalog: TestClient,
  author: TestClient,
  editor: TestClient,
  storefront: TestClient,
}

// Makes an account for each role, and the page "home", with the positions "hero" and "left".
pub fn set_up() -> Team {
  put_page(Page { name: "home", positions: ["hero", "left"] })
  Team {
    catalog: signed_in_as(:catalog),
    author: signed_in_as(:merchandiser),
    editor: signed_in_as(:editor),
    storefront: signed_in_as(:storefront),
  }
}

// ## Pages, products and offers

pub fn put_page(page: Page) {
  layout = json.object().put("positions", page.positions).finish()
  expect admin().put("/pages/{page.name}", layout).status() == 204
}

pub fn available(dates: [Dates]) -> Text {
  available_as_written(dates.map(each => json.encode(each)))
}

// This is for dates that no `Dates` can hold, or whose spelling matters.
pub fn available_as_written(dates: [Text]) -> Text { "\{\"available\":[{dates.join(",")}]}" }

pub fn Team.put_item(self, item: Item, availability: Availability) {
  expect @catalog.put("/{item.kind()}s/{item.key()}", json.encode(availability)).status() == 204
}

pub fn Team.item_impact(self, item: Item, take times: List<Dates>, query: Str = "") -> Reply {
  body = json.encode(Availability { available: times })
  @catalog.post("/{item.kind()}s/{item.key()}/impact?{query}", body)
}

// ## Campaigns

// Adds a campaign, and approves it.
pub fn Team.launch(self, plan: Str) {
  expect @approve(@author.post("/campaigns", plan).int_at("campaign")).status() == 200
}

pub fn Team.revise(self, campaign: Int, revision: Int, plan: Str) -> Reply {
  @author.put("/campaigns/{campaign}/revisions/{revision}", plan)
}

pub fn Team.approve(self, campaign: Int, revision: Int = 1) -> Reply {
  @editor.post("/campaigns/{campaign}/revisions/{revision}/approve", "")
}

pub fn Team.reject(self, campaign: Int, revision: Int = 1) -> Reply {
  @author.post("/campaigns/{campaign}/revisions/{revision}/reject", "")
}

pub fn Team.withdraw(self, campaign: Int, revision: Int = 1) -> Reply {
  @author.post("/campaigns/{campaign}/revisions/{revision}/withdraw", "")
}

pub fn Team.pause(self, campaign: Int, revision: Int, key: Str) -> Reply {
  @editor.post("/campaigns/{campaign}/revisions/{revision}/banners/{key}/pause", "")
}

pub fn Team.resume(self, campaign: Int, revision: Int, key: Str) -> Reply {
  @editor.post("/campaigns/{campaign}/revisions/{revision}/banners/{key}/resume", "")
}

pub fn Team.impact(self, campaign: Int, revision: Int, query: Str = "") -> Reply {
  @editor.get("/campaigns/{campaign}/revisions/{revision}/impact?{query}")
}

// ## What has been saved

// Those of campaign 1's revisions, in order.
pub fn statuses(planner: TestClient) -> List<Text> {
  listed = planner.get("/revisions?campaign=1")
  List.filled_by(listed.int_at("items.size"), i => listed.text_at("items.{i}.status"))
}

pub fn Team.paused_in(self, campaign: Int, revision: Int) -> Text {
  @author.get("/campaigns/{campaign}/revisions/{revision}").json_at("paused")
}

pub fn saved_rows() -> List<Text> {
  with db.Pool = db.new_pool(), db.Db = test_db.of_scene() {
    db.all<Text>("""
      select account::text from account union all select item::text from item
      union all select page::text from page union all select campaign::text from campaign
      union all select r::text from revision r union all select placement::text from placement
      order by 1
      """)
  }
}
