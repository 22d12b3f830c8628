import error
import sql { Sql }
import server/db { Schema }
import server/test_db
import ./main { with_server, with_server_on }
import ./scenes/replies { shown_to }
import ./scenes/shops { hero_plan }
import ./scenes/team { set_up }

with main

test "the database refuses a changed plan, an approval that isn't an editor's, and a second one" {
  with_server(() => {
    _ = set_up().author.post("/campaigns", hero_plan("v1"))
    with db.Pool = db.new_pool(), db.Db = test_db.of_scene() {
      expect db.execute("update revision set plan = '[]'") fails error.Error { .. }
      expect db.execute("update revision set status = 'approved'") fails error.Error { .. }
      expect db.execute(
        "update revision set status = 'approved', approver = author"
      ) fails error.Error { .. }
      expect db.execute("update revision set status = 'approved', approver = 3") == 1
      expect db.execute("""
        insert into revision (campaign, revision, status, author, approver, name, plan)
        select campaign, 2, status, author, approver, name, plan from revision
        """) fails error.Error { status: 409, .. }
    }
  })
}

const rows_before_pauses: Sql = """
  insert into account (name, role) values ('ann', 'merchandiser'), ('bo', 'editor');
  insert into campaign default values;
  insert into revision (campaign, revision, status, author, approver, name, plan)
  values (1, 1, 'approved', 1, 2, 'old', '\{"name":"old",
    "banners":[\{"key":"old","headline":"old","image":"/a.png","link":"/a","depends_on":[]}],
    "placements":[\{"page":"home","slots":[\{"position":"hero","banner":"old"}],
                   "dates":\{"starts_at":"2027-01-01T00:00:00.000Z"},"priority":1}]}');
  insert into placement values (1, 1, 'home', '2027-01-01T00:00:00Z', null)
  """

test "a revision that was saved before there were pauses has none" {
  with_server_on(Migrations.steps[..10], [rows_before_pauses], () => {
    team = set_up()
    expect team.editor.get("/campaigns/1/revisions/1").json_at("paused") == "[]"
    expect shown_to(team.storefront) == "old.1 null"
  })
}
