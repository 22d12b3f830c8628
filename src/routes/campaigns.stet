// Merchandisers write campaigns. A plan is never edited: each change is a new, numbered revision.
import error
import json { AsText, Json }
import sql { Row }
import server/db { Page, Tx }
import server/http { Created }
import server/owned
import server/row
import server/verbs { Verbs }
import /src/access { Merchandiser, Planner }
import /src/dates { Dates }
import /src/names { Slug }
import /src/plan { Link, Plan, is_well_formed }
import /src/status { Status }
import /src/stored { Summary }

pub fn add_routes(edit router: http.Router<Text>) {
  router.with(http.Options { max_body: 1 << 20 }, group => {
    group.change("POST /campaigns", add_campaign)
    group.change("PUT /campaigns/:campaign/revisions/:revision", revise)
  })

  router.read("GET /campaigns/:campaign/revisions/:revision", show_revision)
  router.read("GET /revisions", list_revisions)
}

pub data Receipt is Json { campaign: Int, revision: Int, status: Status }

fn add_campaign(author: Merchandiser, edit tx: Tx, plan: Plan) -> Created<Receipt> {
  campaign = row.required(
    tx.execute_one<Int>(
      "insert into {access.campaigns_for(author)} (id) values (default) returning id"
    )
  )
  Created(add_revision(author, edit tx, campaign, 1, plan))
}

// The author says which number comes next, so that they can't replace a revision that they've
// never seen.
fn revise(
  author: Merchandiser,
  edit tx: Tx,
  campaign: Int,
  revision: Int,
  plan: Plan,
) -> Created<Receipt> {
  revisions = access.revisions_for(author.as_planner())
  latest = error.found(
    tx.one<Int>(
      "select revision from {revisions} where campaign = {campaign} order by revision desc limit 1"
    )
  )
  if revision != latest + 1 {
    fail error.conflict("the next revision is {latest + 1}", code: "not_next_revision")
  }

  tx.execute(
    "update {revisions} set status = 'replaced' where campaign = {campaign} and status = 'pending'"
  )
  Created(add_revision(author, edit tx, campaign, revision, plan))
}

data PlacementRow is Row { campaign: Int, revision: Int, page: Text, dates: Dates }

fn add_revision(
  author: Merchandiser,
  edit tx: Tx,
  campaign: Int,
  revision: Int,
  plan: Plan,
) -> Receipt {
  for i, banner in plan.banners {
    check_link("banners[{i}].image", banner.image)
    check_link("banners[{i}].link", banner.link)
  }

  tx.execute("""
    insert into {access.revisions_for(author.as_planner())} (campaign, revision, author, name, plan)
    values ({campaign}, {revision}, {author.id}, {plan.name}, {AsText(plan)})
    """)
  _ = tx.insert_all(
    access.placements_for(author),
    plan.placements.map(each => PlacementRow {
      campaign,
      revision,
      page: each.page,
      dates: each.dates,
    }),
  )
  Receipt { campaign, revision, status: :pending }
}

fn check_link(field: Str, link: Link) {
  if is_well_formed(link) { return }
  fail error.with_field(
    error.bad_request(
      "has to be a well-formed URL, with no double quote, backtick or angle bracket"
    ),
    field,
  )
}

data Revision is Json { summary: Summary, plan: Plan, paused: List<Slug> }

fn show_revision(planner: Planner, campaign: Int, revision: Int) -> Revision {
  found = db.snapshot(tx => stored.read_revision(planner, edit tx, campaign, revision))
  Revision { summary: found.summary, plan: found.plan.value, paused: found.paused }
}

data Filter is http.Query { campaign: Int? = none, status: Status? = none }

fn list_revisions(planner: Planner, filter: Filter, paging: owned.Wanted<100>) -> Page<Summary> {
  var rows = access.revisions_for(planner).read_only()
  if filter.campaign is some(campaign) { rows = rows.where("campaign = {campaign}") }
  if filter.status is some(status) { rows = rows.where("status = {status}") }
  db.page<Summary>(rows, "campaign, revision", paging.page())
}
