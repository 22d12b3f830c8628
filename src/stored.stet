// Reads one revision, or the part of the schedule that a question needs. Callers read it all in one
// transaction, so an answer never mixes the data from before and after a change.
import error
import json { AsText, Json }
import sql { Row }
import server/db { Tx }
import ./access { Planner }
import ./catalog { Availability, Catalog, Item }
import ./dates { Dates }
import ./names { Slug }
import ./page { Page }
import ./plan { Plan }
import ./schedule { Campaign, Schedule }
import ./status { Status }

// ## One revision

pub data Summary is Json, Row {
  campaign: Int,
  revision: Int,
  status: Status,
  name: Text,
  author: Int,
  written_at: Moment,
  approver: Int?,
}

pub data StoredRevision is Row { summary: Summary, plan: AsText<Plan>, paused: List<Slug> }

pub fn read_revision(
  planner: Planner,
  edit tx: Tx,
  campaign: Int,
  revision: Int,
) -> StoredRevision {
  error.found(tx.one<StoredRevision>("""
    select * from {access.revisions_for(planner)}
    where campaign = {campaign} and revision = {revision}
    """))
}

pub fn status_of(planner: Planner, edit tx: Tx, campaign: Int, revision: Int) -> Status {
  error.found(tx.one<Status>("""
    select status from {access.revisions_for(planner)}
    where campaign = {campaign} and revision = {revision}
    """))
}

// It has no plan if it can't be approved, so a refusal needn't read one.
data ApprovableRow is Row { status: Status, paused: List<Slug>, plan: AsText<Plan>? }

// Reads a revision as it would be once it's approved, with the pauses that it would keep. It
// refuses the same ones as an approval.
pub fn read_approvable(planner: Planner, edit tx: Tx, campaign: Int, revision: Int) -> Campaign {
  row = error.found(tx.one<ApprovableRow>("""
    select status, paused, case when status in ('pending', 'approved') then plan end as plan
    from {access.revisions_for(planner)} where campaign = {campaign} and revision = {revision}
    """))
  saved = row.plan else fail row.status.conflict()
  paused = if row.status is :approved {
    row.paused
  } else {
    match tx.one<StoredRevision>("select * from {approved_with_pauses(campaign)}") {
      some(live) => saved.value.pauses_kept_from(live.plan.value, live.paused)
      none => []
    }
  }

  Campaign { id: campaign, revision, plan: saved.value, paused }
}

// What an approval can find out about a revision without reading a plan.
pub data Standing is Row { status: Status, campaign_has_pauses: Bool }

pub fn standing_of(planner: Planner, edit tx: Tx, campaign: Int, revision: Int) -> Standing {
  error.found(tx.one<Standing>("""
    select status, exists (select 1 from {approved_with_pauses(campaign)}) as campaign_has_pauses
    from {access.revisions_for(planner)} where campaign = {campaign} and revision = {revision}
    """))
}

// The campaign's approved revision, if any of its banners is paused. Otherwise there's no pause to
// keep, so its plan needn't be read, and that can be 1 MiB.
fn approved_with_pauses(campaign: Int) -> sql.Rows<access.Revisions> {
  access.approved_revisions().where("campaign = {campaign} and cardinality(paused) > 0")
}

// ## Schedules

// Returns the page, and the campaigns that are placed on it at some time in the range, as if the
// previewed revisions had been approved.
pub fn for_page(edit tx: Tx, name: Slug, range: Dates, previewed: [Campaign]) -> (Page, Schedule) {
  claim if succeeds {
    any read_schedule returned approved { result.1.is_after_approving(previewed, approved) }
  }

  page = error.found(tx.one<Page>("select * from {access.pages()} where name = {name}"))
  schedule = read_schedule(edit tx, placed_in(range).where("page = {name}"), previewed)
  (page, schedule.with_approved(previewed))
}

pub fn for_all_pages(edit tx: Tx, range: Dates) -> (List<Page>, Schedule) {
  (tx.all<Page>("select * from {access.pages()}"), read_schedule(edit tx, placed_in(range)))
}

// What approving the revision could change. The schedule is as things stand.
pub fn around_revision(edit tx: Tx, draft: Campaign, range: Dates) -> (List<Page>, Schedule) {
  touched = placed_in(range).where("""
    campaign = {draft.id} and (revision = {draft.revision} or revision in (
      select revision from {access.approved_revisions()} where campaign = {draft.id}))
    """)
  around(edit tx, touched, range, [draft])
}

// What new dates for the item could change. The schedule is as things stand.
pub fn around_item(edit tx: Tx, item: Item, range: Dates) -> (List<Page>, Schedule) {
  banners = "[\{\"depends_on\":[{json.encode(item)}]}]"
  touched = placed_in(range).where("""
    (campaign, revision) in (
      select campaign, revision from {access.approved_revisions()}
      where plan -> 'banners' @> {banners}::text::jsonb)
    """)
  around(edit tx, touched, range, [])
}

data PlacedRow is Row { page: Text, dates: Dates }

// A change to some placements only matters on their pages, and between their first start and last
// end. Returns those pages, and the campaigns that are on them then.
fn around(
  edit tx: Tx,
  touched: sql.Rows<access.Placements>,
  range: Dates,
  drafts: [Campaign],
) -> (List<Page>, Schedule) {
  rows = tx.all<PlacedRow>("select page, starts_at, ends_at from {touched}")
  times = rows.filter_map(row => row.dates.shared_with(range))
  var span =
    times.first() else return ([], Schedule { campaigns: [], catalog: Catalog { items: Map() } })
  for each in times { span = dates.spanning(span, each) }

  page_names = Set.of(rows.map(row => row.page)).keys()
  pages = tx.all<Page>("select * from {access.pages()} where name = any({page_names}::text[])")
  rivals = placed_in(span).where("page = any({page_names}::text[])")
  (pages, read_schedule(edit tx, rivals, drafts))
}

fn placed_in(range: Dates) -> sql.Rows<access.Placements> {
  rows = access.placements().where("coalesce(ends_at, 'infinity') > {range.starts_at}")
  if range.ends_at is some(end) { rows.where("starts_at < {end}") } else { rows }
}

data CampaignRow is Row { campaign: Int, revision: Int, plan: AsText<Plan>, paused: List<Slug> }

// The campaigns are the approved ones. The catalog also has all that the drafts depend on.
fn read_schedule(
  edit tx: Tx,
  placements: sql.Rows<access.Placements>,
  drafts: [Campaign] = [],
) -> Schedule {
  rows = tx.all<CampaignRow>("""
    select campaign, revision, plan, paused from {access.approved_revisions()}
    where (campaign, revision) in (select campaign, revision from {placements})
    order by campaign
    """)

  var campaigns = List<Campaign>(), items = Set<Item>()
  for row in take rows {
    for banner in row.plan.value.banners { items.extend(banner.depends_on) }
    campaigns.push(Campaign {
      id: row.campaign,
      revision: row.revision,
      plan: row.plan.value,
      paused: row.paused,
    })
  }

  for draft in drafts {
    for banner in draft.plan.banners { items.extend(banner.depends_on) }
  }

  Schedule { campaigns, catalog: read_catalog(edit tx, items.keys()) }
}

data ItemRow is Row { number: Int, availability: AsText<Availability> }

fn read_catalog(edit tx: Tx, items: [Item]) -> Catalog {
  rows = tx.all<ItemRow>("""
    select wanted.number, availability
    from unnest({items.map(item => copy item.kind())}::text[], {items.map(item => copy item.key())}::text[])
      with ordinality as wanted (kind, key, number)
    join {access.items()} using (kind, key)
    """)
  Catalog { items: Map.of(rows, row => (items[row.number - 1], row.availability.value)) }
}
