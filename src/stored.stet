// Reads the part of the schedule that a question needs. Callers read it all in one snapshot, so an
// answer never mixes the data from before and after a change.
import error
import json { AsText }
import sql { Row }
import server/db { Tx }
import ./access
import ./catalog { Availability, Catalog, Item }
import ./dates { Dates }
import ./names { Slug }
import ./page { Page }
import ./plan { Plan }
import ./schedule { Campaign, Schedule }

// Returns the page, and the campaigns that are placed on it at some time in the range, as if the
// previewed revisions had been approved.
pub fn for_page(edit tx: Tx, name: Slug, range: Dates, previewed: [Campaign]) -> (Page, Schedule) {
  page = error.found(tx.one<Page>("select * from {access.pages()} where name = {name}"))
  schedule = read_schedule(edit tx, placed_in(range).where("page = {name}"), previewed)
  (page, schedule.with_approved(previewed))
}

pub fn for_all_pages(edit tx: Tx, range: Dates) -> (List<Page>, Schedule) {
  (tx.all<Page>("select * from {access.pages()}"), read_schedule(edit tx, placed_in(range)))
}

fn placed_in(range: Dates) -> sql.Rows<access.Placements> {
  rows = access.placements().where("coalesce(ends_at, 'infinity') > {range.starts_at}")
  if range.ends_at is some(end) { rows.where("starts_at < {end}") } else { rows }
}

data CampaignRow is Row { campaign: Int, revision: Int, plan: AsText<Plan> }

// The campaigns are the approved ones. The catalog also has all that the drafts depend on.
fn read_schedule(
  edit tx: Tx,
  placements: sql.Rows<access.Placements>,
  drafts: [Campaign] = [],
) -> Schedule {
  rows = tx.all<CampaignRow>("""
    select campaign, revision, plan from {access.approved_revisions()}
    where (campaign, revision) in (select campaign, revision from {placements})
    order by campaign
    """)

  var campaigns = List<Campaign>(), items = Set<Item>()
  for row in take rows {
    for banner in row.plan.value.banners { items.extend(banner.depends_on) }
    campaigns.push(Campaign { id: row.campaign, revision: row.revision, plan: row.plan.value })
  }

  for draft in drafts {
    for banner in draft.plan.banners { items.extend(banner.depends_on) }
  }

  Schedule { campaigns, catalog: read_catalog(edit tx, items.keys()) }
}

data ItemRow is Row { number: Int, availability: AsText<Availability> }

fn read_catalog(edit tx: Tx, items: [Item]) -> Catalog {
  rows = tx.all<ItemRow>("""
    select wanted.number, availability
    from unnest({items.map(item => copy item.kind())}::text[], {items.map(item => copy item.key())}::text[])
      with ordinality as wanted (kind, key, number)
    join {access.items()} using (kind, key)
    """)
  Catalog { items: Map.of(rows, row => (items[row.number - 1], row.availability.value)) }
}
