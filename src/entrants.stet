// The placements that compete for some pages in a range of time. When a banner's products and
// offers are all available is worked out once, and shared by every placement, page and campaign
// that needs the same ones.
import ./catalog { Catalog, Item }
import ./dates { Dates }
import ./names { Slug }
import ./page { Page }
import ./plan { Placement }
import ./schedule { Bid, Campaign, Schedule, are_ranked, is_open }
import ./times { Times }

pub type Entrants { by_page: Map<Slug, List<Entrant>>, stock: List<Times> }

// A placement that isn't paused. `in_stock` is the index of the times at which all that it depends
// on is available.
data Entrant { campaign: read Campaign, number: Size, in_stock: Size }
  where number < campaign.plan.placements.size

fn Entrant.placement(self) -> read Placement { @campaign.plan.placements[@number] }

pub fn Entrants.new(schedule: Schedule, pages: [Page], range: Dates) -> Entrants {
  from schedule

  names = Set.of(pages.map(page => page.name))
  var all = List<Entrant>(), stock = Stock { catalog: schedule.catalog, range }
  for campaign in schedule.campaigns {
    for number, placement in campaign.plan.placements {
      if not placement.dates.overlaps(range) or not names.has(placement.page) { continue }
      if campaign.is_paused(placement) { continue }
      all.push(Entrant {
        campaign,
        number,
        in_stock: stock.index_of(campaign.plan.needs(placement)),
      })
    }
  }

  Entrants { by_page: all.group_by(each => each.placement().page), stock: stock.times }
}

type Stock {
  catalog: read Catalog,
  range: Dates,
  times: List<Times> = [],
  indexes: Map<List<Item>, Size> = Map(),
}

fn Stock.index_of(edit self, take needs: List<Item>) -> Size {
  if @indexes.get(needs) is some(index) { return index }
  @times.push(@catalog.times_of_all(needs, @range))
  @indexes[needs] = @times.size - 1
  @times.size - 1
}

// The page's placements that are open at some time in the range, best first.
pub fn Entrants.bids(self, page: Page) -> List<Bid> {
  from self

  var bids = List<Bid>()
  for each in @by_page.get(page.name) else [] {
    if not page.has_room_for(each.placement()) { continue }
    open = @stock[each.in_stock].within(each.placement().dates)
    if not open.is_empty() {
      bids.push(Bid { campaign: each.campaign, number: each.number, open })
    }
  }

  bids.sort_by(bid => bid.rank())
  bids
}
