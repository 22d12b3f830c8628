// The approved campaigns, and when each of their placements could be shown if it had no rivals.
import ./catalog { Catalog }
import ./dates { Dates }
import ./page { Page }
import ./plan { Placement, Plan }

pub data Campaign { id: Int, revision: Int, plan: Plan }

pub data Schedule { campaigns: List<Campaign>, catalog: Catalog }

// A placement, with the times at which it's scheduled and all that it depends on is available.
pub data Bid { campaign: read Campaign, number: Size, open: List<Dates> }
  where number < campaign.plan.placements.size

pub fn Bid.placement(self) -> read Placement { @campaign.plan.placements[@number] }

// The lowest goes first. A tie goes to the older campaign, and then to the order of its plan.
pub fn Bid.rank(self) -> (Int, Int, Int) { (-Int(@placement().priority), @campaign.id, @number) }

// The page's placements that are open at some time in the range, best first.
pub fn Schedule.bids(self, page: Page, range: Dates) -> List<Bid> {
  from self

  var bids = List<Bid>()
  for campaign in @campaigns { bids.append(bids_of(campaign, @catalog, page, range)) }

  bids.sort_by(bid => bid.rank())
  bids
}

fn bids_of(campaign: Campaign, catalog: Catalog, page: Page, range: Dates) -> List<Bid> {
  from campaign

  plan = campaign.plan
  if not plan.placements.any(placement => page.has_room_for(placement)) { return [] }

  // Many placements can share a banner, so each banner's dates are worked out once.
  promises = plan.banners.map(banner => catalog.dates_of_all(banner.depends_on, range))
  var bids = List<Bid>()
  for number, placement in plan.placements {
    if not page.has_room_for(placement) { continue }
    var open = dates.intersect([placement.dates], [range])
    for i, banner in plan.banners {
      if placement.shows(banner.key) { open = dates.intersect(open, promises[i]) }
    }

    if not open.is_empty() { bids.push(Bid { campaign, number, open }) }
  }

  bids
}
