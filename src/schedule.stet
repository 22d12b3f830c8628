// The approved campaigns, and when each of their placements could be shown if it had no rivals.
import ./catalog { Catalog }
import ./dates { Dates }
import ./page { Page }
import ./plan { Placement, Plan }

pub data Campaign { id: Int, revision: Int, plan: Plan }

pub data Schedule { campaigns: List<Campaign>, catalog: Catalog }

// A placement, with the times at which it's scheduled and all that it depends on is available.
pub data Bid { campaign: read Campaign, number: Size, open: List<Dates> }
  where number < campaign.plan.placements.size

pub fn Bid.placement(self) -> read Placement { @campaign.plan.placements[@number] }

// The lowest goes first. A tie goes to the older campaign, and then to the order of its plan.
pub fn Bid.rank(self) -> (Int, Int, Int) { (-Int(@placement().priority), @campaign.id, @number) }

pub fn Schedule.open_dates(self, plan: Plan, placement: Placement, range: Dates) -> List<Dates> {
  scheduled = placement.dates.shared_with(range) else return []
  var open: List<Dates> = [scheduled]
  for item in plan.needs(placement) { open = dates.intersect(open, @catalog.dates_of(item)) }

  open
}

// The page's placements that are open at some time in the range, best first.
pub fn Schedule.bids(self, page: Page, range: Dates) -> List<Bid> {
  from self

  var bids = List<Bid>()
  for campaign in @campaigns {
    for number, placement in campaign.plan.placements {
      if not page.has_room_for(placement) { continue }
      open = @open_dates(campaign.plan, placement, range)
      if not open.is_empty() { bids.push(Bid { campaign, number, open }) }
    }
  }

  bids.sort_by(bid => bid.rank())
  bids
}
