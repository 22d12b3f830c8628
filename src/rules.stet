// README.md's "How a page is filled", for claims. It takes one moment at a time, and is never run.
// The lineup, the timeline and the report are each proved to follow it, and so agree.
import ./names { Slug }
import ./page { Page }
import ./plan { Placement }
import ./schedule { Campaign, Schedule, is_open }

// A shopper looks at a page.
pub spec data Visit { schedule: Schedule, page: Page, audience: Slug?, at: Moment }

// The page has all of the placement's positions, and the placement is meant for this audience.
pub spec fn fits(placement: Placement, page: Page, audience: Slug?) -> Bool {
  placement.page == page.name
    and (every slot in placement.slots { page.positions.has(slot.position) })
    and (placement.audiences is not some(named) or any name in named { audience == name })
}

// The campaign's placement with this number would be shown if it had no rivals.
pub spec fn Visit.could_show(self, campaign: Campaign, number: Int) -> Bool {
  @schedule.campaigns.has(campaign)
    and 0 <= number < campaign.plan.placements.size
    and fits(campaign.plan.placements[number], @page, @audience)
    and is_open(@schedule.catalog, campaign.plan, campaign.plan.placements[number], @at)
}

// The first placement has the higher priority, or else the older campaign, or else comes first in
// their plan.
pub spec fn outranks(first: Campaign, m: Int, second: Campaign, n: Int) -> Bool {
  first.plan.placements.get(m) is some(one)
    and second.plan.placements.get(n) is some(other)
    and (one.priority > other.priority
      or (one.priority == other.priority
        and (first.id < second.id or (first.id == second.id and m < n))))
}

// The two placements want the same position, or the same banner.
pub spec fn are_rivals(first: Campaign, m: Int, second: Campaign, n: Int) -> Bool {
  first.plan.placements.get(m) is some(one)
    and second.plan.placements.get(n) is some(other)
    and any a in one.slots {
      any b in other.slots {
        a.position == b.position or (first.id == second.id and a.banner == b.banner)
      }
    }
}

// A placement that could be shown is shown, unless a rival that outranks it is.
pub spec fn Visit.shows(self, campaign: Campaign, number: Int) -> Bool {
  decreases standing(campaign, number)

  @could_show(campaign, number) and every rival in @schedule.campaigns {
    every n in 0..rival.plan.placements.size {
      if outranks(rival, n, campaign, number) and are_rivals(rival, n, campaign, number) {
        not @shows(rival, n)
      }
    }
  }
}

// This is lower for a placement that outranks another, so `shows` isn't circular.
pub spec fn standing(campaign: Campaign, number: Int) -> Int {
  claim result >= 0

  placement = campaign.plan.placements.get(number) else return 0
  ((1 << 31) - placement.priority) * (1 << 72) + (campaign.id + (1 << 63)) * 256 + number
}
