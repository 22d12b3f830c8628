// README.md's "How a page is filled", for claims. It takes one moment at a time, and is never run.
// The lineup, the timeline and the report are each proved to follow it, and so agree.
import ./lineup { Card, Position }
import ./names { Slug }
import ./page { Page }
import ./plan { Banner, Placement }
import ./schedule { Campaign, Schedule, is_open }

// A shopper looks at a page.
pub spec data Visit { schedule: Schedule, page: Page, audience: Slug?, at: Moment }

// The page has all of the placement's positions, and the placement is meant for this audience.
pub spec fn fits(placement: Placement, page: Page, audience: Slug?) -> Bool {
  placement.page == page.name
    and (every slot in placement.slots { page.positions.has(slot.position) })
    and (placement.audiences is not some(named) or any name in named { audience == name })
}

// The campaign's placement with this number would be shown if it had no rivals.
pub spec fn Visit.could_show(self, campaign: Campaign, number: Int) -> Bool {
  @schedule.campaigns.has(campaign)
    and 0 <= number < campaign.plan.placements.size
    and fits(campaign.plan.placements[number], @page, @audience)
    and is_open(@schedule.catalog, campaign, campaign.plan.placements[number], @at)
}

// The first placement has the higher priority, or else the older campaign, or else comes first in
// their plan.
pub spec fn outranks(first: Campaign, m: Int, second: Campaign, n: Int) -> Bool {
  first.plan.placements.get(m) is some(one)
    and second.plan.placements.get(n) is some(other)
    and (one.priority > other.priority
      or (one.priority == other.priority
        and (first.id < second.id or (first.id == second.id and m < n))))
}

// The two placements want the same position, or the same banner.
pub spec fn are_rivals(first: Campaign, m: Int, second: Campaign, n: Int) -> Bool {
  first.plan.placements.get(m) is some(one)
    and second.plan.placements.get(n) is some(other)
    and any a in one.slots {
      any b in other.slots {
        a.position == b.position or (first.id == second.id and a.banner == b.banner)
      }
    }
}

// A placement that could be shown is shown, unless a rival that outranks it is.
pub spec fn Visit.shows(self, campaign: Campaign, number: Int) -> Bool {
  decreases standing(campaign, number)

  @could_show(campaign, number) and every rival in @schedule.campaigns {
    every n in 0..rival.plan.placements.size {
      if outranks(rival, n, campaign, number) and are_rivals(rival, n, campaign, number) {
        not @shows(rival, n)
      }
    }
  }
}

// This is lower for a placement that outranks another, so `shows` isn't circular.
pub spec fn standing(campaign: Campaign, number: Int) -> Int {
  claim result >= 0

  placement = campaign.plan.placements.get(number) else return 0
  ((1 << 31) - placement.priority) * (1 << 72) + (campaign.id + (1 << 63)) * 256 + number
}

// The card has the banner's own words, and says which revision of which campaign they're from. It
// names every field, so one that's added to Card won't compile until it has a rule here.
pub spec fn is_card_of(card: Card, source: Campaign, banner: Banner) -> Bool {
  Card { campaign, revision, key, headline, image, link } = card
  campaign == source.id
    and revision == source.revision
    and key == banner.key
    and headline == banner.headline
    and image == banner.image
    and link == banner.link
}

// The campaign's placement with this number gives the position to the card's banner.
pub spec fn puts(campaign: Campaign, number: Int, position: Slug, card: Card) -> Bool {
  campaign.plan.placements.get(number) is some(placement)
    and (any slot in placement.slots { slot.position == position and slot.banner == card.key })
    and any banner in campaign.plan.banners { is_card_of(card, campaign, banner) }
}

// The position has the banner of a placement that's shown, or is empty since none that's shown has
// it.
pub spec fn Visit.holds(self, position: Slug, banner: Card?) -> Bool {
  match banner {
    some(card) => any campaign in @schedule.campaigns {
      any number in 0..campaign.plan.placements.size {
        @shows(campaign, number) and puts(campaign, number, position, card)
      }
    }
    none => every campaign in @schedule.campaigns {
      every number, placement in campaign.plan.placements {
        if @shows(campaign, number) {
          every slot in placement.slots { slot.position != position }
        }
      }
    }
  }
}

// These are the page's positions, in order, each with what it holds.
pub spec fn Visit.sees(self, sent: [Position]) -> Bool {
  sent.size == @page.positions.size and every i, each in sent {
    each.position == @page.positions[i] and @holds(each.position, each.banner)
  }
}

// The rules leave no choice.
pub proof fn sees_one_lineup(visit: Visit, one: [Position], other: [Position]) {
  about visit.sees(one), visit.sees(other)

  require visit.sees(one), visit.sees(other)

  claim one == other

  prove every i in 0..one.size { one[i] == other[i] } by {
    holds_one_banner(visit, one[i].position, one[i].banner, other[i].banner)
  }
}

proof fn holds_one_banner(visit: Visit, position: Slug, one: Card?, other: Card?) {
  require visit.holds(position, one), visit.holds(position, other)
  claim one == other
}
