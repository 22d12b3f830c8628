// The approved campaigns, and the bids that their placements make for a page.
import ./catalog { Catalog }
import ./dates { Dates }
import ./names { Slug }
import ./page { Page }
import ./plan { Placement, Plan }
import ./rules
import ./times { Part }

// `paused` has the keys of the revision's banners that an editor has taken down.
pub data Campaign { id: Int, revision: Int, plan: Plan, paused: List<Slug> }

// A set appears together or not at all, so one paused banner stops all of it.
pub fn Campaign.is_paused(self, placement: Placement) -> Bool {
  @paused.any(key => placement.shows(key))
}

pub data Schedule { campaigns: List<Campaign>, catalog: Catalog } where have_distinct_ids(campaigns)

fn have_distinct_ids(campaigns: [Campaign]) -> Bool {
  claim if result {
    every one in campaigns {
      every other in campaigns { one.id != other.id or one == other }
    }
  }

  var ids = Set<Int>()
  for done, campaign in campaigns {
    invariant every earlier in campaigns[..done] { ids.has(earlier.id) }
    invariant every one in campaigns[..done] {
      every other in campaigns[..done] { one.id != other.id or one == other }
    }

    if ids.has(campaign.id) { return false }
    ids.add(campaign.id)
  }

  true
}

// This schedule is the earlier one, but with each revision as its campaign's only one.
pub spec fn Schedule.is_after_approving(self, revisions: [Campaign], earlier: Schedule) -> Bool {
  identical(@catalog, earlier.catalog) and every campaign: Campaign {
    @campaigns.has(campaign)
      == (revisions.has(campaign)
        or (earlier.campaigns.has(campaign)
          and every other in revisions { other.id != campaign.id }))
  }
}

// The schedule once each of these is approved, in place of its campaign's approved revision.
pub fn Schedule.with_approved(take self, revisions: [Campaign]) -> Schedule {
  claim result.is_after_approving(revisions, old self)

  var campaigns = take @campaigns
  campaigns.retain(campaign => revisions.all(other => other.id != campaign.id))
  campaigns.extend(revisions)

  // Its guard is one pass over the ids, and would catch two revisions of one campaign.
  Schedule { campaigns, catalog: @catalog }
}

// A placement, with the times at which it's open.
pub data Bid { campaign: read Campaign, number: Size, open: Part }
  where number < campaign.plan.placements.size

pub fn Bid.placement(self) -> read Placement { @campaign.plan.placements[@number] }

// The lowest goes first. A tie goes to the older campaign, and then to the order of its plan.
pub fn Bid.rank(self) -> (Int, Int, Int) { (-Int(@placement().priority), @campaign.id, @number) }

// The placement is scheduled for this moment, none of its banners is paused, and all that they
// depend on is available.
pub spec fn is_open(
  catalog: Catalog,
  campaign: Campaign,
  placement: Placement,
  at: Moment,
) -> Bool {
  placement.dates.has(at)
    and (every slot in placement.slots { not campaign.paused.has(slot.banner) })
    and every banner in campaign.plan.banners {
      if any slot in placement.slots { slot.banner == banner.key } {
        every item in banner.depends_on { catalog.is_available(item, at) }
      }
    }
}

// The bid is for this page, and is open at just the right moments of the range.
pub spec fn Bid.is_exact(self, catalog: Catalog, page: Page, range: Dates) -> Bool {
  page.has_room_for(@placement()) and every at: Moment {
    @open.has(at) == (range.has(at) and is_open(catalog, @campaign, @placement(), at))
  }
}

// Each of the campaign's placements that's open on the page at some time in the range has a bid.
pub spec fn has_all_bids(
  bids: [Bid],
  campaign: Campaign,
  catalog: Catalog,
  page: Page,
  range: Dates,
) -> Bool {
  every number, placement in campaign.plan.placements {
    every at: Moment {
      if page.has_room_for(placement)
          and range.has(at)
          and is_open(catalog, campaign, placement, at) {
        any bid in bids { bid.campaign == campaign and bid.number == number }
      }
    }
  }
}

pub spec fn Bid.outranks(self, other: Bid) -> Bool {
  rules.outranks(@campaign, @number, other.campaign, other.number)
}

pub spec fn are_ranked(bids: [Bid]) -> Bool {
  every i in 0..bids.size {
    every j in 0..i { not bids[i].outranks(bids[j]) }
  }
}

// These are all of the schedule's bids for the page in the range, and no others.
pub spec fn Schedule.has_bids(self, bids: [Bid], page: Page, range: Dates) -> Bool {
  (every bid in bids {
    @campaigns.has(bid.campaign) and bid.is_exact(@catalog, page, range)
  }) and every campaign in @campaigns { has_all_bids(bids, campaign, @catalog, page, range) }
}
