// The approved campaigns, and when each of their placements could be shown if it had no rivals.
import ./catalog { Catalog }
import ./dates { Dates }
import ./names { Slug }
import ./page { Page }
import ./plan { Placement, Plan }
import ./rules
import ./times { Times }

// `paused` has the keys of the revision's banners that an editor has taken down.
pub data Campaign { id: Int, revision: Int, plan: Plan, paused: List<Slug> }

// A set appears together or not at all, so one paused banner stops all of it.
pub fn Campaign.is_paused(self, placement: Placement) -> Bool {
  @paused.any(key => placement.shows(key))
}

pub data Schedule { campaigns: List<Campaign>, catalog: Catalog } where have_distinct_ids(campaigns)

fn have_distinct_ids(campaigns: [Campaign]) -> Bool {
  claim if result {
    every one in campaigns {
      every other in campaigns { one.id != other.id or one == other }
    }
  }

  var ids = Set<Int>()
  for done, campaign in campaigns {
    invariant every earlier in campaigns[..done] { ids.has(earlier.id) }
    invariant every one in campaigns[..done] {
      every other in campaigns[..done] { one.id != other.id or one == other }
    }

    if ids.has(campaign.id) { return false }
    ids.add(campaign.id)
  }

  true
}

// This schedule is the earlier one, but with each revision as its campaign's only one.
pub spec fn Schedule.is_after_approving(self, revisions: [Campaign], earlier: Schedule) -> Bool {
  identical(@catalog, earlier.catalog) and every campaign: Campaign {
    @campaigns.has(campaign)
      == (revisions.has(campaign)
        or (earlier.campaigns.has(campaign)
          and every other in revisions { other.id != campaign.id }))
  }
}

// The schedule once each of these is approved, in place of its campaign's approved revision.
pub fn Schedule.with_approved(take self, revisions: [Campaign]) -> Schedule {
  claim result.is_after_approving(revisions, old self)

  var campaigns = take @campaigns
  campaigns.retain(campaign => revisions.all(other => other.id != campaign.id))
  campaigns.extend(revisions)

  // Its guard is one pass over the ids, and would catch two revisions of one campaign.
  Schedule { campaigns, catalog: @catalog }
}

// A placement, with the times at which it's open.
pub data Bid { campaign: read Campaign, number: Size, open: Times }
  where number < campaign.plan.placements.size

pub fn Bid.placement(self) -> read Placement { @campaign.plan.placements[@number] }

// The lowest goes first. A tie goes to the older campaign, and then to the order of its plan.
pub fn Bid.rank(self) -> (Int, Int, Int) { (-Int(@placement().priority), @campaign.id, @number) }

// The placement is scheduled for this moment, none of its banners is paused, and all that they
// depend on is available.
pub spec fn is_open(
  catalog: Catalog,
  campaign: Campaign,
  placement: Placement,
  at: Moment,
) -> Bool {
  placement.dates.has(at)
    and (every slot in placement.slots { not campaign.paused.has(slot.banner) })
    and every banner in campaign.plan.banners {
      if any slot in placement.slots { slot.banner == banner.key } {
        every item in banner.depends_on { catalog.is_available(item, at) }
      }
    }
}

// The bid is for this page, and is open at just the right moments of the range.
pub spec fn Bid.is_exact(self, catalog: Catalog, page: Page, range: Dates) -> Bool {
  page.has_room_for(@placement()) and every at: Moment {
    @open.has(at) == (range.has(at) and is_open(catalog, @campaign, @placement(), at))
  }
}

// Each of the campaign's placements that's open on the page at some time in the range has a bid.
pub spec fn has_all_bids(
  bids: [Bid],
  campaign: Campaign,
  catalog: Catalog,
  page: Page,
  range: Dates,
) -> Bool {
  every number, placement in campaign.plan.placements {
    every at: Moment {
      if page.has_room_for(placement)
          and range.has(at)
          and is_open(catalog, campaign, placement, at) {
        any bid in bids { bid.campaign == campaign and bid.number == number }
      }
    }
  }
}

pub spec fn Bid.outranks(self, other: Bid) -> Bool {
  rules.outranks(@campaign, @number, other.campaign, other.number)
}

pub spec fn are_ranked(bids: [Bid]) -> Bool {
  every i in 0..bids.size {
    every j in 0..i { not bids[i].outranks(bids[j]) }
  }
}

// These are all of the schedule's bids for the page in the range, and no others.
pub spec fn Schedule.has_bids(self, bids: [Bid], page: Page, range: Dates) -> Bool {
  (every bid in bids {
    @campaigns.has(bid.campaign) and bid.is_exact(@catalog, page, range)
  }) and every campaign in @campaigns { has_all_bids(bids, campaign, @catalog, page, range) }
}

// The page's placements that are open at some time in the range, best first.
pub fn Schedule.bids(self, page: Page, range: Dates) -> List<Bid> {
  from self
  claim @has_bids(result, page, range)
  claim are_ranked(result)

  @bids_among(List.filled_by(@campaigns.size, i => i), page, range)
}

spec fn is_placed_on(campaign: Campaign, page: Slug) -> Bool {
  any placement in campaign.plan.placements { placement.page == page }
}

// A page's entrants are indexes of campaigns, and include each that has a placement on it.
pub spec fn are_entrants(entrants: [Int], campaigns: [Campaign], page: Slug) -> Bool {
  (every i in entrants { 0 <= i < campaigns.size }) and every i, campaign in campaigns {
    if is_placed_on(campaign, page) { entrants.has(i) }
  }
}

// Each page's entrants, so that going through many pages doesn't search every plan for each.
pub fn Schedule.entrants_by_page(self) -> Map<Slug, List<Int>> {
  claim every page: Slug { are_entrants(result.get(page) else [], @campaigns, page) }

  var by_page = Map<Slug, List<Int>>()
  for i, campaign in @campaigns {
    invariant every page: Slug {
      are_entrants(by_page.get(page) else [], @campaigns[..i], page)
    }

    for done, placement in campaign.plan.placements {
      invariant every page: Slug {
        every k in by_page.get(page) else [] { 0 <= k <= i }
      }

      invariant every page: Slug {
        every k, earlier in @campaigns[..i] {
          if is_placed_on(earlier, page) { (by_page.get(page) else []).has(k) }
        }
      }

      invariant every earlier in campaign.plan.placements[..done] {
        (by_page.get(earlier.page) else []).has(i)
      }

      edit entrants = by_page.get_or_insert(placement.page, [])
      if entrants.last() != i { entrants.push(i) }
    }
  }

  by_page
}

// The same as `bids`, but it only looks at the entrants.
pub fn Schedule.bids_among(self, entrants: [Int], page: Page, range: Dates) -> List<Bid> {
  from self
  proved require are_entrants(entrants, @campaigns, page.name)
  claim @has_bids(result, page, range)
  claim are_ranked(result)

  var bids = List<Bid>()
  for done, i in entrants {
    invariant every k in entrants[..done] {
      has_all_bids(bids, @campaigns[k], @catalog, page, range)
    }

    bids.append(bids_of(@campaigns[i], @catalog, page, range))
  }

  prove every campaign in @campaigns { has_all_bids(bids, campaign, @catalog, page, range) }

  bids.sort_by(bid => bid.rank())
  bids
}

fn bids_of(campaign: Campaign, catalog: Catalog, page: Page, range: Dates) -> List<Bid> {
  from campaign
  claim every bid in result {
    bid.campaign == campaign and bid.is_exact(catalog, page, range)
  }

  claim has_all_bids(result, campaign, catalog, page, range)

  plan = campaign.plan
  if not plan.placements.any(placement => page.has_room_for(placement)) { return [] }

  // Many placements can share a banner, so each banner's dates are worked out once.
  promises = plan.banners.map(banner => catalog.times_of_all(banner.depends_on, range))
  var bids = List<Bid>()
  for number, placement in plan.placements {
    if not page.has_room_for(placement) or campaign.is_paused(placement) { continue }
    open = open_dates(plan, placement, promises, range)
    prove every at: Moment {
      open.has(at) == (range.has(at) and is_open(catalog, campaign, placement, at))
    }

    if not open.is_empty() { bids.push(Bid { campaign, number, open }) }
  }

  bids
}

// `promises` has the dates on which each of the plan's banners may be shown.
fn open_dates(plan: Plan, placement: Placement, promises: [Times], range: Dates) -> Times {
  require promises.size == plan.banners.size
  claim every at: Moment {
    result.has(at)
      == (range.has(at) and placement.dates.has(at) and every i in 0..promises.size {
        if placement.shows(plan.banners[i].key) { promises[i].has(at) }
      })
  }

  var open = Times.of([placement.dates]).shared_with(Times.of([range]))
  for i, banner in plan.banners {
    if placement.shows(banner.key) { open = open.shared_with(promises[i]) }
  }

  open
}
