// The placements that compete for some pages in a range of time, and the bids that they make.
import ./catalog { Needs, are_met }
import ./dates { Dates }
import ./names { Slug }
import ./page { Page }
import ./plan { Placement }
import ./schedule { Bid, Campaign, Schedule, are_ranked, is_open }
import ./stock { Stock }

pub type Entrants {
  pub readonly schedule: read Schedule,
  pub readonly range: Dates,
  by_page: Map<Slug, List<Entrant>>,
  stock: Stock,
}
  claim identical(@stock.catalog, @schedule.catalog)

// A placement that isn't paused, with the part of its dates that's in the range.
data Entrant { campaign: read Campaign, number: Size, dates: Dates, needs: Needs }
  where number < campaign.plan.placements.size

fn Entrant.placement(self) -> read Placement { @campaign.plan.placements[@number] }

// In its dates, its needs are met just when its placement is open.
spec fn Entrant.is_from(self, schedule: Schedule, range: Dates) -> Bool {
  schedule.campaigns.has(@campaign) and every at: Moment {
    @dates.has(at) == (@placement().dates.has(at) and range.has(at))
      and if @dates.has(at) {
        are_met(@needs, schedule.catalog, at)
          == is_open(schedule.catalog, @campaign, @placement(), at)
      }
  }
}

// The placement is in the list if it's on one of the pages, and is open at some time in the range.
spec fn is_entered(
  all: [Entrant],
  campaign: Campaign,
  number: Int,
  names: Set<Slug>,
  range: Dates,
) -> Bool {
  campaign.plan.placements.get(number) is not some(placement)
    or not names.has(placement.page)
    or not placement.dates.overlaps(range)
    or campaign.is_paused(placement)
    or any each in all { each.campaign == campaign and each.number == number }
}

// They include all of the page's.
pub spec fn Entrants.are_for(self, page: Page) -> Bool {
  listed = @by_page.get(page.name) else []
  (every each in listed { each.is_from(@schedule, @range) })
    and every campaign in @schedule.campaigns {
      every number, placement in campaign.plan.placements {
        every at: Moment {
          if placement.page == page.name
              and @range.has(at)
              and is_open(@schedule.catalog, campaign, placement, at) {
            any each in listed { each.campaign == campaign and each.number == number }
          }
        }
      }
    }
}

pub fn Entrants.new(schedule: Schedule, pages: [Page], range: Dates) -> Entrants {
  from schedule
  claim identical(result.schedule, schedule) and result.range == range
  claim every page in pages { result.are_for(page) }

  names = Set.of(pages.map(page => page.name))
  var all = List<Entrant>()
  for done, campaign in schedule.campaigns {
    invariant every each in all { each.is_from(schedule, range) }
    invariant every earlier in schedule.campaigns[..done] {
      every n in 0..earlier.plan.placements.size { is_entered(all, earlier, n, names, range) }
    }

    for number, placement in campaign.plan.placements {
      invariant every each in all { each.is_from(schedule, range) }
      invariant every earlier in schedule.campaigns[..done] {
        every n in 0..earlier.plan.placements.size { is_entered(all, earlier, n, names, range) }
      }

      invariant every n in 0..number { is_entered(all, campaign, n, names, range) }

      wanted = placement.dates.shared_with(range) else continue
      if not names.has(placement.page) or campaign.is_paused(placement) { continue }
      all.push(Entrant { campaign, number, dates: wanted, needs: campaign.plan.needs(placement) })
    }
  }

  by_page = all.group_by(each => each.placement().page)
  Entrants { schedule, range, by_page, stock: Stock(schedule.catalog) }
}

// Gives the function the page's placements that are open at some time in the range, best first.
// They're only lent, since their times are the stock's, which the next page may change.
pub inline fn Entrants.with_bids(edit self, page: Page, work: fn([Bid])) {
  @stock_up(page)
  work(@bids(page))
}

// The stock knows when each of the page's entrants has what it needs.
spec fn Entrants.are_stocked(self, page: Page) -> Bool {
  every each in @by_page.get(page.name) else [] {
    every at: Moment {
      if each.dates.has(at) and @range.has(at) { @stock.knows(each.needs, at) }
    }
  }
}

fn Entrants.stock_up(edit self, page: Page) {
  claim @are_stocked(page)

  listed = @by_page.get(page.name) else []
  var wanted = Map<Needs, List<Dates>>()
  for done, each in listed {
    invariant every earlier in listed[..done] {
      wanted.get(earlier.needs) is some(all) and all.has(earlier.dates)
    }

    wanted.get_or_insert(copy each.needs, []).push(each.dates)
  }

  @stock.work_out(wanted, @range)
}

fn Entrants.bids(self, page: Page) -> List<Bid> {
  from self
  proved require @are_for(page), @are_stocked(page)
  claim @schedule.has_bids(result, page, @range)
  claim are_ranked(result)

  listed = @by_page.get(page.name) else []
  var bids = List<Bid>()
  for done, each in listed {
    invariant every bid in bids {
      @schedule.campaigns.has(bid.campaign) and bid.is_exact(@schedule.catalog, page, @range)
    }

    invariant every earlier in listed[..done] {
      every at: Moment {
        if page.has_room_for(earlier.placement())
            and @range.has(at)
            and is_open(@schedule.catalog, earlier.campaign, earlier.placement(), at) {
          any bid in bids {
            bid.campaign == earlier.campaign and bid.number == earlier.number
          }
        }
      }
    }

    if not page.has_room_for(each.placement()) { continue }
    open = @stock.times_of(each.needs).within(each.dates)
    prove every at: Moment {
      open.has(at)
        == (@range.has(at) and is_open(@schedule.catalog, each.campaign, each.placement(), at))
    }

    if not open.is_empty() {
      bids.push(Bid { campaign: each.campaign, number: each.number, open })
    }
  }

  prove @schedule.has_bids(bids, page, @range)
  bids.sort_by(bid => bid.rank())
  bids
}
