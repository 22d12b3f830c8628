// The placements that compete for some pages in a range of time. When a banner's products and
// offers are all available is worked out once, and shared by every placement, page and campaign
// that needs the same ones.
import ./catalog { Catalog, Item }
import ./dates { Dates }
import ./names { Slug }
import ./page { Page }
import ./plan { Placement }
import ./schedule { Bid, Campaign, Schedule, are_ranked, is_open }
import ./times { Times }

pub type Entrants {
  pub readonly schedule: read Schedule,
  pub readonly range: Dates,
  by_page: Map<Slug, List<Entrant>>,
  stock: List<Times>,
}

// A placement that isn't paused. `in_stock` is the index of the times at which all that it depends
// on is available.
data Entrant { campaign: read Campaign, number: Size, in_stock: Size }
  where number < campaign.plan.placements.size

fn Entrant.placement(self) -> read Placement { @campaign.plan.placements[@number] }

// With these times, the entrant is open at just the right moments of the range.
spec fn Entrant.is_exact(self, stock: [Times], schedule: Schedule, range: Dates) -> Bool {
  schedule.campaigns.has(@campaign) and @in_stock < stock.size and every at: Moment {
    (@placement().dates.has(at) and stock[@in_stock].has(at))
      == (range.has(at) and is_open(schedule.catalog, @campaign, @placement(), at))
  }
}

// The placement is in the list if it's on one of the pages, and is open at some time in the range.
spec fn is_entered(
  all: [Entrant],
  campaign: Campaign,
  number: Int,
  names: Set<Slug>,
  range: Dates,
) -> Bool {
  campaign.plan.placements.get(number) is not some(placement)
    or not names.has(placement.page)
    or not placement.dates.overlaps(range)
    or campaign.is_paused(placement)
    or any each in all { each.campaign == campaign and each.number == number }
}

// They include all of the page's.
pub spec fn Entrants.are_for(self, page: Page) -> Bool {
  listed = @by_page.get(page.name) else []
  (every each in listed { each.is_exact(@stock, @schedule, @range) })
    and every campaign in @schedule.campaigns {
      every number, placement in campaign.plan.placements {
        every at: Moment {
          if placement.page == page.name
              and @range.has(at)
              and is_open(@schedule.catalog, campaign, placement, at) {
            any each in listed { each.campaign == campaign and each.number == number }
          }
        }
      }
    }
}

pub fn Entrants.new(schedule: Schedule, pages: [Page], range: Dates) -> Entrants {
  from schedule
  claim identical(result.schedule, schedule) and result.range == range
  claim every page in pages { result.are_for(page) }

  names = Set.of(pages.map(page => page.name))
  var all = List<Entrant>(), stock = Stock { catalog: schedule.catalog, range }
  for done, campaign in schedule.campaigns {
    invariant identical(stock.catalog, schedule.catalog) and stock.range == range
    invariant every each in all { each.is_exact(stock.times, schedule, range) }
    invariant every earlier in schedule.campaigns[..done] {
      every n in 0..earlier.plan.placements.size { is_entered(all, earlier, n, names, range) }
    }

    for number, placement in campaign.plan.placements {
      invariant identical(stock.catalog, schedule.catalog) and stock.range == range
      invariant every each in all { each.is_exact(stock.times, schedule, range) }
      invariant every earlier in schedule.campaigns[..done] {
        every n in 0..earlier.plan.placements.size { is_entered(all, earlier, n, names, range) }
      }

      invariant every n in 0..number { is_entered(all, campaign, n, names, range) }

      if not placement.dates.overlaps(range) or not names.has(placement.page) { continue }
      if campaign.is_paused(placement) { continue }
      in_stock = stock.index_of(campaign.plan.needs(placement))
      all.push(Entrant { campaign, number, in_stock })
    }
  }

  Entrants {
    schedule,
    range,
    by_page: all.group_by(each => each.placement().page),
    stock: stock.times,
  }
}

// For each list of items that has been asked about, the times in the range at which all are
// available.
type Stock {
  catalog: read Catalog,
  range: Dates,
  times: List<Times> = [],
  indexes: Map<List<Item>, Size> = Map(),
}
  claim every needs, index in @indexes {
    index < @times.size and @catalog.are_times_of(@times[index], needs, @range)
  }

fn Stock.index_of(edit self, needs: List<Item>) -> Size {
  claim result < @times.size and @catalog.are_times_of(@times[result], needs, @range)
  claim @times.size >= (old @times).size and every i, earlier in old @times { @times[i] == earlier }

  if @indexes.get(needs) is some(index) { return index }
  @times.push(@catalog.times_of_all(needs, @range))
  @indexes[needs] = @times.size - 1
  @times.size - 1
}

// The page's placements that are open at some time in the range, best first.
pub fn Entrants.bids(self, page: Page) -> List<Bid> {
  from self
  proved require @are_for(page)
  claim @schedule.has_bids(result, page, @range)
  claim are_ranked(result)

  listed = @by_page.get(page.name) else []
  var bids = List<Bid>()
  for done, each in listed {
    invariant every earlier in listed[..done] {
      every at: Moment {
        if page.has_room_for(earlier.placement())
            and @range.has(at)
            and is_open(@schedule.catalog, earlier.campaign, earlier.placement(), at) {
          any bid in bids {
            bid.campaign == earlier.campaign and bid.number == earlier.number
          }
        }
      }
    }

    if not page.has_room_for(each.placement()) { continue }
    open = @stock[each.in_stock].within(each.placement().dates)
    if not open.is_empty() {
      bids.push(Bid { campaign: each.campaign, number: each.number, open })
    }
  }

  prove @schedule.has_bids(bids, page, @range)
  bids.sort_by(bid => bid.rank())
  bids
}
