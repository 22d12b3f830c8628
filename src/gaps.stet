// When and why nobody would see each of a campaign's placements.
import format { Flat }
import json { Json }
import ./bookings { Bookings }
import ./catalog { Catalog, Item }
import ./contest
import ./dates { Dates }
import ./page { Page }
import ./plan { Plan }
import ./schedule { Bid, Campaign, Schedule }
import ./unseen { Missing }

// `placement` counts from 0 in the plan.
pub data Gap is Json { placement: Int, dates: Flat<Dates>, why: Flat<Reason> }

pub type Reason = no_such_position | unavailable(Missing) | outranked
pub Reason is Json { tag = :member("reason") }

// The campaign is one of the schedule's. The gaps are in order of placement, and then of time.
pub fn find(schedule: Schedule, campaign: Campaign, pages: [Page], range: Dates) -> List<Gap> {
  plan = campaign.plan
  var seen = List.filled(plan.placements.size, Bookings())
  for page in pages { add_seen(edit seen, campaign, schedule.bids(page, range)) }

  stock = Stock(schedule.catalog, plan)
  var found = List<Gap>()
  for number, placement in plan.placements {
    wanted = placement.dates.shared_with(range) else continue
    if not pages.any(page => page.has_room_for(placement)) {
      found.push(Gap { placement: number, dates: Flat(wanted), why: Flat(Reason.no_such_position) })
      continue
    }

    needs = Set.of(plan.needs(placement)).keys()
    for dark in seen[number].free_in([wanted]) { found.append(explain(number, dark, needs, stock)) }
  }

  found
}

// `seen` has the times at which someone sees each of the campaign's placements. This adds those
// that are won among one page's bids.
fn add_seen(edit seen: List<Bookings>, campaign: Campaign, bids: [Bid]) {
  proved require schedule.are_ranked(bids)

  for audience in unseen.audiences_of(bids) {
    for win in contest.award(bids, audience) {
      if win.bid.campaign.id == campaign.id { seen[win.bid.number].add(win.shown) }
    }
  }
}

// Nobody sees the placement during `dark`, though its page has room for it. Splits that time
// wherever the reason changes.
fn explain(number: Int, dark: Dates, needs: [Item], stock: Stock) -> List<Gap> {
  var found = List<Gap>(), rest = dark
  loop {
    (items, stretch) = stock.first_missing(needs, rest)
    why: Reason = if items.is_empty() { :outranked } else { :unavailable(Missing { items }) }
    found.push(Gap { placement: number, dates: Flat(stretch), why: Flat(why) })
    rest = rest.after(stretch) else return found
  }
}

// When each of a plan's products and offers is available. Dates that meet are joined, so that they
// don't split a gap.
type Stock { available: Map<Item, Bookings> }

fn Stock.new(catalog: Catalog, plan: Plan) -> Stock {
  var available = Map<Item, Bookings>()
  for banner in plan.banners {
    for item in banner.depends_on {
      var times = Bookings()
      times.add(catalog.dates_of(item))
      available[item] = times
    }
  }

  Stock { available }
}

// The items that are unavailable as these dates start, and the part of the dates before that
// changes.
fn Stock.first_missing(self, needs: [Item], dates: Dates) -> (List<Item>, Dates) {
  var missing = List<Item>(), stretch = dates
  for item in needs {
    times = @available.get(item) else panic("the stock has all that its plan depends on")
    (is_available, steady) = times.first_stretch(stretch)
    if not is_available { missing.push(item) }
    stretch = steady
  }

  (missing, stretch)
}
