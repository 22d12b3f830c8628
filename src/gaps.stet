// When and why nobody would see each of a campaign's placements.
part proofs/gaps

import format { Flat }
import json { Json }
import ./catalog { Catalog, Item, Missing, items_in }
import ./contest { Win }
import ./dates { Dates }
import ./entrants { Entrants }
import ./names { Slug }
import ./page { Page }
import ./plan { Plan }
import ./rules { Visit }
import ./schedule { Bid, Campaign, Schedule, are_ranked }
import ./shoppers
import ./times { Times }

// `placement` counts from 0 in the plan.
pub data Gap is Json { placement: Int, dates: Flat<Dates>, why: Flat<Reason> }

pub type Reason = no_such_position | paused | unavailable(Missing) | outranked
pub Reason is Json { tag = :member("reason") }

// Some shopper is shown the campaign's placement on the page at this moment.
spec fn is_seen(
  schedule: Schedule,
  campaign: Campaign,
  number: Int,
  page: Page,
  at: Moment,
) -> Bool {
  any audience: Slug? {
    Visit { schedule, page, audience, at }.shows(campaign, number)
  }
}

spec fn is_in_gap(all: [Gap], number: Int, at: Moment) -> Bool {
  any gap in all { gap.placement == number and gap.dates.value.has(at) }
}

spec fn never_overlap(all: [Gap]) -> Bool {
  every i in 0..all.size {
    every j in 0..i {
      all[i].placement != all[j].placement or not all[i].dates.value.overlaps(all[j].dates.value)
    }
  }
}

// The placement is scheduled for this moment, but nobody sees it on any of the pages.
spec fn is_missed(
  schedule: Schedule,
  campaign: Campaign,
  number: Int,
  pages: [Page],
  at: Moment,
) -> Bool {
  campaign.plan.placements.get(number) is some(placement)
    and placement.dates.has(at)
    and not any page in pages { is_seen(schedule, campaign, number, page, at) }
}

// Rule 11: at each moment of its dates in the range, a placement is either seen or in exactly one
// gap. At any other moment it's in none.
pub spec fn are_exact(
  all: [Gap],
  schedule: Schedule,
  campaign: Campaign,
  pages: [Page],
  range: Dates,
) -> Bool {
  never_overlap(all) and every number: Int {
    every at: Moment {
      is_in_gap(all, number, at)
        == (range.has(at) and is_missed(schedule, campaign, number, pages, at))
    }
  }
}

// The gaps are in order of placement, and then of time.
pub fn find(schedule: Schedule, campaign: Campaign, pages: [Page], range: Dates) -> List<Gap> {
  proved require schedule.campaigns.has(campaign)
  claim are_exact(result, schedule, campaign, pages, range)

  plan = campaign.plan
  seen = times_seen(schedule, campaign, pages, range)
  item_times = ItemTimes(schedule.catalog, plan)
  var found = List<Gap>()
  for number, placement in plan.placements {
    invariant never_overlap(found) and every gap in found { gap.placement < number }
    invariant every n: Int {
      every at: Moment {
        is_in_gap(found, n, at)
          == (n < number and range.has(at) and is_missed(schedule, campaign, n, pages, at))
      }
    }

    wanted = placement.dates.shared_with(range) else continue
    if not pages.any(page => page.has_room_for(placement)) {
      found.push(Gap { placement: number, dates: Flat(wanted), why: Flat(Reason.no_such_position) })
    } else if campaign.is_paused(placement) {
      found.push(Gap { placement: number, dates: Flat(wanted), why: Flat(Reason.paused) })
    } else {
      needs = items_in(plan.needs(placement))
      missed = Times.of([wanted]).without(seen[number])
      found.append(explain_all(number, missed.spans, needs, item_times))
    }
  }

  found
}

// For each of the campaign's placements, the times in the range at which someone sees it.
fn times_seen(schedule: Schedule, campaign: Campaign, pages: [Page], range: Dates) -> List<Times> {
  proved require schedule.campaigns.has(campaign)
  claim result.size == campaign.plan.placements.size
  claim every number in 0..result.size {
    every at: Moment {
      result[number].has(at)
        == (range.has(at) and any page in pages { is_seen(schedule, campaign, number, page, at) })
    }
  }

  var entrants = Entrants(schedule, pages, range)
  var seen = List.filled(campaign.plan.placements.size, Times())
  for page in pages {
    entrants.with_bids(page, bids => add_page(edit seen, schedule, campaign, page, bids, range))
  }

  seen
}

fn add_page(
  edit seen: List<Times>,
  schedule: Schedule,
  campaign: Campaign,
  page: Page,
  bids: [Bid],
  range: Dates,
) {
  proved require schedule.has_bids(bids, page, range), are_ranked(bids)
  proved require schedule.campaigns.has(campaign), seen.size == campaign.plan.placements.size
  claim seen.size == (old seen).size
  claim every number in 0..seen.size {
    every at: Moment {
      seen[number].has(at)
        == ((old seen)[number].has(at)
          or (range.has(at) and is_seen(schedule, campaign, number, page, at)))
    }
  }

  audiences = shoppers.audiences_of(bids)
  proof audiences_see_all(audiences, bids, schedule, campaign, page, range)
  for done, audience in audiences {
    invariant every number in 0..seen.size {
      every at: Moment {
        seen[number].has(at)
          == ((old seen)[number].has(at)
            or (range.has(at) and any earlier in audiences[..done] {
              Visit { schedule, page, audience: earlier, at }.shows(campaign, number)
            }))
      }
    }

    wins = contest.award(bids, audience)
    proof contest.award_follows_rules(wins, bids, schedule, page, audience, range)
    add_wins(edit seen, campaign, wins)
  }
}

fn add_wins(edit seen: List<Times>, campaign: Campaign, wins: [Win]) {
  proved require every win in wins {
    win.bid.campaign.id != campaign.id or win.bid.campaign == campaign
  }

  claim seen.size == (old seen).size
  claim every number in 0..seen.size {
    every at: Moment {
      seen[number].has(at)
        == ((old seen)[number].has(at) or contest.has_won(wins, campaign, number, at))
    }
  }

  for win in wins {
    if win.bid.campaign.id == campaign.id { seen[win.bid.number].add(win.shown) }
  }
}

// Nobody sees the placement at these times, though its page has room for it and it isn't paused.
fn explain_all(number: Int, times: [Dates], needs: [Item], item_times: ItemTimes) -> List<Gap> {
  proved require dates.are_apart(times)
  claim never_overlap(result) and every gap in result { gap.placement == number }
  claim every at: Moment { is_in_gap(result, number, at) == dates.covers(times, at) }

  var found = List<Gap>()
  for done, missed in times {
    invariant every gap in found {
      any earlier in times[..done] { gap.dates.value.is_within(earlier) }
    }

    found.append(explain(number, missed, needs, item_times))
  }

  found
}

// Splits the time wherever its reason or its items change.
fn explain(number: Int, missed: Dates, needs: [Item], item_times: ItemTimes) -> List<Gap> {
  claim never_overlap(result)
  claim every gap in result {
    gap.placement == number and gap.dates.value.is_within(missed)
  }

  claim every at: Moment { is_in_gap(result, number, at) == missed.has(at) }

  var found = List<Gap>(), rest = missed
  loop {
    invariant missed.starts_at <= rest.starts_at and rest.ends_at == missed.ends_at
    invariant every at: Moment {
      is_in_gap(found, number, at) == (missed.starts_at <= at < rest.starts_at)
    }

    (items, stretch) = item_times.first_missing(needs, rest)
    why: Reason = if items.is_empty() { :outranked } else { :unavailable(Missing { items }) }
    found.push(Gap { placement: number, dates: Flat(stretch), why: Flat(why) })
    rest = rest.after(stretch) else return found
  }
}

// When each of a plan's products and offers is available. A gap lists the ones that are missing,
// and the `Stock` behind the bids only knows when all of them are there. Dates that meet are
// joined, so that they don't split a gap.
type ItemTimes { available: Map<Item, Times> }

fn ItemTimes.new(catalog: Catalog, plan: Plan) -> ItemTimes {
  var available = Map<Item, Times>()
  for banner in plan.banners {
    for item in banner.depends_on { available[item] = Times.of(catalog.dates_of(item)) }
  }

  ItemTimes { available }
}

// The items that are unavailable as these dates start, and the part of the dates before that
// changes.
fn ItemTimes.first_missing(self, needs: [Item], dates: Dates) -> (List<Item>, Dates) {
  claim result.1.is_first_part_of(dates)

  var missing = List<Item>(), stretch = dates
  for item in needs {
    times = @available.get(item) else panic("it has all that its plan depends on")
    (is_available, steady) = times.first_stretch(stretch)
    if not is_available { missing.push(item) }
    stretch = steady
  }

  (missing, stretch)
}
