// Finds the campaigns that are scheduled but will never be seen, on any page or by any audience.
part proofs/unseen

import json { Json }
import ./catalog { Missing, items_in }
import ./contest { Win }
import ./dates { Dates }
import ./entrants { Entrants }
import ./names { Slug }
import ./page { Page }
import ./plan { Placement }
import ./rules { Visit }
import ./schedule { Bid, Campaign, Schedule, are_ranked }
import ./shoppers

// `placements` has a reason for each placement, in the order of the plan.
pub data Unseen is Json { campaign: Int, revision: Int, name: Text, placements: List<Reason> }

// The missing items aren't available at any time in what's left of the placement's dates.
pub type Reason =
  | ended
  | no_such_position
  | paused
  | unavailable(Missing)
  | never_available_together
  | outranked(Rival)

pub Reason is Json { tag = :member("reason") }

// Of the campaigns that take the placement's place for its first audience, the best ranked.
pub data Rival { by_campaign: Int }

// One of the campaign's placements has dates ahead, but the rules never show it from now on, on any
// of the pages or to any audience.
spec fn is_never_seen(campaign: Campaign, schedule: Schedule, pages: [Page], now: Moment) -> Bool {
  (any placement in campaign.plan.placements {
    placement.dates.ends_at is not some(end) or now < end
  })
    and every page in pages {
      every audience: Slug? { not is_seen(campaign, schedule, page, audience, now) }
    }
}

spec fn is_seen(
  campaign: Campaign,
  schedule: Schedule,
  page: Page,
  audience: Slug?,
  now: Moment,
) -> Bool {
  any at: Moment {
    now <= at and any number in 0..campaign.plan.placements.size {
      Visit { schedule, page, audience, at }.shows(campaign, number)
    }
  }
}

spec fn Unseen.is_about(self, source: Campaign) -> Bool {
  @campaign == source.id
    and @revision == source.revision
    and @name == source.plan.name
    and @placements.size == source.plan.placements.size
}

// The rows are about the campaigns that will never be seen: all of them, and no others.
pub spec fn lists_never_seen(
  rows: [Unseen],
  schedule: Schedule,
  pages: [Page],
  now: Moment,
) -> Bool {
  (every row in rows {
    any campaign in schedule.campaigns {
      row.is_about(campaign) and is_never_seen(campaign, schedule, pages, now)
    }
  })
    and every campaign in schedule.campaigns {
      if is_never_seen(campaign, schedule, pages, now) {
        any row in rows { row.is_about(campaign) }
      }
    }
}

pub fn find(schedule: Schedule, pages: [Page], now: Moment) -> List<Unseen> {
  claim lists_never_seen(result, schedule, pages, now)

  future = Dates { starts_at: now }
  var entrants = Entrants(schedule, pages, future)
  var results = Results {}
  for done, page in pages {
    invariant every campaign in schedule.campaigns {
      results.seen.has(campaign.id)
        == any earlier in pages[..done] { is_seen_on(campaign, schedule, earlier, now) }
    }

    entrants.with_bids(page, bids => results.add_page(schedule, page, bids, now))
  }

  pages_by_name = Map.of(pages, page => (page.name, page))
  var found = List<Unseen>()
  for campaign in schedule.campaigns {
    placements = campaign.plan.placements
    is_scheduled = placements.any(placement => placement.dates.ends_after(now))
    if not is_scheduled or results.seen.has(campaign.id) { continue }

    found.push(Unseen {
      campaign: campaign.id,
      revision: campaign.revision,
      name: campaign.plan.name,
      placements: List.filled_by(placements.size, number => {
        match results.rivals.get((campaign.id, number)) {
          some(by_campaign) => :outranked(Rival { by_campaign })
          none => why_closed(schedule, pages_by_name, campaign, placements[number], future)
        }
      }),
    })
  }

  found
}

// What the contests have shown so far. `rivals` is keyed by a campaign and its placement's number.
data Results { seen: Set<Int> = Set(), rivals: Map<(Int, Int), Int> = Map() }

fn Results.add_page(edit self, schedule: Schedule, page: Page, bids: [Bid], now: Moment) {
  proved require schedule.has_bids(bids, page, Dates { starts_at: now }), are_ranked(bids)
  claim every campaign in schedule.campaigns {
    @seen.has(campaign.id)
      == ((old @seen).has(campaign.id) or is_seen_on(campaign, schedule, page, now))
  }

  audiences = shoppers.audiences_of(bids)
  proof audiences_stand_for_all(audiences, bids, schedule, page, now)
  for done, audience in audiences {
    invariant every campaign in schedule.campaigns {
      @seen.has(campaign.id)
        == ((old @seen).has(campaign.id)
          or any earlier in audiences[..done] { is_seen(campaign, schedule, page, earlier, now) })
    }

    proof seen_has_bid(bids, schedule, page, audience, now)
    in_doubt =
      bids.filter(bid => not @seen.has(bid.campaign.id) and bid.placement().is_for(audience))
    if in_doubt.is_empty() { continue }

    wins = contest.award(bids, audience)
    proof seen_has_win(wins, bids, schedule, page, audience, now)
    @add_seen(wins)
    @add_rivals(in_doubt, wins, audience)
  }
}

fn Results.add_seen(edit self, wins: [Win]) {
  claim every id: Int {
    @seen.has(id) == ((old @seen).has(id) or any win in wins { win.bid.campaign.id == id })
  }

  for win in wins { @seen.add(win.bid.campaign.id) }
}

fn Results.add_rivals(edit self, in_doubt: [Bid], wins: [Win], audience: Slug?) {
  claim identical(@seen, old @seen)

  for bid in in_doubt {
    if @seen.has(bid.campaign.id) or audience != first_audience(bid.placement()) { continue }
    open = bid.open.times()
    rival = wins.first_where(win => win.blocks(bid, open))
      else panic("a bid that wins nothing has lost to a better one")
    @rivals[(bid.campaign.id, bid.number)] = rival.bid.campaign.id
  }
}

fn first_audience(placement: Placement) -> Slug? { placement.audiences.map(named => named[0]) }

// Why a placement made no bid.
fn why_closed(
  schedule: Schedule,
  pages: Map<Slug, Page>,
  campaign: Campaign,
  placement: Placement,
  future: Dates,
) -> Reason {
  left = placement.dates.shared_with(future) else return :ended
  page = pages.get(placement.page) else return :no_such_position
  if not page.has_room_for(placement) { return :no_such_position }
  if campaign.is_paused(placement) { return :paused }

  items = items_in(campaign.plan.needs(placement))
    .filter(item => not schedule.catalog.dates_of(item).any(each => each.overlaps(left)))
  if items.is_empty() { :never_available_together } else { :unavailable(Missing { items }) }
}
