// Finds the campaigns that are scheduled but will never be seen, on any page or by any audience.
import json { Json }
import ./catalog { Item }
import ./contest
import ./dates { Dates }
import ./names { Slug }
import ./page { Page }
import ./plan { Placement }
import ./schedule { Bid, Campaign, Schedule }

// `placements` has a reason for each placement, in the order of the plan.
pub data Unseen is Json { campaign: Int, revision: Int, name: Text, placements: List<Reason> }

pub type Reason =
  | ended
  | no_such_position
  | unavailable(Missing)
  | never_available_together
  | outranked(Rival)

pub Reason is Json { tag = :member("reason") }

// These aren't available at any time in what's left of the placement's dates.
pub data Missing { items: List<Item> }

// Of the campaigns that take the placement's place for its first audience, the best ranked.
pub data Rival { by_campaign: Int }

pub fn find(schedule: Schedule, pages: [Page], now: Moment) -> List<Unseen> {
  future = Dates { starts_at: now }
  var results = Results {}
  for page in pages { results.add_page(schedule.bids(page, future)) }

  var found = List<Unseen>()
  for campaign in schedule.campaigns {
    placements = campaign.plan.placements
    is_scheduled = placements.any(placement => placement.dates.ends_after(now))
    if not is_scheduled or results.seen.has(campaign.id) { continue }

    found.push(Unseen {
      campaign: campaign.id,
      revision: campaign.revision,
      name: campaign.plan.name,
      placements: List.filled_by(placements.size, number => {
        match results.rivals.get((campaign.id, number)) {
          some(by_campaign) => :outranked(Rival { by_campaign })
          none => why_closed(schedule, pages, campaign, placements[number], future)
        }
      }),
    })
  }

  found
}

// What the contests have shown so far. `rivals` is keyed by a campaign and its placement's number.
data Results { seen: Set<Int> = Set(), rivals: Map<(Int, Int), Int> = Map() }

fn Results.add_page(edit self, bids: [Bid]) {
  proved require schedule.are_ranked(bids)

  for audience in audiences_of(bids) {
    in_doubt =
      bids.filter(bid => not @seen.has(bid.campaign.id) and bid.placement().is_for(audience))
    if in_doubt.is_empty() { continue }

    wins = contest.award(bids, audience)
    for win in wins { @seen.add(win.bid.campaign.id) }

    for bid in in_doubt {
      if @seen.has(bid.campaign.id) or audience != first_audience(bid.placement()) { continue }
      rival = wins.first_where(win => win.blocks(bid, bid.open))
        else panic("a bid that wins nothing has lost to a better one")
      @rivals[(bid.campaign.id, bid.number)] = rival.bid.campaign.id
    }
  }
}

// An audience that no bid names sees what a shopper with none does, so these stand for everyone.
// A bid that's for everyone has to be tried with each, since an audience's own banner can break up
// a set, and so free a position.
fn audiences_of(bids: [Bid]) -> List<Slug?> {
  var audiences = Set<Slug?>()
  audiences.add(none)
  for bid in bids {
    if bid.placement().audiences is some(named) {
      for name in named { audiences.add(name) }
    }
  }

  audiences.keys()
}

fn first_audience(placement: Placement) -> Slug? { placement.audiences.map(named => named[0]) }

// Why a placement made no bid.
fn why_closed(
  schedule: Schedule,
  pages: [Page],
  campaign: Campaign,
  placement: Placement,
  future: Dates,
) -> Reason {
  left = placement.dates.shared_with(future) else return :ended
  if not pages.any(page => page.has_room_for(placement)) { return :no_such_position }

  items = Set.of(campaign.plan.needs(placement))
    .keys()
    .filter(item => not dates.any_overlap(schedule.catalog.dates_of(item), [left]))
  if items.is_empty() { :never_available_together } else { :unavailable(Missing { items }) }
}
