// Decides when each bid for a page is shown. It works on whole stretches of time, so one contest
// can answer for a moment, a week or all of the future.
part proofs/contest

import ./dates { Dates }
import ./names { Slug }
import ./page { Page }
import ./rules { Visit }
import ./schedule { Bid, Campaign, Schedule }

pub data Win { bid: read Bid, shown: List<Dates> }

// Two bids clash if they want the same position, or would show the same banner.
fn clash(first: Bid, second: Bid) -> Bool {
  is_same_campaign = first.campaign.id == second.campaign.id
  first.placement().slots.any(one => second.placement().slots.any(other => {
    one.position == other.position or (is_same_campaign and one.banner == other.banner)
  }))
}

// Whether this win keeps the bid from being shown at any of these times.
pub fn Win.blocks(self, bid: Bid, times: [Dates]) -> Bool {
  dates.any_overlap(times, @shown) and clash(bid, @bid)
}

// Whenever the bid is open, it's shown itself, or one that clashes with it and ranks as high is.
pub spec fn is_answered(bid: Bid, wins: [Win]) -> Bool {
  every at: Moment {
    if dates.covers(bid.open, at) {
      any win in wins {
        dates.covers(win.shown, at) and clash(bid, win.bid) and not bid.outranks(win.bid)
      }
    }
  }
}

// Clashing bids are never shown at the same moment.
pub spec fn never_clash(wins: [Win]) -> Bool {
  every i in 0..wins.size {
    every j in 0..i {
      every at: Moment {
        if dates.covers(wins[i].shown, at) and dates.covers(wins[j].shown, at) {
          not clash(wins[i].bid, wins[j].bid)
        }
      }
    }
  }
}

pub spec fn is_award(wins: [Win], bids: [Bid], audience: Slug?) -> Bool {
  never_clash(wins)
    and (every win in wins {
      bids.has(win.bid)
        and win.bid.placement().is_for(audience)
        and not win.shown.is_empty()
        and (if dates.are_apart(win.bid.open) { dates.are_apart(win.shown) })
        and every at: Moment {
          if dates.covers(win.shown, at) { dates.covers(win.bid.open, at) }
        }
    })
    and every bid in bids {
      if bid.placement().is_for(audience) { is_answered(bid, wins) }
    }
}

// One of the wins shows the campaign's placement at this moment.
pub spec fn has_won(wins: [Win], campaign: Campaign, number: Int, at: Moment) -> Bool {
  any win in wins {
    win.bid.campaign == campaign and win.bid.number == number and dates.covers(win.shown, at)
  }
}

// The wins show just what the rules do, at each moment of the range, and nothing outside it.
pub spec fn follow_rules(
  wins: [Win],
  schedule: Schedule,
  page: Page,
  audience: Slug?,
  range: Dates,
) -> Bool {
  every at: Moment {
    every campaign: Campaign {
      every number in 0..campaign.plan.placements.size {
        has_won(wins, campaign, number, at)
          == (range.has(at) and Visit { schedule, page, audience, at }.shows(campaign, number))
      }
    }
  }
}

// `bids` is in order, best first. Each gets the times that no better, clashing bid has won.
pub fn award(bids: [Bid], audience: Slug?) -> List<Win> {
  from bids
  proved require schedule.are_ranked(bids)
  claim is_award(result, bids, audience)

  var wins = List<Win>()
  for done, bid in bids {
    invariant every win in wins { bids[..done].has(win.bid) }
    invariant every earlier in bids[..done] {
      if earlier.placement().is_for(audience) { is_answered(earlier, wins) }
    }

    if not bid.placement().is_for(audience) { continue }
    shown = left_for(bid, wins)
    if not shown.is_empty() { wins.push(Win { bid, shown }) }
  }

  wins
}

fn left_for(bid: Bid, better: [Win]) -> List<Dates> {
  claim every at: Moment {
    dates.covers(result, at)
      == (dates.covers(bid.open, at)
        and every win in better { not (dates.covers(win.shown, at) and clash(bid, win.bid)) })
  }

  claim if dates.are_apart(bid.open) { dates.are_apart(result) }

  var left = copy bid.open
  for win in better {
    if win.blocks(bid, left) {
      left = dates.subtract(left, win.shown)
      if left.is_empty() { break }
    }
  }

  left
}
