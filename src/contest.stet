// Decides when each bid for a page is shown. It works on whole stretches of time, so one contest
// can answer for a moment, a week or all of the future.
part proofs/contest

import ./dates { Dates }
import ./names { Slug }
import ./page { Page }
import ./rules { Visit }
import ./schedule { Bid, Campaign, Schedule }
import ./times { Times }

pub data Win { bid: read Bid, shown: Times }

// Two bids clash if they want the same position, or would show the same banner.
fn clash(first: Bid, second: Bid) -> Bool {
  is_same_campaign = first.campaign.id == second.campaign.id
  first.placement().slots.any(one => second.placement().slots.any(other => {
    one.position == other.position or (is_same_campaign and one.banner == other.banner)
  }))
}

// Whether this win ever keeps the bid from being shown. The cheaper tests come first.
pub fn Win.blocks(self, bid: Bid, open: Times) -> Bool {
  bid.placement().dates.overlaps(@bid.placement().dates)
    and clash(bid, @bid)
    and open.overlaps(@shown)
}

// Whenever the bid is open, it's shown itself, or one that clashes with it and ranks as high is.
pub spec fn is_answered(bid: Bid, wins: [Win]) -> Bool {
  every at: Moment {
    if bid.open.has(at) {
      any win in wins {
        win.shown.has(at) and clash(bid, win.bid) and not bid.outranks(win.bid)
      }
    }
  }
}

// Clashing bids are never shown at the same moment.
pub spec fn never_clash(wins: [Win]) -> Bool {
  every i in 0..wins.size {
    every j in 0..i {
      every at: Moment {
        if wins[i].shown.has(at) and wins[j].shown.has(at) { not clash(wins[i].bid, wins[j].bid) }
      }
    }
  }
}

pub spec fn is_award(wins: [Win], bids: [Bid], audience: Slug?) -> Bool {
  never_clash(wins)
    and (every win in wins {
      bids.has(win.bid)
        and win.bid.placement().is_for(audience)
        and not win.shown.is_empty()
        and every at: Moment {
          if win.shown.has(at) { win.bid.open.has(at) }
        }
    })
    and every bid in bids {
      if bid.placement().is_for(audience) { is_answered(bid, wins) }
    }
}

// One of the wins shows the campaign's placement at this moment.
pub spec fn has_won(wins: [Win], campaign: Campaign, number: Int, at: Moment) -> Bool {
  any win in wins {
    win.bid.campaign == campaign and win.bid.number == number and win.shown.has(at)
  }
}

// The wins show just what the rules do, at each moment of the range, and nothing outside it.
pub spec fn follow_rules(
  wins: [Win],
  schedule: Schedule,
  page: Page,
  audience: Slug?,
  range: Dates,
) -> Bool {
  every at: Moment {
    every campaign: Campaign {
      every number in 0..campaign.plan.placements.size {
        has_won(wins, campaign, number, at)
          == (range.has(at) and Visit { schedule, page, audience, at }.shows(campaign, number))
      }
    }
  }
}

// `bids` is in order, best first. Each gets the times that no better, clashing bid has won.
pub fn award(bids: [Bid], audience: Slug?) -> List<Win> {
  from bids
  proved require schedule.are_ranked(bids)
  claim is_award(result, bids, audience)

  var wins = List<Win>(), taken = Taken {}
  for done, bid in bids {
    invariant every win in wins { bids[..done].has(win.bid) }
    invariant every earlier in bids[..done] {
      if earlier.placement().is_for(audience) { is_answered(earlier, wins) }
    }

    invariant taken.records(wins)

    if not bid.placement().is_for(audience) { continue }
    shown = taken.left_for(bid)
    if shown.is_empty() { continue }
    taken.add(bid, shown)
    wins.push(Win { bid, shown })
  }

  wins
}

// When the wins so far have each position and each banner, so that a bid needn't be tried against
// every one of them. A banner is known by its campaign and its key.
type Taken {
  positions: Map<Slug, Times> = Map(),
  banners: Map<(Int, Slug), Times> = Map(),
  large_wins: List<Win> = [],
}

// A win whose spans times its slots are over this is kept whole in `large_wins`, and each bid is
// tried against it. A copy for every position and banner of a large set wouldn't fit in a request's
// memory.
const most_spans_copied = 100_000

spec fn Taken.has_position(self, position: Slug, at: Moment) -> Bool {
  @positions.get(position) is some(taken) and taken.has(at)
}

spec fn Taken.has_banner(self, campaign: Int, key: Slug, at: Moment) -> Bool {
  @banners.get((campaign, key)) is some(taken) and taken.has(at)
}

// At this moment, something that the bid wants is taken.
spec fn Taken.blocks(self, bid: Bid, at: Moment) -> Bool {
  (any slot in bid.placement().slots {
    @has_position(slot.position, at) or @has_banner(bid.campaign.id, slot.banner, at)
  }) or any win in @large_wins { win.shown.has(at) and clash(bid, win.bid) }
}

spec fn Taken.records(self, wins: [Win]) -> Bool {
  every bid: Bid {
    every at: Moment {
      @blocks(bid, at) == any win in wins { win.shown.has(at) and clash(bid, win.bid) }
    }
  }
}

fn Taken.left_for(self, bid: Bid) -> Times {
  claim every at: Moment {
    result.has(at) == (bid.open.has(at) and not @blocks(bid, at))
  }

  var left = bid.open.times()
  for done, win in @large_wins {
    invariant every at: Moment {
      left.has(at)
        == (bid.open.has(at) and not any earlier in @large_wins[..done] {
          earlier.shown.has(at) and clash(bid, earlier.bid)
        })
    }

    if clash(bid, win.bid) { left = left.without(win.shown) }
  }

  spec open = left
  for done, slot in bid.placement().slots {
    invariant every at: Moment {
      left.has(at)
        == (open.has(at) and not any earlier in bid.placement().slots[..done] {
          @has_position(earlier.position, at) or @has_banner(bid.campaign.id, earlier.banner, at)
        })
    }

    if @positions.get(slot.position) is some(taken) { left = left.without(taken) }
    if left.is_empty() { break }
    if @banners.get((bid.campaign.id, slot.banner)) is some(taken) { left = left.without(taken) }
  }

  left
}

fn Taken.add(edit self, bid: Bid, shown: Times) {
  from bid
  claim every other: Bid {
    every at: Moment {
      @blocks(other, at) == ((old self).blocks(other, at) or (shown.has(at) and clash(other, bid)))
    }
  }

  slots = bid.placement().slots
  if shown.spans.size * slots.size > most_spans_copied {
    return @large_wins.push(Win { bid, shown })
  }

  for done, slot in slots {
    invariant every position: Slug {
      every at: Moment {
        @has_position(position, at)
          == ((old self).has_position(position, at)
            or (shown.has(at) and any each in slots[..done] { each.position == position }))
      }
    }

    invariant every id: Int {
      every key: Slug {
        every at: Moment {
          @has_banner(id, key, at)
            == ((old self).has_banner(id, key, at)
              or (shown.has(at)
                and id == bid.campaign.id
                and any each in slots[..done] { each.banner == key }))
        }
      }
    }

    @positions.get_or_insert(slot.position, Times()).add(shown)
    @banners.get_or_insert((bid.campaign.id, slot.banner), Times()).add(shown)
  }
}
