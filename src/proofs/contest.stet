// Why a contest over a range of time gives each moment what the rules do.
part of contest

pub proof fn award_follows_rules(
  wins: [Win],
  bids: [Bid],
  schedule: Schedule,
  page: Page,
  audience: Slug?,
  range: Dates,
) {
  require schedule.has_bids(bids, page, range), is_award(wins, bids, audience)
  claim follow_rules(wins, schedule, page, audience, range)

  prove every at: Moment {
    if range.has(at) { is_fair(wins, Visit { schedule, page, audience, at }) }
  } by {
    award_is_fair(wins, bids, Visit { schedule, page, audience, at }, range)
  }

  prove every at: Moment {
    every campaign: Campaign {
      every number in 0..campaign.plan.placements.size {
        if range.has(at) {
          has_won(wins, campaign, number, at)
            == Visit { schedule, page, audience, at }.shows(campaign, number)
        }
      }
    }
  } by {
    fair_wins_are_shown(wins, Visit { schedule, page, audience, at }, campaign, number)
  }
}

proof fn award_is_fair(wins: [Win], bids: [Bid], visit: Visit, range: Dates) {
  require visit.schedule.has_bids(bids, visit.page, range), is_award(wins, bids, visit.audience)
  require range.has(visit.at)
  claim is_fair(wins, visit)
}

// At the visit's moment, only what could be shown has won, and whatever else could has lost to a
// rival.
spec fn is_fair(wins: [Win], visit: Visit) -> Bool {
  never_clash(wins)
    and (every win in wins {
      if win.shown.has(visit.at) { visit.could_show(win.bid.campaign, win.bid.number) }
    })
    and every campaign in visit.schedule.campaigns {
      every number in 0..campaign.plan.placements.size {
        if visit.could_show(campaign, number) {
          any win in wins {
            win.shown.has(visit.at)
              and rules.are_rivals(win.bid.campaign, win.bid.number, campaign, number)
              and not rules.outranks(campaign, number, win.bid.campaign, win.bid.number)
          }
        }
      }
    }
}

// There's only one fair outcome. This is by induction, from the best placement down.
proof fn fair_wins_are_shown(wins: [Win], visit: Visit, campaign: Campaign, number: Int) {
  require is_fair(wins, visit)
  decreases rules.standing(campaign, number)
  claim has_won(wins, campaign, number, visit.at) == visit.shows(campaign, number)

  prove every rival in visit.schedule.campaigns {
    every n in 0..rival.plan.placements.size {
      if rules.outranks(rival, n, campaign, number) {
        has_won(wins, rival, n, visit.at) == visit.shows(rival, n)
      }
    }
  } by {
    fair_wins_are_shown(wins, visit, rival, n)
  }
}
