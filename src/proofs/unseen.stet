// Why a few contests over all of the future find each campaign that anyone will see.
part of unseen

spec fn is_seen_on(campaign: Campaign, schedule: Schedule, page: Page, now: Moment) -> Bool {
  any audience: Slug? { is_seen(campaign, schedule, page, audience, now) }
}

// These are no audience, and each one that a bid names.
pub spec fn stand_for_all(audiences: [Slug?], bids: [Bid]) -> Bool {
  audiences.has(none) and every bid in bids {
    if bid.placement().audiences is some(named) {
      every name in named { audiences.has(some(name)) }
    }
  }
}

proof fn audiences_stand_for_all(
  audiences: [Slug?],
  bids: [Bid],
  schedule: Schedule,
  page: Page,
  now: Moment,
) {
  require schedule.has_bids(bids, page, Dates { starts_at: now }), stand_for_all(audiences, bids)
  claim every campaign in schedule.campaigns {
    is_seen_on(campaign, schedule, page, now)
      == any audience in audiences { is_seen(campaign, schedule, page, audience, now) }
  }

  prove every campaign in schedule.campaigns {
    every audience: Slug? {
      every at: Moment {
        every number in 0..campaign.plan.placements.size {
          if now <= at and not audiences.has(audience) {
            Visit { schedule, page, audience, at }.shows(campaign, number)
              == Visit { schedule, page, audience: none, at }.shows(campaign, number)
          }
        }
      }
    }
  } by {
    same_choices_show_alike(
      Visit { schedule, page, audience, at },
      Visit { schedule, page, audience: none, at },
      campaign,
      number,
    )
  }
}

// An audience that none of the page's bids names is shown what a shopper in no audience is.
pub proof fn unnamed_is_like_none(audiences: [Slug?], bids: [Bid], visit: Visit, range: Dates) {
  require visit.schedule.has_bids(bids, visit.page, range), stand_for_all(audiences, bids)
  require range.has(visit.at), not audiences.has(visit.audience)
  claim every campaign in visit.schedule.campaigns {
    every number in 0..campaign.plan.placements.size {
      visit.shows(campaign, number) == Visit { ..visit, audience: none }.shows(campaign, number)
    }
  } by {
    same_choices_show_alike(visit, Visit { ..visit, audience: none }, campaign, number)
  }
}

// This is by induction, from the best placement down.
proof fn same_choices_show_alike(one: Visit, other: Visit, campaign: Campaign, number: Int) {
  require one.schedule.campaigns == other.schedule.campaigns
  require every each in one.schedule.campaigns {
    every n in 0..each.plan.placements.size { one.could_show(each, n) == other.could_show(each, n) }
  }

  decreases rules.standing(campaign, number)
  claim one.shows(campaign, number) == other.shows(campaign, number)

  prove every rival in one.schedule.campaigns {
    every n in 0..rival.plan.placements.size {
      if rules.outranks(rival, n, campaign, number) { one.shows(rival, n) == other.shows(rival, n) }
    }
  } by {
    same_choices_show_alike(one, other, rival, n)
  }
}

proof fn seen_has_bid(bids: [Bid], schedule: Schedule, page: Page, audience: Slug?, now: Moment) {
  require schedule.has_bids(bids, page, Dates { starts_at: now })
  claim every campaign in schedule.campaigns {
    if is_seen(campaign, schedule, page, audience, now) {
      any bid in bids {
        bid.campaign == campaign and bid.placement().is_for(audience)
      }
    }
  }
}

proof fn seen_has_win(
  wins: [Win],
  bids: [Bid],
  schedule: Schedule,
  page: Page,
  audience: Slug?,
  now: Moment,
) {
  require schedule.has_bids(bids, page, Dates { starts_at: now }),
    contest.is_award(wins, bids, audience)
  claim every campaign in schedule.campaigns {
    is_seen(campaign, schedule, page, audience, now)
      == any win in wins { win.bid.campaign.id == campaign.id }
  }

  contest.award_follows_rules(wins, bids, schedule, page, audience, Dates { starts_at: now })
  prove every win in wins { is_seen(win.bid.campaign, schedule, page, audience, now) } by {
    prove contest.has_won(wins, win.bid.campaign, win.bid.number, win.shown.spans[0].starts_at)
  }
}
