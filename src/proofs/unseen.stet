// Why a few contests over all of the future find each campaign that anyone will see.
part of unseen

spec fn is_seen_on(campaign: Campaign, schedule: Schedule, page: Page, now: Moment) -> Bool {
  any audience: Slug? { is_seen(campaign, schedule, page, audience, now) }
}

proof fn audiences_stand_for_all(
  audiences: [Slug?],
  bids: [Bid],
  schedule: Schedule,
  page: Page,
  now: Moment,
) {
  require schedule.has_bids(bids, page, Dates { starts_at: now }),
    shoppers.stand_for_all(audiences, bids)
  claim every campaign in schedule.campaigns {
    is_seen_on(campaign, schedule, page, now)
      == any audience in audiences { is_seen(campaign, schedule, page, audience, now) }
  }

  shoppers.unnamed_is_like_none(audiences, bids, schedule, page, Dates { starts_at: now })
}

proof fn seen_has_bid(bids: [Bid], schedule: Schedule, page: Page, audience: Slug?, now: Moment) {
  require schedule.has_bids(bids, page, Dates { starts_at: now })
  claim every campaign in schedule.campaigns {
    if is_seen(campaign, schedule, page, audience, now) {
      any bid in bids {
        bid.campaign == campaign and bid.placement().is_for(audience)
      }
    }
  }
}

proof fn seen_has_win(
  wins: [Win],
  bids: [Bid],
  schedule: Schedule,
  page: Page,
  audience: Slug?,
  now: Moment,
) {
  require schedule.has_bids(bids, page, Dates { starts_at: now }),
    contest.is_award(wins, bids, audience)
  claim every campaign in schedule.campaigns {
    is_seen(campaign, schedule, page, audience, now)
      == any win in wins { win.bid.campaign.id == campaign.id }
  }

  contest.award_follows_rules(wins, bids, schedule, page, audience, Dates { starts_at: now })
  prove every win in wins { is_seen(win.bid.campaign, schedule, page, audience, now) } by {
    prove contest.has_won(wins, win.bid.campaign, win.bid.number, win.shown.spans[0].starts_at)
  }
}
