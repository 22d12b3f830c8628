// Why trying a few audiences finds each moment at which anyone sees a placement.
part of gaps

proof fn audiences_see_all(
  audiences: [Slug?],
  bids: [Bid],
  schedule: Schedule,
  campaign: Campaign,
  page: Page,
  range: Dates,
) {
  require schedule.has_bids(bids, page, range), shoppers.stand_for_all(audiences, bids)
  claim every number in 0..campaign.plan.placements.size {
    every at: Moment {
      if range.has(at) {
        is_seen(schedule, campaign, number, page, at) == any audience in audiences {
          Visit { schedule, page, audience, at }.shows(campaign, number)
        }
      }
    }
  }

  shoppers.unnamed_is_like_none(audiences, bids, schedule, page, range)
}
