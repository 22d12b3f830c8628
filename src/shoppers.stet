// A shopper can be in any audience, so the report and impacts try a few that stand for them all.
import ./dates { Dates }
import ./names { Slug }
import ./page { Page }
import ./rules { Visit }
import ./schedule { Bid, Campaign, Schedule }

// These are no audience, and each one that a bid names.
pub spec fn stand_for_all(audiences: [Slug?], bids: [Bid]) -> Bool {
  audiences.has(none) and every bid in bids {
    if bid.placement().audiences is some(named) {
      every name in named { audiences.has(some(name)) }
    }
  }
}

// An audience that no bid names sees what a shopper with none does, so these stand for everyone.
// A bid that's for everyone has to be tried with each, since an audience's own banner can break up
// a set, and so free a position.
pub fn audiences_of(bids: [Bid]) -> List<Slug?> {
  claim stand_for_all(result, bids)

  var audiences = Set<Slug?>()
  audiences.add(none)
  for bid in bids {
    if bid.placement().audiences is some(named) {
      for name in named { audiences.add(name) }
    }
  }

  audiences.keys()
}

// An audience that none of the page's bids names is shown what a shopper in no audience is.
pub proof fn unnamed_is_like_none(
  audiences: [Slug?],
  bids: [Bid],
  schedule: Schedule,
  page: Page,
  range: Dates,
) {
  require schedule.has_bids(bids, page, range), stand_for_all(audiences, bids)
  claim every audience: Slug? {
    every at: Moment {
      every campaign in schedule.campaigns {
        every number in 0..campaign.plan.placements.size {
          if range.has(at) and not audiences.has(audience) {
            Visit { schedule, page, audience, at }.shows(campaign, number)
              == Visit { schedule, page, audience: none, at }.shows(campaign, number)
          }
        }
      }
    }
  } by {
    same_choices_show_alike(
      Visit { schedule, page, audience, at },
      Visit { schedule, page, audience: none, at },
      campaign,
      number,
    )
  }
}

// This is by induction, from the best placement down.
proof fn same_choices_show_alike(one: Visit, other: Visit, campaign: Campaign, number: Int) {
  require one.schedule.campaigns == other.schedule.campaigns
  require every each in one.schedule.campaigns {
    every n in 0..each.plan.placements.size { one.could_show(each, n) == other.could_show(each, n) }
  }

  decreases rules.standing(campaign, number)
  claim one.shows(campaign, number) == other.shows(campaign, number)

  prove every rival in one.schedule.campaigns {
    every n in 0..rival.plan.placements.size {
      if rules.outranks(rival, n, campaign, number) { one.shows(rival, n) == other.shows(rival, n) }
    }
  } by {
    same_choices_show_alike(one, other, rival, n)
  }
}
