// What a page shows to one audience at one moment. lineup_rules.stet has the rules that it keeps.
part lineup_rules

import json { Json }
import ./catalog { Catalog }
import ./contest
import ./dates
import ./entrants { Entrants }
import ./names { Slug }
import ./page { Page }
import ./plan { Banner, Placement, Slot }
import ./promises
import ./rules { Visit, fits }
import ./schedule { Campaign, Schedule, is_open }

pub data Shown {
  position: Slug,
  campaign: read Campaign,
  placement: read Placement,
  banner: read Banner,
}

pub fn Shown.new(campaign: Campaign, placement: Placement, slot: Slot) -> Shown {
  from campaign, placement

  Shown { position: slot.position, campaign, placement, banner: campaign.plan.banner(slot.banner) }
}

// What the storefront needs to draw a banner, and to say where it came from.
pub data Card is Json {
  campaign: Int,
  revision: Int,
  key: Text,
  headline: Text,
  image: Text,
  link: Text,
}

pub fn Shown.card(self) -> Card {
  Card {
    campaign: @campaign.id,
    revision: @campaign.revision,
    key: @banner.key,
    headline: @banner.headline,
    image: @banner.image,
    link: @banner.link,
  }
}

pub data Position { position: Slug, banner: Card? }
pub Position is Json { writes_null = true }

// What the storefront is sent: each of the page's positions, in order.
pub data Lineup is Json { at: Moment, positions: List<Position> }

pub fn Lineup.new(schedule: Schedule, page: Page, audience: Slug?, at: Moment) -> Lineup {
  claim result.at == at and Visit { schedule, page, audience, at }.sees(result.positions)
  claim promises.are_kept(result.positions, Visit { schedule, page, audience, at })

  shown = resolve(schedule, page, audience, at)
  positions =
    page.positions.map(position => Position { position, banner: card_in(position, shown) })
  proof promises.follow_from_rules(positions, Visit { schedule, page, audience, at })
  Lineup { at, positions }
}

fn card_in(position: Str, lineup: [Shown]) -> Card? {
  claim match result {
    some(card) => any shown in lineup {
      shown.position == position and rules.is_card_of(card, shown.campaign, shown.banner)
    }
    none => every shown in lineup { shown.position != position }
  }

  lineup.first_where(each => each.position == position)?.card()
}

pub fn resolve(schedule: Schedule, page: Page, audience: Slug?, at: Moment) -> List<Shown> {
  from schedule
  claim every shown in result { keeps_promise(shown, schedule.catalog, at) }
  claim has_no_repeats(result)
  claim has_whole_sets(result)
  claim every shown in result { is_as_planned(shown, schedule, page, audience, at) }

  // A placement that could be shown is only left out for a rival, so a fallback is never missed.
  claim every campaign in schedule.campaigns {
    every placement in campaign.plan.placements {
      if fits(placement, page, audience) and is_open(schedule.catalog, campaign, placement, at) {
        is_served(result, campaign, placement)
      }
    }
  }

  // It has just the placements that the rules show, which settles ties too.
  claim every shown in result {
    any number, placement in shown.campaign.plan.placements {
      placement == shown.placement
        and Visit { schedule, page, audience, at }.shows(shown.campaign, number)
    }
  }

  claim every campaign in schedule.campaigns {
    every number, placement in campaign.plan.placements {
      if Visit { schedule, page, audience, at }.shows(campaign, number) {
        fills(result, campaign, placement)
      }
    }
  }

  var entrants = Entrants(schedule, [page], dates.instant(at))
  var lineup = List<Shown>()
  entrants.with_bids(page, bids => {
    wins = contest.award(bids, audience)
    proof contest.award_follows_rules(wins, bids, schedule, page, audience, dates.instant(at))

    // The range is one moment, so whatever was won is that moment.
    prove every win in wins { win.shown.has(at) } by {
      prove win.shown.has(win.shown.spans[0].starts_at)
    }

    for done, win in wins {
      invariant every shown in lineup {
        any earlier in wins[..done] { shown.is_from(earlier.bid.campaign, earlier.bid.placement()) }
      }

      invariant every shown in lineup { keeps_promise(shown, schedule.catalog, at) }
      invariant has_no_repeats(lineup)
      invariant every earlier in wins[..done] {
        fills(lineup, earlier.bid.campaign, earlier.bid.placement())
      }

      // The win's own campaign is only borrowed for as long as the stock lasts.
      campaign = schedule.campaigns.first_where(each => each.id == win.bid.campaign.id)
        else panic("a bid is from the schedule")
      lineup.append(shown_by(campaign, win.bid.number))
    }
  })

  lineup
}

fn shown_by(campaign: Campaign, number: Size) -> List<Shown> {
  from campaign
  require number < campaign.plan.placements.size
  claim every shown in result { shown.is_from(campaign, campaign.plan.placements[number]) }
  claim fills(result, campaign, campaign.plan.placements[number])
  claim has_no_repeats(result)
  claim has_whole_sets(result)

  placement = campaign.plan.placements[number]
  proof plan.sets_are_whole(campaign.plan, number)
  lineup = placement.slots.map(slot => Shown(campaign, placement, slot))
  prove every i in 0..lineup.size { lineup[i].banner.key == placement.slots[i].banner }
  prove every banner in campaign.plan.banners {
    if placement.shows(banner.key) {
      any shown in lineup { shown.banner == banner }
    }
  }

  lineup
}
