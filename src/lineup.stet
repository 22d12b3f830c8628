// What a page shows to one audience at one moment.
import json { Json }
import ./catalog { Catalog }
import ./contest
import ./dates
import ./names { Slug }
import ./page { Page }
import ./plan { Banner, Placement, Slot }
import ./schedule { Campaign, Schedule, is_open }

pub data Shown {
  position: Slug,
  campaign: read Campaign,
  placement: read Placement,
  banner: read Banner,
}

pub fn Shown.new(campaign: Campaign, placement: Placement, slot: Slot) -> Shown {
  from campaign, placement

  Shown { position: slot.position, campaign, placement, banner: campaign.plan.banner(slot.banner) }
}

// What the storefront needs to draw a banner, and to say where it came from.
pub data Card is Json {
  campaign: Int,
  revision: Int,
  key: Text,
  headline: Text,
  image: Text,
  link: Text,
}

pub fn Shown.card(self) -> Card {
  Card {
    campaign: @campaign.id,
    revision: @campaign.revision,
    key: @banner.key,
    headline: @banner.headline,
    image: @banner.image,
    link: @banner.link,
  }
}

// A banner never appears outside the dates of any offer or product that it depends on.
spec fn keeps_promise(shown: Shown, catalog: Catalog, at: Moment) -> Bool {
  every item in shown.banner.depends_on { catalog.is_available(item, at) }
}

// Each position holds at most one banner, and no banner appears twice on a page.
spec fn has_no_repeats(lineup: [Shown]) -> Bool {
  every i in 0..lineup.size {
    every j in 0..i {
      lineup[i].position != lineup[j].position
        and (lineup[i].campaign.id != lineup[j].campaign.id
          or lineup[i].banner.key != lineup[j].banner.key)
    }
  }
}

// Banners marked as a set appear together or not at all.
spec fn has_whole_sets(lineup: [Shown]) -> Bool {
  every shown in lineup {
    every partner in shown.campaign.plan.banners {
      if partner.set is not none and partner.set == shown.banner.set {
        any other in lineup { other.campaign == shown.campaign and other.banner == partner }
      }
    }
  }
}

// The banner is where one of the schedule's placements puts it, in its dates and for its audiences.
spec fn is_as_planned(
  shown: Shown,
  schedule: Schedule,
  page: Page,
  audience: Slug?,
  at: Moment,
) -> Bool {
  placement = shown.placement
  schedule.campaigns.has(shown.campaign)
    and shown.campaign.plan.placements.has(placement)
    and shown.is_from(shown.campaign, placement)
    and placement.page == page.name
    and page.positions.has(shown.position)
    and placement.dates.starts_at <= at
    and (placement.dates.ends_at is not some(end) or at < end)
    and (placement.audiences is not some(named) or any name in named { audience == name })
}

// The lineup has one of the placement's positions or banners, at a priority that's at least as
// high.
spec fn is_served(lineup: [Shown], campaign: Campaign, placement: Placement) -> Bool {
  any shown in lineup {
    shown.placement.priority >= placement.priority and any slot in placement.slots {
      slot.position == shown.position
        or (shown.campaign.id == campaign.id and slot.banner == shown.banner.key)
    }
  }
}

pub fn resolve(schedule: Schedule, page: Page, audience: Slug?, at: Moment) -> List<Shown> {
  from schedule
  claim every shown in result { keeps_promise(shown, schedule.catalog, at) }
  claim has_no_repeats(result)
  claim has_whole_sets(result)
  claim every shown in result { is_as_planned(shown, schedule, page, audience, at) }

  // A placement that could be shown is only left out for a rival, so a fallback is never missed.
  claim every campaign in schedule.campaigns {
    every placement in campaign.plan.placements {
      if page.has_room_for(placement)
          and placement.is_for(audience)
          and is_open(schedule.catalog, campaign.plan, placement, at) {
        is_served(result, campaign, placement)
      }
    }
  }

  bids = schedule.bids(page, dates.instant(at))
  wins = contest.award(bids, audience)
  prove every win in wins { dates.covers(win.shown, at) } by {
    prove dates.covers(win.shown, win.shown[0].starts_at)
  }

  var lineup = List<Shown>()
  for done, win in wins {
    invariant every shown in lineup {
      any earlier in wins[..done] { shown.is_from(earlier.bid.campaign, earlier.bid.placement()) }
    }

    invariant every shown in lineup { keeps_promise(shown, schedule.catalog, at) }
    invariant has_no_repeats(lineup)
    invariant every earlier in wins[..done] {
      fills(lineup, earlier.bid.campaign, earlier.bid.placement())
    }

    lineup.append(shown_by(win.bid.campaign, win.bid.number))
  }

  lineup
}

spec fn Shown.is_from(self, campaign: Campaign, placement: Placement) -> Bool {
  @campaign == campaign
    and @placement == placement
    and campaign.plan.banners.has(@banner)
    and any slot in placement.slots { slot.position == @position and slot.banner == @banner.key }
}

spec fn fills(lineup: [Shown], campaign: Campaign, placement: Placement) -> Bool {
  every slot in placement.slots {
    any shown in lineup {
      shown.campaign == campaign
        and shown.placement == placement
        and shown.position == slot.position
        and shown.banner.key == slot.banner
    }
  }
}

fn shown_by(campaign: Campaign, number: Size) -> List<Shown> {
  from campaign
  require number < campaign.plan.placements.size
  claim every shown in result { shown.is_from(campaign, campaign.plan.placements[number]) }
  claim fills(result, campaign, campaign.plan.placements[number])
  claim has_no_repeats(result)
  claim has_whole_sets(result)

  placement = campaign.plan.placements[number]
  proof plan.sets_are_whole(campaign.plan, number)
  lineup = placement.slots.map(slot => Shown(campaign, placement, slot))
  prove every i in 0..lineup.size { lineup[i].banner.key == placement.slots[i].banner }
  prove every banner in campaign.plan.banners {
    if placement.shows(banner.key) {
      any shown in lineup { shown.banner == banner }
    }
  }

  lineup
}
