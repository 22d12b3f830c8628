// What `resolve` claims of every lineup.
part of lineup

// A banner never appears outside the dates of any offer or product that it depends on.
spec fn keeps_promise(shown: Shown, catalog: Catalog, at: Moment) -> Bool {
  every item in shown.banner.depends_on { catalog.is_available(item, at) }
}

// Each position holds at most one banner, and no banner appears twice on a page.
spec fn has_no_repeats(lineup: [Shown]) -> Bool {
  every i in 0..lineup.size {
    every j in 0..i {
      lineup[i].position != lineup[j].position
        and (lineup[i].campaign.id != lineup[j].campaign.id
          or lineup[i].banner.key != lineup[j].banner.key)
    }
  }
}

// Banners marked as a set appear together or not at all.
spec fn has_whole_sets(lineup: [Shown]) -> Bool {
  every shown in lineup {
    every partner in shown.campaign.plan.banners {
      if partner.set is not none and partner.set == shown.banner.set {
        any other in lineup { other.campaign == shown.campaign and other.banner == partner }
      }
    }
  }
}

// The banner is where one of the schedule's placements puts it, in its dates and for its audiences.
spec fn is_as_planned(
  shown: Shown,
  schedule: Schedule,
  page: Page,
  audience: Slug?,
  at: Moment,
) -> Bool {
  placement = shown.placement
  schedule.campaigns.has(shown.campaign)
    and shown.campaign.plan.placements.has(placement)
    and shown.is_from(shown.campaign, placement)
    and placement.page == page.name
    and page.positions.has(shown.position)
    and placement.dates.starts_at <= at
    and (placement.dates.ends_at is not some(end) or at < end)
    and (placement.audiences is not some(named) or any name in named { audience == name })
}

// The lineup has one of the placement's positions or banners, at a priority that's at least as
// high.
spec fn is_served(lineup: [Shown], campaign: Campaign, placement: Placement) -> Bool {
  any shown in lineup {
    shown.placement.priority >= placement.priority and any slot in placement.slots {
      slot.position == shown.position
        or (shown.campaign.id == campaign.id and slot.banner == shown.banner.key)
    }
  }
}

// The banner is the campaign's, and is in a slot that the placement gives it.
spec fn Shown.is_from(self, campaign: Campaign, placement: Placement) -> Bool {
  @campaign == campaign
    and @placement == placement
    and campaign.plan.banners.has(@banner)
    and any slot in placement.slots { slot.position == @position and slot.banner == @banner.key }
}

// The lineup has every one of the placement's slots.
spec fn fills(lineup: [Shown], campaign: Campaign, placement: Placement) -> Bool {
  every slot in placement.slots {
    any shown in lineup {
      shown.campaign == campaign
        and shown.placement == placement
        and shown.position == slot.position
        and shown.banner.key == slot.banner
    }
  }
}
