// What a page shows to one audience at one moment.
import json { Json }
import ./contest
import ./dates
import ./names { Slug }
import ./page { Page }
import ./plan { Banner, Slot }
import ./schedule { Campaign, Schedule }

pub data Shown { position: Slug, campaign: read Campaign, banner: read Banner }

pub fn Shown.new(campaign: Campaign, slot: Slot) -> Shown {
  from campaign

  Shown { position: slot.position, campaign, banner: campaign.plan.banner(slot.banner) }
}

// What the storefront needs to draw a banner, and to say where it came from.
pub data Card is Json {
  campaign: Int,
  revision: Int,
  key: Text,
  headline: Text,
  image: Text,
  link: Text,
}

pub fn Shown.card(self) -> Card {
  Card {
    campaign: @campaign.id,
    revision: @campaign.revision,
    key: @banner.key,
    headline: @banner.headline,
    image: @banner.image,
    link: @banner.link,
  }
}

pub fn resolve(schedule: Schedule, page: Page, audience: Slug?, at: Moment) -> List<Shown> {
  from schedule

  bids = schedule.bids(page, dates.instant(at))
  var lineup = List<Shown>()
  for win in contest.award(bids, audience) {
    for slot in win.bid.placement().slots { lineup.push(Shown(win.bid.campaign, slot)) }
  }

  lineup
}
