// What a page shows to one audience at one moment. It's claimed to be filled as rules.stet says,
// and to keep what promises.stet does.
import json { Json }
import ./contest { Win }
import ./dates
import ./entrants { Entrants }
import ./names { Slug }
import ./page { Page }
import ./plan { Banner, Slot }
import ./promises
import ./rules { Visit }
import ./schedule { Campaign, Schedule }

// A banner, and the revision that it's from.
pub data Shown { campaign: read Campaign, banner: read Banner }

pub fn Shown.new(campaign: Campaign, slot: Slot) -> Shown {
  from campaign

  Shown { campaign, banner: campaign.plan.banner(slot.banner) }
}

// What the storefront needs to draw a banner, and to say where it came from.
pub data Card is Json {
  campaign: Int,
  revision: Int,
  key: Text,
  headline: Text,
  image: Text,
  link: Text,
}

pub fn Shown.card(self) -> Card {
  Card {
    campaign: @campaign.id,
    revision: @campaign.revision,
    key: @banner.key,
    headline: @banner.headline,
    image: @banner.image,
    link: @banner.link,
  }
}

pub data Position { position: Slug, banner: Card? }
pub Position is Json { writes_null = true }

// What the storefront is sent: each of the page's positions, in order.
pub data Lineup is Json { at: Moment, positions: List<Position> }

pub fn Lineup.new(schedule: Schedule, page: Page, audience: Slug?, at: Moment) -> Lineup {
  claim result.at == at and Visit { schedule, page, audience, at }.sees(result.positions)
  claim promises.are_kept(result.positions, Visit { schedule, page, audience, at })

  var entrants = Entrants(schedule, [page], dates.instant(at))
  var positions = List<Position>()
  entrants.with_bids(page, bids => {
    wins = contest.award(bids, audience)
    proof contest.award_follows_rules(wins, bids, schedule, page, audience, dates.instant(at))

    // The range is one moment, so whatever was won is that moment.
    prove every win in wins { win.shown.has(at) } by {
      prove win.shown.has(win.shown.spans[0].starts_at)
    }

    positions =
      page.positions.map(position => Position { position, banner: card_in(position, wins) })
  })

  proof promises.follow_from_rules(positions, Visit { schedule, page, audience, at })
  Lineup { at, positions }
}

fn card_in(position: Slug, wins: [Win]) -> Card? {
  claim match result {
    some(card) => any win in wins { rules.puts(win.bid.campaign, win.bid.number, position, card) }
    none => every win in wins {
      every slot in win.bid.placement().slots { slot.position != position }
    }
  }

  for win in wins {
    slot = win.bid.placement().slots.first_where(each => each.position == position) else continue
    return Shown(win.bid.campaign, slot).card()
  }

  none
}
