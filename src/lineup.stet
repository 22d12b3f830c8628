// What a page shows to one audience at one moment.
import ./contest
import ./dates
import ./names { Slug }
import ./page { Page }
import ./plan { Banner }
import ./schedule { Campaign, Schedule }

pub data Shown { position: Slug, campaign: read Campaign, banner: read Banner }

pub fn resolve(schedule: Schedule, page: Page, audience: Slug?, at: Moment) -> List<Shown> {
  from schedule

  bids = schedule.bids(page, dates.instant(at))
  var lineup = List<Shown>()
  for win in contest.award(bids, audience) {
    campaign = win.bid.campaign
    for slot in win.bid.placement().slots {
      lineup.push(Shown {
        position: slot.position,
        campaign,
        banner: campaign.plan.banner(slot.banner),
      })
    }
  }

  lineup
}
