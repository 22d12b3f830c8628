// Rules 1 to 5 and 13 of NOTES.md, said of the positions and cards that are sent. They don't
// mention how a page is filled, so they'd also catch a mistake in rules.stet.
part proofs/promises

import ./lineup { Card, Position }
import ./names { Slug }
import ./plan { Banner, Placement }
import ./rules { Visit }
import ./schedule { Campaign }

pub spec fn are_kept(sent: [Position], visit: Visit) -> Bool {
  are_available(sent, visit)
    and have_no_repeats(sent)
    and have_whole_sets(sent, visit)
    and are_as_approved(sent, visit)
    and leave_out_only_for_rivals(sent, visit)
    and have_nothing_paused(sent, visit)
}

spec fn has_banner(sent: Position, campaign: Campaign, banner: Banner) -> Bool {
  sent.banner is some(card) and card.campaign == campaign.id and card.key == banner.key
}

// A banner never appears outside the dates of any offer or product that it depends on.
spec fn are_available(sent: [Position], visit: Visit) -> Bool {
  every each in sent {
    every campaign in visit.schedule.campaigns {
      every banner in campaign.plan.banners {
        if has_banner(each, campaign, banner) {
          every item in banner.depends_on { visit.schedule.catalog.is_available(item, visit.at) }
        }
      }
    }
  }
}

// Each position holds at most one banner, and no banner appears twice on a page.
spec fn have_no_repeats(sent: [Position]) -> Bool {
  every i in 0..sent.size {
    every j in 0..i {
      sent[i].position != sent[j].position
        and not (sent[i].banner is some(one)
          and sent[j].banner is some(other)
          and one.campaign == other.campaign
          and one.key == other.key)
    }
  }
}

// Banners marked as a set appear together or not at all.
spec fn have_whole_sets(sent: [Position], visit: Visit) -> Bool {
  every each in sent {
    every campaign in visit.schedule.campaigns {
      every banner in campaign.plan.banners {
        every partner in campaign.plan.banners {
          if has_banner(each, campaign, banner)
              and banner.set is not none
              and partner.set == banner.set {
            any other in sent { has_banner(other, campaign, partner) }
          }
        }
      }
    }
  }
}

// Each card is exactly a banner of one of the schedule's campaigns, in a position that its plan
// gives it, on that page, in those dates and for that audience.
spec fn are_as_approved(sent: [Position], visit: Visit) -> Bool {
  every each in sent {
    if each.banner is some(card) {
      any campaign in visit.schedule.campaigns {
        (any banner in campaign.plan.banners { rules.is_card_of(card, campaign, banner) })
          and any placement in campaign.plan.placements {
            is_planned(placement, each.position, card, visit)
          }
      }
    }
  }
}

spec fn is_planned(placement: Placement, position: Slug, card: Card, visit: Visit) -> Bool {
  placement.page == visit.page.name
    and (any slot in placement.slots { slot.position == position and slot.banner == card.key })
    and placement.dates.starts_at <= visit.at
    and (placement.dates.ends_at is not some(end) or visit.at < end)
    and (placement.audiences is not some(named) or any name in named { visit.audience == name })
}

// A placement that could be shown is only left out for a rival, so a fallback is never missed.
spec fn leave_out_only_for_rivals(sent: [Position], visit: Visit) -> Bool {
  every campaign in visit.schedule.campaigns {
    every number, placement in campaign.plan.placements {
      if visit.could_show(campaign, number) {
        any each in sent { serves(each, campaign, placement, visit) }
      }
    }
  }
}

// It's one of the placement's positions, or has one of its banners, and is filled at a priority
// that's at least as high.
spec fn serves(sent: Position, campaign: Campaign, placement: Placement, visit: Visit) -> Bool {
  sent.banner is some(card)
    and (any slot in placement.slots {
      slot.position == sent.position or (card.campaign == campaign.id and slot.banner == card.key)
    })
    and any holder in visit.schedule.campaigns {
      holder.id == card.campaign and any other in holder.plan.placements {
        other.priority >= placement.priority and is_planned(other, sent.position, card, visit)
      }
    }
}

// While a banner is paused, no lineup has it.
spec fn have_nothing_paused(sent: [Position], visit: Visit) -> Bool {
  every each in sent {
    every campaign in visit.schedule.campaigns {
      if each.banner is some(card) and card.campaign == campaign.id {
        every key in campaign.paused { card.key != key }
      }
    }
  }
}
