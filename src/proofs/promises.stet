// Why a page that's filled by the rules keeps its promises.
part of promises

pub proof fn follow_from_rules(sent: [Position], visit: Visit) {
  require visit.sees(sent)
  claim are_kept(sent, visit)

  prove are_available(sent, visit)
  prove have_no_repeats(sent)
  prove are_as_approved(sent, visit)
  prove every campaign in visit.schedule.campaigns {
    every number in 0..campaign.plan.placements.size {
      if visit.shows(campaign, number) { has_all_slots(sent, campaign, number) }
    }
  } by {
    shown_is_sent(sent, visit, campaign, number)
  }

  prove every campaign in visit.schedule.campaigns {
    every number in 0..campaign.plan.placements.size {
      every one in campaign.plan.banners {
        every other in campaign.plan.banners {
          if one.goes_with(other) and campaign.plan.placements[number].shows(one.key) {
            campaign.plan.placements[number].shows(other.key)
          }
        }
      }
    }
  } by {
    plan.sets_are_whole(campaign.plan, number)
  }

  prove have_whole_sets(sent, visit)
  prove leave_out_only_for_rivals(sent, visit) by { rivals_are_sent(sent, visit) }
}

proof fn rivals_are_sent(sent: [Position], visit: Visit) {
  require visit.sees(sent)
  claim leave_out_only_for_rivals(sent, visit)

  prove every campaign in visit.schedule.campaigns {
    every number, placement in campaign.plan.placements {
      every rival in visit.schedule.campaigns {
        every n, other in rival.plan.placements {
          if visit.shows(rival, n)
              and rules.are_rivals(rival, n, campaign, number)
              and other.priority >= placement.priority {
            any each in sent { serves(each, campaign, placement, visit) }
          }
        }
      }
    }
  } by {
    shown_is_sent(sent, visit, rival, n)
  }
}

spec fn has_all_slots(sent: [Position], campaign: Campaign, number: Int) -> Bool {
  campaign.plan.placements.get(number) is some(placement) and every slot in placement.slots {
    any each in sent {
      each.position == slot.position
        and each.banner is some(card)
        and card.campaign == campaign.id
        and card.key == slot.banner
    }
  }
}

proof fn shown_is_sent(sent: [Position], visit: Visit, campaign: Campaign, number: Int) {
  require visit.sees(sent), visit.shows(campaign, number)
  claim has_all_slots(sent, campaign, number)

  prove every slot in campaign.plan.placements[number].slots {
    any each in sent {
      each.position == slot.position
        and each.banner is some(card)
        and card.campaign == campaign.id
        and card.key == slot.banner
    }
  } by {
    if visit.page.positions.find(slot.position) is some(i) {
      prove visit.holds(slot.position, sent[i].banner)
      prove sent[i].banner is some(card)
        and card.campaign == campaign.id
        and card.key == slot.banner
    }
  }
}
