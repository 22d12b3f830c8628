// Why a position's spells, and the changes at their edges, say what it holds at every moment.
part of timeline

spec fn never_overlap(spells: [Spell]) -> Bool {
  every i in 0..spells.size {
    every j in 0..i { not spells[i].dates.overlaps(spells[j].dates) }
  }
}

pub spec fn are_in_order(spells: [Spell]) -> Bool {
  every i in 0..spells.size {
    every j in 0..i {
      spells[j].dates.ends_at is some(end) and end <= spells[i].dates.starts_at
    }
  }
}

// Each spell is from a win that has the position, and they cover all that those wins do.
pub spec fn are_spells_of(spells: [Spell], position: Slug, wins: [Win]) -> Bool {
  (every spell in spells {
    any win in wins { spell.is_from(win, position) }
  })
    and every win in wins {
      if any slot in win.bid.placement().slots { slot.position == position } {
        every won in win.shown.spans {
          any spell in spells { spell.dates == won and spell.is_from(win, position) }
        }
      }
    }
}

spec fn Spell.is_from(self, win: Win, position: Slug) -> Bool {
  win.shown.spans.has(@dates)
    and @shown.campaign == win.bid.campaign
    and win.bid.campaign.plan.banners.has(@shown.banner)
    and any slot in win.bid.placement().slots {
      slot.position == position and slot.banner == @shown.banner.key
    }
}

spec fn Spell.has_card(self, card: Card) -> Bool {
  rules.is_card_of(card, @shown.campaign, @shown.banner)
}

spec fn is_continued(spells: [Spell], i: Int) -> Bool {
  0 < i < spells.size
    and spells[i - 1].runs_into(spells[i])
    and spells[i - 1].has_banner_of(spells[i])
}

spec fn has_successor(spells: [Spell], i: Int) -> Bool {
  0 <= i < spells.size - 1 and spells[i].runs_into(spells[i + 1])
}

// The change is at a spell's start, or at an end that leaves the position empty.
spec fn is_edge(change: Change, spells: [Spell], range: Dates) -> Bool {
  any i, spell in spells {
    match change.banner {
      some(card) => change.at == spell.dates.starts_at
        and change.at > range.starts_at
        and spell.has_card(card)
        and not is_continued(spells, i)
      none =>
        spell.dates.ends_at == change.at and range.has(change.at) and not has_successor(spells, i)
    }
  }
}

// There's a change at each such edge of the first `count` spells.
spec fn has_edges(found: [Change], spells: [Spell], count: Int, range: Dates) -> Bool {
  every i, spell in spells {
    if i < count {
      (if spell.dates.starts_at > range.starts_at and not is_continued(spells, i) {
        any change in found { change.at == spell.dates.starts_at }
      })
        and if spell.dates.ends_at is some(end)
            and range.has(end)
            and not has_successor(spells, i) {
              any change in found { change.at == end }
            }
    }
  }
}

// A spell has the banner at this moment, or it's none and there's no spell then.
pub spec fn is_held(spells: [Spell], at: Moment, banner: Card?) -> Bool {
  match banner {
    some(card) => any spell in spells { spell.dates.has(at) and spell.has_card(card) }
    none => every spell in spells { not spell.dates.has(at) }
  }
}

// The spells are inside the range, and a campaign's id and a key stand for one banner.
spec fn are_regular(spells: [Spell], range: Dates) -> Bool {
  (every spell in spells { range.has(spell.dates.starts_at) }) and every one in spells {
    every other in spells {
      if one.has_banner_of(other) {
        one.shown.campaign == other.shown.campaign and one.shown.banner == other.shown.banner
      }
    }
  }
}

pub spec fn match_rules(
  spells: [Spell],
  position: Slug,
  schedule: Schedule,
  page: Page,
  audience: Slug?,
  range: Dates,
) -> Bool {
  every at: Moment {
    every banner: Card? {
      if range.has(at) {
        is_held(spells, at, banner)
          == Visit { schedule, page, audience, at }.holds(position, banner)
      }
    }
  }
}

pub proof fn spells_follow_rules(
  spells: [Spell],
  wins: [Win],
  position: Slug,
  schedule: Schedule,
  page: Page,
  audience: Slug?,
  range: Dates,
) {
  require are_spells_of(spells, position, wins)
  require every win in wins { schedule.campaigns.has(win.bid.campaign) }
  require contest.follow_rules(wins, schedule, page, audience, range)
  claim are_regular(spells, range)
  claim match_rules(spells, position, schedule, page, audience, range)

  prove every spell in spells {
    range.has(spell.dates.starts_at) and schedule.campaigns.has(spell.shown.campaign)
  } by {
    if wins.first_where(win => spell.is_from(win, position)) is some(win) {
      prove spell.dates.has(spell.dates.starts_at)
      prove contest.has_won(wins, win.bid.campaign, win.bid.number, spell.dates.starts_at)
    }
  }

  prove every at: Moment {
    every banner: Card? {
      if range.has(at) {
        is_held(spells, at, banner)
          == Visit { schedule, page, audience, at }.holds(position, banner)
      }
    }
  } by {
    held_is_shown(spells, wins, position, Visit { schedule, page, audience, at }, banner)
  }
}

proof fn held_is_shown(spells: [Spell], wins: [Win], position: Slug, visit: Visit, banner: Card?) {
  require are_spells_of(spells, position, wins)
  require every win in wins { visit.schedule.campaigns.has(win.bid.campaign) }
  require every campaign in visit.schedule.campaigns {
    every number in 0..campaign.plan.placements.size {
      contest.has_won(wins, campaign, number, visit.at) == visit.shows(campaign, number)
    }
  }

  claim is_held(spells, visit.at, banner) == visit.holds(position, banner)

  // Each spell at this moment is a placement that's shown.
  prove every spell in spells {
    if spell.dates.has(visit.at) { spell.is_shown(visit, position) }
  } by {
    if wins.first_where(win => spell.is_from(win, position)) is some(win) {
      prove contest.has_won(wins, win.bid.campaign, win.bid.number, visit.at)
      prove visit.shows(win.bid.campaign, win.bid.number)
    }
  }

  // Each slot that's shown in this position has a spell.
  prove every campaign in visit.schedule.campaigns {
    every number, placement in campaign.plan.placements {
      every slot in placement.slots {
        if visit.shows(campaign, number) and slot.position == position {
          any spell in spells {
            spell.dates.has(visit.at)
              and spell.shown.campaign == campaign
              and spell.shown.banner.key == slot.banner
              and campaign.plan.banners.has(spell.shown.banner)
          }
        }
      }
    }
  } by {
    prove contest.has_won(wins, campaign, number, visit.at)
  }

  if banner is some(card) {
    prove if is_held(spells, visit.at, banner) { visit.holds(position, banner) } by {
      if spells.first_where(spell => spell.dates.has(visit.at) and spell.has_card(card))
          is some(spell) {
        prove spell.is_shown(visit, position)
        prove any number in 0..spell.shown.campaign.plan.placements.size {
          visit.shows(spell.shown.campaign, number)
            and rules.puts(spell.shown.campaign, number, position, card)
        }
      }
    }

    prove if visit.holds(position, banner) { is_held(spells, visit.at, banner) }
  } else {
    prove if is_held(spells, visit.at, banner) { visit.holds(position, banner) }
    prove if visit.holds(position, banner) { is_held(spells, visit.at, banner) }
  }
}

spec fn Spell.is_shown(self, visit: Visit, position: Slug) -> Bool {
  visit.schedule.campaigns.has(@shown.campaign)
    and @shown.campaign.plan.banners.has(@shown.banner)
    and any number, placement in @shown.campaign.plan.placements {
      visit.shows(@shown.campaign, number) and any slot in placement.slots {
        slot.position == position and slot.banner == @shown.banner.key
      }
    }
}

proof fn edges_are_changes(
  found: [Change],
  spells: [Spell],
  position: Slug,
  schedule: Schedule,
  page: Page,
  audience: Slug?,
  range: Dates,
) {
  require are_in_order(spells), are_regular(spells, range)
  require match_rules(spells, position, schedule, page, audience, range)
  require every change in found {
    change.position == position and is_edge(change, spells, range)
  }

  require has_edges(found, spells, spells.size, range)
  claim every change in found { change.is_true(schedule, page, audience, range) }
  claim misses_nothing(found, position, schedule, page, audience, range)

  prove every at: Moment {
    every banner: Card? {
      if range.starts_at < at
          and range.has(at)
          and is_held(spells, at - 1us, banner)
          and not is_held(spells, at, banner) {
        any change in found { change.at == at }
      }
    }
  }
}

// This is by induction, a microsecond at a time.
proof fn replay_follows_rules(
  all: [Change],
  start: Position,
  schedule: Schedule,
  page: Page,
  audience: Slug?,
  range: Dates,
  at: Moment,
) {
  require range.has(at), all.is_sorted_by(change => change.at)
  require Visit { schedule, page, audience, at: range.starts_at }.holds(
    start.position, start.banner,
  )
  require every change in all { change.is_true(schedule, page, audience, range) }
  require misses_nothing(all, start.position, schedule, page, audience, range)
  decreases at.micros() - range.starts_at.micros()
  claim Visit { schedule, page, audience, at }.holds(start.position, banner_after(all, start, at))

  if at > range.starts_at
      and not all.any(change => change.position == start.position and change.at == at) {
    replay_follows_rules(all, start, schedule, page, audience, range, at - 1us)
  }
}
