// Why a position's spells, and the changes at their edges, say what it holds at every moment.
part of timeline

spec fn never_overlap(spells: [Spell]) -> Bool {
  every i in 0..spells.size {
    every j in 0..i { not spells[i].dates.overlaps(spells[j].dates) }
  }
}

spec fn are_in_order(spells: [Spell]) -> Bool {
  every i in 0..spells.size {
    every j in 0..i {
      spells[j].dates.ends_at is some(end) and end <= spells[i].dates.starts_at
    }
  }
}

// Each spell is from a win that has the position, and they cover all that those wins do.
spec fn are_spells_of(spells: [Spell], position: Slug, wins: [Win]) -> Bool {
  (every spell in spells {
    any win in wins { spell.is_from(win, position) }
  })
    and every win in wins {
      if any slot in win.bid.placement().slots { slot.position == position } {
        every won in win.shown {
          any spell in spells { spell.dates == won }
        }
      }
    }
}

spec fn Spell.is_from(self, win: Win, position: Slug) -> Bool {
  win.shown.has(@dates)
    and @shown.campaign == win.bid.campaign
    and win.bid.campaign.plan.banners.has(@shown.banner)
    and any slot in win.bid.placement().slots {
      slot.position == position and slot.banner == @shown.banner.key
    }
}

spec fn Spell.has_card(self, card: Card) -> Bool {
  rules.is_card_of(card, @shown.campaign, @shown.banner)
}

spec fn is_continued(spells: [Spell], i: Int) -> Bool {
  0 < i < spells.size
    and spells[i - 1].runs_into(spells[i])
    and spells[i - 1].has_banner_of(spells[i])
}

spec fn has_successor(spells: [Spell], i: Int) -> Bool {
  0 <= i < spells.size - 1 and spells[i].runs_into(spells[i + 1])
}

// The change is at a spell's start, or at an end that leaves the position empty.
spec fn is_edge(change: Change, spells: [Spell], range: Dates) -> Bool {
  any i, spell in spells {
    match change.banner {
      some(card) => change.at == spell.dates.starts_at
        and change.at > range.starts_at
        and spell.has_card(card)
        and not is_continued(spells, i)
      none =>
        spell.dates.ends_at == change.at and range.has(change.at) and not has_successor(spells, i)
    }
  }
}

// There's a change at each such edge of the first `count` spells.
spec fn has_edges(found: [Change], spells: [Spell], count: Int, range: Dates) -> Bool {
  every i, spell in spells {
    if i < count {
      (if spell.dates.starts_at > range.starts_at and not is_continued(spells, i) {
        any change in found { change.at == spell.dates.starts_at }
      })
        and if spell.dates.ends_at is some(end)
            and range.has(end)
            and not has_successor(spells, i) {
              any change in found { change.at == end }
            }
    }
  }
}
