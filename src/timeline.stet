// How a page's lineup changes over a range of time, for one audience.
import json { Json }
import ./contest { Win }
import ./dates { Dates }
import ./lineup { Card, Shown }
import ./names { Slug }
import ./page { Page }
import ./schedule { Schedule }

// From this moment, the position holds this banner, or nothing.
pub data Change { at: Moment, position: Slug, banner: Card? }
pub Change is Json { writes_null = true }

// The changes after the range's first moment, in order of time and then of the page's positions.
pub fn changes(schedule: Schedule, page: Page, audience: Slug?, range: Dates) -> List<Change> {
  bids = schedule.bids(page, range)
  wins = contest.award(bids, audience)
  var all = List<Change>()
  for position in page.positions { all.append(changes_in(position, wins, range)) }

  all.sort_by(change => change.at)
  all
}

// An unbroken time for which one placement holds a position.
data Spell { dates: Dates, shown: Shown }

fn spells_in(position: Str, wins: [Win]) -> List<Spell> {
  from wins

  var spells = List<Spell>()
  for win in wins {
    slot = win.bid.placement().slots.first_where(each => each.position == position) else continue
    for dates in win.shown {
      spells.push(Spell { dates, shown: Shown(win.bid.campaign, win.bid.placement(), slot) })
    }
  }

  spells.sort_by(spell => spell.dates.starts_at)
  spells
}

fn Spell.runs_into(self, next: Spell) -> Bool { @dates.ends_at == next.dates.starts_at }

fn Spell.has_banner_of(self, other: Spell) -> Bool {
  @shown.campaign.id == other.shown.campaign.id and @shown.banner.key == other.shown.banner.key
}

// If a banner's spell runs into another of its own, shoppers see no change.
fn changes_in(position: Slug, wins: [Win], range: Dates) -> List<Change> {
  spells = spells_in(position, wins)
  var found = List<Change>()
  for i, spell in spells {
    carries_on = i > 0 and spells[i - 1].runs_into(spell) and spells[i - 1].has_banner_of(spell)
    if spell.dates.starts_at > range.starts_at and not carries_on {
      found.push(Change { at: spell.dates.starts_at, position, banner: spell.shown.card() })
    }

    is_followed = spells.get(i + 1) is some(next) and spell.runs_into(next)
    if spell.dates.ends_at is some(end) and range.has(end) and not is_followed {
      found.push(Change { at: end, position, banner: none })
    }
  }

  found
}
