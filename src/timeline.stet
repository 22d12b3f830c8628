// How a page's lineup changes over a range of time, for one audience.
part proofs/timeline

import json { Json }
import ./contest { Win }
import ./dates { Dates }
import ./entrants { Entrants }
import ./lineup { Card, Lineup, Position, Shown }
import ./names { Slug }
import ./page { Page }
import ./promises
import ./rules { Visit }
import ./schedule { Campaign, Schedule }

// From this moment, the position holds this banner, or nothing.
pub data Change { at: Moment, position: Slug, banner: Card? }
pub Change is Json { writes_null = true }

pub data Timeline is Json { first: Lineup, changes: List<Change> }

// What a reader of the timeline expects at this moment: the first lineup, with each change up to
// then made in the order that it's listed.
pub spec fn Timeline.played_to(self, at: Moment) -> [Position] {
  @first.positions.map(start => Position {
    position: start.position,
    banner: banner_after(@changes, start, at),
  })
}

spec fn banner_after(all: [Change], start: Position, at: Moment) -> Card? {
  match all.find_last_where(change => change.position == start.position and change.at <= at) {
    some(i) => all[i].banner
    none => start.banner
  }
}

pub fn Timeline.new(schedule: Schedule, page: Page, audience: Slug?, range: Dates) -> Timeline {
  claim result.first.at == range.starts_at
  claim result.changes.is_sorted_by(change => change.at)
  claim every change in result.changes { change.is_true(schedule, page, audience, range) }
  claim every at: Moment {
    if range.has(at) {
      Visit { schedule, page, audience, at }.sees(result.played_to(at))
        and promises.are_kept(result.played_to(at), Visit { schedule, page, audience, at })
    }
  }

  timeline = Timeline {
    first: Lineup(schedule, page, audience, range.starts_at),
    changes: changes(schedule, page, audience, range),
  }

  prove every at: Moment {
    if range.has(at) {
      Visit { schedule, page, audience, at }.sees(timeline.played_to(at))
        and promises.are_kept(timeline.played_to(at), Visit { schedule, page, audience, at })
    }
  } by {
    prove every start in timeline.first.positions {
      Visit { schedule, page, audience, at }.holds(
        start.position,
        banner_after(timeline.changes, start, at),
      )
    } by {
      replay_follows_rules(timeline.changes, start, schedule, page, audience, range, at)
    }

    promises.follow_from_rules(timeline.played_to(at), Visit { schedule, page, audience, at })
  }

  timeline
}

// Rule 6: at every moment of its range, the timeline has just what the lineup does.
pub proof fn agrees_with_lineup(
  schedule: Schedule,
  page: Page,
  audience: Slug?,
  range: Dates,
  at: Moment,
) {
  require range.has(at)
  claim if Timeline(schedule, page, audience, range) returns timeline {
    if Lineup(schedule, page, audience, at) returns lineup {
      timeline.played_to(at) == lineup.positions
    }
  }
}

// The changes after the range's first moment, in order of time and then of the page's positions.
fn changes(schedule: Schedule, page: Page, audience: Slug?, range: Dates) -> List<Change> {
  claim result.is_sorted_by(change => change.at)
  claim every change in result {
    page.positions.has(change.position) and change.is_true(schedule, page, audience, range)
  }

  claim every position in page.positions {
    misses_nothing(result, position, schedule, page, audience, range)
  }

  var entrants = Entrants(schedule, [page], range)
  var all = List<Change>()
  entrants.with_bids(page, bids => {
    wins = contest.award(bids, audience)
    proof contest.award_follows_rules(wins, bids, schedule, page, audience, range)

    for position in page.positions {
      spells = spells_in(position, wins)
      found = changes_in(position, spells, range)
      proof spells_follow_rules(spells, wins, position, schedule, page, audience, range)
      proof edges_are_changes(found, spells, position, schedule, page, audience, range)
      all.append(found)
    }
  })

  all.sort_by(change => change.at)
  all
}

// At the change's moment the position has its banner, and just before that it didn't.
spec fn Change.is_true(
  self,
  schedule: Schedule,
  page: Page,
  audience: Slug?,
  range: Dates,
) -> Bool {
  range.starts_at < @at
    and range.has(@at)
    and Visit { schedule, page, audience, at: @at }.holds(@position, @banner)
    and not Visit { schedule, page, audience, at: @at - 1us }.holds(@position, @banner)
}

// At a moment with no change, the position still has what it had just before.
spec fn misses_nothing(
  all: [Change],
  position: Slug,
  schedule: Schedule,
  page: Page,
  audience: Slug?,
  range: Dates,
) -> Bool {
  every at: Moment {
    every banner: Card? {
      if range.starts_at < at
          and range.has(at)
          and Visit { schedule, page, audience, at: at - 1us }.holds(position, banner)
          and not Visit { schedule, page, audience, at }.holds(position, banner) {
        any change in all { change.position == position and change.at == at }
      }
    }
  }
}

// An unbroken time for which one placement holds a position.
pub data Spell { dates: Dates, shown: Shown }

pub fn spells_in(position: Slug, wins: [Win]) -> List<Spell> {
  from wins
  proved require contest.never_clash(wins)
  claim are_in_order(result)
  claim are_spells_of(result, position, wins)

  var spells = List<Spell>()
  for done, win in wins {
    invariant are_spells_of(spells, position, wins[..done])
    invariant never_overlap(spells)

    slot = win.bid.placement().slots.first_where(each => each.position == position) else continue
    shown = Shown(win.bid.campaign, slot)
    spells.append(win.shown.spans.map(dates => Spell { dates, shown }))
  }

  spells.sort_by(spell => spell.dates.starts_at)
  spells
}

fn Spell.runs_into(self, next: Spell) -> Bool { @dates.ends_at == next.dates.starts_at }

fn Spell.has_banner_of(self, other: Spell) -> Bool {
  @shown.campaign.id == other.shown.campaign.id and @shown.banner.key == other.shown.banner.key
}

// If a banner's spell runs into another of its own, shoppers see no change.
fn changes_in(position: Slug, spells: [Spell], range: Dates) -> List<Change> {
  proved require are_in_order(spells)
  claim every change in result {
    change.position == position and is_edge(change, spells, range)
  }

  claim has_edges(result, spells, spells.size, range)

  var found = List<Change>()
  for i, spell in spells {
    // The spells so far have their changes. Without this, the proof needs a long search.
    invariant has_edges(found, spells, i, range)

    carries_on = i > 0 and spells[i - 1].runs_into(spell) and spells[i - 1].has_banner_of(spell)
    if spell.dates.starts_at > range.starts_at and not carries_on {
      found.push(Change { at: spell.dates.starts_at, position, banner: spell.shown.card() })
    }

    is_followed = spells.get(i + 1) is some(next) and spell.runs_into(next)
    if spell.dates.ends_at is some(end) and range.has(end) and not is_followed {
      found.push(Change { at: end, position, banner: none })
    }
  }

  found
}
