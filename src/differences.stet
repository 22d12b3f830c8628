// Where and when shoppers would see something else on a page, if one schedule became another.
part proofs/differences

import format { Flat }
import json { Json }
import ./contest
import ./dates { Dates }
import ./entrants { Entrants }
import ./lineup { Card }
import ./names { Slug }
import ./page { Page }
import ./rules { Visit }
import ./schedule { Bid, Schedule, are_ranked }
import ./shoppers
import ./timeline { Spell }

// Throughout its dates, the position holds `before`, and would hold `after` instead.
pub data Difference { position: Slug, dates: Flat<Dates>, before: Card?, after: Card? }
pub Difference is Json { writes_null = true }

// With no audience, it also stands for each audience that has no view of its own on the page.
pub data View { page: Slug, audience: Slug?, differences: List<Difference> }
pub View is Json { writes_null = true }

// A shopper looks at a page throughout the range, under each of two schedules.
spec data Comparison { before: Schedule, after: Schedule, page: Page, range: Dates }

// At this moment, the position holds `before` and would hold `after` instead.
spec data Swap { position: Slug, at: Moment, before: Card?, after: Card? }

// That's what the rules say, and the shopper would notice.
spec fn Comparison.has(self, audience: Slug?, swap: Swap) -> Bool {
  @range.has(swap.at)
    and @page.positions.has(swap.position)
    and Visit { schedule: @before, page: @page, audience, at: swap.at }.holds(
      swap.position, swap.before,
    )
    and Visit { schedule: @after, page: @page, audience, at: swap.at }.holds(
      swap.position, swap.after,
    )
    and unnumbered(swap.before) != unnumbered(swap.after)
}

spec fn unnumbered(banner: Card?) -> Card? {
  card = banner else return none
  Card { ..card, revision: 0 }
}

spec fn Difference.says(self, swap: Swap) -> Bool {
  @position == swap.position
    and @dates.value.has(swap.at)
    and @before == swap.before
    and @after == swap.after
}

spec fn lists(all: [Difference], swap: Swap) -> Bool {
  any each in all { each.says(swap) }
}

// Nothing is left out or made up.
spec fn Comparison.is_told_by(self, audience: Slug?, all: [Difference]) -> Bool {
  every swap: Swap { lists(all, swap) == @has(audience, swap) }
}

// A shopper in no audience has no differences, or a named audience has just the same as theirs.
spec fn Comparison.needs_no_view(self, audience: Slug?) -> Bool {
  every swap: Swap {
    @has(audience, swap) == (audience is not none and @has(none, swap))
  }
}

spec fn Comparison.is_covered_by(self, all: [View]) -> Bool {
  every audience: Slug? {
    @needs_no_view(audience)
      or any view in all { view.page == @page.name and view.audience == audience }
  }
}

// Rule 10: each view has just its audience's differences, and none that's needed is missing.
pub spec fn are_exact(
  all: [View],
  before: Schedule,
  after: Schedule,
  pages: [Page],
  range: Dates,
) -> Bool {
  (every view in all {
    any page in pages {
      view.page == page.name
        and Comparison { before, after, page, range }.is_told_by(view.audience, view.differences)
    }
  }) and every page in pages { Comparison { before, after, page, range }.is_covered_by(all) }
}

// The views are in order of page, and then of audience.
pub fn views(before: Schedule, after: Schedule, pages: [Page], range: Dates) -> List<View> {
  claim are_exact(result, before, after, pages, range)

  var entrants_before = Entrants(before, pages, range)
  var entrants_after = Entrants(after, pages, range)
  var found = List<View>()
  for done, page in pages {
    invariant are_exact(found, before, after, pages[..done], range)

    entrants_before.with_bids(page, bids_before => {
      entrants_after.with_bids(page, bids_after => {
        found.append(Sides { before, after, page, range, bids_before, bids_after }.views())
      })
    })
  }

  found.sort_by(view => (view.page[..], view.audience else ""))
  found
}

// A page's bids under each of the two schedules.
data Sides {
  before: read Schedule,
  after: read Schedule,
  page: read Page,
  range: Dates,
  bids_before: [Bid],
  bids_after: [Bid],
}

spec fn Sides.have_bids(self) -> Bool {
  @before.has_bids(@bids_before, @page, @range)
    and are_ranked(@bids_before)
    and @after.has_bids(@bids_after, @page, @range)
    and are_ranked(@bids_after)
}

spec fn Sides.compared(self) -> Comparison {
  Comparison { before: @before, after: @after, page: @page, range: @range }
}

fn Sides.views(self) -> List<View> {
  proved require @have_bids()
  claim every view in result {
    view.page == @page.name and @compared().is_told_by(view.audience, view.differences)
  }

  claim @compared().is_covered_by(result)

  usual = @seen_by(none)
  audiences =
    Set.of(shoppers.audiences_of(@bids_before) + shoppers.audiences_of(@bids_after)).keys()
  proof others_need_no_view(self, audiences)

  var found = List<View>()
  for done, audience in audiences {
    invariant every earlier in audiences[..done] {
      @compared().needs_no_view(earlier) or any view in found { view.audience == earlier }
    }

    differences = if audience is none { copy usual } else { @seen_by(audience) }
    has_view = if audience is none { not usual.is_empty() } else { differences != usual }
    if has_view { found.push(View { page: @page.name, audience, differences }) }
  }

  found
}

// One audience's differences, in order of start and then of the page's positions.
fn Sides.seen_by(self, audience: Slug?) -> List<Difference> {
  proved require @have_bids()
  claim @compared().is_told_by(audience, result)

  wins_before = contest.award(@bids_before, audience)
  wins_after = contest.award(@bids_after, audience)
  proof contest.award_follows_rules(wins_before, @bids_before, @before, @page, audience, @range)
  proof contest.award_follows_rules(wins_after, @bids_after, @after, @page, audience, @range)

  var found = List<Difference>()
  for done, position in @page.positions {
    invariant every swap: Swap {
      lists(found, swap)
        == (@page.positions[..done].has(swap.position) and @compared().has(audience, swap))
    }

    was = timeline.spells_in(position, wins_before)
    would_be = timeline.spells_in(position, wins_after)
    proof timeline.spells_follow_rules(was, wins_before, position, @before, @page, audience, @range)
    proof timeline.spells_follow_rules(
      would_be, wins_after, position, @after, @page, audience, @range,
    )
    found.append(in_position(position, was, would_be, @range))
  }

  found.sort_by(difference => difference.dates.value.starts_at)
  found
}

// Goes through the range in stretches, during each of which neither side changes.
fn in_position(position: Slug, was: [Spell], would_be: [Spell], range: Dates) -> List<Difference> {
  proved require timeline.are_in_order(was), timeline.are_in_order(would_be)
  claim every swap: Swap {
    lists(result, swap) == (range.has(swap.at) and swap.is_between(position, was, would_be))
  }

  var found = List<Difference>(), rest = range
  loop {
    invariant range.starts_at <= rest.starts_at and rest.ends_at == range.ends_at
    invariant every swap: Swap {
      lists(found, swap)
        == (range.starts_at <= swap.at < rest.starts_at
          and swap.is_between(position, was, would_be))
    }

    (before, steady) = first_held(was, rest)
    (after, stretch) = first_held(would_be, steady)
    if not look_alike(before, after) {
      add(edit found, Difference { position, dates: Flat(stretch), before, after })
    }

    rest = rest.after(stretch) else return found
  }
}

// What the position holds as these dates start, and a first part of them for which it keeps that.
fn first_held(spells: [Spell], dates: Dates) -> (Card?, Dates) {
  proved require timeline.are_in_order(spells)
  claim result.1.is_first_part_of(dates)
  claim every at: Moment {
    every banner: Card? {
      if result.1.has(at) { timeline.is_held(spells, at, banner) == (banner == result.0) }
    }
  }

  next = spells.partition_point(spell => not spell.dates.ends_after(dates.starts_at))
  spell = spells.get(next) else return (none, dates)
  if dates.starts_at < spell.dates.starts_at { return (none, dates.until(spell.dates.starts_at)) }
  (spell.shown.card(), dates.until(spell.dates.ends_at))
}

// Nothing but the revision differs.
fn look_alike(before: Card?, after: Card?) -> Bool {
  claim result == (unnumbered(before) == unnumbered(after))

  one = before else return after is none
  other = after else return false
  one.campaign == other.campaign
    and one.key == other.key
    and one.headline == other.headline
    and one.image == other.image
    and one.link == other.link
}

// A difference that carries on from the last one lengthens it.
fn add(edit found: List<Difference>, take next: Difference) {
  claim every swap: Swap {
    lists(found, swap) == (lists(old found, swap) or (old next).says(swap))
  }

  if edit found.last() is some(last)
      and last.position == next.position
      and last.dates.value.ends_at == next.dates.value.starts_at
      and last.before == next.before
      and last.after == next.after {
    last.dates = Flat(dates.spanning(last.dates.value, next.dates.value))
  } else {
    found.push(next)
  }
}
