// Where and when shoppers would see something else on a page, if one schedule became another.
import format { Flat }
import json { Json }
import ./contest
import ./dates { Dates }
import ./lineup { Card }
import ./names { Slug }
import ./page { Page }
import ./schedule { Bid, Schedule, are_ranked }
import ./timeline { Spell }
import ./unseen

// Throughout its dates, the position holds `before`, and would hold `after` instead.
pub data Difference { position: Slug, dates: Flat<Dates>, before: Card?, after: Card? }
pub Difference is Json { writes_null = true }

// With no audience, it also stands for each audience that has no view of its own on the page.
pub data View { page: Slug, audience: Slug?, differences: List<Difference> }
pub View is Json { writes_null = true }

// The views are in order of page, and then of audience.
pub fn views(before: Schedule, after: Schedule, pages: [Page], range: Dates) -> List<View> {
  (entrants_before, entrants_after) = (before.entrants_by_page(), after.entrants_by_page())
  var found = List<View>()
  for page in pages {
    bids_before = before.bids_among(entrants_before.get(page.name) else [], page, range)
    bids_after = after.bids_among(entrants_after.get(page.name) else [], page, range)
    found.append(views_of(page, bids_before, bids_after, range))
  }

  found.sort_by(view => (view.page[..], view.audience else ""))
  found
}

fn views_of(page: Page, before: [Bid], after: [Bid], range: Dates) -> List<View> {
  usual = seen_by(none, page, before, after, range)
  var found = List<View>()
  for audience in Set.of(unseen.audiences_of(before) + unseen.audiences_of(after)).keys() {
    if audience is none { continue }
    differences = seen_by(audience, page, before, after, range)
    if differences != usual { found.push(View { page: page.name, audience, differences }) }
  }

  if not usual.is_empty() {
    found.push(View { page: page.name, audience: none, differences: usual })
  }

  found
}

// One audience's differences, in order of start and then of the page's positions.
fn seen_by(
  audience: Slug?,
  page: Page,
  before: [Bid],
  after: [Bid],
  range: Dates,
) -> List<Difference> {
  (wins_before, wins_after) = (contest.award(before, audience), contest.award(after, audience))
  var found = List<Difference>()
  for position in page.positions {
    spells_before = timeline.spells_in(position, wins_before)
    spells_after = timeline.spells_in(position, wins_after)
    found.append(in_position(position, spells_before, spells_after, range))
  }

  found.sort_by(difference => difference.dates.value.starts_at)
  found
}

// Goes through the range in stretches, during each of which neither side changes.
fn in_position(position: Slug, was: [Spell], would_be: [Spell], range: Dates) -> List<Difference> {
  var found = List<Difference>(), rest = range
  loop {
    (before, steady) = first_held(was, rest)
    (after, stretch) = first_held(would_be, steady)
    if not look_alike(before, after) {
      add(edit found, Difference { position, dates: Flat(stretch), before, after })
    }

    rest = rest.after(stretch) else return found
  }
}

// What the position holds as these dates start, and a first part of them for which it keeps that.
fn first_held(spells: [Spell], dates: Dates) -> (Card?, Dates) {
  next = spells.partition_point(spell => not spell.dates.ends_after(dates.starts_at))
  spell = spells.get(next) else return (none, dates)
  if dates.starts_at < spell.dates.starts_at { return (none, dates.until(spell.dates.starts_at)) }
  (spell.shown.card(), dates.until(spell.dates.ends_at))
}

// Nothing but the revision differs.
fn look_alike(before: Card?, after: Card?) -> Bool {
  one = before else return after is none
  other = after else return false
  one.campaign == other.campaign
    and one.key == other.key
    and one.headline == other.headline
    and one.image == other.image
    and one.link == other.link
}

// A difference that carries on from the last one lengthens it.
fn add(edit found: List<Difference>, take next: Difference) {
  if edit found.last() is some(last)
      and last.dates.value.ends_at == next.dates.value.starts_at
      and last.before == next.before
      and last.after == next.after {
    last.dates = Flat(dates.spanning(last.dates.value, next.dates.value))
  } else {
    found.push(next)
  }
}
