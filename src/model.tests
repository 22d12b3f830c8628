// A slow, plain reading of the rules, which takes one moment at a time and shares no logic with the
// service, and random schedules to compare the two on.
import format { Flat }
import random
import ./catalog { Item, Missing }
import ./dates { Dates }
import ./differences { Difference, View }
import ./gaps { Gap }
import ./lineup { Card }
import ./names { Slug }
import ./page { Page }
import ./plan { Audiences, Banner, Placement }
import ./samples { campaign, day, place, schedule_of }
import ./schedule { Campaign, Schedule }
import ./timeline { Change }
import ./unseen { Reason, Rival, Unseen }

// ## The lineup

data Held { position: Slug, card: Card, priority: Int, number: Int }

fn is_during(dates: Dates, at: Moment) -> Bool {
  match dates.ends_at {
    some(end) => dates.starts_at <= at < end
    none => dates.starts_at <= at
  }
}

fn is_available(schedule: Schedule, item: Item, at: Moment) -> Bool {
  schedule.catalog.items.get(item) is some(known)
    and known.available.any(dates => is_during(dates, at))
}

fn banner_of(entry: Campaign, key: Str) -> Banner {
  entry.plan.banners.filter(each => each.key == key)[0]
}

fn needs(entry: Campaign, placement: Placement) -> List<Item> {
  entry.plan.banners
    .filter(each => placement.slots.any(slot => slot.banner == each.key))
    .flat_map(each => each.depends_on)
}

fn has_paused_banner(entry: Campaign, placement: Placement) -> Bool {
  placement.slots.any(slot => entry.paused.has(slot.banner))
}

fn is_open(schedule: Schedule, entry: Campaign, placement: Placement, at: Moment) -> Bool {
  is_during(placement.dates, at)
    and not has_paused_banner(entry, placement)
    and needs(entry, placement).all(item => is_available(schedule, item, at))
}

fn is_on(page: Page, placement: Placement) -> Bool {
  placement.page == page.name and placement.slots.all(slot => page.positions.has(slot.position))
}

fn Held.is_in_way_of(self, entry: Campaign, placement: Placement) -> Bool {
  placement.slots.any(slot => {
    slot.position == @position or (entry.id == @card.campaign and slot.banner == @card.key)
  })
}

fn fill(schedule: Schedule, page: Page, audience: Slug?, at: Moment) -> List<Held> {
  oldest_first = schedule.campaigns.sorted_by(each => each.id)
  var held = List<Held>()
  for priority in reverse lowest_priority..highest_priority + 1 {
    for entry in oldest_first {
      for number, placement in entry.plan.placements {
        is_wanted = match placement.audiences {
          some(named) => named.any(name => name == audience)
          none => true
        }

        if Int(placement.priority) != priority or not is_wanted { continue }
        if not is_on(page, placement) or not is_open(schedule, entry, placement, at) { continue }
        if held.any(each => each.is_in_way_of(entry, placement)) { continue }

        for slot in placement.slots {
          Banner { key, headline, image, link, .. } = banner_of(entry, slot.banner)
          card = Card { campaign: entry.id, revision: entry.revision, key, headline, image, link }
          held.push(Held { position: slot.position, card, priority, number })
        }
      }
    }
  }

  held
}

// The banner in each of the page's positions, in their order.
pub fn banners(schedule: Schedule, page: Page, audience: Slug?, at: Moment) -> List<Card?> {
  held = fill(schedule, page, audience, at)
  page.positions.map(position => held.first_where(each => each.position == position)?.card)
}

// ## The timeline

// The range's first moment, and each later one at which any of the schedule's dates start or end.
// Nothing can change between two of them.
pub fn turns(schedule: Schedule, range: Dates) -> List<Moment> {
  all = schedule.campaigns.flat_map(entry => entry.plan.placements.map(each => each.dates))
    + schedule.catalog.items.values().flat_map(known => known.available)
  var moments = Set.of([range.starts_at])
  for dates in all {
    moments.add(dates.starts_at)
    if dates.ends_at is some(end) { moments.add(end) }
  }

  moments.keys().filter(at => is_during(range, at)).sorted()
}

pub fn changes(schedule: Schedule, page: Page, audience: Slug?, range: Dates) -> List<Change> {
  var found = List<Change>(), before = banners(schedule, page, audience, range.starts_at)
  for at in turns(schedule, range) {
    after = banners(schedule, page, audience, at)
    for i, position in page.positions {
      if after[i] != before[i] { found.push(Change { at, position, banner: after[i] }) }
    }

    before = after
  }

  found
}

// ## Campaigns that will never be seen

pub fn never_seen(schedule: Schedule, all_pages: [Page], now: Moment) -> List<Unseen> {
  future = turns(schedule, Dates { starts_at: now })
  var seen = Set<Int>()
  for page in all_pages {
    for audience in audiences() {
      for at in future {
        for held in fill(schedule, page, audience, at) { seen.add(held.card.campaign) }
      }
    }
  }

  schedule.campaigns
    .filter(entry => not seen.has(entry.id))
    .map(entry => Unseen {
      campaign: entry.id,
      revision: entry.revision,
      name: entry.plan.name,
      placements: entry.plan.placements.map(
        each => reason(schedule, all_pages, entry, each, future)
      ),
    })
    .filter(row => row.placements.any(why => why is not :ended))
}

fn reason(
  schedule: Schedule,
  all_pages: [Page],
  entry: Campaign,
  placement: Placement,
  future: [Moment],
) -> Reason {
  left = future.filter(at => is_during(placement.dates, at))
  if left.is_empty() { return :ended }
  page = all_pages.first_where(each => is_on(each, placement)) else return :no_such_position
  if has_paused_banner(entry, placement) { return :paused }

  var items = List<Item>()
  for item in needs(entry, placement) {
    if not left.any(at => is_available(schedule, item, at)) { items.push_unique(item) }
  }

  if not items.is_empty() { return :unavailable(Missing { items }) }

  audience = placement.audiences.map(named => named[0])
  rivals = left
    .filter(at => is_open(schedule, entry, placement, at))
    .flat_map(at => fill(schedule, page, audience, at))
    .filter(held => held.is_in_way_of(entry, placement))
  best = rivals.min_by(held => (-held.priority, held.card.campaign))
    else return :never_available_together
  :outranked(Rival { by_campaign: best.card.campaign })
}

// ## Impacts

// Splits the range at each of the moments whose state isn't that of the one before.
fn stretches<T: Equal + Copy>(moments: [Moment], states: [T], range: Dates) -> List<(Dates, T)> {
  var found = List<(Dates, T)>(), ends_at = range.ends_at
  for i in reverse 0..moments.size {
    if i > 0 and states[i - 1] == states[i] { continue }
    found.insert(0, (Dates { starts_at: moments[i], ends_at }, states[i]))
    ends_at = moments[i]
  }

  found
}

fn unnumbered(banner: Card?) -> Card? { banner.map(card => Card { ..card, revision: 0 }) }

fn differences_for(
  before: Schedule,
  after: Schedule,
  page: Page,
  audience: Slug?,
  range: Dates,
) -> List<Difference> {
  moments = Set.of(turns(before, range) + turns(after, range)).keys().sorted()
  lineups =
    moments.map(at => (banners(before, page, audience, at), banners(after, page, audience, at)))
  var found = List<Difference>()
  for i, position in page.positions {
    for (dates, (was, would_be)) in stretches(
      moments,
      lineups.map(pair => (pair.0[i], pair.1[i])),
      range,
    ) {
      if unnumbered(was) == unnumbered(would_be) { continue }
      found.push(Difference { position, dates: Flat(dates), before: was, after: would_be })
    }
  }

  moments.flat_map(at => found.filter(each => each.dates.value.starts_at == at))
}

pub fn views(before: Schedule, after: Schedule, all_pages: [Page], range: Dates) -> List<View> {
  var found = List<View>()
  for page in all_pages.sorted_by(each => each.name) {
    usual = differences_for(before, after, page, none, range)
    for audience in audiences() {
      own = differences_for(before, after, page, audience, range)
      has_view = if audience is none { not own.is_empty() } else { own != usual }
      if has_view {
        found.push(View { page: page.name, audience, differences: own })
      }
    }
  }

  found
}

// Returns none if someone sees the placement at this moment, or it isn't scheduled then.
fn why_unseen(
  schedule: Schedule,
  entry: Campaign,
  number: Int,
  all_pages: [Page],
  at: Moment,
) -> gaps.Reason? {
  placement = entry.plan.placements[number]
  if not is_during(placement.dates, at) { return none }
  page = all_pages.first_where(each => is_on(each, placement)) else return :no_such_position
  if has_paused_banner(entry, placement) { return :paused }

  var items = List<Item>()
  for item in needs(entry, placement) {
    if not is_available(schedule, item, at) { items.push_unique(item) }
  }

  if not items.is_empty() { return :unavailable(Missing { items }) }

  is_seen = audiences()
    .flat_map(audience => fill(schedule, page, audience, at))
    .any(held => held.card.campaign == entry.id and held.number == number)
  if is_seen { none } else { :outranked }
}

pub fn gaps_of(schedule: Schedule, entry: Campaign, all_pages: [Page], range: Dates) -> List<Gap> {
  moments = turns(schedule, range)
  var found = List<Gap>()
  for number in 0..entry.plan.placements.size {
    reasons = moments.map(at => why_unseen(schedule, entry, number, all_pages, at))
    for (dates, state) in stretches(moments, reasons, range) {
      if state is some(why) {
        found.push(Gap { placement: number, dates: Flat(dates), why: Flat(why) })
      }
    }
  }

  found
}

// ## Approvals

fn look(each: Banner) -> List<Text> { [each.key, each.headline, each.image, each.link] }

// The draft, with the pauses that it has once it's approved.
pub fn once_approved(schedule: Schedule, draft: Campaign) -> Campaign {
  taken_down = schedule.campaigns
    .filter(entry => entry.id == draft.id)
    .flat_map(entry => entry.paused.map(key => look(banner_of(entry, key))))
  paused = draft.plan.banners.filter(each => taken_down.has(look(each))).map(each => each.key)
  Campaign { ..draft, paused }
}

// ## Random schedules
// They have few positions, priorities, items and moments, so that clashes and ties are common.

const lowest_priority = -1
const highest_priority = 2

// Dates start and end only at these moments. A scene begins between the second and the third, and
// the rest are from 15 days to 11 years ahead.
pub fn moment(n: Int) -> Moment { day(20_877 + n.pow(4)) }

expect "{moment(1)}" == "2027-03-01T00:00:00.000Z"

pub const last_moment = 8

// The number of one of those moments.
pub type Turn = Int where 0 <= it <= last_moment

fn between(first: Int, end: Int) -> Dates {
  Dates { starts_at: moment(first), ends_at: moment(end) }
}

// No placement names the last of these.
pub fn audiences() -> List<Slug?> { [none, "gold", "silver", "other"] }

pub fn pages() -> List<Page> {
  [samples.home(), Page { name: "cart", positions: ["side", "hero"] }]
}

pub fn items() -> List<Item> { [:offer("x"), :offer("y"), :product("x")] }

pub fn random_dates(edit rng: random.Rng) -> Dates {
  first = rng.below(last_moment)
  if rng.below(4) == 0 { return Dates { starts_at: moment(first) } }
  between(first, first + 1 + rng.below(last_moment - first))
}

pub fn random_availability(edit rng: random.Rng) -> List<Dates> {
  var available: List<Dates> = [Dates { starts_at: moment(last_moment) }]
  for first in 0..last_moment by 2 { available.push(between(first, first + 2)) }

  rng.shuffle(edit available)
  available.truncate(rng.below(6))
  available
}

fn random_banner(edit rng: random.Rng, key: Slug, set: Slug?) -> Banner {
  var depends_on = List<Item>()
  for item in items() {
    if rng.below(5) == 0 { depends_on.push(item) }
  }

  // No two fields are alike, even between campaigns, so one that's sent for another is noticed.
  n = rng.below(1_000_000)
  Banner {
    key,
    headline: "<{n}> \"½\" off ",
    image: "/{n}.png",
    link: "/Sale?{n}",
    depends_on,
    set,
  }
}

fn random_placement(edit rng: random.Rng) -> Placement {
  var positions: List<Slug> = ["hero", "side", "foot"]
  rng.shuffle(edit positions)
  slots: List<(Slug, Slug)> = match rng.below(3) {
    0 => [(positions[0], "a")]
    1 => [(positions[0], "b")]
    else => [(positions[0], "left"), (positions[1], "right")]
  }

  named: Audiences? = match rng.below(6) {
    0 => ["gold"]
    1 => ["silver"]
    2 => ["silver", "gold"]
    else => none
  }

  priority = i32(lowest_priority + rng.below(highest_priority - lowest_priority + 1))
  page: Slug = if rng.below(5) == 0 { "cart" } else { "home" }
  Placement { ..place(slots, priority, random_dates(edit rng), named), page }
}

pub fn random_campaign(edit rng: random.Rng, id: Int) -> Campaign {
  drawn: List<Banner> = [
    random_banner(edit rng, "a", none),
    random_banner(edit rng, "b", none),
    random_banner(edit rng, "left", "pair"),
    random_banner(edit rng, "right", "pair"),
  ]
  var placements = List<Placement>()
  for _ in 0..1 + rng.below(4) { placements.push(random_placement(edit rng)) }

  Campaign { ..campaign(id, drawn, placements), revision: 1 + rng.below(3) }
}

// Half of these keep the campaign's banners, in any order, and most of those exactly as they were.
pub fn random_successor(edit rng: random.Rng, earlier: Campaign) -> Campaign {
  drawn = random_campaign(edit rng, earlier.id).plan
  var kept = if rng.below(2) == 0 {
    earlier.plan.banners.map(each => retouched(edit rng, each))
  } else {
    copy drawn.banners
  }

  rng.shuffle(edit kept)
  Campaign { ..campaign(earlier.id, kept, drawn.placements), revision: earlier.revision + 1 }
}

// The banner, perhaps with one thing changed.
fn retouched(edit rng: random.Rng, earlier: Banner) -> Banner {
  other = random_banner(edit rng, earlier.key, earlier.set)
  match rng.below(12) {
    0 => Banner { ..earlier, headline: other.headline }
    1 => Banner { ..earlier, image: other.image }
    2 => Banner { ..earlier, link: other.link }
    3 => Banner { ..earlier, depends_on: other.depends_on }
    else => earlier
  }
}

// The next revision of one of the schedule's campaigns, or a new campaign.
pub fn random_revision(edit rng: random.Rng, schedule: Schedule) -> Campaign {
  new_id = schedule.campaigns.size + 1
  live = schedule.campaigns.get(rng.below(new_id)) else return random_campaign(edit rng, new_id)
  random_successor(edit rng, live)
}

// The campaigns have the ids 1, 2, 3 and so on, in any order.
pub fn random_schedule(seed: u64) -> Schedule {
  var rng = random.new(seed), campaigns = List<Campaign>(), known = List<(Item, List<Dates>)>()
  for id in 1..1 + rng.below(9) { campaigns.push(random_campaign(edit rng, id)) }

  rng.shuffle(edit campaigns)
  for item in items() {
    if rng.below(8) > 0 { known.push((item, random_availability(edit rng))) }
  }

  for edit entry in campaigns {
    for each in entry.plan.banners {
      if rng.below(8) == 0 { entry.paused.push(each.key) }
    }
  }

  schedule_of(campaigns, known)
}
