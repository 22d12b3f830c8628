// A slow, plain reading of the rules, which takes one moment at a time and shares no logic with the
// service, and random schedules to compare the two on.
import random
import ./catalog { Item }
import ./dates { Dates }
import ./names { Slug }
import ./page { Page }
import ./plan { Audiences, Banner, Placement }
import ./samples { banner, campaign, day, days, place, schedule_of }
import ./schedule { Campaign, Schedule }

// ## The model

// A position, a campaign and one of its banners.
pub type Held = (Slug, Int, Slug)

fn is_during(dates: Dates, at: Moment) -> Bool {
  match dates.ends_at {
    some(end) => dates.starts_at <= at < end
    none => dates.starts_at <= at
  }
}

fn promise_holds(schedule: Schedule, promise: Banner, at: Moment) -> Bool {
  promise.depends_on.all(item => {
    schedule.catalog.items.get(item) is some(known)
      and known.available.any(dates => is_during(dates, at))
  })
}

pub fn lineup(schedule: Schedule, page: Page, audience: Slug?, at: Moment) -> List<Held> {
  var held = List<Held>()
  for priority in reverse lowest_priority..highest_priority + 1 {
    for entry in schedule.campaigns.sorted_by(each => each.id) {
      for placement in entry.plan.placements {
        is_wanted = match placement.audiences {
          some(named) => named.any(name => name == audience)
          none => true
        }

        if Int(placement.priority) != priority or placement.page != page.name { continue }
        if not is_wanted or not is_during(placement.dates, at) { continue }

        fits = placement.slots.all(slot => {
          page.positions.has(slot.position)
            and not held.any(each => each.0 == slot.position)
            and not held.any(each => each.1 == entry.id and each.2 == slot.banner)
            and entry.plan.banners.any(
              each => each.key == slot.banner and promise_holds(schedule, each, at)
            )
        })

        if fits {
          for slot in placement.slots { held.push((slot.position, entry.id, slot.banner)) }
        }
      }
    }
  }

  held.sorted()
}

// ## Random schedules
// They have few positions, priorities, items and days, so that clashes and ties are common.

const lowest_priority = -1
const highest_priority = 2

// Nothing starts or ends after this day.
pub const last_day = 8

// No placement names the last of these.
pub fn audiences() -> List<Slug?> { [none, "gold", "silver", "other"] }

pub fn pages() -> List<Page> {
  [samples.home(), Page { name: "cart", positions: ["side", "hero"] }]
}

fn items() -> List<Item> { [:offer("x"), :offer("y"), :product("x")] }

fn random_dates(edit rng: random.Rng) -> Dates {
  first = rng.below(last_day)
  if rng.below(4) == 0 { return Dates { starts_at: day(first) } }
  days(first, first + 1 + rng.below(last_day - first))
}

fn random_availability(edit rng: random.Rng) -> List<Dates> {
  var available: List<Dates> = [Dates { starts_at: day(last_day) }]
  for first in 0..last_day by 2 { available.push(days(first, first + 2)) }

  rng.shuffle(edit available)
  available.truncate(rng.below(6))
  available
}

fn random_banner(edit rng: random.Rng, key: Slug, set: Slug?) -> Banner {
  var depends_on = List<Item>()
  for item in items() {
    if rng.below(5) == 0 { depends_on.push(item) }
  }

  banner(key, depends_on, set)
}

fn random_placement(edit rng: random.Rng) -> Placement {
  var positions: List<Slug> = ["hero", "side", "foot"]
  rng.shuffle(edit positions)
  slots: List<(Slug, Slug)> = match rng.below(3) {
    0 => [(positions[0], "a")]
    1 => [(positions[0], "b")]
    else => [(positions[0], "left"), (positions[1], "right")]
  }

  named: Audiences? = match rng.below(6) {
    0 => ["gold"]
    1 => ["silver"]
    2 => ["silver", "gold"]
    else => none
  }

  priority = i32(lowest_priority + rng.below(highest_priority - lowest_priority + 1))
  page: Slug = if rng.below(5) == 0 { "cart" } else { "home" }
  Placement { ..place(slots, priority, random_dates(edit rng), named), page }
}

fn random_campaign(edit rng: random.Rng, id: Int) -> Campaign {
  banners: List<Banner> = [
    random_banner(edit rng, "a", none),
    random_banner(edit rng, "b", none),
    random_banner(edit rng, "left", "pair"),
    random_banner(edit rng, "right", "pair"),
  ]
  var placements = List<Placement>()
  for _ in 0..1 + rng.below(4) { placements.push(random_placement(edit rng)) }

  campaign(id, banners, placements)
}

// The campaigns have the ids 1, 2, 3 and so on, in any order.
pub fn random_schedule(seed: u64) -> Schedule {
  var rng = random.new(seed), campaigns = List<Campaign>(), known = List<(Item, List<Dates>)>()
  for id in 1..1 + rng.below(9) { campaigns.push(random_campaign(edit rng, id)) }

  rng.shuffle(edit campaigns)
  for item in items() {
    if rng.below(8) > 0 { known.push((item, random_availability(edit rng))) }
  }

  schedule_of(campaigns, known)
}
