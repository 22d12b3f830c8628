// Short ways to write schedules in tests. Times are whole days, counted from day 0.
import ./catalog { Availability, Catalog, Item }
import ./dates { Dates }
import ./names { Slug }
import ./page { Page }
import ./plan { Audiences, Banner, Placement, Plan, Slot }
import ./schedule { Campaign, Schedule }

pub fn day(n: Int) -> Moment { Moment.epoch() + 24h * n }

pub fn days(first: Int, end: Int) -> Dates { Dates { starts_at: day(first), ends_at: day(end) } }

pub fn home() -> Page { Page { name: "home", positions: ["hero", "side", "foot"] } }

pub fn banner(key: Slug, take depends_on: List<Item> = [], set: Slug? = none) -> Banner {
  Banner { key, headline: "Sale", image: "/sale.png", link: "/sale", depends_on, set }
}

// Each slot is a position and a banner.
pub fn place(
  slots: [(Slug, Slug)],
  priority: i32,
  dates: Dates = days(0, 10),
  audiences: Audiences? = none,
) -> Placement {
  Placement {
    page: "home",
    slots: slots.map(((position, key)) => Slot { position, banner: key }),
    dates,
    audiences,
    priority,
  }
}

pub fn campaign(
  id: Int,
  take banners: List<Banner>,
  take placements: List<Placement>,
  take paused: List<Slug> = [],
) -> Campaign {
  Campaign { id, revision: 1, plan: Plan { name: "campaign {id}", banners, placements }, paused }
}

// A campaign with just one banner, in the hero position.
pub fn alone(id: Int, priority: i32, dates: Dates, audiences: Audiences? = none) -> Campaign {
  campaign(id, [banner("a")], [place([("hero", "a")], priority, dates, audiences)])
}

pub fn schedule_of(take campaigns: List<Campaign>, items: [(Item, List<Dates>)] = []) -> Schedule {
  Schedule {
    campaigns,
    catalog: Catalog {
      items: Map.of(items, ((item, available)) => (item, Availability { available })),
    },
  }
}
