// What a merchandiser writes for a campaign: its banners, and where, when and for whom they go.
// The rules are part of the types, so they're tested whenever a plan is read, even from the
// database.
import json { Json }
import url
import ./catalog { Catalog, Item, Needs, are_met }
import ./dates { Dates }
import ./names { Slug }

pub type Line = Text
  where not it.is_blank() and it.char_count() <= 200, "has to be 1 to 200 characters"

// The storefront puts these in its pages, so `javascript:` and the like are kept out.
pub type Link = Text where is_link(it), "has to be a path or an https URL, of up to 2000 bytes"

fn is_link(text: Str) -> Bool {
  is_path = text.starts_with("/") and not text.starts_with("//")
  (is_path or text.starts_with("https://"))
    and text.size <= 2000
    and text.bytes.all(byte => byte > ' ' and byte != '\\')
}

const ends_url_in_markup = ascii_set("\"<>`")

// A new plan's links have to pass this too. It isn't part of Link, because a saved plan that no
// longer fitted its type would take down every page that it's on.
pub fn is_well_formed(link: Link) -> Bool {
  url.repair(link) is not none and link.find_in(ends_url_in_markup) is none
}

// `depends_on` has no default, so that a banner can't lose its conditions by an oversight.
pub data Banner is Json {
  key: Slug,
  headline: Line,
  image: Link,
  link: Link,
  depends_on: List<Item>,
  set: Slug? = none,
} where depends_on.size <= 50, "can depend on at most 50 products and offers"

pub fn Banner.goes_with(self, other: Banner) -> Bool {
  @key == other.key or (@set is not none and @set == other.set)
}

// A shopper couldn't tell them apart, whatever they depend on.
fn Banner.looks_like(self, other: Banner) -> Bool {
  @key == other.key
    and @headline == other.headline
    and @image == other.image
    and @link == other.link
}

pub data Slot is Json { position: Slug, banner: Slug }

pub type Audiences = List<Slug> where 1 <= it.size <= 50, "has to name 1 to 50 audiences"

// A bid to show one banner, or one whole set, on a page. It wins all of its slots or none.
pub data Placement {
  page: Slug,
  slots: List<Slot>,
  dates: Dates,
  audiences: Audiences? = none,  // With none, it's for everyone.
  priority: i32,                 // The higher wins.
}
  where 1 <= slots.size <= 50, "has to have 1 to 50 slots",
    are_apart(slots), "can't have a position or a banner twice"

fn are_apart(slots: [Slot]) -> Bool {
  every i in 0..slots.size {
    every j in 0..i {
      slots[i].position != slots[j].position and slots[i].banner != slots[j].banner
    }
  }
}

pub fn Placement.shows(self, banner: Str) -> Bool { @slots.any(slot => slot.banner == banner) }

// A shopper with no audience sees only what's for everyone.
pub fn Placement.is_for(self, audience: Slug?) -> Bool {
  @audiences is not some(wanted) or (audience is some(name) and wanted.has(name))
}

pub data Plan { name: Line, banners: List<Banner>, placements: List<Placement> }
  where 1 <= banners.size <= 50, "has to have 1 to 50 banners",
    1 <= placements.size <= 200, "has to have 1 to 200 placements",
    have_distinct_keys(banners), "can't have two banners with one key",
    placements.all(placement => has_known_banners(placement, banners)),
    "can only place banners that it has",
    placements.all(placement => is_banner_or_whole_set(placement, banners)),
    "has to give each placement one banner that's in no set, or all the banners of one set"

pub Plan is Json { is_saved = true }

fn have_distinct_keys(banners: [Banner]) -> Bool {
  every i in 0..banners.size {
    every j in 0..i { banners[i].key != banners[j].key }
  }
}

fn has_known_banners(placement: Placement, banners: [Banner]) -> Bool {
  placement.slots.all(slot => banners.any(banner => banner.key == slot.banner))
}

fn is_banner_or_whole_set(placement: Placement, banners: [Banner]) -> Bool {
  lead = banners.first_where(banner => banner.key == placement.slots[0].banner) else return false
  banners.all(banner => placement.shows(banner.key) == banner.goes_with(lead))
}

// The products and offers that the placement's banners depend on.
pub fn Plan.needs(self, placement: Placement) -> Needs {
  from self
  claim every catalog: Catalog {
    every at: Moment {
      are_met(result, catalog, at) == every banner in @banners {
        if placement.shows(banner.key) {
          every item in banner.depends_on { catalog.is_available(item, at) }
        }
      }
    }
  }

  var needs = List<[Item]>()
  for banner in @banners {
    if placement.shows(banner.key) { needs.push(banner.depends_on) }
  }

  needs
}

// The keys that stay paused when this plan replaces an earlier one, in this plan's order.
pub fn Plan.pauses_kept_from(self, earlier: Plan, paused: [Slug]) -> List<Slug> {
  // An unchanged banner is paused just if it was, and any other isn't.
  claim every key: Slug {
    result.has(key)
      == (paused.has(key) and any was in earlier.banners {
        any now in @banners {
          was.key == key
            and now.key == key
            and now.headline == was.headline
            and now.image == was.image
            and now.link == was.link
        }
      })
  }

  @banners
    .filter(now => paused.has(now.key) and earlier.banners.any(was => was.looks_like(now)))
    .map(banner => banner.key)
}

pub fn Plan.banner(self, key: Str) -> read Banner {
  from self

  @banners.first_where(banner => banner.key == key)
    else panic("a slot names one of its plan's banners")
}

pub proof fn sets_are_whole(plan: Plan, number: Size) {
  require number < plan.placements.size
  claim every one in plan.banners {
    every other in plan.banners {
      if one.goes_with(other) and plan.placements[number].shows(one.key) {
        plan.placements[number].shows(other.key)
      }
    }
  }
}
