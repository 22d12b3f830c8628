// The products and offers that banners mention, and when each is available.
import json { Json }
import ./dates { Dates }
import ./names { Slug }
import ./times { Times }

pub type Item = product(Slug) | offer(Slug)
pub Item is Json

pub fn Item.kind(self) -> Str {
  match self {
    :product(_) => "product"
    :offer(_) => "offer"
  }
}

pub fn Item.key(self) -> Str {
  match self {
    :product(key) | :offer(key) => key
  }
}

// What keeps a placement closed, as the report or a gap lists it.
pub data Missing { items: List<Item> }

// The dates may be in any order. With none, the item is never available.
pub data Availability { available: List<Dates> }
  where available.size <= 100, "can have at most 100 dates",
    are_apart(available), "can't have dates that overlap"

pub Availability is Json { is_saved = true }

fn are_apart(all: [Dates]) -> Bool {
  every i in 0..all.size {
    every j in 0..i { not all[i].overlaps(all[j]) }
  }
}

pub data Catalog { items: Map<Item, Availability> }

// Written from the spec's words, for claims. It shares nothing with the code that they check.
pub spec fn Catalog.is_available(self, item: Item, at: Moment) -> Bool {
  @items.get(item) is some(known) and any dates in known.available {
    dates.starts_at <= at and (dates.ends_at is not some(end) or at < end)
  }
}

// What each of a placement's banners depends on. The lists are borrowed, since a set's can have
// 2,500 items in all, and a plan can place it 200 times.
pub type Needs = List<[Item]>

// Each item once, in the order that it's first needed.
pub fn items_in(needs: Needs) -> List<Item> {
  var all = Set<Item>()
  for items in needs { all.extend(items) }

  all.keys()
}

pub spec fn are_met(needs: Needs, catalog: Catalog, at: Moment) -> Bool {
  every items in needs {
    every item in items { catalog.is_available(item, at) }
  }
}

// An item that nobody has entered yet is never available.
pub fn Catalog.dates_of(self, item: Item) -> [Dates] {
  from self
  claim every at: Moment { dates.covers(result, at) == @is_available(item, at) }

  availability = @items.get(item) else return []
  availability.available
}

// The times in the range at which all of the items are available.
pub fn Catalog.times_of_all(self, items: [Item], range: Dates) -> Times {
  decreases items.size
  claim every at: Moment {
    result.has(at) == (range.has(at) and every item in items { @is_available(item, at) })
  }

  // Going by halves, no long list is worked through again for each item.
  match items {
    [] => Times.of([range])
    [item] => Times.of(@dates_of(item).filter_map(each => each.shared_with(range)))
    else => {
      half = items.size / 2
      @times_of_all(items[..half], range).shared_with(@times_of_all(items[half..], range))
    }
  }
}
