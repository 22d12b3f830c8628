// When all of a placement's needs are met. Many placements can need the same items, on many pages,
// so the times are shared, and kept from one page to the next. They don't say which item is missing
// at other times, so gaps.stet has `ItemTimes` for that.
import ./catalog { Catalog, Needs, are_met }
import ./dates { Dates }
import ./times { Times }

// `spans` counts those that have been worked out since `known` was empty.
pub type Stock {
  pub readonly catalog: read Catalog,
  known: Map<Needs, Known> = Map(),
  spans: Int = 0,
}
  claim every needs, each in @known {
    every at: Moment {
      each.met.has(at) == (each.asked.has(at) and are_met(needs, @catalog, at))
    }
  }

// Some needs have been worked out for the `asked` times, and these are when they're met.
data Known { asked: Times, met: Times }

// Past this, the next page starts afresh, or a large site wouldn't fit in a request's memory.
const most_spans_kept = 1_000_000

pub fn Stock.new(catalog: Catalog) -> Stock {
  from catalog

  Stock { catalog }
}

pub spec fn Stock.knows(self, needs: Needs, at: Moment) -> Bool {
  @known.get(needs) is some(each) and each.asked.has(at)
}

// Works out each of one page's needs for its dates, which are in the range. It may forget any
// others.
pub fn Stock.work_out(edit self, take wanted: Map<Needs, List<Dates>>, range: Dates) {
  from wanted
  claim identical(@catalog, old @catalog)
  claim every needs, all in old wanted {
    every at: Moment {
      if dates.covers(all, at) and range.has(at) { @knows(needs, at) }
    }
  }

  if @spans > most_spans_kept {
    @known.clear()
    @spans = 0
  }

  for needs, all in take wanted {
    times = Times.of(all)
    asked = match @known.get(needs) {
      some(earlier) if times.without(earlier.asked).is_empty() => continue
      // A second page wants other times, so more may follow.
      some(_) if @spans <= most_spans_kept => Times.of([range])
      else => times
    }

    met = times_met(needs, @catalog, asked)
    @spans += met.spans.size
    @known[needs] = Known { asked, met }
  }
}

fn times_met(needs: Needs, catalog: Catalog, asked: Times) -> Times {
  claim every at: Moment {
    result.has(at) == (asked.has(at) and are_met(needs, catalog, at))
  }

  extent = asked.extent() else return Times()
  asked.shared_with(catalog.times_of_all(needs.flat_map(items => copy items), extent))
}

pub fn Stock.times_of(self, needs: Needs) -> read Times {
  from self
  claim every at: Moment {
    if @knows(needs, at) { result.has(at) == are_met(needs, @catalog, at) }
  }

  (@known.get(needs) else panic("the needs have been worked out")).met
}
