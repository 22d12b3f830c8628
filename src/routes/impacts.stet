// Says what a change would do to shoppers' pages, without making it.
import server/db
import server/http
import server/verbs { Verbs }
import /src/access { Planner, PlannerOrCatalog }
import /src/catalog { Availability, Item }
import /src/impact { ItemImpact, RevisionImpact }
import /src/names { Slug }
import /src/ranges { RangeQuery }
import /src/stored

pub fn add_routes(edit router: http.Router<Text>) {
  router.with(http.Options { slow: :finish }, group => {
    group.read("GET /campaigns/:campaign/revisions/:revision/impact", of_revision)
    group.read("POST /products/:key/impact", of_product)
    group.read("POST /offers/:key/impact", of_offer)
  })
}

fn of_revision(
  planner: Planner,
  request: http.Request,
  campaign: Int,
  revision: Int,
  query: RangeQuery,
) -> RevisionImpact {
  // The reply is for the revision and the range that were asked about.
  claim if succeeds {
    any stored.around_revision(_, named, asked) returned loaded {
      named.id == campaign
        and named.revision == revision
        and query.asks_for(asked)
        and result.is_of(named, loaded.1, loaded.0, asked)
    }
  }

  range = query.range()
  (draft, (pages, before)) = db.snapshot(tx => {
    named = stored.read_approvable(planner, edit tx, campaign, revision)
    (named, stored.around_revision(edit tx, named, range))
  })

  // These steps carry the facts out of the snapshot and the computation.
  prove any stored.around_revision(_, named, asked) returned loaded {
    named == draft and asked == range and identical(loaded, (pages, before))
  }

  found = request.compute(() => RevisionImpact(draft, before, pages, range))
  prove found.is_of(draft, before, pages, range)
  found
}

fn of_product(
  _: PlannerOrCatalog,
  request: http.Request,
  key: Slug,
  query: RangeQuery,
  availability: Availability,
) -> ItemImpact {
  of_item(request, :product(key), query, availability)
}

fn of_offer(
  _: PlannerOrCatalog,
  request: http.Request,
  key: Slug,
  query: RangeQuery,
  availability: Availability,
) -> ItemImpact {
  of_item(request, :offer(key), query, availability)
}

fn of_item(
  request: http.Request,
  item: Item,
  query: RangeQuery,
  availability: Availability,
) -> ItemImpact {
  // The reply is for the item, the dates and the range that were asked about.
  claim if succeeds {
    any stored.around_item(_, named, asked) returned loaded {
      named == item
        and query.asks_for(asked)
        and result.is_of(item, availability, loaded.1, loaded.0, asked)
    }
  }

  range = query.range()
  (pages, before) = db.snapshot(tx => stored.around_item(edit tx, item, range))
  found = request.compute(() => ItemImpact(item, availability, before, pages, range))
  prove found.is_of(item, availability, before, pages, range)
  found
}
