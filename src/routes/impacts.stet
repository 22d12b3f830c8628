// Says what a change would do to shoppers' pages, without making it.
import json { Json }
import server/db
import server/http
import server/verbs { Verbs }
import /src/access { Planner, PlannerOrCatalog }
import /src/catalog { Availability, Item }
import /src/differences { View }
import /src/gaps { Gap }
import /src/names { Slug }
import /src/ranges { RangeQuery }
import /src/stored
import ./approvals

pub fn add_routes(edit router: http.Router<Text>) {
  router.with(http.Options { slow: :finish }, group => {
    group.read("GET /campaigns/:campaign/revisions/:revision/impact", of_revision)
    group.read("POST /products/:key/impact", of_product)
    group.read("POST /offers/:key/impact", of_offer)
  })
}

data RevisionImpact is Json { views: List<View>, gaps: List<Gap> }

fn of_revision(
  planner: Planner,
  request: http.Request,
  campaign: Int,
  revision: Int,
  query: RangeQuery,
) -> RevisionImpact {
  range = query.range()
  (draft, (pages, before)) = db.snapshot(tx => {
    named = approvals.read_approvable(planner, edit tx, campaign, revision)
    (named, stored.around_revision(edit tx, named, range))
  })

  request.compute(() => {
    after = before.with_approved([draft])
    RevisionImpact {
      views: differences.views(before, after, pages, range),
      gaps: gaps.find(after, draft, pages, range),
    }
  })
}

data ItemImpact is Json { views: List<View> }

fn of_product(
  _: PlannerOrCatalog,
  request: http.Request,
  key: Slug,
  query: RangeQuery,
  availability: Availability,
) -> ItemImpact {
  of_item(request, :product(key), query, availability)
}

fn of_offer(
  _: PlannerOrCatalog,
  request: http.Request,
  key: Slug,
  query: RangeQuery,
  availability: Availability,
) -> ItemImpact {
  of_item(request, :offer(key), query, availability)
}

fn of_item(
  request: http.Request,
  item: Item,
  query: RangeQuery,
  availability: Availability,
) -> ItemImpact {
  range = query.range()
  (pages, before) = db.snapshot(tx => stored.around_item(edit tx, item, range))
  request.compute(() => {
    var after = copy before
    after.catalog.items[item] = availability
    ItemImpact { views: differences.views(before, after, pages, range) }
  })
}
