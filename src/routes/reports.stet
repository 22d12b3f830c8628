// Tells merchandisers and editors which approved campaigns no shopper will see.
import json { Json }
import server/db
import server/http
import server/verbs { Verbs }
import /src/access { Planner }
import /src/dates { Dates }
import /src/stored
import /src/unseen { Unseen }

pub fn add_routes(edit router: http.Router<Text>) {
  router.with(http.Options { slow: :finish }, group => {
    group.read("GET /reports/never-seen", show_never_seen)
  })
}

data NeverSeen is Json { as_of: Moment, campaigns: List<Unseen> }

fn show_never_seen(_: Planner, request: http.Request) -> NeverSeen {
  // It asks the database for all of the future, and reports on all that it gets.
  claim if succeeds {
    any stored.for_all_pages(_, range) returned loaded {
      range.starts_at == result.as_of
        and range.ends_at is none
        and unseen.lists_never_seen(result.campaigns, loaded.1, loaded.0, result.as_of)
    }
  }

  now = Clock.now()
  (pages, schedule) = db.snapshot(tx => stored.for_all_pages(edit tx, Dates { starts_at: now }))

  // These two steps carry the facts out of the snapshot and the computation.
  prove any stored.for_all_pages(_, range) returned loaded {
    range.starts_at == now and range.ends_at is none and identical(loaded, (pages, schedule))
  }

  campaigns = request.compute(() => unseen.find(schedule, pages, now))
  prove unseen.lists_never_seen(campaigns, schedule, pages, now)
  NeverSeen { as_of: now, campaigns }
}
