// Tells merchandisers and editors which approved campaigns no shopper will see.
import json { Json }
import server/db
import server/http
import server/verbs { Verbs }
import /src/access { Planner }
import /src/dates { Dates }
import /src/stored
import /src/unseen { Unseen }

pub fn add_routes(edit router: http.Router<Text>) {
  router.with(http.Options { slow: :finish }, group => {
    group.read("GET /reports/never-seen", show_never_seen)
  })
}

data NeverSeen is Json { as_of: Moment, campaigns: List<Unseen> }

fn show_never_seen(_: Planner, request: http.Request) -> NeverSeen {
  now = Clock.now()
  (pages, schedule) = db.snapshot(tx => stored.for_all_pages(edit tx, Dates { starts_at: now }))
  NeverSeen { as_of: now, campaigns: request.compute(() => unseen.find(schedule, pages, now)) }
}
