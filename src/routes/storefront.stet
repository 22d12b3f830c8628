// What shoppers see, at any moment and over time.
import error
import server/db
import server/http { SignedIn }
import server/verbs { Verbs }
import /src/dates { Dates }
import /src/lineup { Lineup }
import /src/names { Slug }
import /src/stored
import /src/timeline { Timeline }

pub fn add_routes(edit router: http.Router<Text>) {
  router.read("GET /pages/:name/lineup", show_lineup)
  router.with(http.Options { slow: :finish }, group => {
    group.read("GET /pages/:name/timeline", show_timeline)
  })
}

data LineupQuery is http.Query { at: Moment? = none, audience: Slug? = none }

fn show_lineup(_: SignedIn<Text>, name: Slug, query: LineupQuery) -> Lineup {
  at = query.at else Clock.now()
  (page, schedule) = db.snapshot(tx => stored.for_page(edit tx, name, dates.instant(at)))
  Lineup(schedule, page, query.audience, at)
}

data TimelineQuery is http.Query {
  starts_at: Moment? = none,
  ends_at: Moment? = none,
  audience: Slug? = none,
}

fn show_timeline(
  _: SignedIn<Text>,
  request: http.Request,
  name: Slug,
  query: TimelineQuery,
) -> Timeline {
  at = query.starts_at else Clock.now()
  if query.ends_at is some(end) and end <= at {
    fail error.bad_request("the timeline has to end after it starts")
  }

  range = Dates { starts_at: at, ends_at: query.ends_at }
  (page, schedule) = db.snapshot(tx => stored.for_page(edit tx, name, range))
  request.compute(() => Timeline(schedule, page, query.audience, range))
}
