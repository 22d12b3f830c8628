// What shoppers see, at any moment and over time.
import error
import json { Json }
import server/db
import server/http { SignedIn }
import server/verbs { Verbs }
import /src/dates { Dates }
import /src/lineup { Card }
import /src/names { Slug }
import /src/page { Page }
import /src/schedule { Schedule }
import /src/stored
import /src/timeline { Change }

pub fn add_routes(edit router: http.Router<Text>) {
  router.read("GET /pages/:name/lineup", show_lineup)
  router.with(http.Options { slow: :finish }, group => {
    group.read("GET /pages/:name/timeline", show_timeline)
  })
}

data Position { position: Text, banner: Card? }
Position is Json { writes_null = true }

fn positions_at(schedule: Schedule, page: Page, audience: Slug?, at: Moment) -> List<Position> {
  shown = lineup.resolve(schedule, page, audience, at)
  page.positions.map(position => {
    holder = shown.first_where(each => each.position == position)
    Position { position, banner: holder?.card() }
  })
}

data LineupQuery is http.Query { at: Moment? = none, audience: Slug? = none }
data Lineup is Json { at: Moment, positions: List<Position> }

fn show_lineup(_: SignedIn<Text>, name: Slug, query: LineupQuery) -> Lineup {
  at = query.at else Clock.now()
  (page, schedule) = db.snapshot(tx => stored.for_page(edit tx, name, dates.instant(at)))
  Lineup { at, positions: positions_at(schedule, page, query.audience, at) }
}

data TimelineQuery is http.Query {
  starts_at: Moment? = none,
  ends_at: Moment? = none,
  audience: Slug? = none,
}

data Timeline is Json { first: Lineup, changes: List<Change> }

fn show_timeline(
  _: SignedIn<Text>,
  request: http.Request,
  name: Slug,
  query: TimelineQuery,
) -> Timeline {
  at = query.starts_at else Clock.now()
  if query.ends_at is some(end) and end <= at {
    fail error.bad_request("the timeline has to end after it starts")
  }

  range = Dates { starts_at: at, ends_at: query.ends_at }
  (page, schedule) = db.snapshot(tx => stored.for_page(edit tx, name, range))
  request.compute(() => Timeline {
    first: Lineup { at, positions: positions_at(schedule, page, query.audience, at) },
    changes: timeline.changes(schedule, page, query.audience, range),
  })
}
