// What shoppers see, at any moment and over time.
import server/db { Tx }
import server/http
import server/verbs { Verbs }
import /src/access { Viewer }
import /src/dates { Dates }
import /src/lineup { Lineup }
import /src/names { Slug }
import /src/preview
import /src/ranges { RangeQuery }
import /src/rules { Visit }
import /src/schedule { Campaign }
import /src/stored
import /src/timeline { Timeline }

pub fn add_routes(edit router: http.Router<Text>) {
  router.read("GET /pages/:name/lineup", show_lineup)
  router.with(http.Options { slow: :finish }, group => {
    group.read("GET /pages/:name/timeline", show_timeline)
  })
}

data LineupQuery is http.Query { at: Moment? = none, audience: Slug? = none }

fn show_lineup(viewer: Viewer, name: Slug, query: LineupQuery) -> Lineup {
  // The reply is for the page, the moment and the audience that were asked about.
  claim if succeeds and query.at is some(asked) { result.at == asked }
  claim if succeeds {
    any stored.for_page(_, page_name, range, _) returned loaded {
      page_name == name
        and range.has(result.at)
        and Visit {
          schedule: loaded.1,
          page: loaded.0,
          audience: query.audience,
          at: result.at,
        }.sees(result.positions)
    }
  }

  // Nothing is previewed unless a planner asked for it.
  claim before stored.for_page(_, _, _, drafts) { drafts.is_empty() or viewer.preview is not none }

  at = query.at else Clock.now()
  (page, schedule) = db.snapshot(tx => {
    previewed = read_previewed(viewer, edit tx)
    stored.for_page(edit tx, name, dates.instant(at), previewed)
  })

  Lineup(schedule, page, query.audience, at)
}

data TimelineQuery is http.Query {
  starts_at: Moment? = none,
  ends_at: Moment? = none,
  audience: Slug? = none,
}

fn show_timeline(
  viewer: Viewer,
  request: http.Request,
  name: Slug,
  query: TimelineQuery,
) -> Timeline {
  // The reply is for the page, the range and the audience that were asked about.
  claim if succeeds and query.starts_at is some(asked) { result.first.at == asked }
  claim if succeeds {
    any stored.for_page(_, page_name, range, _) returned loaded {
      page_name == name
        and range.starts_at == result.first.at
        and range.ends_at == query.ends_at
        and every at: Moment {
          if range.has(at) {
            Visit { schedule: loaded.1, page: loaded.0, audience: query.audience, at }.sees(
              result.played_to(at)
            )
          }
        }
    }
  }

  // Nothing is previewed unless a planner asked for it.
  claim before stored.for_page(_, _, _, drafts) { drafts.is_empty() or viewer.preview is not none }

  wanted = RangeQuery { starts_at: query.starts_at, ends_at: query.ends_at }
  range = wanted.range("the timeline has to end after it starts")
  (page, schedule) = db.snapshot(tx => {
    previewed = read_previewed(viewer, edit tx)
    stored.for_page(edit tx, name, range, previewed)
  })

  request.compute(() => Timeline(schedule, page, query.audience, range))
}

fn read_previewed(viewer: Viewer, edit tx: Tx) -> List<Campaign> {
  asked = viewer.preview else return []
  preview.parse(asked.list).map(named => {
    stored.read_approvable(asked.planner, edit tx, named.campaign, named.revision)
  })
}
