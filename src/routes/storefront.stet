// What shoppers see, at any moment.
import json { Json }
import server/db
import server/http { SignedIn }
import server/verbs { Verbs }
import /src/dates
import /src/lineup
import /src/names { Slug }
import /src/plan { Banner }
import /src/schedule { Campaign }
import /src/stored

pub fn add_routes(edit router: http.Router<Text>) {
  router.read("GET /pages/:name/lineup", show_lineup)
}

data BannerView is Json {
  campaign: Int,
  revision: Int,
  key: Text,
  headline: Text,
  image: Text,
  link: Text,
}

fn view(campaign: Campaign, banner: Banner) -> BannerView {
  BannerView {
    campaign: campaign.id,
    revision: campaign.revision,
    key: banner.key,
    headline: banner.headline,
    image: banner.image,
    link: banner.link,
  }
}

data Position { position: Text, banner: BannerView? }
Position is Json { writes_null = true }

data LineupQuery is http.Query { at: Moment? = none, audience: Slug? = none }
data Lineup is Json { at: Moment, positions: List<Position> }

fn show_lineup(_: SignedIn<Text>, name: Slug, query: LineupQuery) -> Lineup {
  at = query.at else Clock.now()
  (page, schedule) = db.snapshot(tx => stored.for_page(edit tx, name, dates.instant(at)))
  shown = lineup.resolve(schedule, page, query.audience, at)
  positions = page.positions.map(position => {
    holder = shown.first_where(each => each.position == position)
    Position { position, banner: holder.map(each => view(each.campaign, each.banner)) }
  })

  Lineup { at, positions }
}
