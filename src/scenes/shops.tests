// The plans and the schedules that several files' scenes start from.
import json
import /src/catalog { Availability, Item }
import /src/dates { Dates }
import /src/names { Slug }
import /src/page { Page }
import /src/plan { Banner, Line, Placement, Plan }
import /src/samples
import ./calendar { hours, march_days }
import ./team { Team, put_page, set_up }

// ## One banner

// A campaign with one banner, which has the campaign's name, in the home page's hero position. By
// default it's running as a scene starts.
pub fn hero_plan(
  name: Str,
  dates: Dates = march_days(1, 9),
  priority: Int = 1,
  depends_on: [Item] = [],
) -> Text {
  """
    \{"name":"{name}",
     "banners":[\{"key":"{name}","headline":"{name}","image":"/a.png","link":"/a",
                 "depends_on":{json.encode(depends_on)}}],
     "placements":[\{"page":"home","slots":[\{"position":"hero","banner":"{name}"}],
                    "dates":{json.encode(dates)},"priority":{priority}}]}
    """
}

// ## A live revision and its draft

pub fn sale_and_tips(
  sale: Banner = samples.banner("sale"),
  tips: Banner = samples.banner("tips"),
  sale_priority: i32 = 5,
) -> Text {
  json.encode(Plan {
    name: "sale and tips",
    banners: [sale, tips],
    placements: [
      samples.place([("hero", "sale")], sale_priority, hours(0)),
      samples.place([("left", "tips")], 5, hours(0)),
    ],
  })
}

// Revision 1.1 is approved, with "sale" and "tips", and the draft is pending as 1.2. Campaign 2 has
// "new" behind "sale".
pub fn set_up_live_and_draft(draft: Str = sale_and_tips()) -> Team {
  team = set_up()
  team.launch(sale_and_tips())
  team.launch(hero_plan("new", hours(0)))
  expect team.revise(1, 2, draft).status() == 201
  team
}

// ## A set and its rivals

pub fn fallback_plan(tips_headline: Line = "Tips") -> Text {
  json.encode(Plan {
    name: "fallbacks",
    banners: [samples.banner("new"), Banner { ..samples.banner("tips"), headline: tips_headline }],
    placements: [
      samples.place([("hero", "new")], 1, hours(0)),
      samples.place([("left", "tips")], 1, hours(0)),
    ],
  })
}

pub fn spring_plan(
  set_priority: i32 = 5,
  sale_offer: Slug = "spring",
  code_page: Slug = "cart",
) -> Text {
  json.encode(Plan {
    name: "spring",
    banners: [
      samples.banner("sale", [:offer(sale_offer)], "pair"),
      samples.banner("shoe", [:product("boots")], "pair"),
      samples.banner("code", [:offer("spring")]),
    ],
    placements: [
      samples.place([("hero", "sale"), ("left", "shoe")], set_priority, hours(4, 12)),
      Placement { ..samples.place([("top", "code")], 5, hours(4, 12)), page: code_page },
    ],
  })
}

pub fn vip_plan() -> Text {
  json.encode(Plan {
    name: "vip",
    banners: [samples.banner("vip")],
    placements: [samples.place([("hero", "vip")], 9, hours(0, 20), ["gold"])],
  })
}

// Campaign 2 has a set that depends on an offer and a product, with campaign 1's fallbacks behind
// it. Campaign 3's "vip" outranks it for the audience "gold". Those are approved, and 4.1 is a
// pending "flash" that would break up the set from hour 6 to hour 8.
pub fn set_up_set_and_rivals() -> Team {
  team = set_up()
  put_page(Page { name: "cart", positions: ["top"] })
  team.put_item(:offer("spring"), Availability { available: [hours(2, 10)] })
  team.put_item(:product("boots"), Availability { available: [hours(0, 11)] })
  team.launch(fallback_plan())
  team.launch(spring_plan())
  team.launch(vip_plan())
  _ = team.author.post("/campaigns", hero_plan("flash", hours(6, 8), 7))
  team
}
