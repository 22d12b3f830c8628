import ./model
import ./samples { banner, campaign, day, days, home, place, schedule_of }

fn shown(schedule: Schedule, at: Moment, audience: Slug? = none) -> Text {
  Lineup(schedule, home(), audience, at).positions
    .filter_map(each => each.banner.map(card => "{each.position}={card.key}"))
    .join(" ")
}

test "a banner falls back outside the dates that its offer and its product share" {
  schedule = schedule_of(
    [
      campaign(1, [banner("plain")], [place([("hero", "plain")], 0)]),
      campaign(2, [banner("sale", [:offer("x"), :product("x")])], [place([("hero", "sale")], 9)]),
    ],
    [(:offer("x"), [days(2, 6)]), (:product("x"), [days(5, 20), days(0, 3)])],
  )
  expect shown(schedule, each(day(2), day(3) - 1us, day(5), day(6) - 1us)) == "hero=sale"
  expect shown(schedule, each(day(0), day(2) - 1us, day(3), day(6))) == "hero=plain"
  expect shown(schedule, each(day(0) - 1us, day(10), day(2_000_000))) == ""
}

test "a banner that depends on an unknown item isn't shown" {
  sale = campaign(1, [banner("sale", [:offer("x")])], [place([("hero", "sale")], 1)])
  expect shown(schedule_of([sale], [(:product("x"), [days(0, 10)])]), day(1)) == ""
}

test "a banner takes its best position, and only moves to the next if it loses that" {
  schedule = schedule_of([
    campaign(1, [banner("a")], [place([("side", "a")], 4), place([("hero", "a")], 5)]),
    campaign(2, [banner("b")], [place([("hero", "b")], 9, days(3, 4)), place([("side", "b")], 1)]),
  ])
  expect shown(schedule, day(1)) == "hero=a side=b"
  expect shown(schedule, day(3)) == "hero=b side=a"
}

test "a set that loses one position or one offer frees all of its positions" {
  schedule = schedule_of(
    [
      campaign(
        1,
        [banner("left", set: "pair"), banner("right", [:offer("x")], "pair")],
        [place([("hero", "left"), ("side", "right")], 5)],
      ),
      campaign(2, [banner("flash")], [place([("side", "flash")], 9, days(3, 4))]),
      campaign(3, [banner("plain")], [place([("hero", "plain")], 0)]),
    ],
    [(:offer("x"), [days(0, 6)])],
  )
  expect shown(schedule, day(1)) == "hero=left side=right"
  expect shown(schedule, day(3)) == "hero=plain side=flash"
  expect shown(schedule, day(6)) == "hero=plain"
}

test "a paused banner gives way to the next in line, even another campaign's with the same key" {
  placements = [place([("hero", "a")], 9), place([("foot", "a")], 8), place([("side", "b")], 9)]
  schedule = schedule_of([
    campaign(1, [banner("a"), banner("b")], placements, paused: ["a"]),
    campaign(2, [banner("a")], [place([("hero", "a")], 1, days(3, 4))]),
  ])
  expect shown(schedule, day(1)) == "side=b"
  expect shown(schedule, day(3)) == "hero=a side=b"
}

test "a set with one paused banner frees all of its positions" {
  pair = [banner("left", set: "pair"), banner("right", set: "pair")]
  key: Slug = each("left", "right")
  schedule = schedule_of([
    campaign(1, pair, [place([("hero", "left"), ("side", "right")], 5)], paused: [key]),
    campaign(2, [banner("plain")], [place([("hero", "plain")], 0)]),
  ])
  expect shown(schedule, day(1)) == "hero=plain"
}

test "a placement is shown only to its audiences" {
  schedule = schedule_of([
    campaign(1, [banner("all")], [place([("hero", "all")], 1)]),
    campaign(2, [banner("club")], [place([("hero", "club")], 2, audiences: ["gold", "silver"])]),
  ])
  expect shown(schedule, day(1), "silver") == "hero=club"
  expect shown(schedule, day(1), "bronze") == "hero=all" and shown(schedule, day(1)) == "hero=all"
}

test "a tie goes to the older campaign, and then to its earlier placement" {
  schedule = schedule_of([
    campaign(2, [banner("c")], [place([("hero", "c")], 1)]),
    campaign(1, [banner("a"), banner("b")], [place([("hero", "b")], 1), place([("hero", "a")], 1)]),
  ])
  expect shown(schedule, day(1)) == "hero=b"
}

test "a set isn't shown on a page that lacks one of its positions" {
  pair = [banner("left", set: "pair"), banner("right", set: "pair")]
  placement = place([("hero", "left"), ("gone", "right")], 1)
  expect shown(schedule_of([campaign(1, pair, [placement])]), day(1)) == ""
}

test "the lineup agrees with the model, on each side of every boundary" (seed: u64) {
  schedule = model.random_schedule(seed)
  for page in model.pages() {
    for audience in model.audiences() {
      for n in 0..=model.last_moment {
        for at in [model.moment(n) - 1us, model.moment(n)] {
          sent = Lineup(schedule, page, audience, at).positions
          expect sent.map(each => each.position) == page.positions
          expect sent.map(each => each.banner) == model.banners(schedule, page, audience, at)
        }
      }
    }
  }
}
