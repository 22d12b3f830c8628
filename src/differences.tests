import random
import ./catalog { Availability }
import ./model
import ./plan { Banner }
import ./samples { banner, campaign, day, days, home, place, schedule_of }

fn described(before: Schedule, after: Schedule) -> List<(Slug?, Dates)> {
  views(before, after, [home()], Dates { starts_at: day(0) })
    .flat_map(view => view.differences.map(each => (view.audience, each.dates.value)))
}

test "a banner differs if anything but its revision does" {
  live = campaign(1, [banner("a")], [place([("hero", "a")], 1)])
  for (id, revised, count) in [
    (1, banner("a", set: "alone"), 0),
    (2, banner("a"), 1),
    (1, banner("b"), 1),
    (1, Banner { ..banner("a"), headline: "sale" }, 1),
    (1, Banner { ..banner("a"), image: "/other.png" }, 1),
    (1, Banner { ..banner("a"), link: "/other" }, 1),
  ] {
    var draft = campaign(id, [revised], [place([("hero", revised.key)], 2)])
    draft.revision = 2
    expect described(schedule_of([live]), schedule_of([draft])).size == count
  }
}

test "a difference runs on across placements and an offer's dates, but not across a microsecond" {
  late = Dates { starts_at: day(8) + 1us }
  placements = [days(4, 8), days(0, 4), late].map(dates => place([("hero", "a")], 1, dates))
  after = schedule_of(
    [campaign(1, [banner("a", [:offer("x")])], placements)],
    [(:offer("x"), [Dates { starts_at: day(2) }, days(0, 2)])],
  )
  expect described(schedule_of([]), after) == [(none, days(0, 8)), (none, late)]
}

test "an audience has a view whichever side names it, in ASCII order" {
  live = campaign(1, [banner("a")], [place([("hero", "a")], 1, audiences: ["b", "kept", "_"])])
  draft = campaign(1, [banner("a")], [place([("hero", "a")], 1, audiences: ["kept", "a", "Z"])])
  expect described(schedule_of([live]), schedule_of([draft])).map(each => each.0 else "nobody")
    == ["Z", "_", "a", "b"]
}

test "the views are the model's, when a campaign is revised or added" (seed: u64) {
  before = model.random_schedule(seed)
  var rng = random.new(seed +% 1)
  draft = model.random_revision(edit rng, before)
  after = before.with_approved([draft])
  range = model.random_dates(edit rng)
  expect views(before, after, model.pages(), range)
    == model.views(before, after, model.pages(), range)
}

test "the views are the model's, when an offer or a product changes" (seed: u64) {
  before = model.random_schedule(seed)
  var rng = random.new(seed +% 1), after = copy before
  item = model.items()[rng.below(3)]
  after.catalog.items[item] = Availability { available: model.random_availability(edit rng) }
  range = model.random_dates(edit rng)
  expect views(before, after, model.pages(), range)
    == model.views(before, after, model.pages(), range)
}
