import ./model { Turn }
import ./samples { banner, campaign, day, days, home, place, schedule_of }

fn described(schedule: Schedule, range: Dates) -> List<(Moment, Text)> {
  changes(schedule, home(), none, range).map(change => {
    (change.at, "{change.position}={change.banner?.key else "-"}")
  })
}

test "the timeline has each start, fallback and end, strictly inside its range" {
  schedule = schedule_of(
    [
      campaign(1, [banner("plain")], [place([("hero", "plain")], 0)]),
      campaign(
        2,
        [banner("sale", [:offer("x")])],
        [place([("side", "sale")], 1), place([("hero", "sale")], 9, days(3, 5))],
      ),
    ],
    [(:offer("x"), [days(2, 4)])],
  )
  expect described(schedule, Dates { starts_at: day(-1) }) == [
    (day(0), "hero=plain"),
    (day(2), "side=sale"),
    (day(3), "hero=sale"),
    (day(3), "side=-"),
    (day(4), "hero=plain"),
    (day(10), "hero=-"),
  ]
  expect described(schedule, days(3, 10)) == [(day(4), "hero=plain")]
}

test "a banner that stays where it is makes no change" {
  placements = [place([("hero", "a")], 1, days(0, 4)), place([("hero", "a")], 2, days(4, 8))]
  schedule = schedule_of(
    [campaign(1, [banner("a", [:offer("x")])], placements)],
    [(:offer("x"), [days(2, 20), days(0, 2)])],
  )
  expect described(schedule, days(0, 20)) == [(day(8), "hero=-")]
}

test "the timeline has exactly the differences between the model's lineups" (
  seed: u64,
  first: Turn,
  more: Turn?,
) {
  schedule = model.random_schedule(seed)
  range = Dates {
    starts_at: model.moment(first),
    ends_at: more.map(n => model.moment(first + 1 + n)),
  }

  for audience in model.audiences() {
    expect changes(schedule, home(), audience, range)
      == model.changes(schedule, home(), audience, range)
  }
}
