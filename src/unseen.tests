import ./model { Turn }
import ./samples { alone, banner, campaign, day, days, home, place, schedule_of }

fn reasons(schedule: Schedule, now: Int = 0) -> List<(Int, List<Reason>)> {
  find(schedule, [home()], day(now)).map(each => (each.campaign, each.placements))
}

test "each placement of an unseen campaign has its reason" {
  doomed = campaign(
    2,
    [
      banner("a"),
      banner("b", [:offer("early"), :offer("unknown")]),
      banner("c", [:offer("early"), :offer("late")]),
    ],
    [
      place([("side", "a")], 1, days(-5, 0)),
      place([("gone", "a")], 1),
      place([("side", "b")], 1),
      place([("side", "c")], 1),
      place([("hero", "a")], 1),
    ],
  )
  schedule = schedule_of(
    [alone(1, 9, days(0, 10)), doomed],
    [(:offer("early"), [days(0, 5)]), (:offer("late"), [days(5, 10)])],
  )
  expected: List<Reason> = [
    :ended,
    :no_such_position,
    :unavailable(Missing { items: [:offer("unknown")] }),
    :never_available_together,
    :outranked(Rival { by_campaign: 1 }),
  ]
  expect reasons(schedule) == [(2, expected)]
}

test "a pause is the reason unless the placement has ended or has no position" {
  placements = [
    place([("side", "a")], 1, days(-5, 0)),
    place([("gone", "a")], 1),
    place([("side", "b")], 1),
    place([("hero", "a")], 1),
  ]
  stopped =
    campaign(2, [banner("a"), banner("b", [:offer("gone")])], placements, paused: ["a", "b"])
  expected: List<Reason> = [:ended, :no_such_position, :paused, :paused]
  expect reasons(schedule_of([alone(1, 9, days(0, 10)), stopped])) == [(2, expected)]
}

test "one microsecond is enough to be seen, and only the future counts" {
  late = Dates { starts_at: day(4) + 1us, ends_at: day(10) }
  schedule = schedule_of([alone(1, 9, days(0, 4)), alone(2, 9, late), alone(3, 1, days(0, 10))])
  expect reasons(schedule, each(0, 4, 10)).is_empty()
  expect reasons(schedule, 5) == [(3, [:outranked(Rival { by_campaign: 2 })])]
}

test "a campaign is seen if any one audience sees it" {
  gold = alone(1, 9, days(0, 10), ["gold"])
  expect reasons(schedule_of([gold, alone(2, 1, days(0, 10))])).is_empty()
  expect reasons(schedule_of([gold, alone(2, 1, days(0, 10), ["gold", "silver"])])).is_empty()
  expect reasons(schedule_of([gold, alone(2, 1, days(0, 10), ["gold"])])).size == 1
}

test "a campaign for everyone may be seen only where an audience's banner breaks up a set" {
  pair = campaign(
    1,
    [banner("left", set: "pair"), banner("right", set: "pair")],
    [place([("hero", "left"), ("side", "right")], 5)],
  )
  gold = campaign(3, [banner("a")], [place([("side", "a")], 9, audiences: ["gold"])])
  expect reasons(schedule_of([pair, alone(2, 1, days(0, 10))])).size == 1
  expect reasons(schedule_of([pair, alone(2, 1, days(0, 10)), gold])).is_empty()
}

test "a campaign is reported just when it has dates ahead and the model never shows it" (
  seed: u64,
  today: Turn,
) {
  schedule = model.random_schedule(seed)
  expect find(schedule, model.pages(), model.moment(today))
    == model.never_seen(schedule, model.pages(), model.moment(today))
}
