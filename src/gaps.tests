import random
import ./model
import ./samples { banner, campaign, day, days, home, place, schedule_of }

// The gaps of the schedule's first campaign.
fn described(schedule: Schedule) -> List<(Int, Dates, Reason)> {
  find(schedule, schedule.campaigns[0], [home()], Dates { starts_at: day(0) })
    .map(gap => (gap.placement, gap.dates.value, gap.why.value))
}

fn without(take items: List<Item>) -> Reason { :unavailable(Missing { items }) }

test "a gap lists each unavailable item once, in the order of the plan's banners" {
  pair = [
    banner("left", [:offer("z"), :offer("a"), :offer("z")], "pair"),
    banner("right", [:product("m"), :offer("a")], "pair"),
  ]
  schedule = schedule_of(
    [campaign(1, pair, [place([("hero", "right"), ("side", "left")], 1)])],
    [(:offer("a"), [days(6, 10), days(3, 6)])],
  )
  expect described(schedule) == [
    (0, days(0, 3), without([:offer("z"), :offer("a"), :product("m")])),
    (0, days(3, 10), without([:offer("z"), :product("m")])),
  ]
}

test "a placement is outranked only while all of its audiences see something else" {
  rivals = [
    place([("hero", "a")], 9, days(0, 4), ["gold"]),
    place([("hero", "a")], 8, days(4, 7), ["gold"]),
    place([("hero", "a")], 9, days(2, 9), ["silver"]),
  ]
  schedule = schedule_of([
    campaign(1, [banner("a")], [place([("hero", "a")], 1, audiences: ["gold", "silver"])]),
    campaign(2, [banner("a")], rivals),
  ])
  expect described(schedule) == [(0, days(2, 7), Reason.outranked)]
}

test "a placement is outranked while another has its banner on the page" {
  placements = [place([("side", "a")], 1), place([("hero", "a")], 2, days(3, 4))]
  expect described(schedule_of([campaign(1, [banner("a")], placements)]))
    == [(0, days(3, 4), Reason.outranked)]
}

test "a paused set has one gap whatever it depends on, unless it has no position" {
  pair = [banner("left", [:offer("a")], "pair"), banner("right", set: "pair")]
  placements = [
    place([("hero", "left"), ("side", "right")], 1),
    place([("hero", "left"), ("gone", "right")], 1),
  ]
  schedule =
    schedule_of([campaign(1, pair, placements, paused: ["right"])], [(:offer("a"), [days(3, 6)])])
  expect described(schedule)
    == [(0, days(0, 10), Reason.paused), (1, days(0, 10), Reason.no_such_position)]
}

test "each campaign's gaps are the model's" (seed: u64) {
  schedule = model.random_schedule(seed)
  var rng = random.new(seed +% 1)
  for entry in schedule.campaigns {
    range = model.random_dates(edit rng)
    expect find(schedule, entry, model.pages(), range)
      == model.gaps_of(schedule, entry, model.pages(), range)
  }
}
