// The tests of speed, on large schedules of many shapes. test/ has others, on the built server.
import random
import ./catalog { Availability, Item, Missing }
import ./dates { Dates }
import ./impact { ItemImpact, RevisionImpact }
import ./names { Slug }
import ./page { Page }
import ./plan { Audiences, Banner, Placement }
import ./samples { alone, banner, campaign, day, days, place, schedule_of }
import ./schedule { Campaign, Schedule }
import ./timeline { Timeline }
import ./unseen { Reason, Rival }

fn outranked(by_campaign: Int) -> Reason { :outranked(Rival { by_campaign }) }

fn reasons(schedule: Schedule, pages: [Page]) -> List<(Int, List<Reason>)> {
  unseen.find(schedule, pages, day(0)).map(row => (row.campaign, row.placements))
}

// ## Many campaigns, audiences and pages
// Each of these takes a second or two. If the work grew with the square of the campaigns, or with
// the campaigns times the pages, it would take minutes and run out of time.

// A deal on every other day, a fallback between them, and then a campaign that they all shut out.
fn daily_deals(count: Int) -> List<Campaign> {
  all_days = days(0, 2 * count)
  List.filled_by(count, n => alone(n + 1, 9, days(2 * n, 2 * n + 1)))
    + [alone(count + 1, 5, all_days), alone(count + 2, 1, all_days)]
}

test "the report is quick with many campaigns on one page" {
  set_time_limit(30s)
  expect reasons(schedule_of(daily_deals(50_000)), [samples.home()]) == [(50_002, [outranked(1)])]
}

test "the report is quick with many audiences on a busy page" {
  set_time_limit(30s)
  stores = List.filled_by(50, n => {
    campaign(10_000 + n, [banner("a")], [place([("side", "a")], 1, audiences: ["store{n}"])])
  })

  expect reasons(schedule_of(daily_deals(6000) + stores), [samples.home()])
    == [(6002, [outranked(1)])]
}

test "the report is quick with many pages, whether their campaigns are seen or not" {
  set_time_limit(30s)
  count = 60_000
  pages = List.filled_by(count, n => Page { name: "p{n}", positions: ["hero"] })
  needs: List<Item> = each([], [:offer("gone")])
  campaigns = List.filled_by(count, n => {
    campaign(n, [banner("a", needs)], [Placement { ..place([("hero", "a")], 1), page: "p{n}" }])
  })

  found = unseen.find(schedule_of(campaigns), pages, day(0))
  expect found.size == if needs.is_empty() { 0 } else { count }
  expect found.all(row => row.placements == [:unavailable(Missing { items: needs })])
}

// ## Products with 100 dates each
// Each answer takes a second or so. If the work grew with one list of dates times another, or if a
// banner's dates were worked out again for each page or placement, it would take minutes and run
// out of time.

const week = 7 * 24 * 60

fn minute(n: Int) -> Moment { day(0) + 1m * n }

fn minutes(first: Int, end: Int) -> Dates {
  Dates { starts_at: minute(first), ends_at: minute(end) }
}

fn from_minute(first: Int) -> Dates { Dates { starts_at: minute(first) } }

// Product n has the dates that the function gives for n, in any order.
fn products(count: Int, dates_of: fn(Int) -> List<Dates>) -> List<(Item, List<Dates>)> {
  var rng = random.new(1)
  List.filled_by(count, n => {
    var available = dates_of(n)
    rng.shuffle(edit available)
    (Item.product("x{n}"), available)
  })
}

// All of the time, apart from this minute of each of the first 99 weeks.
fn all_but(out: Int) -> List<Dates> {
  List.filled_by(99, n => minutes(max(0, (n - 1) * week + out + 1), n * week + out))
    + [from_minute(98 * week + out + 1)]
}

fn page(name: Slug, positions: Int) -> Page {
  Page { name, positions: List.filled_by(positions, n => "p{n}") }
}

// Each banner of the set depends on products of its own.
fn set_of(count: Int, products_each: Int) -> List<Banner> {
  List.filled_by(count, n => {
    banner("b{n}", List.filled_by(products_each, k => :product("x{n * products_each + k}")), "set")
  })
}

fn place_set(count: Int, dates: Dates, audiences: Audiences? = none) -> Placement {
  place(List.filled_by(count, n => ("p{n}", "b{n}")), 1, dates, audiences)
}

test "the report and timelines are quick when a set's products are out at different times" {
  set_time_limit(60s)
  (banners, products_each, audiences) = each((1, 50, 200), (10, 20, 200), (10, 20, 1), (50, 50, 2))
  count = if banners == 50 { audiences } else { 200 }
  placements = List.filled_by(count, n => place_set(banners, from_minute(-n), ["a{n % audiences}"]))
  schedule = schedule_of(
    [1, 2].map(id => campaign(id, set_of(banners, products_each), placements)),
    products(banners * products_each, n => all_but(2 * n + 1)),
  )

  home = page("home", banners)
  expect reasons(schedule, [home]) == [(2, List.filled(count, outranked(1)))]
  expect Timeline(schedule, home, "other", from_minute(0)).changes.is_empty()
  expect Timeline(schedule, home, "a0", minutes(0, week)).changes.size
    == 2 * banners * banners * products_each
}

test "a fallback behind a set with 20,000 stretches is seen, and has a gap for each" {
  set_time_limit(60s)
  fallback = campaign(2, [banner("plain")], [place([("p0", "plain")], 0, from_minute(0))])
  schedule = schedule_of(
    [campaign(1, set_of(10, 20), [place_set(10, from_minute(0))]), fallback],
    products(200, n => all_but(2 * n + 1)),
  )

  pages = [page("home", 10)]
  expect reasons(schedule, pages).is_empty()
  impact = RevisionImpact(fallback, schedule, pages, from_minute(0))
  expect impact.views.is_empty() and impact.gaps.size == 19_801
  expect impact.gaps.all(gap => gap.why.value is :outranked)
  expect impact.gaps[0].dates.value == minutes(0, 1)
  expect impact.gaps[19_800].dates.value == from_minute(98 * week + 400)
}

test "the report and impacts are quick when campaigns with products are on many pages" {
  set_time_limit(60s)
  (banners, products_each, campaigns) = each((1, 50, 20), (10, 10, 10), (20, 50, 2))
  pages = List.filled_by(200, n => page("c{n}", banners))
  do_ends_differ = each(false, true)
  placements = List.filled_by(200, n => {
    dates = if do_ends_differ { minutes(0, 100 * week + n) } else { from_minute(0) }
    Placement { ..place_set(banners, dates), page: pages[n].name }
  })

  schedule = schedule_of(
    List.filled_by(campaigns, n => campaign(n + 1, set_of(banners, products_each), placements)),
    products(banners * products_each, _ => all_but(1)),
  )

  expect reasons(schedule, pages)
    == List.filled_by(campaigns - 1, n => (n + 2, List.filled(200, outranked(1))))

  // The other products are out at the same minutes, so nobody would notice.
  always = Availability { available: [from_minute(0)] }
  expect ItemImpact(:product("x0"), always, schedule, pages, from_minute(0)).views.is_empty()

  // Each gap lists every product, so a longer range would be a very large reply.
  impact = RevisionImpact(schedule.campaigns[0], schedule, pages, minutes(0, 2 * week))
  expect impact.views.is_empty() and impact.gaps.size == 200 * 2
}

test "the report is quick when campaigns with weekly dates are outranked" {
  set_time_limit(60s)
  (times, positions) = each((168, 1), (168, 5), (49, 50), (2500, 1))
  campaigns = List.filled_by(5000, n => {
    placement = place([("p{n % positions}", "b")], 1, from_minute(0))
    campaign(n, [banner("b", [:product("x{n % times}")])], [placement])
  })

  weekly =
    products(times, n => List.filled_by(100, k => minutes(k * week + 2 * n, k * week + 2 * n + 1)))
  winners = times * positions
  expect reasons(schedule_of(campaigns, weekly), [page("home", positions)])
    == List.filled_by(5000 - winners, n => (winners + n, List.filled(1, outranked(n % winners))))
}
