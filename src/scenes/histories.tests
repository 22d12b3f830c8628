// Enters random schedules through the routes and the database, changes them, and compares every
// answer with the plain model's.
import json
import random
import server/scenarios { TestClient, wait }
import /src/catalog { Availability }
import /src/dates { Dates }
import /src/differences { View }
import /src/gaps { Gap }
import /src/main { with_server }
import /src/model
import /src/names { Slug }
import /src/page { Page }
import /src/schedule { Campaign, Schedule }
import /src/unseen { Unseen }
import ./calendar { moment_at, range_query }
import ./replies { LineupSent, PositionSent, TimelineSent, ViewsSent }
import ./shops { hero_plan }
import ./team { Team, put_page, set_up }

with main

// ## Comparing a schedule's answers with the model's

// Each campaign's earlier revisions are approved too, and would take the hero position for good.
fn Team.enter(self, schedule: Schedule) {
  for page in model.pages() { put_page(page) }

  for item, availability in schedule.catalog.items { @put_item(item, availability) }

  earlier = hero_plan("earlier", Dates { starts_at: moment_at("1970-01-01T00:00:00Z") }, 9)
  for campaign in schedule.campaigns.sorted_by(entry => entry.id) {
    @launch(if campaign.revision == 1 { json.encode(campaign.plan) } else { earlier })
    for revision in 2..=campaign.revision {
      plan = if revision == campaign.revision { json.encode(campaign.plan) } else { earlier }
      _ = @revise(campaign.id, revision, plan)
      expect @approve(campaign.id, revision).status() == 200
    }

    for key in campaign.paused {
      expect @pause(campaign.id, campaign.revision, key).status() == 200
    }
  }
}

data ReportSent is json.Json { as_of: Moment, campaigns: List<Unseen> }

fn model_lineup(schedule: Schedule, page: Page, audience: Slug?, at: Moment) -> LineupSent {
  banners = model.banners(schedule, page, audience, at)
  positions = List.filled_by(banners.size, i => PositionSent {
    position: page.positions[i],
    banner: banners[i],
  })

  LineupSent { at, positions }
}

fn Team.check_lineup(self, schedule: Schedule, page: Page, audience: Slug?, at: Moment) {
  reply = @storefront.get("/pages/{page.name}/lineup?at={at}&audience={audience else ""}")
  expect json.decode<LineupSent>(reply.body) == model_lineup(schedule, page, audience, at)
}

// With no range, it asks for the default, which is from now on.
fn Team.check_timeline(self, schedule: Schedule, page: Page, audience: Slug?, asked: Dates?) {
  var path = "/pages/{page.name}/timeline?audience={audience else ""}"
  if asked?.starts_at is some(start) { path.add("&starts_at={start}") }
  if asked is some(dates) and dates.ends_at is some(end) { path.add("&ends_at={end}") }

  before = Clock.now()
  sent = json.decode<TimelineSent>(@author.get(path).body)
  if asked is none { expect before <= sent.first.at <= Clock.now() }

  range = asked else Dates { starts_at: sent.first.at }
  expect sent.first == model_lineup(schedule, page, audience, range.starts_at)
  expect sent.changes == model.changes(schedule, page, audience, range)
}

fn Team.check_report(self, schedule: Schedule, pages: [Page]) {
  before = Clock.now()
  sent = json.decode<ReportSent>(@editor.get("/reports/never-seen").body)
  expect before <= sent.as_of <= Clock.now()
  expect sent.campaigns
    == model.never_seen(schedule, pages, sent.as_of).sorted_by(row => row.campaign)
}

test "schedules that are entered over HTTP resolve as the model says" {
  set_time_limit(120s)
  schedule = model.random_schedule(each(1, 2, 3, 4))
  with_server(() => {
    team = set_up()
    team.enter(schedule)
    team.check_report(schedule, model.pages())
    for page in model.pages() {
      for audience in model.audiences() {
        team.check_timeline(schedule, page, audience, none)
        for n in 0..=model.last_moment {
          team.check_lineup(schedule, page, audience, model.moment(n))
          range = Dates { starts_at: model.moment(n), ends_at: model.moment(n + 2) }
          team.check_timeline(schedule, page, audience, range)
        }
      }
    }
  })
}

// ## As the schedule changes

// What the service should be holding. `written` has each campaign's latest revision.
data Office {
  pages: List<Page>,
  approved: Schedule,
  written: List<Campaign>,
  pending: Set<Int> = Set(),
}

type Step =
  | revise
  | approve
  | reject
  | withdraw_draft
  | take_down
  | pause_or_resume
  | change_item
  | change_page

fn Office.take_step(edit self, team: Team, step: Step, edit rng: random.Rng) {
  edit latest = @written[rng.below(@written.size)]
  id = latest.id
  match step {
    :revise => {
      latest = model.random_successor(edit rng, latest)
      expect team.revise(id, latest.revision, json.encode(latest.plan)).status() == 201
      @pending.add(id)
    }
    :approve => if @pending.swap_remove(id) {
      live = model.once_approved(@approved, latest)
      expect team.approve(id, latest.revision).json_at("paused") == json.encode(live.paused)
      @approved = with_approved(@approved, id, live)
    }
    // Whichever revision is rejected, what's approved stays as it was.
    :reject => {
      revision = rng.between(1, latest.revision)
      reply = team.reject(id, revision)
      if revision == latest.revision and @pending.swap_remove(id) { expect reply.status() == 200 }
    }
    :withdraw_draft => if @pending.swap_remove(id) {
      expect team.withdraw(id, latest.revision).status() == 200
    }
    :take_down => if @approved.campaigns.first_where(each => each.id == id) is some(live) {
      expect team.withdraw(id, live.revision).status() == 200
      @approved = with_approved(@approved, id, none)
    }
    :pause_or_resume => if @approved.campaigns.first_where(each => each.id == id) is some(live) {
      @approved = with_approved(@approved, id, team.switch_banner(live, edit rng))
    }
    :change_item => {
      item = model.items()[rng.below(3)]
      availability = Availability { available: model.random_availability(edit rng) }
      team.put_item(item, availability)
      @approved.catalog.items[item] = availability
    }
    :change_page => {
      edit page = @pages[rng.below(@pages.size)]
      page.positions = rng.sample(model.pages()[0].positions, rng.between(1, 3))
      put_page(page)
    }
  }
}

// Pauses one of the campaign's banners, or resumes it if it's paused. Returns what that leaves.
fn Team.switch_banner(self, live: Campaign, edit rng: random.Rng) -> Campaign {
  all = live.plan.banners.map(banner => banner.key)
  key = all[rng.below(all.size)]
  (reply, paused) = if live.paused.has(key) {
    (@resume(live.id, live.revision, key), live.paused.filter(each => each != key))
  } else {
    (@pause(live.id, live.revision, key), all.filter(each => each == key or live.paused.has(each)))
  }

  expect reply.json_at("paused") == json.encode(paused)
  Campaign { ..live, paused }
}

fn with_approved(schedule: Schedule, id: Int, revision: Campaign?) -> Schedule {
  var campaigns = schedule.campaigns.filter(each => each.id != id)
  if revision is some(campaign) { campaigns.push(campaign) }
  Schedule { campaigns, catalog: schedule.catalog }
}

// A history takes over a second. To search harder, raise this limit.
type History = u64 where it < 32

test "every answer follows the model as campaigns, offers and pages change" (seed: History) {
  set_time_limit(120s)
  schedule = model.random_schedule(seed)
  if schedule.campaigns.is_empty() { return }

  with_server(() => {
    team = set_up()
    team.enter(schedule)
    var office = Office { pages: model.pages(), approved: schedule, written: schedule.campaigns }
    var rng = random.new(seed)
    for round in 0..24 {
      if round == 16 { wait(24h * 20) }  // Some dates have now passed.

      // Revising is likeliest, so that there's often something to approve or reject.
      step = if rng.below(4) == 0 { Step.revise } else { Step.all[rng.below(Step.all.size)] }
      office.take_step(team, step, edit rng)

      page = office.pages[rng.below(office.pages.size)]
      audience = model.audiences()[rng.below(model.audiences().size)]
      range = model.random_dates(edit rng)
      team.check_lineup(office.approved, page, audience, range.starts_at - 1us * rng.below(2))
      team.check_timeline(office.approved, page, audience, range)
      team.check_report(office.approved, office.pages)
    }
  })
}

// ## Asking before each change

data ImpactSent is json.Json { views: List<View>, gaps: List<Gap> }

// Each page's first lineup and its timeline, for each audience.
fn every_page_for(client: TestClient, range: Dates, preview: Str = "") -> List<Text> {
  var bodies = List<Text>()
  for page in model.pages() {
    for audience in model.audiences() {
      for question in ["lineup?at={range.starts_at}", "timeline?{range_query(range)}"] {
        reply =
          client.get("/pages/{page.name}/{question}&audience={audience else ""}&preview={preview}")
        expect reply.status() == 200
        bodies.push(reply.body)
      }
    }
  }

  bodies
}

// Writes a draft of up to three campaigns, asks what they'd do, and then approves them. Returns the
// schedule that this leaves.
fn Team.try_drafts(self, take schedule: Schedule, range: Dates, edit rng: random.Rng) -> Schedule {
  var drafts = List<Campaign>()
  for live in rng.sample(schedule.campaigns, min(schedule.campaigns.size, rng.between(1, 3))) {
    draft = model.random_successor(edit rng, live)
    _ = @revise(draft.id, draft.revision, json.encode(draft.plan))
    drafts.push(model.once_approved(schedule, draft))
  }

  list = drafts.map(draft => "{draft.id}.{draft.revision}").join(",")
  previewed = every_page_for(@editor, range, list)
  for draft in drafts {
    after = with_approved(schedule, draft.id, draft)
    expect json.decode<ImpactSent>(@impact(draft.id, draft.revision, range_query(range)).body)
      == ImpactSent {
        views: model.views(schedule, after, model.pages(), range),
        gaps: model.gaps_of(after, draft, model.pages(), range),
      }

    expect @approve(draft.id, draft.revision).json_at("paused") == json.encode(draft.paused)
    schedule = after
  }

  expect every_page_for(@storefront, range) == previewed
  schedule
}

// The same, for new dates for one product or offer.
fn Team.try_dates(self, before: Schedule, range: Dates, edit rng: random.Rng) -> Schedule {
  item = model.items()[rng.below(3)]
  times = model.random_availability(edit rng)
  var after = copy before
  after.catalog.items[item] = Availability { available: times }
  expect json.decode<ViewsSent>(@item_impact(item, times, range_query(range)).body).views
    == model.views(before, after, model.pages(), range)
  @put_item(item, Availability { available: times })
  after
}

test "previews and impacts say what their changes then do" (seed: History) {
  set_time_limit(120s)
  var schedule = model.random_schedule(seed)
  if schedule.campaigns.is_empty() { return }

  with_server(() => {
    team = set_up()
    team.enter(schedule)
    var rng = random.new(seed + 100)
    for round in 0..4 {
      range = if round == 0 {
        Dates { starts_at: model.moment(0) }
      } else {
        model.random_dates(edit rng)
      }

      for live in copy schedule.campaigns {
        schedule = with_approved(schedule, live.id, team.switch_banner(live, edit rng))
      }

      schedule = team.try_drafts(schedule, range, edit rng)
      schedule = team.try_dates(schedule, range, edit rng)
    }
  })
}
