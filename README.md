# The Storefront Next Friday

An HTTP service on Postgres that resolves scheduled banners for any moment and audience, and shows
each only while the products and offers that it mentions are available. It also gives a timeline of
each page's changes, and lists the campaigns that are scheduled but will never be seen. Before
a plan is approved or an offer is cut short, it can say what shoppers would lose.

## Running it
It needs Postgres 14 or later. `stet build` writes the program to tmp/main.

    export ADMIN_TOKEN=$(openssl rand -hex 16)
    kit/bin/with-database tmp/main &

That serves http://127.0.0.1:8080, on a development database. In production, set DATABASE_URL and
run the program by itself. HOST and PORT say where it listens, and HOSTS lists the names that it
answers to. Several copies can share a database.

## An example
```sh
call() { t=$1 m=$2 p=$3; shift 3; curl -s -X $m "127.0.0.1:8080$p" -H "Authorization: Bearer $t" "$@"; }
account() {
  id=$(call $ADMIN_TOKEN POST /accounts --json "{\"name\": \"$1\", \"role\": \"$2\"}" | tr -dc 0-9)
  call $ADMIN_TOKEN POST /accounts/$id/token | cut -d '"' -f 4
}
offers=$(account offers catalog) ann=$(account ann merchandiser) bo=$(account bo editor)

call $ADMIN_TOKEN PUT /pages/home --json '{"positions": ["hero", "side"]}'
call $offers PUT /offers/spring --json '{"available": [
  {"starts_at": "2030-03-01T00:00:00Z", "ends_at": "2030-03-09T00:00:00Z"}]}'

call $ann POST /campaigns --json '{
  "name": "Spring",
  "banners": [
    {"key": "sale", "headline": "20% off", "image": "/sale.png", "link": "/sale",
     "depends_on": [{"offer": "spring"}]},
    {"key": "new", "headline": "New in", "image": "/new.png", "link": "/new", "depends_on": []}],
  "placements": [
    {"page": "home", "slots": [{"position": "hero", "banner": "sale"}], "priority": 10,
     "dates": {"starts_at": "2030-03-04T00:00:00Z"}, "audiences": ["members"]},
    {"page": "home", "slots": [{"position": "hero", "banner": "new"}], "priority": 1,
     "dates": {"starts_at": "2030-03-01T00:00:00Z"}}]}'

# The editor's check: look at the page, and then read the impact's views and gaps.
call $bo GET '/pages/home/lineup?at=2030-03-08T12:00:00Z&audience=members&preview=1.1'  # "20% off"
call $bo GET /campaigns/1/revisions/1/impact
# Its one gap says that nobody sees the sale from the 9th on, when the offer ends:
#   {"reason": "unavailable", "placement": 0, "starts_at": "2030-03-09T00:00:00.000Z",
#    "items": [{"offer": "spring"}]}
call $bo POST /campaigns/1/revisions/1/approve

call $bo GET '/pages/home/lineup?at=2030-03-08T12:00:00Z&audience=members'  # "20% off"
call $bo GET '/pages/home/timeline?audience=members'  # "New in" is back on the 9th
call $bo GET /reports/never-seen
```

## How a page is filled
- A **campaign** has banners and placements. Each change to it is a new revision, and shoppers keep
  seeing the approved one until an editor approves the next.
- A **placement** puts one banner in one position. If banners have the same `"set": "name"`, a
  placement has a slot for each of them. With no `audiences`, it's for everyone.
- A placement is open while its own dates, and those of every `{"product": …}` and `{"offer": …}`
  that its banners depend on, all hold, unless one of its banners is paused. Dates include their
  start and not their end, and with no `ends_at` they go on forever.
- Open placements are taken from the highest `priority` down. A tie goes to the older campaign, and
  then to the order of its plan. One is skipped if any of its positions is taken, or its banner is
  already on the page. So a fallback is just a placement with a lower priority.

Two things may surprise you:
- **A copy of a banner is another banner.** A banner belongs to one campaign. If two campaigns have
  the same words and picture, both can be on a page at once, and a shopper sees them twice.
- **A past lineup is no record of what was shown.** It's worked out from the campaigns, pages,
  products and offers as they are today. Withdraw a campaign, and it's gone from last week's too.

## Taking something down
**Pause a banner when just that one is wrong,** as with a bad price, or when you'll want it back.
It's off every page at once, its position goes to the next in line, and the rest of the campaign
carries on. Only an editor can do it.
```sh
call $bo POST /campaigns/1/revisions/1/banners/sale/pause   # {"paused":["sale"]}
call $bo POST /campaigns/1/revisions/1/banners/sale/resume  # {"paused":[]}
```
- **Pausing one banner of a set takes down the whole set,** since a set is never shown in part.
- **A banner stays paused when the next revision is approved, if its key, headline, image and link
  are all unchanged.** Changing any of those brings it back, so check that it has the correction.
  Nothing carries over from a withdrawn revision. The approval's reply has `paused`, as a pause's does.
- A pending revision's own `paused` is empty, but its previews and its impact count the pauses that it
  would keep.
- The reply has the revision's paused keys, in its plan's order. A repeat changes nothing.
- An unknown campaign, revision or key gets 404. Otherwise a revision that isn't approved gets 409,
  with its status as the code.

**Withdraw the revision when none of it should be shown.** That can't be undone: the campaign stays
off the storefront until a new revision is written and approved.

A build from before pauses would show paused banners, so it won't start on an upgraded database.
Stop any such copy that's still running before you rely on a pause.

## Seeing what a change would do
Asking changes nothing. The answer is from today's data, so ask again if much time passes before the
change is made. The example above has an editor's check before approving.

**A preview** is a lineup or a timeline with `preview=4.1,2.3`: up to 20 revisions, each written as
campaign.revision. It answers as if each had been approved, in place of its campaign's approved one.
An empty value is no preview. Otherwise anyone but a merchandiser or an editor gets 403. An unknown
revision gets 404, and a `withdrawn` or `replaced` one 409 with that code. A malformed or overlong
list, or a campaign that's named twice, gets 400 with the field `preview`.

**An impact** says what approving a revision would change, or what a PUT of the same body to a product
or an offer would. Its range is from now on by default. It has `views`, each
`{page, audience, differences}`, in order of page and then of audience.
- A difference is `{position, starts_at, ends_at, before, after}`: a longest stretch in which the
  position holds `before`, and would hold `after` instead. Each is a banner or null. An endless
  stretch has no `ends_at`. They're in order of start, and then of the page's positions.
- Effects on other campaigns count, such as a set that's broken up. A banner whose revision changes,
  but not its campaign, key, headline, image or link, is no difference.
- The view whose `audience` is null is for a shopper in no audience, and is left out if it would be
  empty. **An audience with no view of its own has that shopper's differences.** One whose list is
  empty would notice nothing.

**Gaps** come with a revision's impact, even an approved one's, and say when and why nobody would see a
placement. Each is `{placement, starts_at, ends_at, reason}`, in order of placement, which counts from
0, and then of time. The reason is the first of these that applies:
- `no_such_position`: its page or one of its positions doesn't exist.
- `paused`: one of its banners is paused.
- `unavailable`: `items` lists what its banners depend on that's unavailable then.
- `outranked`: it's open, but is skipped for every audience, and for a shopper in none.

## Routes
Each takes a bearer token. An account's role is `merchandiser`, `editor`, `catalog` (the teams
behind products and offers) or `storefront`. A write may have an `Idempotency-Key` header, apart from
one for a token. The three lists take `limit` and `after`, which is the last reply's `next`.

A query name that a route doesn't have gets 400, and nothing changes. The reply's `code` is
`unknown_name`, and its `field` is the first such name. Names are case-sensitive.

Approve, reject, withdraw, pause, resume and the request for a token take only an empty body or `{}`.
Anything else gets 400, and nothing changes. For a JSON object, the `code` is `unknown_name`, and the
`field` is one of its members. That comes after an unknown query name and 403, and before 404 and 409.

| Route | Who | What it does |
|-|-|-|
| `POST /accounts`, `POST /accounts/:id/token` | admin | Adds an account, and gives it a token in place of its last |
| `GET /accounts` | admin | Lists each account's `id`, `name` and `role`, in order of id |
| `PUT /pages/:name` | admin | Sets a page's positions |
| `GET /pages` | any role | Lists the pages |
| `PUT /products/:key`, `PUT /offers/:key` | catalog | Replaces the dates on which it's available |
| `GET /products/:key`, `GET /offers/:key` | any role | Returns those dates |
| `POST /products/:key/impact?starts_at=&ends_at=`, and the same for `/offers` | catalog, merchandiser, editor | Says what a PUT of the same body would change. The key needn't exist |
| `POST /campaigns` | merchandiser | Adds a campaign, with a pending revision 1 |
| `PUT /campaigns/:id/revisions/:n` | merchandiser | Adds the next revision, or gets 409 if n isn't next |
| `GET /campaigns/:id/revisions/:n` | merchandiser, editor | Returns a revision with its `plan`, and the keys that are `paused` |
| `GET /revisions?campaign=&status=` | merchandiser, editor | Lists revisions that are `pending`, `approved`, `replaced` or `withdrawn` |
| `GET /campaigns/:id/revisions/:n/impact?starts_at=&ends_at=` | merchandiser, editor | Says what approving it would change, and gives its gaps. It has a preview's 404 and 409 |
| `POST /campaigns/:id/revisions/:n/approve` | editor | Puts a pending revision on the storefront, and says which of its banners stay `paused` |
| `POST /campaigns/:id/revisions/:n/reject` | merchandiser, editor | Turns down a pending revision, which becomes `withdrawn` |
| `POST /campaigns/:id/revisions/:n/withdraw` | merchandiser, editor | Withdraws a revision, whether it's pending or approved |
| `POST /campaigns/:id/revisions/:n/banners/:key/pause`, and the same with `resume` | editor | Takes one banner of an approved revision off every page, or brings it back |
| `GET /pages/:name/lineup?at=&audience=&preview=` | any role, without a preview | Returns each position's banner, or null. `at` is now by default |
| `GET /pages/:name/timeline?starts_at=&ends_at=&audience=&preview=` | any role, without a preview | Returns the first lineup and each change after it, by default from now on |
| `GET /reports/never-seen` | merchandiser, editor | Lists approved campaigns that have dates ahead, but that nobody will see |

**Use `reject` to turn down a draft.** It never changes what shoppers see: if an editor has approved
the revision since you looked, you get 409 with the code `approved`. **Use `withdraw` when a revision
must not be shown, whatever its status.** If it's the approved one, the campaign leaves the storefront
until a new revision is approved. Both give 409 `replaced` for a revision that a later one has
replaced, and 200 for one that's already withdrawn.

The report gives a reason for each placement: `ended`, `no_such_position`, `paused`, `unavailable`
(with the `items`), `never_available_together` or `outranked` (with `by_campaign`). `GET /healthz`
needs no token, and takes any query.

## How large it can get
A request has 30 s and 256 MiB, and gets 504 or 507 past those. It gets 500 if reading what it has
loaded takes over 5 s of CPU. These times were measured on four cores.

**Loading** grows with the campaigns that are placed in the range, and with every date of all that
they depend on. That's most of a lineup's time. An impact loads only the pages and the dates that its
change touches.

**Filling a page** grows with the stretches of time in which its placements are open. Products that
are out at different times add up, so a set with 200 products of 100 dates can have 20,000 stretches.
Pages and placements that need the same products share that working out. A timeline fills one page
once. The report and an impact fill each page again for each audience that's named on it, though the
report skips an audience once all of its campaigns have been seen.

**Finding who outranks a campaign,** in the report, grows with the losers times the winners in their
positions, times their stretches.

| Schedule | Lineup | Timeline | Report | Impact |
|-|-|-|-|-|
| A year of 2,000 campaigns on one page, for 30 audiences | 5 ms | 0.04 s | 0.06 s | 0.15 s |
| A set of 10 banners with 20,000 stretches, placed for 200 audiences | 15 ms | 0.2 s | 0.02 s | 0.4 s for a week |
| Ten campaigns on 200 pages, with 5,000 offers of 100 dates | 0.3 s | 0.3 s | 0.3 s | 0.4 s |
| 5,000 campaigns with 100 weekly dates, of which 4,160 are outranked | 0.04 s | 0.1 s | 0.15 s | 0.2 s |

These are still slow, or too large:
- **Many offers.** With 100 dates each, any answer that needs 30,000 takes 2 s, and 40,000 get 507. A
  slower machine can reach the limit on CPU at 30,000.
- **Many audiences on a busy page.** With 2,500 for that year, the report takes 3 s, and an impact 14 s,
  or 0.03 s for a campaign that lasts a week. With 200 for the weekly campaigns, they take 3 s and 12 s.
- **An impact over many stretches and audiences.** For all of that set's dates, a product's takes 11 s,
  and the revision's gets 507 after 20 s, since it has four million gaps.
- **The largest set, outranked.** 50 banners with 50 products each can have 250,000 stretches. If two
  campaigns place that for 200 audiences, the report takes 3 s.
- **Thousands of winners in one position,** each with 100 dates that meet no other's. With 2,500 and as
  many losers, the report takes 2 s and an impact 3 s. With 5,000 of each they take 7 s and 12 s, and
  the whole timeline gets 507.
- **A very large reply,** which is never paged or cut short. An impact of 97 MB was sent, but much
  larger ones get 507, as for a plan whose 200 placements each lose 2,500 offers dozens of times.

For a timeline or an impact, ask for a shorter range then.

## What's proved, and what's tested
Each answer is worked out from data that's first loaded from the database. The proofs are about the
working out. **That the right data is saved and loaded is only tested.**

**Proved,** for any page, moment and audience. These hold of a lineup, and of a timeline at every
moment in its range (src/promises.stet):
- A banner never appears outside the dates of any offer or product that it depends on.
- Each position holds at most one banner, and no banner appears twice on a page.
- Banners marked as a set appear together or not at all.
- A banner never appears while the loaded data has it as paused.
- A banner is sent with its own key, headline, image and link, and its campaign's id and revision.
  It appears only where one of that revision's placements puts it, in that placement's dates and
  for its audiences.
- The page is filled exactly as "How a page is filled" says of open placements, including ties and
  fallbacks (src/rules.stet). So a position is never left empty by mistake.

These are proved too:
- Given the same data, the timeline has what the lineup does at every moment in its range. Its
  changes are in order of time, and each differs from what the position held just before.
- The report lists just the campaigns that have dates ahead, and that no lineup from then on will
  show, on any page or to any audience. It gives each one's own name and revision.
- A lineup or a timeline is for the page, the times and the audience that were asked for.
- An impact's views have just the differences between the lineups before and after the change, at
  every moment of the range that was asked for. An audience with no view has the same differences as
  a shopper in no audience, who has a view if they have any.
- At each moment of its dates in an impact's range, a revision's placement is either shown to some
  shopper or is in exactly one gap. At any other moment it's in no gap.
- A preview keeps all the rules of a lineup or a timeline, with the previewed revisions in place of
  their campaigns' approved ones. That it uses the revisions that you listed is only tested.
- A reject changes a revision only if it finds it pending, and fails if it finds it approved.
- A pause or a resume changes a revision only if it finds it approved. Adding a banner to the list of
  paused ones, or taking it off, leaves the other banners as they were. That a pause adds the banner
  that you named, and that a resume takes it off, are only tested.
- The pauses that a plan keeps from an earlier one are just those on banners whose key, headline,
  image and link are unchanged. That an approval, a preview and an impact each use those, with the
  approved revision as the earlier one, is only tested.
- The check on query names lets a route run only if all of them are on its list. That every route has
  the check, with the request's names and the right list, is only tested.

**Where the proofs stop.** They can't see what SQL does (src/stored.stet and src/routes), so they
don't show:
- that the loaded campaigns are the approved ones, or all of them, or that the loaded pages, pauses
  and dates of products and offers are the ones that were saved.
- that an impact loads enough. It loads only the pages and the times that its change touches, and
  working those out is only tested.
- what an approval, a reject, a pause or a resume saves, or that another request can't change the revision's status
  between the check and the save.

They say nothing about a request that fails, panics or runs out of time.

**Checked by the compiler:** a preview or an impact can't write to the database.

**Checked at run time:** a plan that splits a set, or repeats a position or a banner in a placement,
is refused whenever it's read, and so are an item's dates that overlap. Loading two revisions of one
campaign would fail the request. The database refuses a change to a saved plan, an approval that
isn't an editor's, and a second approved revision of a campaign.

**Only tested:**
- Saving plans, pages and dates, and loading the right approved ones for a page and a range.
- Reading a request, taking "now" for a missing time, and writing a reply as JSON.
- The report's reasons, the order of its rows and of changes at one moment, and that neither list
  repeats an entry.
- That no write succeeds while any of its body is ignored.
- Approving, rejecting and withdrawing, roles, and requests that race.
- Saving and loading pauses, and their order. That a pause leaves the plan and the status alone, that
  a resume puts the saved rows back just as they were, and that a pending revision has nothing paused.
- That only the admin can list accounts, and that the list gives away nothing of a token.
- That only merchandisers and editors get anything of an unapproved revision.
- A gap's reason and items. The order of an impact's lists, that each stretch is as long as it can
  be, and that no view or difference is repeated or needless.
- Which images and links are accepted.
- That the report, a timeline and an impact are quick on a large schedule, and fit in memory.

The lineup, the timeline, the report and the impacts are compared field by field with a plain model
(src/model.tests). That's done in memory, and through the routes and the database on random
schedules that reach 11 years ahead, while campaigns are revised, approved, rejected and withdrawn,
banners are paused and resumed, and offers and pages change. Previews are compared with what the
storefront gets once their revisions are approved. test/large.py runs the built server on a year of
2,000 campaigns, checks that each is either in a timeline or in the report, and that an impact takes
under two seconds. It also runs a plan with every list at its limit. test/stores.py asks for the
report and an impact with 2,500 audiences. test/outages.py, test/categories.py and test/weekly.py
hold the last three schedules in the table above to 5 s, and src/sizes.tests varies their shapes.
test/races.py races an approval against a reject and
against a pause, 200 times each, and pauses 50 banners of one revision at once.
