# The Storefront Next Friday

This is an HTTP service that decides which banners an online shop shows. Merchandisers schedule
banners weeks ahead, editors approve them, and other teams keep changing the products and offers
behind them. The storefront asks for a page's **lineup**, which is the banner in each position for one
moment and one audience. A banner is shown only while all that it mentions is available, and
otherwise the next in line takes its place.

Staff can also get a timeline of a page's changes, a report of the campaigns that will never be seen,
and a preview of what a change would do. The data is kept in Postgres.

## Running it
You need Stet and Postgres 14 or later. These commands build the server, start it on a development
database, and wait until it answers at http://127.0.0.1:8080.

```sh
stet build
export ADMIN_TOKEN=$(openssl rand -hex 16)
kit/bin/with-database tmp/main &
curl -s --retry 30 --retry-delay 1 --retry-connrefused -o /dev/null 127.0.0.1:8080/healthz
```

In production, set DATABASE_URL and run tmp/main by itself. HOST and PORT say where it listens, and
HOSTS lists the names that it answers to. Several copies can share a database.

## An example
Run this in the same shell, with curl 7.82 or later, while the database is still empty. Each reply is
shown in a comment under its request. It's sent as one line, and the long ones are wrapped here.

First the admin makes an account for each role, and a home page with two positions. The catalog team
says that the spring offer ends on 9 March.

```sh
call() {
  token=$1 method=$2 route=$3; shift 3
  curl -s -X "$method" "127.0.0.1:8080$route" -H "Authorization: Bearer $token" "$@" | grep .
}
account() {
  id=$(call $ADMIN_TOKEN POST /accounts --json "{\"name\": \"$1\", \"role\": \"$2\"}" | tr -dc 0-9)
  call $ADMIN_TOKEN POST /accounts/$id/token | cut -d '"' -f 4
}
offers=$(account offers catalog) ann=$(account ann merchandiser)
bo=$(account bo editor) shop=$(account shop storefront)

call $ADMIN_TOKEN PUT /pages/home --json '{"positions": ["hero", "side"]}'
call $offers PUT /offers/spring --json '{"available": [
  {"starts_at": "2030-03-01T00:00:00Z", "ends_at": "2030-03-09T00:00:00Z"}]}'
```

Ann writes a campaign. From 4 March it shows members a sale that depends on the offer, and it has a
fallback for everyone.

```sh
call $ann POST /campaigns --json '{
  "name": "Spring",
  "banners": [
    {"key": "sale", "headline": "20% off", "image": "/sale.png", "link": "/sale",
     "depends_on": [{"offer": "spring"}]},
    {"key": "new", "headline": "New in", "image": "/new.png", "link": "/new", "depends_on": []}],
  "placements": [
    {"page": "home", "slots": [{"position": "hero", "banner": "sale"}], "priority": 10,
     "dates": {"starts_at": "2030-03-04T00:00:00Z"}, "audiences": ["members"]},
    {"page": "home", "slots": [{"position": "hero", "banner": "new"}], "priority": 1,
     "dates": {"starts_at": "2030-03-01T00:00:00Z"}}]}'
# {"campaign":1,"revision":1,"status":"pending"}
```

Bo, the editor, previews it, and asks what approving it would do from the 9th on. The one gap says
that nobody will see the sale by then, since the offer has ended. Bo approves it.

```sh
call $bo GET '/pages/home/lineup?at=2030-03-08T12:00:00Z&audience=members&preview=1.1'
# {"at":"2030-03-08T12:00:00.000Z","positions":[
#   {"position":"hero","banner":{"campaign":1,"revision":1,"key":"sale","headline":"20% off",
#     "image":"/sale.png","link":"/sale"}},
#   {"position":"side","banner":null}]}
call $bo GET '/campaigns/1/revisions/1/impact?starts_at=2030-03-09T00:00:00Z'
# {"views":[{"page":"home","audience":null,"differences":[
#   {"position":"hero","starts_at":"2030-03-09T00:00:00.000Z","before":null,"after":{"campaign":1,
#     "revision":1,"key":"new","headline":"New in","image":"/new.png","link":"/new"}}]}],
#  "gaps":[{"reason":"unavailable","placement":0,"starts_at":"2030-03-09T00:00:00.000Z",
#    "items":[{"offer":"spring"}]}]}
call $bo POST /campaigns/1/revisions/1/approve
# {"campaign":1,"revision":1,"status":"approved","paused":[]}
```

Now the storefront gets the sale for a member on Friday the 8th. The timeline starts with that
lineup, and shows the fallback taking over when the offer ends.

```sh
call $shop GET '/pages/home/lineup?at=2030-03-08T12:00:00Z&audience=members'
# {"at":"2030-03-08T12:00:00.000Z","positions":[
#   {"position":"hero","banner":{"campaign":1,"revision":1,"key":"sale","headline":"20% off",
#     "image":"/sale.png","link":"/sale"}},
#   {"position":"side","banner":null}]}
call $shop GET '/pages/home/timeline?starts_at=2030-03-08T12:00:00Z&audience=members'
# {"first":{"at":"2030-03-08T12:00:00.000Z","positions":[
#   {"position":"hero","banner":{"campaign":1,"revision":1,"key":"sale","headline":"20% off",
#     "image":"/sale.png","link":"/sale"}},
#   {"position":"side","banner":null}]},
#  "changes":[{"at":"2030-03-09T00:00:00.000Z","position":"hero","banner":{"campaign":1,
#    "revision":1,"key":"new","headline":"New in","image":"/new.png","link":"/new"}}]}
```

## How a page is filled
- A **campaign** has banners and placements. Each change to it is a new revision, and shoppers keep
  seeing the approved one until an editor approves the next.
- A **placement** puts one banner in one position. If banners have the same `"set": "name"`, a
  placement has a slot for each of them. With no `audiences`, it's for everyone.
- A placement is open while its own dates, and those of every `{"product": …}` and `{"offer": …}`
  that its banners depend on, all hold, unless one of its banners is paused. Dates include their
  start and not their end, and with no `ends_at` they go on forever.
- Open placements are taken from the highest `priority` down. A tie goes to the older campaign, and
  then to the order of its plan. One is skipped if any of its positions is taken, or its banner is
  already on the page. So a fallback is just a placement with a lower priority.

Two things may surprise you:
- **A copy of a banner is another banner.** A banner belongs to one campaign. If two campaigns have
  the same words and picture, both can be on a page at once, and a shopper sees them twice.
- **A past lineup is no record of what was shown.** It's worked out from the campaigns, pages,
  products and offers as they are today. Withdraw a campaign, and it's gone from last week's too.

## Taking something down
**Pause a banner when just that one is wrong,** as with a bad price, or when you'll want it back.
It's off every page at once, its position goes to the next in line, and the rest of the campaign
carries on. Only an editor can do it.
```sh
call $bo POST /campaigns/1/revisions/1/banners/sale/pause
# {"paused":["sale"]}
call $bo POST /campaigns/1/revisions/1/banners/sale/resume
# {"paused":[]}
```
- **Pausing one banner of a set takes down the whole set,** since a set is never shown in part.
- **A banner stays paused when the next revision is approved, if its key, headline, image and link
  are all unchanged.** Changing any of those brings it back, so check that it has the correction.
  Nothing carries over from a withdrawn revision. The approval's reply has `paused`, as a pause's does.
- A pending revision's own `paused` is empty, but its previews and its impact count the pauses that it
  would keep.
- The reply has the revision's paused keys, in its plan's order. A repeat changes nothing.
- An unknown campaign, revision or key gets 404. Otherwise a revision that isn't approved gets 409,
  with its status as the code.

**Withdraw the revision when none of it should be shown.** That can't be undone: the campaign stays
off the storefront until a new revision is written and approved.

A build from before pauses would show paused banners, so it won't start on an upgraded database.
Stop any such copy that's still running before you rely on a pause.

## Seeing what a change would do
Asking changes nothing. The answer is from today's data, so ask again if much time passes before the
change is made. The example above has an editor's check before approving.

**A preview** is a lineup or a timeline with `preview=4.1,2.3`: up to 20 revisions, each written as
campaign.revision. It answers as if each had been approved, in place of its campaign's approved one.
An empty value is no preview. Otherwise anyone but a merchandiser or an editor gets 403. An unknown
revision gets 404, and a `withdrawn` or `replaced` one 409 with that code. A malformed or overlong
list, or a campaign that's named twice, gets 400 with the field `preview`.

**An impact** says what approving a revision would change, or what a PUT of the same body to a product
or an offer would. Its range is from now on by default. It has `views`, each
`{page, audience, differences}`, in order of page and then of audience.
- A difference is `{position, starts_at, ends_at, before, after}`: a longest stretch in which the
  position holds `before`, and would hold `after` instead. Each is a banner or null. An endless
  stretch has no `ends_at`. They're in order of start, and then of the page's positions.
- Effects on other campaigns count, such as a set that's broken up. A banner whose revision changes,
  but not its campaign, key, headline, image or link, is no difference.
- The view whose `audience` is null is for a shopper in no audience, and is left out if it would be
  empty. **An audience with no view of its own has that shopper's differences.** One whose list is
  empty would notice nothing.

**Gaps** come with a revision's impact, even an approved one's, and say when and why nobody would see a
placement. Each is `{placement, starts_at, ends_at, reason}`, in order of placement, which counts from
0, and then of time. The reason is the first of these that applies:
- `no_such_position`: its page or one of its positions doesn't exist.
- `paused`: one of its banners is paused.
- `unavailable`: `items` lists what its banners depend on that's unavailable then.
- `outranked`: it's open, but is skipped for every audience, and for a shopper in none.

## Campaigns that will never be seen
`GET /reports/never-seen` lists each approved campaign that has dates ahead, but that no shopper will
see from now on. That includes one that ran yesterday, and is shut out of all its remaining dates.
The campaign's `placements` has a reason for each one, in the plan's order. It's the first of these
that applies:
- `ended` means that the placement's dates are over.
- `no_such_position` means that its page or one of its positions doesn't exist.
- `paused` means that one of its banners is paused.
- `unavailable` means that the products and offers in `items` aren't available at any time in what's
  left of its dates.
- `never_available_together` means that each is available at some time in those dates, but never all
  at once.
- `outranked` means that it's open at times, but always gives way to a better placement.
  `by_campaign` is the campaign of the best of those, for the first audience that the placement names,
  or for a shopper in no audience if it names none.

## Routes
Each route takes a bearer token. An account's role is `merchandiser`, `editor`, `catalog` (the teams
behind products and offers) or `storefront`. A write may have an `Idempotency-Key` header, apart from
one for a token. The three lists take `limit` and `after`, which is the last reply's `next`.

A query name that a route doesn't have gets 400, and nothing changes. The reply's `code` is
`unknown_name`, and its `field` is the first such name. Names are case-sensitive.

Approve, reject, withdraw, pause, resume and the request for a token take only an empty body or `{}`.
Anything else gets 400, and nothing changes. For a JSON object, the `code` is `unknown_name`, and the
`field` is one of its members. That comes after an unknown query name and 403, and before 404 and 409.

| Route | Who | What it does |
|-|-|-|
| `POST /accounts`, `POST /accounts/:id/token` | admin | Adds an account, and gives it a token in place of its last |
| `GET /accounts` | admin | Lists each account's `id`, `name` and `role`, in order of id |
| `PUT /pages/:name` | admin | Sets a page's positions |
| `GET /pages` | any role | Lists the pages |
| `PUT /products/:key`, `PUT /offers/:key` | catalog | Replaces the dates on which it's available |
| `GET /products/:key`, `GET /offers/:key` | any role | Returns those dates |
| `POST /products/:key/impact?starts_at=&ends_at=`, and the same for `/offers` | catalog, merchandiser, editor | Says what a PUT of the same body would change. The key needn't exist |
| `POST /campaigns` | merchandiser | Adds a campaign, with a pending revision 1 |
| `PUT /campaigns/:id/revisions/:n` | merchandiser | Adds the next revision, or gets 409 if n isn't next |
| `GET /campaigns/:id/revisions/:n` | merchandiser, editor | Returns a revision with its `plan`, and the keys that are `paused` |
| `GET /revisions?campaign=&status=` | merchandiser, editor | Lists revisions that are `pending`, `approved`, `replaced` or `withdrawn` |
| `GET /campaigns/:id/revisions/:n/impact?starts_at=&ends_at=` | merchandiser, editor | Says what approving it would change, and gives its gaps. It has a preview's 404 and 409 |
| `POST /campaigns/:id/revisions/:n/approve` | editor | Puts a pending revision on the storefront, and says which of its banners stay `paused` |
| `POST /campaigns/:id/revisions/:n/reject` | merchandiser, editor | Turns down a pending revision, which becomes `withdrawn` |
| `POST /campaigns/:id/revisions/:n/withdraw` | merchandiser, editor | Withdraws a revision, whether it's pending or approved |
| `POST /campaigns/:id/revisions/:n/banners/:key/pause`, and the same with `resume` | editor | Takes one banner of an approved revision off every page, or brings it back |
| `GET /pages/:name/lineup?at=&audience=&preview=` | any role, without a preview | Returns each position's banner, or null. `at` is now by default |
| `GET /pages/:name/timeline?starts_at=&ends_at=&audience=&preview=` | any role, without a preview | Returns the first lineup and each change after it, by default from now on |
| `GET /reports/never-seen` | merchandiser, editor | Lists approved campaigns that have dates ahead, but that nobody will see |

**Use `reject` to turn down a draft.** It never changes what shoppers see: if an editor has approved
the revision since you looked, you get 409 with the code `approved`. **Use `withdraw` when a revision
must not be shown, whatever its status.** If it's the approved one, the campaign leaves the storefront
until a new revision is approved. Both give 409 `replaced` for a revision that a later one has
replaced, and 200 for one that's already withdrawn.

`GET /healthz` needs no token, and takes any query.

## How large it can get
A request has 30 s and 256 MiB, and gets 504 or 507 past those. It gets 500 if reading what it has
loaded takes over 5 s of CPU. These times were measured on four cores.

**Loading** grows with the campaigns that are placed in the range, and with every date of all that
they depend on. That's most of a lineup's time. An impact loads only the pages and the dates that its
change touches.

**Filling a page** grows with the stretches of time in which its placements are open. Products that
are out at different times add up, so a set with 200 products of 100 dates can have 20,000 stretches.
Pages and placements that need the same products share that working out. A timeline fills one page
once. The report and an impact fill each page again for each audience that's named on it, though the
report skips an audience once all of its campaigns have been seen.

**Finding who outranks a campaign,** in the report, grows with the losers times the winners in their
positions, times their stretches.

| Schedule | Lineup | Timeline | Report | Impact |
|-|-|-|-|-|
| A year of 2,000 campaigns on one page, for 30 audiences | 5 ms | 0.04 s | 0.06 s | 0.15 s |
| A set of 10 banners with 20,000 stretches, placed for 200 audiences | 15 ms | 0.2 s | 0.02 s | 0.4 s for a week |
| Ten campaigns on 200 pages, with 5,000 offers of 100 dates | 0.3 s | 0.3 s | 0.3 s | 0.4 s |
| 5,000 campaigns with 100 weekly dates, of which 4,160 are outranked | 0.04 s | 0.1 s | 0.15 s | 0.2 s |

These are still slow, or too large:
- **Many offers.** With 100 dates each, any answer that needs 30,000 takes 2 s, and 40,000 get 507. A
  slower machine can reach the limit on CPU at 30,000.
- **Many audiences on a busy page.** With 2,500 for that year, the report takes 3 s, and an impact 14 s,
  or 0.03 s for a campaign that lasts a week. With 200 for the weekly campaigns, they take 3 s and 12 s.
- **An impact over many stretches and audiences.** For all of that set's dates, a product's takes 11 s,
  and the revision's gets 507 after 20 s, since it has four million gaps.
- **The largest set, outranked.** 50 banners with 50 products each can have 250,000 stretches. If two
  campaigns place that for 200 audiences, the report takes 3 s.
- **Thousands of winners in one position,** each with 100 dates that meet no other's. With 2,500 and as
  many losers, the report takes 2 s and an impact 3 s. With 5,000 of each they take 7 s and 12 s, and
  the whole timeline gets 507.
- **A very large reply,** which is never paged or cut short. An impact of 97 MB was sent, but much
  larger ones get 507, as for a plan whose 200 placements each lose 2,500 offers dozens of times.

For a timeline or an impact, ask for a shorter range then.

## What's proved, and what's only tested
Each answer is worked out from data that's first loaded from the database. The proofs are about the
working out, and hold for any loaded data. They can't see what SQL does, and say nothing about a
request that fails, panics or runs out of time. `stet prove` checks the proofs, and
`stet test --scripts` runs the tests.

### Proved
**A lineup** keeps these rules, for any page, moment and audience (src/promises.stet):
- A banner never appears outside the dates of any offer or product that it depends on, or while it's
  paused.
- Each position holds at most one banner, and no banner appears twice on a page.
- Banners marked as a set appear together or not at all.
- A banner is sent with its own key, headline, image and link, and its campaign's id and revision. It
  appears only where one of that revision's placements puts it, in that placement's dates and for its
  audiences.
- A placement that could be shown is left out only if one of its positions or banners is taken, at a
  priority that's at least as high. In fact the page is filled exactly as "How a page is filled" says
  of open placements, including ties and fallbacks (src/rules.stet).

**The other answers agree with the lineup,** given the same data:
- A timeline has what the lineup does at every moment in its range. Its changes are in order of time,
  and each differs from what the position held just before.
- The report lists just the campaigns that have dates ahead, and that no lineup from then on will
  show, on any page or to any audience. It gives each one's own name and revision.
- A preview keeps all the rules of a lineup or a timeline, with the revisions that were loaded for it
  in place of their campaigns' approved ones.
- An impact's views have just the differences between the lineups before and after the change, at
  every moment in its range. An audience with no view has the same differences as a shopper in no
  audience, who has a view if they have any.
- At each moment of its dates in an impact's range, a revision's placement is either shown to some
  shopper or is in exactly one gap. At any other moment it's in no gap.

**Requests** keep these rules:
- A lineup or a timeline is for the page, the times and the audience that were asked for, and an
  impact is for the range that was asked for.
- A reject changes a revision only if it finds it pending, and fails if it finds it approved.
- A pause or a resume changes a revision only if it finds it approved. Adding a banner to the list of
  paused ones, or taking it off, leaves the other banners as they were.
- The pauses that a plan keeps from an earlier one are just those on banners whose key, headline,
  image and link are unchanged.
- The check on query names lets a route run only if all of them are on its list.

### Checked in other ways
The compiler checks that a preview or an impact can't write to the database.

A plan that splits a set, or repeats a position or a banner in a placement, is refused whenever it's
read, and so are an item's dates that overlap. Loading two revisions of one campaign would fail the
request. The database refuses a change to a saved plan, an approval that isn't an editor's, and a
second approved revision of a campaign.

### Only tested
- **Loading** is only tested: that an answer gets all of the approved campaigns that matter and no
  unapproved ones, with the pages, pauses and dates that were saved. So is that a preview loads the
  revisions that you listed, and that an impact loads all the pages and times that its change touches.
- **Saving** is only tested, for plans, pages and dates, and for approvals, rejects and withdrawals.
  So is what happens when requests race.
- **Pausing** is only tested beyond the rules above: that a pause adds the banner that you named and
  leaves the plan and the status alone, that a resume puts everything back, and that a pending revision
  has nothing paused. So is that an approval, a preview and an impact each keep the approved
  revision's pauses by the proved rule.
- **Access** is only tested: which roles may use each route, that only merchandisers and editors get
  anything of an unapproved revision, and that the list of accounts gives away nothing of a token.
- **Reading a request and writing its reply** are only tested. That covers taking "now" for a missing
  time, which images and links are accepted, that every route has the check on query names with the
  right list, and that no write succeeds while any of its body is ignored.
- **Reasons and order** are only tested: the reasons and items in the report and in gaps, and the order
  of the report's rows, of changes at one moment, of paused keys and of an impact's lists. So is that
  no entry is repeated or needless, and that each stretch in an impact is as long as it can be.
- **Speed and memory** are only tested.

The tests compare the lineup, the timeline, the report and the impacts field by field with a plain
model (src/model.tests). They do that in memory, and through the routes and the database on random
schedules that keep changing (src/scenes/histories.tests). Previews are compared with what the
storefront gets once their revisions are approved.

The scripts in test/ run the built server. large.py has the year of 2,000 campaigns, where an impact
has to take under 2 s, and a plan with every list at its limit. outages.py, categories.py and weekly.py
hold the last three schedules in the table above to 5 s, and src/sizes.tests varies their shapes.
stores.py has 2,500 audiences, and races.py races approvals, rejects and pauses.
