# The Storefront Next Friday

An HTTP service on Postgres that resolves scheduled banners for any moment and audience, and shows
each only while the products and offers that it mentions are available. It also gives a timeline of
each page's changes, and lists the campaigns that are scheduled but will never be seen.

## Running it
It needs Postgres 14 or later. `stet build` writes the program to tmp/main.

    export ADMIN_TOKEN=$(openssl rand -hex 16)
    kit/bin/with-database tmp/main &

That serves http://127.0.0.1:8080, on a development database. In production, set DATABASE_URL and
run the program by itself. HOST and PORT say where it listens, and HOSTS lists the names that it
answers to. Several copies can share a database.

## An example
```sh
call() { t=$1 m=$2 p=$3; shift 3; curl -s -X $m "127.0.0.1:8080$p" -H "Authorization: Bearer $t" "$@"; }
account() {
  id=$(call $ADMIN_TOKEN POST /accounts --json "{\"name\": \"$1\", \"role\": \"$2\"}" | tr -dc 0-9)
  call $ADMIN_TOKEN POST /accounts/$id/token | cut -d '"' -f 4
}
offers=$(account offers catalog) ann=$(account ann merchandiser) bo=$(account bo editor)

call $ADMIN_TOKEN PUT /pages/home --json '{"positions": ["hero", "side"]}'
call $offers PUT /offers/spring --json '{"available": [
  {"starts_at": "2030-03-01T00:00:00Z", "ends_at": "2030-03-09T00:00:00Z"}]}'

call $ann POST /campaigns --json '{
  "name": "Spring",
  "banners": [
    {"key": "sale", "headline": "20% off", "image": "/sale.png", "link": "/sale",
     "depends_on": [{"offer": "spring"}]},
    {"key": "new", "headline": "New in", "image": "/new.png", "link": "/new", "depends_on": []}],
  "placements": [
    {"page": "home", "slots": [{"position": "hero", "banner": "sale"}], "priority": 10,
     "dates": {"starts_at": "2030-03-04T00:00:00Z"}, "audiences": ["members"]},
    {"page": "home", "slots": [{"position": "hero", "banner": "new"}], "priority": 1,
     "dates": {"starts_at": "2030-03-01T00:00:00Z"}}]}'
call $bo POST /campaigns/1/revisions/1/approve

call $bo GET '/pages/home/lineup?at=2030-03-08T12:00:00Z&audience=members'  # "20% off"
call $bo GET '/pages/home/timeline?audience=members'  # "New in" is back on the 9th
call $bo GET /reports/never-seen
```

## How a page is filled
- A **campaign** has banners and placements. Each change to it is a new revision, and shoppers keep
  seeing the approved one until an editor approves the next.
- A **placement** puts one banner in one position. If banners have the same `"set": "name"`, a
  placement has a slot for each of them. With no `audiences`, it's for everyone.
- A placement is open while its own dates, and those of every `{"product": …}` and `{"offer": …}`
  that its banners depend on, all hold. Dates include their start and not their end, and with no
  `ends_at` they go on forever.
- Open placements are taken from the highest `priority` down. A tie goes to the older campaign, and
  then to the order of its plan. One is skipped if any of its positions is taken, or its banner is
  already on the page. So a fallback is just a placement with a lower priority.

Two things may surprise you:
- **A copy of a banner is another banner.** A banner belongs to one campaign. If two campaigns have
  the same words and picture, both can be on a page at once, and a shopper sees them twice.
- **A past lineup is no record of what was shown.** It's worked out from the campaigns, pages,
  products and offers as they are today. Withdraw a campaign, and it's gone from last week's too.

## Routes
Each takes a bearer token. An account's role is `merchandiser`, `editor`, `catalog` (the teams
behind products and offers) or `storefront`. A write may have an `Idempotency-Key` header, apart from
one for a token. The three lists take `limit` and `after`, which is the last reply's `next`.

A query name that a route doesn't have gets 400, and nothing changes. The reply's `code` is
`unknown_name`, and its `field` is the first such name. Names are case-sensitive.

| Route | Who | What it does |
|-|-|-|
| `POST /accounts`, `POST /accounts/:id/token` | admin | Adds an account, and gives it a token in place of its last |
| `GET /accounts` | admin | Lists each account's `id`, `name` and `role`, in order of id |
| `PUT /pages/:name` | admin | Sets a page's positions |
| `GET /pages` | any role | Lists the pages |
| `PUT /products/:key`, `PUT /offers/:key` | catalog | Replaces the dates on which it's available |
| `GET /products/:key`, `GET /offers/:key` | any role | Returns those dates |
| `POST /campaigns` | merchandiser | Adds a campaign, with a pending revision 1 |
| `PUT /campaigns/:id/revisions/:n` | merchandiser | Adds the next revision, or gets 409 if n isn't next |
| `GET /campaigns/:id/revisions/:n` | merchandiser, editor | Returns a revision with its plan |
| `GET /revisions?campaign=&status=` | merchandiser, editor | Lists revisions that are `pending`, `approved`, `replaced` or `withdrawn` |
| `POST /campaigns/:id/revisions/:n/approve` | editor | Puts a pending revision on the storefront |
| `POST /campaigns/:id/revisions/:n/reject` | merchandiser, editor | Turns down a pending revision, which becomes `withdrawn` |
| `POST /campaigns/:id/revisions/:n/withdraw` | merchandiser, editor | Withdraws a revision, whether it's pending or approved |
| `GET /pages/:name/lineup?at=&audience=` | any role | Returns each position's banner, or null. `at` is now by default |
| `GET /pages/:name/timeline?starts_at=&ends_at=&audience=` | any role | Returns the first lineup and each change after it, by default from now on |
| `GET /reports/never-seen` | merchandiser, editor | Lists approved campaigns that have dates ahead, but that nobody will see |

**Use `reject` to turn down a draft.** It never changes what shoppers see: if an editor has approved
the revision since you looked, you get 409 with the code `approved`. **Use `withdraw` when a revision
must not be shown, whatever its status.** If it's the approved one, the campaign leaves the storefront
until a new revision is approved. Both give 409 `replaced` for a revision that a later one has
replaced, and 200 for one that's already withdrawn.

The report gives a reason for each placement: `ended`, `no_such_position`, `unavailable` (with the
`items`), `never_available_together` or `outranked` (with `by_campaign`). `GET /healthz` needs no
token, and takes any query.

## How large it can get
A request has 30 s and 256 MiB, and gets 504 or 507 past those. These were measured on four cores:
- With a year of 2,000 campaigns on one page, a lineup takes 15 ms.
- The report's time grows with a page's placements times its audiences. For that year it takes 0.1 s
  with 30 audiences, and 5 s with 2,500.
- A lineup loads every date of all that its campaigns depend on. With 100 dates for each offer, it
  took 3 s for 30,000 offers, and ran out of memory at 40,000.

## What's proved, and what's tested
**Proved,** for any campaigns, products and offers that were loaded, and any page, moment and
audience. These hold of the lineup's reply, and of the timeline's when it's played forward to any
moment in its range (src/promises.stet):
- A banner never appears outside the dates of any offer or product that it depends on.
- Each position holds at most one banner, and no banner appears twice on a page.
- Banners marked as a set appear together or not at all.
- A banner is sent with its own key, headline, image and link, and its campaign's id and revision.
  It appears only where one of that revision's placements puts it, in that placement's dates and
  for its audiences.
- The page is filled exactly as "How a page is filled" says of open placements, including ties and
  fallbacks (src/rules.stet). So a position is never left empty by mistake.

These are proved too:
- Given the same data, the timeline has what the lineup does at every moment in its range. Its
  changes are in order of time, and each differs from what the position held just before.
- The report lists just the campaigns that have dates ahead, and that no lineup from then on will
  show, on any page or to any audience. It gives each one's own name and revision.
- The lineup and the timeline are for the page, the times and the audience in the request, and the
  report asks for all of the future to be loaded.
- A reject changes a revision only after it has read that it's pending, and fails if it reads that
  it's approved. That an approval can't slip in between, and what the write does, are only tested.
- The query check runs a route only if each name that it looked at is in the list that it was given.
  That every route is behind it, with the request's names and the right list, is only tested.

**Where the proofs stop.** They start from what src/stored.stet returns, and end at the record that
a route returns. They can't see what SQL does, so they don't show that the campaigns which were
loaded are the approved ones, or all of them. They say nothing about a request that fails, panics or
runs out of time.

**Checked at run time:** a plan that splits a set, or repeats a position or a banner in a placement,
is refused whenever it's read, and so are an item's dates that overlap. Loading two revisions of one
campaign would fail the request. The database refuses a change to a saved plan, an approval that
isn't an editor's, and a second approved revision of a campaign.

**Only tested:**
- Saving plans, pages and dates, and loading the right approved ones for a page and a range.
- Reading a request, taking "now" for a missing time, and writing a reply as JSON.
- The report's reasons, the order of its rows and of changes at one moment, and that neither list
  repeats an entry.
- Approving, rejecting and withdrawing, roles, and requests that race.
- That only the admin can list accounts, and that the list gives away nothing of a token.
- Which images and links are accepted, and that the report is quick on a large schedule.

The lineup, the timeline and the report are compared field by field with a plain model
(src/model.tests). That's done in memory, and through the routes and the database on random
schedules that reach 11 years ahead, while campaigns are revised, approved, rejected and withdrawn,
and offers and pages change. test/large.py runs the built server on a year of 2,000 campaigns, and
checks that each is either in a timeline or in the report. It also runs a plan with every list at its
limit. test/stores.py asks for the report with 2,500 audiences, and test/races.py races an approval
against a reject 200 times.
