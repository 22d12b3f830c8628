# Reviews

## 2027-01-08, at f5a2299
Two bugs, both about size. I found no wrong answer, no lost data, and no way past a role.

**Tried,** on the running server and Postgres, with four cores:
- 120 random schedules with sets, ties, audiences, pauses and missing pages. Lineups, timelines,
  previews, impacts, gaps and the report's reasons all matched a model written for this review.
- Misspelt, repeated and null fields, odd names (`NULL`, `...`), control characters, links, time zones,
  leap seconds, and years from -10000 to 20000.
- Strangers, wrong roles, reused idempotency keys, paging, and a restart after `kill -9`.
- 150 races of two pauses, an approval, a reject, a new revision and a withdrawal.
- 500 campaigns that are each on 200 pages and depend on nothing. The report took under 2 s.

### Bug 1: the report and impacts time out when campaigns with offers are on many pages
**Input.** Add the pages `c0` to `c199`, each with the position `hero`. Give each offer 100 dates:
08:00 to 20:00 on each day from 2030-01-01. Approve a campaign with the banners `b0` to `b49`, each
depending on five offers of its own. It has 200 placements, all from 2030-01-01 with no end, at priority
1 and for everyone. Placement n puts banner n mod 50 in `hero` of page n. That's within every limit.

**Right answer.** 200, in a second or so. Each page has one placement for each campaign, and the same
plans take that long if all their placements are on `c0`. README.md has the report's time grow with a
page's placements and audiences, and gives no limit on pages.

**What it did.** Each cell has the time on 200 pages, and then the time with all the placements on one.

| Approved | `GET /reports/never-seen` | The revision's impact | `POST /offers/:key/impact` with no dates |
|-|-|-|-|
| That campaign | 8 s (0.2 s) | 24 s (0.6 s) | 15 s (0.2 s) |
| The same, with 10 offers a banner | 20 s (0.3 s) | **504** at 30 s (0.7 s) | not tried |
| The same, with 50 offers a banner | **504** (1 s) | **504** (3.5 s) | **504** (1.4 s) |
| Ten of them, with 3 offers a banner | **504** (0.9 s) | not tried | not tried |

The report takes no range or filter, so nobody can get it while those campaigns are approved. With 50
offers a banner, even an impact for one week took 22 s. Lineups and timelines stayed under 1.5 s.

### Bug 2: a large request gets 500 after 7 s, where README.md gives it 30 s
**Input.** Add 30,000 offers with those 100 dates. Approve 12 campaigns, each with 50 banners that
depend on 50 offers of their own, and a placement for each banner in the same position of one page,
from 2030-01-01. Ask for that page's lineup at 2030-06-01, its timeline, and the report.

**Right answer.** 200. README.md says "A request has 30 s and 256 MiB, and gets 504 or 507 past those",
and gives 30,000 offers as a size at which a lineup works.

**What it did.** With no other caller, it answered 500 after about 7 s: "this needs more CPU time than
a request's limit of 5000 ms: ask for less at a time". That happened to two lineups of three, one
timeline of two, and all three reports. Neither a lineup nor the report can ask for less. It's close to
the edge, so a faster machine may need more offers. With 20,000, all three got 200.

### For the owner to decide
README.md or NOTES.md names each of these. I tried them, and each could hurt.
- **Approving a revision brings back a paused banner, even if it wasn't corrected.** I wrote revision
  2, paused `sale` in revision 1, and then approved revision 2, which had the same `sale`. It was live
  again, and the approval's reply didn't say so. A pending revision can't be paused first. The impact
  does show the banner returning. Should an approval warn, or keep the pause on an unchanged banner?
- **An approval can take a page down.** With 16 of bug 2's campaigns, and so 40,000 offers, the page's
  lineup and the whole report got 507. The lineup came back once they were withdrawn. Should there be
  a quota?
- **Pausing one banner of a set takes down the others,** and the reply lists only the one. That keeps
  SPEC.md's rule on sets, but the ticket has the campaign's other banners carry on.
- **A banner whose key is `..` can be approved but not paused.** The pause gets 400 `odd_path`, and the
  same goes for `.`. Should a new plan with such a key be refused?
- **A copy of a banner in another campaign is another banner.** Both were on one page at once, and
  pausing one left the other up.

## 2027-01-08, a second look, at 02a7626
Two more bugs, both about time, and both on a single page. The code hasn't changed, so bugs 1 and 2
are still open. I found no wrong answer, no lost data, and no way past a role.

**Tried,** on the running server and Postgres, with four cores:
- Two copies on one database: a replaced token, a lineup from one straight after a pause on the other,
  16 requests at once with one idempotency key or one revision number, and 32 writers at once.
- Cutting the database's connections several times a second during 1,500 new campaigns, each retried
  with its idempotency key. Each was saved once, and whole.
- An upgrade from the build before pauses. The data and a retry's reply were kept, and the old build
  then refused to start.
- Times under a millisecond, a dependency that names both a product and an offer, priorities such as
  1.5, odd queries, and emoji and combining marks in headlines.
- 3,000 revisions of 200 placements, 20,000 campaigns on one page, a preview of 20 plans with 10,000
  slots each, and lineups and pauses while 12 slow reports ran. Those answers each took under 2 s.
- Products whose dates differ from one another's, which is where both bugs are.

### Bug 3: one campaign times out the report and its page's timeline, if its products' dates differ
**Input.** Add the page `home`, with the positions `p0` to `p9`, and the products `x0` to `x199`. Each
is available from 2030-01-01 with no end, apart from one minute in each of the first 99 weeks, so it has
100 dates. Product n's minute starts 2n + 1 minutes into the week. Approve one campaign with a set of 10
banners, each depending on 20 products of its own. It has 20 placements of that set on `home`, from
2030-01-01 with no end, at priority 1, each for an audience of its own. Ask for
`GET /reports/never-seen` and `GET /pages/home/timeline?audience=other`.

**Right answer.** 200, in a second or so, with no campaigns in the report and no changes in the
timeline. The plan is well within every limit. README.md has the report's time grow with placements
times audiences, and there are only 20 of each.

**What it did.** Both got 504 at 30 s. They take 0.15 s if every product is out in the same minute.
Other sizes are below, with that time in brackets. The timeline took as long as the report in each.

| Banners | Products for each | Dates for each | Placements | The report |
|-|-|-|-|-|
| A set of 5 | 10 | 100 | 10 | 2 s (0.04 s) |
| A set of 3 | 20 | 53 | 200 | 14 s (0.05 s) |
| A set of 10 | 20 | 100 | 20 | **504** (0.15 s) |
| A set of 50 | 50 | 100 | 1 | **504** (1 s) |
| 50, in no set | 50 | 100 | 50, one each | 14 s (1.2 s) |

The catalog team can cause this with no approval, and nobody can get the report while it lasts.
Lineups stayed under 1 s, and a timeline for four weeks took 0.2 s. README.md says that a plan with
every list at its limit is tested, but in that test all the offers have the same dates.

### Bug 4: the report times out when many campaigns with recurring dates are outranked
**Input.** Add the page `home`, with the positions `p0` to `p4`, and the products `h0` to `h167`.
Product h is available for hour h of each of the 100 weeks from 2030-01-01, like a weekly flash sale.
Approve 2,000 campaigns. Counting from 0, campaign i has one banner, which depends on product i mod 168,
and one placement, in position i mod 5, for everyone, from 2030-01-01 with no end, at priority 1. Ask for
`GET /reports/never-seen`.

**Right answer.** 200, in a second or so, with campaigns 841 to 2,000 each `outranked`. README.md gives
0.1 s for 2,000 campaigns on one page with 30 audiences, and these name none. The page's whole timeline
takes 0.5 s, and an impact 0.8 s.

**What it did.** 504 at 30 s. With 52 weeks it gave the right answer in 14 s, and with one week in
0.08 s. With 100 weeks, the first 840 campaigns took 0.2 s, since none of them is outranked, and the
first 1,200 took 8 s. So the report is slowest when it has the most to tell.

### For the owner to decide
I tried each of these, and each could hurt. README.md or NOTES.md names the last two.
- **A withdrawal or an approval ignores its body.** `withdraw` with `{"banner": "b"}` got 200 and took
  down the whole campaign, which can't be undone. `approve` with `{"dry_run": true}` approved it. An
  unknown query name gets 400. Should a body that isn't read get 400 too?
- **A stale write to a product brings its banners back.** One catalog account cut a product's dates
  short, and another sent the old dates again. It got 204, even with an `If-Match` header, and the banner
  was back. Should a write be able to say which dates it replaces?
- **An old copy that's still running after an upgrade shows a paused banner.** The pause got 200 from the
  new copy, with no warning. README.md says to stop old copies first.
