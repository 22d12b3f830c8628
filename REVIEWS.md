# Reviews

## 2027-01-08, at f5a2299
Two bugs, both about size. I found no wrong answer, no lost data, and no way past a role.

**Tried,** on the running server and Postgres, with four cores:
- 120 random schedules with sets, ties, audiences, pauses and missing pages. Lineups, timelines,
  previews, impacts, gaps and the report's reasons all matched a model written for this review.
- Misspelt, repeated and null fields, odd names (`NULL`, `...`), control characters, links, time zones,
  leap seconds, and years from -10000 to 20000.
- Strangers, wrong roles, reused idempotency keys, paging, and a restart after `kill -9`.
- 150 races of two pauses, an approval, a reject, a new revision and a withdrawal.
- 500 campaigns that are each on 200 pages and depend on nothing. The report took under 2 s.

### Bug 1: the report and impacts time out when campaigns with offers are on many pages
**Input.** Add the pages `c0` to `c199`, each with the position `hero`. Give each offer 100 dates:
08:00 to 20:00 on each day from 2030-01-01. Approve a campaign with the banners `b0` to `b49`, each
depending on five offers of its own. It has 200 placements, all from 2030-01-01 with no end, at priority
1 and for everyone. Placement n puts banner n mod 50 in `hero` of page n. That's within every limit.

**Right answer.** 200, in a second or so. Each page has one placement for each campaign, and the same
plans take that long if all their placements are on `c0`. README.md has the report's time grow with a
page's placements and audiences, and gives no limit on pages.

**What it did.** Each cell has the time on 200 pages, and then the time with all the placements on one.

| Approved | `GET /reports/never-seen` | The revision's impact | `POST /offers/:key/impact` with no dates |
|-|-|-|-|
| That campaign | 8 s (0.2 s) | 24 s (0.6 s) | 15 s (0.2 s) |
| The same, with 10 offers a banner | 20 s (0.3 s) | **504** at 30 s (0.7 s) | not tried |
| The same, with 50 offers a banner | **504** (1 s) | **504** (3.5 s) | **504** (1.4 s) |
| Ten of them, with 3 offers a banner | **504** (0.9 s) | not tried | not tried |

The report takes no range or filter, so nobody can get it while those campaigns are approved. With 50
offers a banner, even an impact for one week took 22 s. Lineups and timelines stayed under 1.5 s.

### Bug 2: a large request gets 500 after 7 s, where README.md gives it 30 s
**Input.** Add 30,000 offers with those 100 dates. Approve 12 campaigns, each with 50 banners that
depend on 50 offers of their own, and a placement for each banner in the same position of one page,
from 2030-01-01. Ask for that page's lineup at 2030-06-01, its timeline, and the report.

**Right answer.** 200. README.md says "A request has 30 s and 256 MiB, and gets 504 or 507 past those",
and gives 30,000 offers as a size at which a lineup works.

**What it did.** With no other caller, it answered 500 after about 7 s: "this needs more CPU time than
a request's limit of 5000 ms: ask for less at a time". That happened to two lineups of three, one
timeline of two, and all three reports. Neither a lineup nor the report can ask for less. It's close to
the edge, so a faster machine may need more offers. With 20,000, all three got 200.

### For the owner to decide
README.md or NOTES.md names each of these. I tried them, and each could hurt.
- **Approving a revision brings back a paused banner, even if it wasn't corrected.** I wrote revision
  2, paused `sale` in revision 1, and then approved revision 2, which had the same `sale`. It was live
  again, and the approval's reply didn't say so. A pending revision can't be paused first. The impact
  does show the banner returning. Should an approval warn, or keep the pause on an unchanged banner?
- **An approval can take a page down.** With 16 of bug 2's campaigns, and so 40,000 offers, the page's
  lineup and the whole report got 507. The lineup came back once they were withdrawn. Should there be
  a quota?
- **Pausing one banner of a set takes down the others,** and the reply lists only the one. That keeps
  SPEC.md's rule on sets, but the ticket has the campaign's other banners carry on.
- **A banner whose key is `..` can be approved but not paused.** The pause gets 400 `odd_path`, and the
  same goes for `.`. Should a new plan with such a key be refused?
- **A copy of a banner in another campaign is another banner.** Both were on one page at once, and
  pausing one left the other up.
