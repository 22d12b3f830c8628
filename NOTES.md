# Notes

## Rules that must always hold
1. A banner never appears outside the dates of any offer or product that it depends on.
2. Each position holds at most one banner, and no banner appears twice on a page.
3. Banners marked as a set appear together or not at all.
4. Shoppers see only what an editor approved, exactly as it was approved, and only on the page, in
   the dates and for the audiences that it names.
5. A banner that could be shown gives way only to one that outranks it. When a banner's promise
   wouldn't hold, the next in line takes its position.
6. The timeline and the list of campaigns that will never be seen agree with the lineup at every
   moment.
7. A reject never changes what any shopper sees, at any moment. If an approve and a reject of one
   pending revision arrive together, exactly one succeeds, and the revision ends as that one said.
8. No request but the health check succeeds while one of its query names is ignored, and no write
   succeeds while any of its body is ignored.
9. Only the admin can list accounts, and the list gives away nothing of a token.
10. A preview or an impact agrees with the lineups before and after that change is really made, on
    every page, for every audience, at every moment in its range. That includes the pauses that an
    approval keeps. Nothing is left out or made up.
11. At each moment of its dates in an impact's range, a placement would either be shown to some
    shopper or lie in exactly one gap, never both.
12. Asking for a preview or an impact changes nothing, and nothing of an unapproved revision reaches
    anyone but merchandisers and editors.
13. While a banner is paused, no lineup has it, for any page, audience or moment.
14. Pausing never changes a revision's plan or status, and once a pause is undone by a resume, every
    answer is as if it had never happened.
15. Approving a revision never undoes a pause on a banner that it leaves unchanged.

## Other rules
### Plans, pages and dates
- A campaign may name a page, a position, a product or an offer that doesn't exist yet. The
  placement isn't shown until it does. The same goes for a position that's taken off a page.
- The last write to a product, an offer or a page wins. None of them needs approval.
- Names are case-sensitive, and have 1 to 64 ASCII letters, digits, hyphens, underscores or dots. A
  product and an offer can have the same name.
- A banner's image and link are each a path, or an https URL with an ASCII host. They can't have a
  space, a backslash, a backtick, `"`, `<` or `>`. The last four, and the host, are only checked
  when a plan is written, so an older plan may break those rules.
- The storefront has to escape a banner's headline, which is plain text, and its image and link,
  which may have `&` or `'`. A plan with a NUL character in it gets 400.
- A plan has at most 50 banners and 200 placements, in 1 MiB. A banner has at most 50 dependencies,
  a placement 50 audiences, a page 50 positions, and a product or an offer 100 dates, which can't
  overlap. A priority is a 32-bit integer.
- There's no quota on the schedule, so an approval can take a page or the report past the sizes in
  README.md.

### Approvals and pauses
- Approving a revision that's already approved succeeds and changes nothing, not even its pauses.
  Approving one that's replaced or withdrawn gets 409.
- A pause is carried only from the revision that's approved at that moment. If one revision drops or
  changes a paused banner, and a later one puts it back as it was, it starts unpaused.
- `paused` lists only the banners that were named, and their set comes back once none of them is
  paused. A revision that's replaced or withdrawn still lists those that were paused then.
- Any editor can resume a banner, whoever paused it. A banner that has no placement can be paused.
- A banner's key may be `.` or `..`. Such a banner can't be paused, since any path with that segment
  gets 400, so its revision has to be withdrawn or replaced.

### Answers
- A set is together on one page, at one moment, for one shopper. It may be placed on several pages,
  and stands or falls on each by itself.
- A request names one audience, or none. Audiences aren't registered, so the report assumes that
  every audience that a placement names has shoppers, and that some shoppers are in none.
- A timeline has no change where a banner stays in its position under another of its placements.
- A placement is `outranked` even when it gives way to its own campaign, as when its banner is on the
  page under another placement.
- An offer's or a product's impact takes no account of pending revisions, and ignores an
  `Idempotency-Key`.

### Accounts and refusals
- An account's role never changes, and two accounts can have one name. To shut someone out, the admin
  finds their id in the list of accounts, and replaces their token.
- A path or a method that has no route gets 404 or 405, whatever its query. Otherwise a signed-in
  caller gets 400 for an unknown query name, even on a route that would give them 403.
- A query name is compared once it's percent-decoded. A value with no name, as in `?=gold`, gets 400
  `unknown_name` with no `field`. So does a body whose only member is `""`, where a write takes none.
- A query value that's sent twice or doesn't decode as UTF-8 gets 400. For `preview`, that's so
  whatever the caller's role.
- Where a write takes no body, `{}` may have white space in and around it, but white space alone gets
  400. A body of over 64 KiB gets 413 before it's looked at.
- A preview or an impact gives 403 before 400 for a bad value, and that before 404 or 409. So the
  storefront gets 403 even for a malformed preview. If several of a preview's revisions are refused,
  the first in its list decides, and that comes before 404 for the page.
- A preview's numbers are plain digits that fit in a signed 64-bit integer. A sign, a space or a
  spare comma makes the list malformed.
