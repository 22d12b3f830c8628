# Notes

## Open questions
SPEC.md is a brief, so these were decided without the owner.

- **Can a set span pages?** Taken as no: "together" means on one page, at one moment, for one
  shopper. A set may be placed on several pages, and stands or falls on each by itself.
- **When are two banners the same?** A banner belongs to one campaign. If two campaigns copy the
  same words and picture, those are two banners, and both can be on a page.
- **Can a shopper be in several audiences?** Taken as no: a request names one audience, or none.
- **Does "never be seen" count the past?** Taken as no: a campaign that ran yesterday, still has
  dates ahead, and is shut out of all of them, is reported.
- **Is a past lineup a record of what was shown?** No. Every moment is resolved from the campaigns,
  pages, products and offers as they are now.
- **Should rejecting and taking down be two actions?** Taken as one, `withdraw`. If an editor
  rejects a revision that another has just approved, the whole campaign comes down, and the reply
  looks the same. The alternative is a reject that gets 409 once the revision is approved.
- **Should an unknown query parameter be refused?** Taken as no. So `?audiences=gold`, with its
  stray s, gets the lineup for a shopper in no audience. The alternative is 400.
- **How large can the schedule get?** Nothing caps it, so an approval can take a page or the report
  past the sizes in README.md. The alternative is a quota, checked on approval.

## Rules that must always hold
1. A banner never appears outside the dates of any offer or product that it depends on.
2. Each position holds at most one banner, and no banner appears twice on a page.
3. Banners marked as a set appear together or not at all.
4. Shoppers see only what an editor approved, exactly as it was approved, and only on the page, in
   the dates and for the audiences that it names.
5. A banner that could be shown gives way only to one that outranks it. When a banner's promise
   wouldn't hold, the next in line takes its position.
6. The timeline and the list of campaigns that will never be seen agree with the lineup at every
   moment.

## Other rules
- A campaign may name a page, a position, a product or an offer that doesn't exist yet. The
  placement isn't shown until it does. The same goes for a position that's taken off a page.
- Audiences aren't registered. The report assumes that every audience that a placement names has
  shoppers, and that some shoppers are in none.
- Names are case-sensitive, and have 1 to 64 ASCII letters, digits, hyphens, underscores or dots. A
  product and an offer can have the same name.
- A banner's image and link are each a path, or an https URL with an ASCII host. They can't have a
  space, a backslash, a backtick, `"`, `<` or `>`. The last four, and the host, are only checked
  when a plan is written, so an older plan may break those rules.
- The storefront has to escape a banner's headline, which is plain text, and its image and link,
  which may have `&` or `'`. A plan with a NUL character in it gets 400.
- A plan has at most 50 banners and 200 placements, in 1 MiB. A banner has at most 50 dependencies,
  a placement 50 audiences, a page 50 positions, and a product or an offer 100 dates, which can't
  overlap. A priority is a 32-bit integer.
- The last write to a product, an offer or a page wins. None of them needs approval.
- Approving a revision that's already approved, or withdrawing one that's already withdrawn, succeeds
  and changes nothing. Doing either to one that has been replaced gets 409.
- A withdrawn revision can't be approved, and withdrawing one doesn't bring back the one before it.
- An account's role never changes. To shut someone out, the admin replaces their token. No route
  lists accounts, so the admin has to keep their ids.
- A timeline has no change where a banner stays in its position under another of its placements.
