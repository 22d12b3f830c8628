# Notes

## Open questions
SPEC.md is a brief, so these were decided without the owner.

- **Can a set span pages?** Taken as no: "together" means on one page, at one moment, for one
  shopper. A set may be placed on several pages, and stands or falls on each by itself.
- **When are two banners the same?** A banner belongs to one campaign. If two campaigns copy the
  same words and picture, those are two banners, and both can be on a page.
- **Can a shopper be in several audiences?** Taken as no: a request names one audience, or none.
- **Does "never be seen" count the past?** Taken as no: a campaign that ran yesterday, still has
  dates ahead, and is shut out of all of them, is reported.
- **Is a past lineup a record of what was shown?** No. Every moment is resolved from the campaigns,
  pages, products and offers as they are now.

## Rules that must always hold
1. A banner never appears outside the dates of any offer or product that it depends on.
2. Each position holds at most one banner, and no banner appears twice on a page.
3. Banners marked as a set appear together or not at all.
4. Shoppers see only what an editor approved, exactly as it was approved, and only on the page, in
   the dates and for the audiences that it names.
5. A banner that could be shown gives way only to one that outranks it. When a banner's promise
   wouldn't hold, the next in line takes its position.
6. The timeline and the list of campaigns that will never be seen agree with the lineup at every
   moment.
