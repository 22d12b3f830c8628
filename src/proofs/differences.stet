// Why comparing the spells of a few audiences finds every shopper's differences.
part of differences

// The position's spells have the swap's two banners at its moment.
spec fn Swap.is_between(self, position: Slug, was: [Spell], would_be: [Spell]) -> Bool {
  @position == position
    and timeline.is_held(was, @at, @before)
    and timeline.is_held(would_be, @at, @after)
    and unnumbered(@before) != unnumbered(@after)
}

proof fn others_need_no_view(sides: Sides, audiences: [Slug?]) {
  require sides.have_bids()
  require shoppers.stand_for_all(audiences, sides.bids_before),
    shoppers.stand_for_all(audiences, sides.bids_after)
  claim every audience: Slug? {
    audiences.has(audience) or sides.compared().needs_no_view(audience)
  }

  prove every audience: Slug? {
    every swap: Swap {
      if not audiences.has(audience) and sides.range.has(swap.at) {
        sides.compared().has(audience, swap) == sides.compared().has(none, swap)
      }
    }
  } by {
    visit = Visit { schedule: sides.before, page: sides.page, audience, at: swap.at }
    holds_alike(audiences, sides.bids_before, visit, sides.range, swap.position, swap.before)
    holds_alike(
      audiences,
      sides.bids_after,
      Visit { ..visit, schedule: sides.after },
      sides.range,
      swap.position,
      swap.after,
    )
  }
}

proof fn holds_alike(
  audiences: [Slug?],
  bids: [Bid],
  visit: Visit,
  range: Dates,
  position: Slug,
  banner: Card?,
) {
  require visit.schedule.has_bids(bids, visit.page, range), shoppers.stand_for_all(audiences, bids)
  require range.has(visit.at), not audiences.has(visit.audience)
  claim visit.holds(position, banner) == Visit { ..visit, audience: none }.holds(position, banner)

  shoppers.unnamed_is_like_none(audiences, bids, visit.schedule, visit.page, range)
}
