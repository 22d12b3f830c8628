// What approving a revision, or giving a product or an offer new dates, would do to a schedule.
import json { Json }
import ./catalog { Availability, Item }
import ./dates { Dates }
import ./differences { View }
import ./gaps { Gap }
import ./page { Page }
import ./schedule { Campaign, Schedule }

pub data RevisionImpact is Json { views: List<View>, gaps: List<Gap> }

pub spec fn RevisionImpact.is_of(
  self,
  draft: Campaign,
  before: Schedule,
  pages: [Page],
  range: Dates,
) -> Bool {
  any after: Schedule {
    after.is_after_approving([draft], before)
      and differences.are_exact(@views, before, after, pages, range)
      and gaps.are_exact(@gaps, after, draft, pages, range)
  }
}

pub fn RevisionImpact.new(
  draft: Campaign,
  before: Schedule,
  pages: [Page],
  range: Dates,
) -> RevisionImpact {
  claim result.is_of(draft, before, pages, range)

  after = before.with_approved([draft])
  RevisionImpact {
    views: differences.views(before, after, pages, range),
    gaps: gaps.find(after, draft, pages, range),
  }
}

pub data ItemImpact is Json { views: List<View> }

pub spec fn ItemImpact.is_of(
  self,
  item: Item,
  availability: Availability,
  before: Schedule,
  pages: [Page],
  range: Dates,
) -> Bool {
  any after: Schedule {
    after.campaigns == before.campaigns
      and after.catalog.items.get(item) == availability
      and (every other: Item {
        other == item or after.catalog.items.get(other) == before.catalog.items.get(other)
      })
      and differences.are_exact(@views, before, after, pages, range)
  }
}

pub fn ItemImpact.new(
  item: Item,
  availability: Availability,
  before: Schedule,
  pages: [Page],
  range: Dates,
) -> ItemImpact {
  claim result.is_of(item, availability, before, pages, range)

  var after = copy before
  after.catalog.items[item] = availability
  ItemImpact { views: differences.views(before, after, pages, range) }
}
