// A page of the storefront, and the positions on it that can hold a banner.
import json { Json }
import sql { Row }
import ./names { Slug }
import ./plan { Placement }

pub type Positions = List<Slug>
  where it.size <= 50, "can have at most 50 positions",
    names.are_distinct(it), "can't have a position twice"

pub data Page is Json, Row { name: Slug, positions: Positions }

pub fn Page.has_room_for(self, placement: Placement) -> Bool {
  placement.page == @name and placement.slots.all(slot => @positions.has(slot.position))
}
