// Where a revision stands with the editors.
import error
import json { Json }
import sql { Row }

// A campaign has at most one revision that's pending, and one that's approved. Shoppers see that.
pub type Status = pending | approved | replaced | withdrawn
pub Status is Json
pub Status is Row

// The refusal of a request that a revision with this status doesn't allow.
pub fn Status.conflict(self) -> error.Error {
  match self {
    :pending => error.conflict("that revision hasn't been approved", code: "pending")
    :approved => error.conflict("that revision has been approved", code: "approved")
    :replaced => error.conflict("a later revision has replaced that one", code: "replaced")
    :withdrawn => error.conflict("that revision was withdrawn", code: "withdrawn")
  }
}
