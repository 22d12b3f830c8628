// Editors approve revisions, and either they or merchandisers reject or withdraw them. Each names
// an exact revision, so nobody acts on a plan that was changed after they read it.
import json { Json }
import server/db { Db, Tx }
import server/http
import server/row_ids
import server/verbs { Verbs }
import /src/access { Editor, Planner }
import /src/bodies { NoBody }
import /src/names { Slug }
import /src/status { Status }
import /src/stored { Standing, status_of }
import ./campaigns { Receipt }

pub fn add_routes(edit router: http.Router<Text>) {
  router.change("POST /campaigns/:campaign/revisions/:revision/approve", approve)
  router.change("POST /campaigns/:campaign/revisions/:revision/reject", reject)
  router.change("POST /campaigns/:campaign/revisions/:revision/withdraw", withdraw)
}

data Approval is Json { campaign: Int, revision: Int, status: Status, paused: List<Slug> }

// A revision is never deleted, so a repeated request can always be shown its keys.
Approval is row_ids.Searchable { skip paused }

// The revision takes over from the one that was approved before, in one step.
fn approve(editor: Editor, edit tx: Tx, _: NoBody, campaign: Int, revision: Int) -> Approval {
  planner = editor.as_planner()
  Standing { status, campaign_has_pauses } =
    stored.standing_of(planner, edit tx, campaign, revision)
  if status is :replaced | :withdrawn { fail status.conflict() }

  // A large plan is slow to read, and it's only needed if there are pauses that it might keep.
  paused: List<Slug> = if campaign_has_pauses {
    stored.read_approvable(planner, edit tx, campaign, revision).paused
  } else {
    []
  }

  if status is :pending {
    revisions = access.revisions_for(planner)
    tx.execute("""
      update {revisions} set status = 'replaced' where campaign = {campaign} and status = 'approved'
      """)
    tx.must_change("""
      update {revisions} set status = 'approved', approver = {editor.id}, paused = {paused}::text[]
      where campaign = {campaign} and revision = {revision}
      """)
  }

  Approval { campaign, revision, status: :approved, paused }
}

// This turns down a draft. If an editor has since approved it, it stays on the storefront.
fn reject(planner: Planner, edit tx: Tx, _: NoBody, campaign: Int, revision: Int) -> Receipt {
  // Its only write is to the revision that was named, once it has found that one to be pending.
  claim never uses Db.write except [mark_withdrawn]
  claim before mark_withdrawn(_, _, id, number) {
    id == campaign and number == revision and last status_of(_, _, id, number) returned :pending
  }

  // It never lets the caller believe that a live revision was turned down.
  claim if status_of returned :approved { fails }

  status = status_of(planner, edit tx, campaign, revision)
  match status {
    :pending => mark_withdrawn(planner, edit tx, campaign, revision)
    :withdrawn => {}
    :approved | :replaced => fail status.conflict()
  }

  Receipt { campaign, revision, status: :withdrawn }
}

// This makes sure that a revision isn't shown, whether it's pending or approved.
fn withdraw(planner: Planner, edit tx: Tx, _: NoBody, campaign: Int, revision: Int) -> Receipt {
  status = status_of(planner, edit tx, campaign, revision)
  match status {
    :pending | :approved => mark_withdrawn(planner, edit tx, campaign, revision)
    :withdrawn => {}
    // Success here would let the caller believe that the campaign had been taken down.
    :replaced => fail status.conflict()
  }

  Receipt { campaign, revision, status: :withdrawn }
}

fn mark_withdrawn(planner: Planner, edit tx: Tx, campaign: Int, revision: Int) {
  tx.must_change("""
    update {access.revisions_for(planner)} set status = 'withdrawn'
    where campaign = {campaign} and revision = {revision}
    """)
}
