// Editors approve revisions, and either they or merchandisers reject or withdraw them. Each names
// an exact revision, so nobody acts on a plan that was changed after they read it.
import error
import json { Json }
import server/db { Db, Tx }
import server/http
import server/row_ids
import server/verbs { Verbs }
import /src/access { Editor, Planner }
import /src/bodies { NoBody }
import /src/names { Slug }
import /src/schedule { Campaign }
import ./campaigns { Receipt, Status, StoredRevision }

pub fn add_routes(edit router: http.Router<Text>) {
  router.change("POST /campaigns/:campaign/revisions/:revision/approve", approve)
  router.change("POST /campaigns/:campaign/revisions/:revision/reject", reject)
  router.change("POST /campaigns/:campaign/revisions/:revision/withdraw", withdraw)
}

fn status_of(planner: Planner, edit tx: Tx, campaign: Int, revision: Int) -> Status {
  error.found(tx.one<Status>("""
    select status from {access.revisions_for(planner)}
    where campaign = {campaign} and revision = {revision}
    """))
}

data Approval is Json { campaign: Int, revision: Int, status: Status, paused: List<Slug> }

// A revision is never deleted, so a repeated request can always be shown its keys.
Approval is row_ids.Searchable { skip paused }

// The revision takes over from the one that was approved before, in one step.
fn approve(editor: Editor, edit tx: Tx, _: NoBody, campaign: Int, revision: Int) -> Approval {
  planner = editor.as_planner()
  status = approvable_status(planner, edit tx, campaign, revision)
  paused = paused_once_approved(planner, edit tx, campaign, revision)
  if status is :pending {
    revisions = access.revisions_for(planner)
    tx.execute("""
      update {revisions} set status = 'replaced' where campaign = {campaign} and status = 'approved'
      """)
    tx.must_change("""
      update {revisions} set status = 'approved', approver = {editor.id}, paused = {paused}::text[]
      where campaign = {campaign} and revision = {revision}
      """)
  }

  Approval { campaign, revision, status: :approved, paused }
}

// Reads a revision as it would be once it's approved. It refuses the same ones as `approve`.
pub fn read_approvable(planner: Planner, edit tx: Tx, campaign: Int, revision: Int) -> Campaign {
  status = approvable_status(planner, edit tx, campaign, revision)
  stored = campaigns.read_revision(planner, edit tx, campaign, revision)
  paused = if status is :pending {
    paused_once_approved(planner, edit tx, campaign, revision)
  } else {
    stored.paused
  }

  Campaign { id: campaign, revision, plan: stored.plan.value, paused }
}

fn approvable_status(planner: Planner, edit tx: Tx, campaign: Int, revision: Int) -> Status {
  status = status_of(planner, edit tx, campaign, revision)
  match status {
    :pending | :approved => status
    :replaced => fail was_replaced()
    :withdrawn => fail was_withdrawn()
  }
}

// The pauses that the revision keeps from its campaign's approved one, which may be itself.
fn paused_once_approved(planner: Planner, edit tx: Tx, campaign: Int, revision: Int) -> List<Slug> {
  live = tx.one<StoredRevision>("""
    select * from {access.approved_revisions()}
    where campaign = {campaign} and cardinality(paused) > 0
    """)
    else return []
  if live.summary.revision == revision { return live.paused }

  next = campaigns.read_revision(planner, edit tx, campaign, revision)
  next.plan.value.pauses_kept_from(live.plan.value, live.paused)
}

// This turns down a draft. If an editor has since approved it, it stays on the storefront.
fn reject(planner: Planner, edit tx: Tx, _: NoBody, campaign: Int, revision: Int) -> Receipt {
  // Its only write is to the revision that was named, once it has found that one to be pending.
  claim never uses Db.write except [mark_withdrawn]
  claim before mark_withdrawn(_, _, id, number) {
    id == campaign and number == revision and last status_of(_, _, id, number) returned :pending
  }

  // It never lets the caller believe that a live revision was turned down.
  claim if status_of returned :approved { fails }

  match status_of(planner, edit tx, campaign, revision) {
    :pending => mark_withdrawn(planner, edit tx, campaign, revision)
    :withdrawn => {}
    :approved => fail error.conflict("that revision has been approved", code: "approved")
    :replaced => fail was_replaced()
  }

  Receipt { campaign, revision, status: :withdrawn }
}

// This makes sure that a revision isn't shown, whether it's pending or approved.
fn withdraw(planner: Planner, edit tx: Tx, _: NoBody, campaign: Int, revision: Int) -> Receipt {
  match status_of(planner, edit tx, campaign, revision) {
    :pending | :approved => mark_withdrawn(planner, edit tx, campaign, revision)
    :withdrawn => {}
    // Success here would let the caller believe that the campaign had been taken down.
    :replaced => fail was_replaced()
  }

  Receipt { campaign, revision, status: :withdrawn }
}

fn mark_withdrawn(planner: Planner, edit tx: Tx, campaign: Int, revision: Int) {
  tx.must_change("""
    update {access.revisions_for(planner)} set status = 'withdrawn'
    where campaign = {campaign} and revision = {revision}
    """)
}

pub fn was_replaced() -> error.Error {
  error.conflict("a later revision has replaced that one", code: "replaced")
}

pub fn was_withdrawn() -> error.Error {
  error.conflict("that revision was withdrawn", code: "withdrawn")
}
