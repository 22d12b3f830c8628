// Editors approve revisions, and either they or merchandisers withdraw them. Both name an exact
// revision, so nobody acts on a plan that was changed after they read it.
import error
import server/db { Tx }
import server/http
import server/verbs { Verbs }
import /src/access { Editor, Planner }
import ./campaigns { Receipt, Status }

pub fn add_routes(edit router: http.Router<Text>) {
  router.change("POST /campaigns/:campaign/revisions/:revision/approve", approve)
  router.change("POST /campaigns/:campaign/revisions/:revision/withdraw", withdraw)
}

fn status_of(planner: Planner, edit tx: Tx, campaign: Int, revision: Int) -> Status {
  error.found(tx.one<Status>("""
    select status from {access.revisions_for(planner)}
    where campaign = {campaign} and revision = {revision}
    """))
}

// The revision takes over from the one that was approved before, in one step.
fn approve(editor: Editor, edit tx: Tx, campaign: Int, revision: Int) -> Receipt {
  revisions = access.revisions_for(editor.as_planner())
  match status_of(editor.as_planner(), edit tx, campaign, revision) {
    :pending => {
      tx.execute("""
        update {revisions} set status = 'replaced'
        where campaign = {campaign} and status = 'approved'
        """)
      tx.must_change("""
        update {revisions} set status = 'approved', approver = {editor.id}
        where campaign = {campaign} and revision = {revision}
        """)
    }
    :approved => {}
    :replaced => fail was_replaced()
    :withdrawn => fail error.conflict("that revision was withdrawn", code: "withdrawn")
  }

  Receipt { campaign, revision, status: :approved }
}

// This rejects a pending revision, or takes an approved one off the storefront.
fn withdraw(planner: Planner, edit tx: Tx, campaign: Int, revision: Int) -> Receipt {
  match status_of(planner, edit tx, campaign, revision) {
    :pending | :approved => tx.must_change("""
      update {access.revisions_for(planner)} set status = 'withdrawn'
      where campaign = {campaign} and revision = {revision}
      """)
    :withdrawn => {}
    // Success here would let the caller believe that the campaign had been taken down.
    :replaced => fail was_replaced()
  }

  Receipt { campaign, revision, status: :withdrawn }
}

fn was_replaced() -> error.Error {
  error.conflict("a later revision has replaced that one", code: "replaced")
}
