// Editors take one banner of an approved revision off the storefront, and bring it back.
import error
import json { Json }
import server/db { Db, Tx }
import server/http
import server/row_ids
import server/verbs { Verbs }
import /src/access { Editor }
import /src/bodies { NoBody }
import /src/names { Slug }
import /src/plan { Plan }
import /src/stored

pub fn add_routes(edit router: http.Router<Text>) {
  router.change("POST /campaigns/:campaign/revisions/:revision/banners/:key/pause", pause)
  router.change("POST /campaigns/:campaign/revisions/:revision/banners/:key/resume", resume)
}

data Pauses is Json { paused: List<Slug> }

// A revision is never deleted, so a repeated request can always be shown its keys.
Pauses is row_ids.Searchable { skip paused }

fn pause(
  editor: Editor,
  edit tx: Tx,
  _: NoBody,
  campaign: Int,
  revision: Int,
  key: Slug,
) -> Pauses {
  set_paused(editor, edit tx, campaign, revision, key, is_paused: true)
}

fn resume(
  editor: Editor,
  edit tx: Tx,
  _: NoBody,
  campaign: Int,
  revision: Int,
  key: Slug,
) -> Pauses {
  set_paused(editor, edit tx, campaign, revision, key, is_paused: false)
}

fn set_paused(
  editor: Editor,
  edit tx: Tx,
  campaign: Int,
  revision: Int,
  key: Slug,
  is_paused: Bool,
) -> Pauses {
  // Its only write is to the revision that was named, once it has found that one to be approved.
  claim never uses Db.write except [save_paused]
  claim before save_paused(_, _, id, number, _) {
    id == campaign
      and number == revision
      and any stored.read_revision(_, _, read_id, read_number) returned found {
        read_id == id and read_number == number and found.summary.status is :approved
      }
  }

  current = stored.read_revision(editor.as_planner(), edit tx, campaign, revision)
  if not current.plan.value.banners.any(banner => banner.key == key) { fail error.not_found() }
  if current.summary.status is not :approved { fail current.summary.status.conflict() }

  paused = paused_after(current.plan.value, current.paused, key, is_paused)
  if paused != current.paused { save_paused(editor, edit tx, campaign, revision, paused) }
  Pauses { paused }
}

// The keys that are paused once this one has been paused or resumed, in the plan's order.
fn paused_after(plan: Plan, paused: [Slug], key: Slug, is_paused: Bool) -> List<Slug> {
  claim result.has(key) == (is_paused and any banner in plan.banners { banner.key == key })
  claim every other in plan.banners {
    if other.key != key { result.has(other.key) == paused.has(other.key) }
  }

  plan.banners
    .map(banner => banner.key)
    .filter(each => if each == key { is_paused } else { paused.has(each) })
}

fn save_paused(editor: Editor, edit tx: Tx, campaign: Int, revision: Int, paused: [Slug]) {
  tx.must_change("""
    update {access.revisions_for(editor.as_planner())} set paused = {paused}::text[]
    where campaign = {campaign} and revision = {revision}
    """)
}
