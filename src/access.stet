// Who is calling, and which rows they may reach. A statement takes each table from one of these
// functions, so a handler can only write what its caller's role allows.

import error
import json { Json }
import keys
import sql { Row }
import server/auth
import server/http { SignedIn, Staff }
import server/tables
import server/verbs { NoDatabase }

// ## Callers

// An account has one job, and no role includes another's.
pub type Role = storefront | catalog | merchandiser | editor
pub Role is Json
pub Role is Row

// The library knows a role by its number. The admin, who is its `Staff`, has no account.
pub const admin_role: Int = Role.all.size

data TokenOwner is Row { id: Int, role: Role }

// The admin's token is a setting. Every other is stored, as its hash.
pub fn sign_in(request: http.SignInRequest, admin_token: keys.Key) -> auth.SignIn<Text> {
  proof = auth.verify_key("ADMIN_TOKEN", request.bearer(), admin_token) catch e {
    return auth.key_unavailable(e)
  }

  if proof is not none {
    return auth.by_proof_lookup(proof, _ => :found("admin", admin_role))
  }

  auth.by_hash(request.bearer(), hash => {
    owner = Accounts.whole().find_by_token<TokenOwner>("token_hash", hash) else return :unknown
    :found("{owner.id}", Int(owner.role))
  })
}

fn require_role(caller: SignedIn<Text>, allowed: [Role]) {
  if not allowed.any(role => Int(role) == caller.role) { fail error.forbidden() }
}

// One of the teams that look after products and offers.
pub check CatalogTeam {}

pub CatalogTeam is verbs.Caller<Text> {
  checks = ["catalog"]
  fn admit(take by: SignedIn<Text>, _given: (), edit _tx: NoDatabase) -> CatalogTeam {
    require_role(by, [:catalog])
    CatalogTeam {}
  }
}

pub check Merchandiser { pub readonly id: Int }

pub Merchandiser is verbs.Caller<Text> {
  checks = ["merchandiser"]
  fn admit(take by: SignedIn<Text>, _given: (), edit _tx: NoDatabase) -> Merchandiser {
    require_role(by, [:merchandiser])
    Merchandiser { id: account_id(by) }
  }
}

pub check Editor { pub readonly id: Int }

pub Editor is verbs.Caller<Text> {
  checks = ["editor"]
  fn admit(take by: SignedIn<Text>, _given: (), edit _tx: NoDatabase) -> Editor {
    require_role(by, [:editor])
    Editor { id: account_id(by) }
  }
}

// A merchandiser or an editor. Only they see plans that haven't been approved.
pub check Planner {}

pub Planner is verbs.Caller<Text> {
  checks = ["merchandiser or editor"]
  fn admit(take by: SignedIn<Text>, _given: (), edit _tx: NoDatabase) -> Planner {
    require_role(by, [:merchandiser, :editor])
    Planner {}
  }
}

pub fn Merchandiser.as_planner(self) -> Planner { Planner {} }
pub fn Editor.as_planner(self) -> Planner { Planner {} }

// They may ask what new dates for a product or an offer would do.
pub check PlannerOrCatalog {}

pub PlannerOrCatalog is verbs.Caller<Text> {
  checks = ["merchandiser, editor or catalog"]
  fn admit(take by: SignedIn<Text>, _given: (), edit _tx: NoDatabase) -> PlannerOrCatalog {
    require_role(by, [:merchandiser, :editor, :catalog])
    PlannerOrCatalog {}
  }
}

// Anyone who's signed in may look at a page, but only a planner may ask for a preview of it.
pub check Viewer { pub readonly preview: Preview? }

// The list is as it was sent, since 403 comes before any complaint about it.
pub data Preview { planner: Planner, list: Text }

data PreviewQuery is http.Query { preview: Text? = none }
data ViewerInputs { query: PreviewQuery }

pub Viewer is verbs.Caller<Text> {
  checks = ["merchandiser or editor, for a preview"]
  fn admit(take by: SignedIn<Text>, given: ViewerInputs, edit _tx: NoDatabase) -> Viewer {
    list = given.query.preview else return Viewer { preview: none }
    require_role(by, [:merchandiser, :editor])
    Viewer { preview: Preview { planner: Planner {}, list } }
  }
}

fn account_id(caller: SignedIn<Text>) -> Int {
  caller.id.to_int() else panic("everyone but the admin has an account")
}

// ## Tables
// The service has one retailer, so no row has an owner.

pub type Accounts {}

Accounts is tables.Shared {
  name = "account"
  fixed = ["role"]
}

pub fn accounts_for(_: Staff<Text>) -> sql.Writable<Accounts, sql.Everyone> { Accounts.rows() }

pub type Items {}
Items is tables.Shared { name = "item" }

pub fn items() -> sql.Rows<Items> { Items.rows().read_only() }

pub fn items_for(_: CatalogTeam) -> sql.Writable<Items, sql.Everyone> { Items.rows() }

pub type Pages {}
Pages is tables.Shared { name = "page" }

pub fn pages() -> sql.Rows<Pages> { Pages.rows().read_only() }

pub fn pages_for(_: Staff<Text>) -> sql.Writable<Pages, sql.Everyone> { Pages.rows() }

pub type Campaigns {}
Campaigns is tables.Shared { name = "campaign" }

pub fn campaigns_for(_: Merchandiser) -> sql.Writable<Campaigns, sql.Everyone> { Campaigns.rows() }

pub type Revisions {}

Revisions is tables.Shared {
  name = "revision"
  fixed = ["campaign", "revision", "author", "name", "plan"]
}

pub fn revisions_for(_: Planner) -> sql.Writable<Revisions, sql.Everyone> { Revisions.rows() }

// All that shoppers may be shown.
pub fn approved_revisions() -> sql.Rows<Revisions> {
  Revisions.rows().where("status = 'approved'").read_only()
}

pub type Placements {}
Placements is tables.Shared { name = "placement" }

pub fn placements() -> sql.Rows<Placements> { Placements.rows().read_only() }

pub fn placements_for(_: Merchandiser) -> sql.Writable<Placements, sql.Everyone> {
  Placements.rows()
}
