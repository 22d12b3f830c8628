// The tables.
import server/db
import server/db_rules
import server/idempotency_sql

pub type Migrations {}

// At startup the server runs any of these that it hasn't run before. To change a table, add a step
// at the end, and never edit one that has run.
pub Migrations is db.Schema {
  steps = [
    // Another app has another id, so neither starts on the other's database. Only change it if you
    // copy this project to begin a new app.
    db.app_id("a9530dd542e44e4b"),
    idempotency_sql.create_table,
    db.step(
      "create_account",
      """
        create table account (
          id bigserial primary key,
          name text not null,
          role text not null,
          token_hash bytea unique)
        """,
    ),
    db.step(
      "create_item",
      """
        create table item (
          kind text not null check (kind in ('product', 'offer')),
          key text not null,
          availability jsonb not null,
          primary key (kind, key))
        """,
    ),
    db.step(
      "create_page",
      """
        create table page (name text primary key, positions text[] not null)
        """,
    ),
    db.step(
      "create_campaign",
      """
        create table campaign (id bigserial primary key);
        create table revision (
          campaign bigint not null references campaign,
          revision bigint not null,
          status text not null default 'pending'
            check (status in ('pending', 'approved', 'replaced', 'withdrawn')),
          author bigint not null references account,
          written_at timestamptz not null default now(),
          name text not null,
          plan jsonb not null,
          primary key (campaign, revision));
        create unique index one_pending on revision (campaign) where status = 'pending';
        create unique index one_approved on revision (campaign) where status = 'approved'
        """,
    ),
    db.step(
      "add_approver",
      """
        alter table revision add approver bigint references account
        """,
    ),
    db_rules.always(
      "approved_by_an_editor",
      "revision",
      """
        status <> 'approved'
          or exists (select 1 from account where id = revision.approver and role = 'editor')
        """,
    ),
    db_rules.on_update("plan_is_final", "revision", "new.plan = old.plan"),
    // A revision's plan has its placements in full. These rows are for finding the plans that
    // matter to a page and a time, without reading the rest.
    db.step(
      "create_placement",
      """
        create table placement (
          campaign bigint not null,
          revision bigint not null,
          page text not null,
          starts_at timestamptz not null,
          ends_at timestamptz,
          foreign key (campaign, revision) references revision);
        create index placement_by_page on placement (page, coalesce(ends_at, 'infinity'));
        create index placement_by_revision on placement (campaign, revision)
        """,
    ),
    // The keys of the revision's paused banners, in its plan's order. An older build would show
    // them, so it must not start.
    db.step(
      "add_paused",
      """
        alter table revision add paused text[] not null default array[]::text[]
        """,
    ).block_rollback(),
  ]
}
