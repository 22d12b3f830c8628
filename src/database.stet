// The tables.
import server/db
import server/idempotency_sql

pub type Migrations {}

// At startup the server runs any of these that it hasn't run before. To change a table, add a step
// at the end, and never edit one that has run.
pub Migrations is db.Schema {
  steps = [
    // Another app has another id, so neither starts on the other's database. Only change it if you
    // copy this project to begin a new app.
    db.app_id("a9530dd542e44e4b"),
    idempotency_sql.create_table,
    db.step(
      "create_account",
      """
        create table account (
          id bigserial primary key,
          name text not null,
          role text not null,
          token_hash bytea unique)
        """,
    ),
    db.step(
      "create_item",
      """
        create table item (
          kind text not null check (kind in ('product', 'offer')),
          key text not null,
          availability jsonb not null,
          primary key (kind, key))
        """,
    ),
    db.step(
      "create_page",
      """
        create table page (name text primary key, positions text[] not null)
        """,
    ),
  ]
}
