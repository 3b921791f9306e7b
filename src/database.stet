// The tables, and the rules that the database keeps about their rows.
import server/db
import server/idempotency_sql

pub type Migrations {}

// At startup the server runs any of these that it hasn't run before. To change a table, add a step
// at the end, and never edit one that has run.
pub Migrations is db.Schema {
  steps = [
    // Another app has another id, so neither starts on the other's database.
    db.app_id("40836b4b432459b6"),
    idempotency_sql.create_table,
    db.step(
      "create_account",
      """
        create table account (
          id bigserial primary key,
          name text not null,
          role text not null check (role in ('dealer', 'reviewer', 'admin')),
          token_hash bytea unique);
        insert into account (name, role) values ('admin', 'admin')
        """,
    ),
    db.step(
      "create_catalog",
      """
        create table product (
          id bigserial primary key,
          sku text not null unique,
          name text not null);
        create table price_cut (
          id bigserial primary key,
          product_id bigint not null references product,
          effective_on date not null,
          old_price numeric(12, 2) not null,
          new_price numeric(12, 2) not null check (new_price >= 0 and new_price < old_price),
          shipped_since date check (shipped_since < effective_on));
        create unique index one_cut_a_day on price_cut (product_id, effective_on)
        """,
    ),
  ]
}
