// The tables.
import server/db
import server/idempotency_sql

pub type Migrations {}

// At startup the server runs any of these that it hasn't run before. To change a table, add a step
// at the end, and never edit one that has run.
pub Migrations is db.Schema {
  steps = [
    db.app_id("fe97f23199b29adf"),
    db.step(
      "create_style",
      """
        create table style (id bigserial primary key, name text not null);
        create unique index style_named_once on style (lower(name))
        """,
    ),
    idempotency_sql.create_table,
    db.step(
      "create_account",
      """
        create table account (
          id bigserial primary key,
          name text not null,
          role text not null check (role in ('field_worker', 'researcher', 'admin')),
          token_hash bytea unique);
        insert into account (name, role) values ('admin', 'admin')
        """,
    ),
    db.step(
      "create_site",
      """
        create table site (
          id bigserial primary key,
          name text not null,
          cell_row integer not null,
          cell_column integer not null,
          latitude numeric(8, 6) not null,
          longitude numeric(9, 6) not null,
          notes text not null);
        create unique index site_named_once on site (lower(name));
        create index site_by_cell on site (cell_row, cell_column)
        """,
    ),
    db.step(
      "create_find",
      """
        create table find (
          id bigserial primary key,
          site_id bigint not null references site,
          style_id bigint not null references style,
          recorded_by bigint not null references account,
          notes text not null);
        create index find_by_site on find (site_id, style_id);
        create index find_by_style on find (style_id)
        """,
    ),
  ]
}
