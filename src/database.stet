// The tables.
import server/db
import server/db_rules
import server/idempotency_sql

pub type Migrations {}

// At startup the server runs any of these that it hasn't run before. To change a table, add a step
// at the end, and never edit one that has run.
pub Migrations is db.Schema {
  steps = [
    db.app_id("fe97f23199b29adf"),
    db.step(
      "create_style",
      """
        create table style (id bigserial primary key, name text not null);
        create unique index style_named_once on style (lower(name))
        """,
    ),
    idempotency_sql.create_table,
    db.step(
      "create_account",
      """
        create table account (
          id bigserial primary key,
          name text not null,
          role text not null check (role in ('field_worker', 'researcher', 'admin')),
          token_hash bytea unique);
        insert into account (name, role) values ('admin', 'admin')
        """,
    ),
    db.step(
      "create_site",
      """
        create table site (
          id bigserial primary key,
          name text not null,
          cell_row integer not null,
          cell_column integer not null,
          latitude numeric(8, 6) not null,
          longitude numeric(9, 6) not null,
          notes text not null);
        create unique index site_named_once on site (lower(name));
        create index site_by_cell on site (cell_row, cell_column)
        """,
    ),
    db.step(
      "create_find",
      """
        create table find (
          id bigserial primary key,
          site_id bigint not null references site,
          style_id bigint not null references style,
          recorded_by bigint not null references account,
          notes text not null);
        create index find_by_site on find (site_id, style_id);
        create index find_by_style on find (style_id)
        """,
    ),
    db.step(
      "create_chronology",
      """
        create table chronology (
          id bigserial primary key,
          name text not null,
          source text not null,
          style_count integer not null,
          published_by bigint not null references account,
          published_at timestamptz not null default now(),
          is_withdrawn boolean not null default false);
        create unique index chronology_named_once on chronology (lower(name));
        create table style_span (
          chronology_id bigint not null references chronology,
          style_id bigint not null references style,
          first_year integer not null,
          last_year integer not null,
          primary key (chronology_id, style_id),
          constraint no_year_zero check (first_year <> 0 and last_year <> 0),
          constraint years_in_order
            check (-20000 <= first_year and first_year <= last_year and last_year <= 20000))
        """,
    ),

    // Once it's published, a chronology can be withdrawn, and nothing else about it can change.
    db_rules.on_update(
      "chronology_is_only_withdrawn",
      "chronology",
      """
        new.is_withdrawn
        and (new.name, new.source, new.style_count, new.published_by, new.published_at)
          = (old.name, old.source, old.style_count, old.published_by, old.published_at)
        """,
    ),
    db_rules.always(
      "chronology_is_whole",
      "chronology",
      "style_count = (select count(*) from style_span where chronology_id = chronology.id)",
    ),
    db_rules.on_update("span_is_never_changed", "style_span", "false"),
    db_rules.on_delete("span_is_never_deleted", "style_span", "false"),

    // A site's public cell is the one that its location is in, with 20 cells to a degree as in
    // grid.stet. Older builds already keep to that.
    db.step(
      "tie_cell_to_location",
      """
        alter table site add constraint cell_has_location
          check (cell_row = floor(latitude * 20) and cell_column = floor(longitude * 20)) not valid
        """,
    ).ignorable(),
    db.step("validate_cells", "alter table site validate constraint cell_has_location").ignorable(),

    // names.stet fills this at each start.
    db.step(
      "create_taken_name",
      """
        create table taken_name (
          kind text not null,
          key text not null,
          holders integer not null,
          primary key (kind, key))
        """,
    ).ignorable(),

    // So changing ADMIN_TOKEN ends every way to sign in as that account.
    db.step(
      "first_admin_has_no_stored_token",
      """
        update account set token_hash = null where id = 1;
        alter table account add constraint token_is_a_setting check (id <> 1 or token_hash is null)
        """,
    ).ignorable(),
  ]
}
