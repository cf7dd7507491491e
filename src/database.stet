// The SQL tables.
import server/db
import server/db_rules
import server/idempotency_sql

pub type Migrations {}

// At startup the server runs any of these that it hasn't run before. To change a table, add a step
// at the end, and never edit one that has run.
pub Migrations is db.Schema {
  steps = [
    db.app_id("933038a3999a6a88"),
    idempotency_sql.create_table,
    db.step(
      "create_account",
      """
        create table account (
          id bigserial primary key,
          name text not null,
          role text not null,
          token_hash bytea unique);
        insert into account (name, role) values ('admin', 'admin')
        """,
    ),
    // `figures` and `businesses` have an item for each cell, in the order that grid.stet gives.
    db.step(
      "create_stat_table",
      """
        create table stat_table (
          id bigserial primary key,
          name text not null unique,
          min_businesses bigint not null,
          regions jsonb not null,
          industries jsonb not null,
          figures bigint[] not null,
          businesses bigint[] not null,
          loaded_by bigint not null references account)
        """,
    ),
    db_rules.on_update("stat_table_never_changes", "stat_table", "false"),
    // `regions` and `industries` are positions in the table's lists, and `blanks` are its cells.
    db.step(
      "create_draft",
      """
        create table draft (
          id bigserial primary key,
          table_id bigint not null references stat_table on delete cascade,
          title text not null,
          regions bigint[] not null,
          industries bigint[] not null,
          blanks bigint[] not null default array[]::bigint[],
          revision bigint not null default 1,
          drafted_by bigint not null references account);
        create index draft_by_table on draft (table_id)
        """,
    ),
    // `sheet` is what was published. `new_cells` are those that no earlier release had shown.
    db.step(
      "create_release",
      """
        create table release (
          id bigserial primary key,
          table_id bigint not null references stat_table,
          number bigint not null,
          title text not null,
          sheet jsonb not null,
          new_cells bigint[] not null,
          draft_id bigint not null unique,
          drafted_by bigint not null references account,
          approved_by bigint not null references account,
          approved_at timestamptz not null default now(),
          constraint releases_take_turns unique (table_id, number),
          constraint approved_by_another check (approved_by <> drafted_by))
        """,
    ),
    db_rules.on_update("release_never_changes", "release", "false"),
    db_rules.on_delete("release_is_never_forgotten", "release", "false"),
    db.step(
      "index_stat_table_by_total",
      """
        create index concurrently if not exists stat_table_by_total
        on stat_table ((figures[1]), (businesses[1]))
        """,
    ),
    // These ids have no foreign key, since the list stays as it is if one of them is deleted.
    db.step(
      "add_stat_table_separate_from",
      "alter table stat_table add column separate_from bigint[] not null default array[]::bigint[]",
    ),
    db.step("drop_stat_table_by_total", "drop index concurrently if exists stat_table_by_total"),
    // `marked` lists cells. An older build would publish them, so it must not start.
    db.step(
      "add_stat_table_marked",
      "alter table stat_table add column marked bigint[] not null default array[]::bigint[]",
    ).block_rollback(),
    // A table is guarded if it has a row here. An older build would ignore that, so it must not
    // start.
    //
    // Nothing reads `earlier_releases`, but it has to stay. To fill it in, a guard has to count its
    // table's releases, and that read is what makes it conflict with an approval that has already
    // begun (guard_routes.stet). Older builds that may still be running write it too.
    db.step(
      "create_guard",
      """
        create table guard (
          table_id bigint primary key references stat_table on delete cascade,
          earlier_releases bigint not null,
          guarded_by bigint not null references account)
        """,
    ).block_rollback(),
    db_rules.on_update("guard_never_changes", "guard", "false"),
    db_rules.on_delete(
      "guard_is_never_lifted",
      "guard",
      "not exists (select 1 from stat_table where id = old.table_id)",
    ),
    // Each row has the cells that one request marked after its table was loaded. An older build
    // would publish them, so it must not start.
    db.step(
      "create_later_marks",
      """
        create table later_marks (
          id bigserial primary key,
          table_id bigint not null references stat_table on delete cascade,
          cells bigint[] not null,
          marked_by bigint not null references account);
        create index later_marks_by_table on later_marks (table_id)
        """,
    ).block_rollback(),
    db_rules.on_update("later_marks_never_change", "later_marks", "false"),
    db_rules.on_delete(
      "later_marks_are_never_lifted",
      "later_marks",
      "not exists (select 1 from stat_table where id = old.table_id)",
    ),
    // Only ADMIN_TOKEN signs in as account 1, so that changing it shuts out whoever had it.
    db.step(
      "end_first_account_token",
      """
        alter table account
          add constraint uses_admin_token check (id <> 1 or token_hash is null) not valid;
        update account set token_hash = null where id = 1
        """,
    ),
  ]
}
