// Saves and reads the guards on tables.
import sql
import server/db { Tx }
import ./access { Guards, Insider, Officer, Statistician }

pub fn save_at_load(edit tx: Tx, statistician: Statistician, table_id: Int) {
  insert(edit tx, access.guards_for_loading(statistician), table_id, 0, statistician.id)
}

pub fn save_later(edit tx: Tx, officer: Officer, table_id: Int, earlier_releases: Int) {
  insert(edit tx, access.writable_guards(officer), table_id, earlier_releases, officer.id)
}

// A table that's already guarded keeps the guard that it has.
fn insert(
  edit tx: Tx,
  rows: sql.Writable<Guards, sql.Everyone>,
  table_id: Int,
  earlier_releases: Int,
  guarded_by: Int,
) {
  tx.execute("""
    insert into {rows} (table_id, earlier_releases, guarded_by)
    values ({table_id}, {earlier_releases}, {guarded_by})
    on conflict (table_id) do nothing
    """)
}

pub fn is_guarded(edit tx: Tx, insider: Insider, table_id: Int) -> Bool {
  found = tx.one<Int>("select table_id from {access.guards(insider)} where table_id = {table_id}")
  found is not none
}

// A load's guard is by its statistician, and any other is by an officer.
pub fn is_guarded_since_load(edit tx: Tx, insider: Insider, table_id: Int) -> Bool {
  found = tx.one<Int>("""
    select table_id from {access.guards(insider)} join {access.tables(insider)} on id = table_id
    where id = {table_id} and guarded_by <> loaded_by
    """)
  found is not none
}
