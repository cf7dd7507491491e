// Saves and reads the marks that a table gains after its load. mark_check.stet decides which may be
// added.
import server/db { Tx }
import ./access { Insider, Statistician }

// Also moves each of the table's drafts up one revision.
pub fn save(edit tx: Tx, statistician: Statistician, table_id: Int, cells: [Size]) {
  tx.execute("""
    insert into {access.writable_marks(statistician)} (table_id, cells, marked_by)
    values ({table_id}, {cells}::int8[], {statistician.id})
    """)
  tx.execute("""
    update {access.writable_drafts(statistician)} set revision = revision + 1
    where table_id = {table_id}
    """)
}

pub fn fetch(edit tx: Tx, insider: Insider, table_id: Int) -> List<Size> {
  tx.all<List<Size>>("select cells from {access.marks(insider)} where table_id = {table_id}")
    .flat_map(cells => copy cells)
}
