// The route that marks figures as confidential after their table is loaded.
import error
import json { Json }
import server/db { NoNote, Tx }
import server/http { Noted }
import server/verbs { Verbs }
import ./access { Statistician }
import ./grid { CellName }
import ./later_marks
import ./mark_check
import ./request_limits { large_request }
import ./stat_tables

pub fn add_routes(edit router: http.Router<Text>) {
  router.with(large_request, group => {
    // The reply can be too large to keep for a repeat, so it's made afresh each time.
    group.change_then("POST /tables/:id/marks", add, list)
  })
}

data NewMarks is Json { cells: List<CellName> }

// Returns the table's id. This updates each of its drafts and an approval deletes one, so if they
// overlap, one is run again and sees the other.
fn add(statistician: Statistician, edit tx: Tx, id: Int, new: NewMarks) -> Noted<NoNote, Int> {
  // It saves the request's new marks, and changes nothing if there are none.
  claim if succeeds {
    any mark_check.new_marks(_, names) returned added {
      names == new.cells
        and if added.is_empty() {
          later_marks.save never called
        } else {
          later_marks.save(_, _, id, added) returned _
        }
    }
  }

  table = stat_tables.fetch_state(edit tx, statistician.insider, id)
  cells = mark_check.new_marks(table, new.cells)
  if not cells.is_empty() { later_marks.save(edit tx, statistician, id, cells) }
  Noted { note: (), reply: id }
}

data Marked is Json { id: Int, marked: List<CellName> }

// Returns none if the table has since been deleted.
fn list(statistician: Statistician, edit tx: Tx, id: Int) -> Marked? {
  insider = statistician.insider
  table = stat_tables.fetch(edit tx, insider, id) catch error.Error { status: 404, .. } {
    return none
  }

  Marked { id, marked: table.marked_names() }
}
