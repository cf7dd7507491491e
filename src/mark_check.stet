// Decides which marks a request adds to a table that's already loaded.
import error
import ./classification { invalid }
import ./grid { CellName, Grid, is_named }
import ./subtraction { is_in, is_recoverable, is_settled }
import ./table_state { TableState, has_all_earlier }

// Returns the named cells that aren't marked yet, once each. Fails with a 400 or a 409 that says
// which cell can't be marked.
pub fn new_marks(table: TableState, names: [CellName]) -> List<Size> {
  claim succeeds == every name in names {
    any cell in 0..table.grid.values.size {
      is_named(table.grid, cell, name.region, name.industry)
        and table.grid.businesses[cell] > 0
        and not is_recoverable(table.totals.all, table.already_known(), cell)
    }
  }

  claim if succeeds {
    every cell: Size {
      result.has(cell)
        == (not table.grid.marked.has(cell)
          and any name in names { is_named(table.grid, cell, name.region, name.industry) })
    }
  }

  // A mark is never a promise that has already been broken.
  claim if succeeds {
    every cell in result { is_out_of_reach(table, cell) }
  }

  cells = cells_named(table.grid, names)

  // No blank can take back a figure that readers have. As a mark, it would be a leak in every
  // draft.
  known = table.totals.recover(table.already_known()).known
  if cells.find_where(cell => known[cell]) is some(at) {
    reason = error.conflict(
      "has been released, or can be worked out from the releases",
      code: "already_known",
    )
    fail error.with_field(reason, "cells[{at}]")
  }

  Set.of(cells).keys().filter(cell => not table.grid.marked.has(cell))
}

// A reader who has all of the releases runs out of steps without this cell.
pub spec fn is_out_of_reach(table: TableState, cell: Size) -> Bool {
  any end: List<Bool> {
    is_settled(table.totals.all, end) and has_all_earlier(end, table) and not is_in(end, cell)
  }
}

// Fails with a 400 at the first name that isn't of a figure with businesses.
fn cells_named(table: Grid, names: [CellName]) -> List<Size> {
  claim succeeds == every name in names {
    any cell in 0..table.values.size {
      is_named(table, cell, name.region, name.industry) and table.businesses[cell] > 0
    }
  }

  claim if succeeds {
    result.size == names.size and every at, name in names {
      table.find(name.region, name.industry) == some(result[at])
        and table.businesses[result[at]] > 0
    }
  }

  var cells = List<Size>()
  for at, name in names {
    cell =
      table.find(name.region, name.industry) else fail invalid("cells[{at}]", "isn't in the table")
    if table.is_empty(cell) { fail invalid("cells[{at}]", "has no businesses") }
    cells.push(cell)
  }

  cells
}
