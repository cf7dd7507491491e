// Decides which marks a request adds to a table that's already loaded.
import error
import ./classification { invalid }
import ./grid { CellName, Grid }
import ./proposal { Proposal }

// Returns the named cells that aren't marked yet, once each. `released` has the table and all of
// its releases. Fails with a 400 or a 409 that says which cell can't be marked.
pub fn new_marks(released: Proposal, names: [CellName]) -> List<Size> {
  cells = cells_named(released.grid, names)

  // No blank can take back a figure that readers have. As a mark, it would be a leak in every
  // draft.
  known = released.totals.recover(released.already_known()).known
  if cells.find_where(cell => known[cell]) is some(at) {
    reason = error.conflict(
      "has been released, or can be worked out from the releases",
      code: "already_known",
    )
    fail error.with_field(reason, "cells[{at}]")
  }

  Set.of(cells).keys().filter(cell => not released.grid.marked.has(cell))
}

// Fails with a 400 at the first name that isn't of a figure with businesses.
fn cells_named(table: Grid, names: [CellName]) -> List<Size> {
  var cells = List<Size>()
  for at, name in names {
    cell =
      table.find(name.region, name.industry) else fail invalid("cells[{at}]", "isn't in the table")
    if table.is_empty(cell) { fail invalid("cells[{at}]", "has no businesses") }
    cells.push(cell)
  }

  cells
}
