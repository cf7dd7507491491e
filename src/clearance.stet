// The last check before publication. A release can only be saved from a Clearance, and only this
// module can make one.
import ./grid { is_confidential }
import ./proposal { Proposal }
import ./sheet { Sheet, blanks, is_faithful, shows }
import ./subtraction { is_in, is_safe, is_settled, overlaps }
import ./table_state { TableState, has_all_earlier }

pub check Clearance {
  pub sheet: Sheet,
  pub new_cells: List<Size>,  // Those that it shows, and no earlier release did.
}

// Returns none if the draft leaks, or if its table is guarded and it has an inside leak.
pub fn clear(draft: Proposal) -> Clearance? {
  claim (result is not none)
    == (is_safe(draft.table.totals.all, draft.public(), draft.table.confidential)
      and (not draft.table.is_guarded
        or draft.table.tells_no_business(draft.table.already_known(), draft.public())))

  // It's the sheet that staff were shown, and each figure is the table's own.
  claim if result is some(cleared) {
    cleared.sheet == Sheet(draft) and is_faithful(cleared.sheet, draft.table.grid)
  }

  // A figure that's shown isn't confidential, and will count as released from now on. No blank is
  // of a figure that has been released.
  claim if result is some(cleared) {
    every cell in 0..draft.table.grid.values.size {
      if shows(cleared.sheet, draft.table.grid, cell) {
        not is_confidential(draft.table.grid, cell)
          and (draft.table.released_in.has(cell) or cleared.new_cells.has(cell))
      }
    }
  }

  claim if result is some(cleared) {
    every cell in 0..draft.table.grid.values.size {
      if blanks(cleared.sheet, draft.table.grid, cell) {
        not draft.table.released_in.has(cell) and not cleared.new_cells.has(cell)
      }
    }
  }

  // Nothing counts as released that wasn't.
  claim if result is some(cleared) {
    every cell in cleared.new_cells { shows(cleared.sheet, draft.table.grid, cell) }
  }

  // Whichever of the releases a reader has, no chain gives them a confidential figure.
  claim if result is some(cleared) {
    every reader: List<Bool> {
      if has_only_published(reader, draft.table, cleared.new_cells) {
        is_safe(draft.table.totals.all, reader, draft.table.confidential)
      }
    }
  }

  claim if result is some(cleared) {
    any end: List<Bool> { is_safe_end(end, draft.table, cleared.new_cells) }
  }

  // On a guarded table, it gives a lone business nothing confidential that the earlier releases
  // didn't.
  claim if result is some(cleared) and draft.table.is_guarded {
    every before: List<Bool> {
      every after: List<Bool> {
        if has_all_earlier(before, draft.table)
            and has_only_published(after, draft.table, cleared.new_cells) {
          draft.table.tells_no_business(before, after)
        }
      }
    }
  }

  table = draft.table
  public = draft.public()
  known = table.totals.recover(public).known
  if any cell in 0..known.size { known[cell] and table.confidential[cell] } { return none }
  if table.is_guarded and not draft.inside_leaks().is_empty() { return none }

  new_cells = draft.cells.filter(cell => public[cell] and not table.released_in.has(cell))
  prove every reader: List<Bool> {
    if has_only_published(reader, table, new_cells) {
      is_safe(table.totals.all, reader, table.confidential)
    }
  } by {
    subtraction.settled_is_final(table.totals.all, reader, known)
  }

  prove every before: List<Bool> {
    every after: List<Bool> {
      if table.is_guarded
          and has_all_earlier(before, table)
          and has_only_published(after, table, new_cells) {
        table.tells_no_business(before, after)
      }
    }
  } by {
    subtraction.more_follows_from_more(table.totals.all, before, table.already_known())
    subtraction.more_follows_from_more(table.totals.all, public, after)
  }

  prove is_safe_end(known, table, new_cells)
  Clearance { sheet: Sheet(draft), new_cells }
}

// The reader's cells are from earlier releases or the new one, or have no businesses.
pub spec fn has_only_published(reader: [Bool], table: TableState, new_cells: [Size]) -> Bool {
  reader.size == table.grid.businesses.size and every cell in 0..reader.size {
    if reader[cell] {
      table.released_in.has(cell) or new_cells.has(cell) or table.grid.businesses[cell] == 0
    }
  }
}

// It has all that's public, nothing more follows from it, and none of it is confidential.
pub spec fn is_safe_end(end: [Bool], table: TableState, new_cells: [Size]) -> Bool {
  is_settled(table.totals.all, end)
    and not overlaps(end, table.confidential)
    and every cell in 0..table.grid.businesses.size {
      if table.released_in.has(cell) or new_cells.has(cell) or table.grid.businesses[cell] == 0 {
        is_in(end, cell)
      }
    }
}
