// The last check before publication. A release can only be saved from a Clearance, and only this
// module can make one.
import ./grid { is_confidential }
import ./proposal { Proposal }
import ./sheet { Sheet, blanks, is_faithful, shows }
import ./subtraction { is_in, is_safe, is_settled, overlaps }

pub check Clearance {
  pub sheet: Sheet,
  pub new_cells: List<Size>,  // Those that it shows, and no earlier release did.
}

// Returns none if the draft leaks, or if its table is guarded and it has an inside leak.
pub fn clear(draft: Proposal) -> Clearance? {
  claim (result is not none)
    == (is_safe(draft.totals.all, draft.public(), draft.confidential)
      and (not draft.is_guarded or draft.tells_no_business(draft.already_known(), draft.public())))

  // It's the sheet that staff were shown, and each figure is the table's own.
  claim if result is some(cleared) {
    cleared.sheet == Sheet(draft) and is_faithful(cleared.sheet, draft.grid)
  }

  // A figure that's shown isn't confidential, and will count as released from now on. No blank is
  // of a figure that has been released.
  claim if result is some(cleared) {
    every cell in 0..draft.grid.values.size {
      if shows(cleared.sheet, draft.grid, cell) {
        not is_confidential(draft.grid, cell)
          and (draft.released_in.has(cell) or cleared.new_cells.has(cell))
      }
    }
  }

  claim if result is some(cleared) {
    every cell in 0..draft.grid.values.size {
      if blanks(cleared.sheet, draft.grid, cell) {
        not draft.released_in.has(cell) and not cleared.new_cells.has(cell)
      }
    }
  }

  // Nothing counts as released that wasn't.
  claim if result is some(cleared) {
    every cell in cleared.new_cells { shows(cleared.sheet, draft.grid, cell) }
  }

  // Whichever of the releases a reader has, no chain gives them a confidential figure.
  claim if result is some(cleared) {
    every reader: List<Bool> {
      if has_only_published(reader, draft, cleared.new_cells) {
        is_safe(draft.totals.all, reader, draft.confidential)
      }
    }
  }

  claim if result is some(cleared) {
    any end: List<Bool> { is_safe_end(end, draft, cleared.new_cells) }
  }

  // On a guarded table, it gives a lone business nothing confidential that the earlier releases
  // didn't.
  claim if result is some(cleared) and draft.is_guarded {
    every before: List<Bool> {
      every after: List<Bool> {
        if has_all_earlier(before, draft) and has_only_published(after, draft, cleared.new_cells) {
          draft.tells_no_business(before, after)
        }
      }
    }
  }

  public = draft.public()
  known = draft.totals.recover(public).known
  if any cell in 0..known.size { known[cell] and draft.confidential[cell] } { return none }
  if draft.is_guarded and not draft.inside_leaks().is_empty() { return none }

  new_cells = draft.cells.filter(cell => public[cell] and not draft.released_in.has(cell))
  prove every reader: List<Bool> {
    if has_only_published(reader, draft, new_cells) {
      is_safe(draft.totals.all, reader, draft.confidential)
    }
  } by {
    subtraction.settled_is_final(draft.totals.all, reader, known)
  }

  prove every before: List<Bool> {
    every after: List<Bool> {
      if draft.is_guarded
          and has_all_earlier(before, draft)
          and has_only_published(after, draft, new_cells) {
        draft.tells_no_business(before, after)
      }
    }
  } by {
    subtraction.more_follows_from_more(draft.totals.all, before, draft.already_known())
    subtraction.more_follows_from_more(draft.totals.all, public, after)
  }

  prove is_safe_end(known, draft, new_cells)
  Clearance { sheet: Sheet(draft), new_cells }
}

// The reader's cells are from earlier releases or the new one, or have no businesses.
pub spec fn has_only_published(reader: [Bool], draft: Proposal, new_cells: [Size]) -> Bool {
  reader.size == draft.grid.businesses.size and every cell in 0..reader.size {
    if reader[cell] {
      draft.released_in.has(cell) or new_cells.has(cell) or draft.grid.businesses[cell] == 0
    }
  }
}

// The reader has every cell of the earlier releases, and those that have no businesses.
pub spec fn has_all_earlier(reader: [Bool], draft: Proposal) -> Bool {
  every cell in 0..draft.grid.businesses.size {
    if draft.released_in.has(cell) or draft.grid.businesses[cell] == 0 { is_in(reader, cell) }
  }
}

// It has all that's public, nothing more follows from it, and none of it is confidential.
pub spec fn is_safe_end(end: [Bool], draft: Proposal, new_cells: [Size]) -> Bool {
  is_settled(draft.totals.all, end)
    and not overlaps(end, draft.confidential)
    and every cell in 0..draft.grid.businesses.size {
      if draft.released_in.has(cell) or new_cells.has(cell) or draft.grid.businesses[cell] == 0 {
        is_in(end, cell)
      }
    }
}
