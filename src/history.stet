// A table's releases, taken together. The lemmas here hold for any number of releases, if each was
// cleared against all of those before it, as was each later mark. main.stet has the claims that the
// routes work that way.
import ./clearance { Clearance }
import ./grid { Grid, Way, are_totals, is_confidential, is_lone, is_total }
import ./lone_business
import ./mark_check { is_out_of_reach }
import ./proposal { Proposal }
import ./sheet { blanks, is_faithful, shows }
import ./subtraction { Total, are_merged_from, follows, is_in, is_recoverable, is_settled }
import ./table_state { TableState, has_all_earlier }

// `saved` has what was saved for each of these drafts of the table, in the order of their approval.
pub spec fn is_history(table: Grid, drafts: [Proposal], saved: [Clearance]) -> Bool {
  drafts.size == saved.size and every at, draft in drafts {
    is_after(at, draft.table, table, saved)
      and (clearance.clear(draft) is some(cleared) and identical(cleared, saved[at]))
  }
}

// It has the table, with whatever marks that had then, and the `new_cells` of its first `count`
// releases.
pub spec fn is_after(count: Int, view: TableState, table: Grid, saved: [Clearance]) -> Bool {
  0 <= count <= saved.size and grid.is_same_but_for_marks(view.grid, table) and every cell: Size {
    view.released_in.has(cell) == any earlier in 0..count { saved[earlier].new_cells.has(cell) }
  }
}

// The reader has only figures that are on the sheets, and the zeros of cells with no businesses.
pub spec fn has_only_read(reader: [Bool], table: Grid, saved: [Clearance]) -> Bool {
  every cell in 0..reader.size {
    if reader[cell] {
      cell < table.values.size
        and (table.businesses[cell] == 0
          or any release in saved { shows(release.sheet, table, cell) })
    }
  }
}

// Whichever sheets a reader has, and whichever of the table's totals they use, no chain gives them
// a figure that's marked or has too few businesses. The totals may span any number of levels.
// `since_last` has what each request to mark was checked against, since the last approval.
pub proof fn releases_are_safe_together(
  table: Grid,
  drafts: [Proposal],
  saved: [Clearance],
  since_last: [TableState],
  reader: [Bool],
  basic: [Total],
  totals: [Total],
) {
  require is_history(table, drafts, saved), not saved.is_empty()
  require every view in since_last { is_after(saved.size, view, table, saved) }
  require every cell in table.marked {
    drafts[drafts.size - 1].table.grid.marked.has(cell)
      or any view in since_last { is_out_of_reach(view, cell) }
  }

  require has_only_read(reader, table, saved)
  require every total in basic {
    any way: Way { is_total(table, way, total) }
  }

  require are_merged_from(totals, basic)
  claim every cell in 0..table.values.size {
    if is_confidential(table, cell) { not is_recoverable(totals, reader, cell) }
  }

  // The last approval looked at all that has been published.
  (last, new_cells) = (drafts[drafts.size - 1], saved[saved.size - 1].new_cells)
  prove every at, release in saved {
    every cell in 0..table.values.size {
      if shows(release.sheet, table, cell) {
        last.table.released_in.has(cell) or new_cells.has(cell)
      }
    }
  } by {
    prove if shows(release.sheet, table, cell) {
      drafts[at].table.released_in.has(cell) or release.new_cells.has(cell)
    }
  }

  prove every end: List<Bool> {
    if clearance.is_safe_end(end, last.table, new_cells) {
      every cell in 0..table.values.size {
        if is_confidential(last.table.grid, cell) { not is_recoverable(totals, reader, cell) }
      }
    }
  } by {
    grid.marks_change_no_total(last.table.grid, table, last.table.totals.all)
    grid.has_every_total(table, last.table.totals.all, basic, end)
    subtraction.mergers_add_nothing(totals, basic, end, totals.size)
    subtraction.settled_is_final(totals, reader, end)
  }

  // So did each request since then.
  prove every view in since_last {
    every end: List<Bool> {
      if is_settled(view.totals.all, end) and has_all_earlier(end, view) {
        every cell: Size {
          if is_recoverable(totals, reader, cell) { is_in(end, cell) }
        }
      }
    }
  } by {
    grid.marks_change_no_total(view.grid, table, view.totals.all)
    grid.has_every_total(table, view.totals.all, basic, end)
    subtraction.mergers_add_nothing(totals, basic, end, totals.size)
    subtraction.settled_is_final(totals, reader, end)
  }
}

// All that the first `count` sheets show, and the zeros of cells with no businesses.
pub spec fn published(table: Grid, saved: [Clearance], count: Int) -> [Bool] {
  range_list(0, table.businesses.size).map(cell => {
    table.businesses[cell] == 0
      or any at, release in saved { at < count and shows(release.sheet, table, cell) }
  })
}

// If the table has been guarded, and a figure confidential, since its first `since` releases, then
// a lone business that can work the figure out from the first `count` could work it out from those.
pub proof fn guarded_releases_expose_nothing(
  table: Grid,
  drafts: [Proposal],
  saved: [Clearance],
  totals: [Total],
  since: Int,
  count: Int,
  business: Size,
  cell: Size,
) {
  require is_history(table, drafts, saved), are_totals(table, totals)
  require 0 <= since <= count <= drafts.size,
    every at in since..count { drafts[at].table.is_guarded }
  require is_lone(table, business),
    every at in since..count { is_confidential(drafts[at].table.grid, cell) }
  decreases count
  claim if follows(totals, published(table, saved, count), business, cell) {
    follows(totals, published(table, saved, since), business, cell)
  }

  if count > since {
    guarded_releases_expose_nothing(table, drafts, saved, totals, since, count - 1, business, cell)

    last = drafts[count - 1]
    (before, after) = (published(table, saved, count - 1), published(table, saved, count))
    released_means_shown(table, drafts, saved, count - 1)
    prove has_all_earlier(before, last.table)
    prove clearance.has_only_published(after, last.table, saved[count - 1].new_cells)

    // The last of these releases was cleared against those before it.
    prove last.table.tells_no_business(before, after)
    prove not lone_business.is_leak_to(
      business, cell, last.table.totals.all, before, after, last.table.confidential,
    )

    // Its list of the totals gives a reader the same as this one does.
    grid.marks_change_no_total(last.table.grid, table, last.table.totals.all)
    prove every end: List<Bool> {
      if is_settled(totals, end) { is_settled(last.table.totals.all, end) }
    } by {
      grid.has_every_total(table, totals, last.table.totals.all, end)
    }

    prove every end: List<Bool> {
      if is_settled(last.table.totals.all, end) { is_settled(totals, end) }
    } by {
      grid.has_every_total(table, last.table.totals.all, totals, end)
    }
  }
}

// Every figure on every sheet is the table's own for those headings, and once a figure has been
// shown, no later sheet has a blank for it.
pub proof fn releases_agree(table: Grid, drafts: [Proposal], saved: [Clearance]) {
  require is_history(table, drafts, saved)
  claim every release in saved { is_faithful(release.sheet, table) }
  claim every later in 0..saved.size {
    every earlier in 0..later {
      every cell in 0..table.values.size {
        if shows(saved[earlier].sheet, table, cell) { not blanks(saved[later].sheet, table, cell) }
      }
    }
  }

  prove every at, release in saved {
    is_faithful(release.sheet, table) and every cell in 0..table.values.size {
      shows(release.sheet, table, cell) == shows(release.sheet, drafts[at].table.grid, cell)
        and blanks(release.sheet, table, cell) == blanks(release.sheet, drafts[at].table.grid, cell)
    }
  } by {
    sheet.marks_change_no_reading(release.sheet, drafts[at].table.grid, table)
  }
}

// A draft counts a figure as released exactly when an earlier sheet shows it.
pub proof fn released_means_shown(table: Grid, drafts: [Proposal], saved: [Clearance], at: Int) {
  require is_history(table, drafts, saved), 0 <= at < drafts.size
  claim every cell in 0..table.values.size {
    drafts[at].table.released_in.has(cell)
      == any earlier in 0..at { shows(saved[earlier].sheet, table, cell) }
  }
}
