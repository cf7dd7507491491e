// What the public sees of a table. It has no counts of businesses, and all of its blanks look
// alike.
import json { Json }
import ./classification { Category }
import ./grid { Grid, industry_of, is_named, region_of }
import ./proposal { Proposal }

// `figures` has a row for each region and a column for each industry, with null for a blank.
pub data Sheet { regions: List<Category>, industries: List<Category>, figures: List<List<Int?>> }
pub Sheet is Json { is_saved = true }

pub fn Sheet.new(draft: Proposal) -> Sheet {
  // The headings are the ones that the draft asked for, in its order.
  claim result.regions == draft.layout.regions.map(at => draft.table.grid.regions.categories[at])
  claim result.industries
    == draft.layout.industries.map(at => draft.table.grid.industries.categories[at])

  claim every row, region in draft.layout.regions {
    every column, industry in draft.layout.industries {
      entry(result, row, column) == draft.figure(draft.table.grid.cell(region, industry))
    }
  }

  claim is_faithful(result, draft.table.grid)
  claim every cell in 0..draft.table.grid.values.size {
    shows(result, draft.table.grid, cell)
        == (draft.cells.has(cell) and draft.figure(cell) is not none)
      and blanks(result, draft.table.grid, cell)
        == (draft.cells.has(cell) and draft.figure(cell) is none)
  }

  (table, layout) = (draft.table.grid, draft.layout)
  sheet = Sheet {
    regions: layout.regions.map(at => table.regions.categories[at]),
    industries: layout.industries.map(at => table.industries.categories[at]),
    figures: layout.regions.map(region => {
      layout.industries.map(industry => draft.figure(table.cell(region, industry)))
    }),
  }

  // No two categories have the same code, so a pair of headings names just one cell.
  prove every row, region in layout.regions {
    every column, industry in layout.industries {
      every cell in 0..table.values.size {
        is_at(sheet, table, row, column, cell)
            == (region_of(table, cell) == region and industry_of(table, cell) == industry)
          and if is_at(sheet, table, row, column, cell) {
            entry(sheet, row, column) == draft.figure(cell)
          }
      }
    }
  }

  prove every cell in draft.cells {
    any row in 0..sheet.regions.size {
      any column in 0..sheet.industries.size { is_at(sheet, table, row, column, cell) }
    }
  }

  sheet
}

// Two drafts with the same headings, the same blanks and the same figures elsewhere have the same
// sheet. So it doesn't depend on a withheld figure, a count of businesses or the reason for a
// blank.
pub proof fn withheld_makes_no_difference(one: Proposal, other: Proposal) {
  require one.table.grid.regions.categories == other.table.grid.regions.categories
  require one.table.grid.industries.categories == other.table.grid.industries.categories
  require one.layout == other.layout
  claim if Sheet(one) returns first and Sheet(other) returns second {
    if every cell in one.cells { one.figure(cell) == other.figure(cell) } { first == second }
  }

  if Sheet(one) returns first
      and Sheet(other) returns second
      and every cell in one.cells { one.figure(cell) == other.figure(cell) } {
    prove first.regions == second.regions and first.industries == second.industries
    prove every row in 0..first.regions.size {
      every column in 0..first.industries.size {
        entry(first, row, column) == entry(second, row, column)
      }
    } by {
      spec cell = one.table.grid.cell(one.layout.regions[row], one.layout.industries[column])
      prove one.cells.has(cell)
      prove cell == other.table.grid.cell(one.layout.regions[row], one.layout.industries[column])
    }

    prove every row in 0..first.regions.size { first.figures[row] == second.figures[row] } by {
      prove every column in 0..first.industries.size {
        first.figures[row][column] == entry(first, row, column)
          and second.figures[row][column] == entry(second, row, column)
      }
    }
  }
}

// ## What a sheet says to a reader, who goes by its headings

// The headings of this row and this column name the table's cell.
pub spec fn is_at(sheet: Sheet, table: Grid, row: Int, column: Int, cell: Int) -> Bool {
  0 <= row < sheet.regions.size
    and 0 <= column < sheet.industries.size
    and is_named(table, cell, sheet.regions[row].code, sheet.industries[column].code)
}

pub spec fn entry(sheet: Sheet, row: Int, column: Int) -> Int? {
  if 0 <= row < sheet.figures.size and 0 <= column < sheet.figures[row].size {
    sheet.figures[row][column]
  } else {
    none
  }
}

pub spec fn shows(sheet: Sheet, table: Grid, cell: Int) -> Bool {
  any row in 0..sheet.regions.size {
    any column in 0..sheet.industries.size {
      is_at(sheet, table, row, column, cell) and entry(sheet, row, column) is not none
    }
  }
}

pub spec fn blanks(sheet: Sheet, table: Grid, cell: Int) -> Bool {
  any row in 0..sheet.regions.size {
    any column in 0..sheet.industries.size {
      is_at(sheet, table, row, column, cell) and entry(sheet, row, column) is none
    }
  }
}

// There's one entry for each pair of headings. Those name a cell of the table, and the entry is
// either blank or that cell's figure.
pub spec fn is_faithful(sheet: Sheet, table: Grid) -> Bool {
  sheet.figures.size == sheet.regions.size
    and (every line in sheet.figures { line.size == sheet.industries.size })
    and every row in 0..sheet.regions.size {
      every column in 0..sheet.industries.size {
        any cell in 0..table.values.size {
          is_at(sheet, table, row, column, cell)
            and if entry(sheet, row, column) is some(value) { value == table.values[cell] }
        }
      }
    }
}

pub proof fn marks_change_no_reading(sheet: Sheet, one: Grid, other: Grid) {
  require grid.is_same_but_for_marks(one, other)
  claim is_faithful(sheet, one) == is_faithful(sheet, other)
  claim every cell: Int {
    shows(sheet, one, cell) == shows(sheet, other, cell)
      and blanks(sheet, one, cell) == blanks(sheet, other, cell)
  }

  prove every row: Int {
    every column: Int {
      every cell: Int {
        is_at(sheet, one, row, column, cell) == is_at(sheet, other, row, column, cell)
      }
    }
  }
}
