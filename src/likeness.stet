// Whether two tables may have the same data. Figures are compared by their codes, so the tables'
// headings, order and grouping may differ, and one may go into more detail.
part of grid

// Chains are followed within one table, so the releases of one with the same data could give away
// this one's blanks. Numbers can't tell a correction from next year's table, so we take a
// statistician's word that two are separate, unless one is a copy.
pub fn Grid.clashes_with(self, other: Grid, is_declared_separate: Bool) -> Bool {
  if is_declared_separate { @is_copy_of(other) } else { @resembles(other) }
}

fn Grid.resembles(self, other: Grid) -> Bool {
  @tally(other).is_most() or other.tally(self).is_most()
}

// The overall total is a table's first cell.
fn Grid.is_copy_of(self, other: Grid) -> Bool {
  not @is_empty(0)
    and @agrees(0, other, 0)
    and (@tally(other).is_all() or other.tally(self).is_all())
}

// How many finest figures with businesses a table has, and how many of those match another table's.
data Tally { figures: Size, matches: Size }

fn Tally.is_most(self) -> Bool { 2 * @matches > @figures }
fn Tally.is_all(self) -> Bool { @matches == @figures }

// A load does this for every other table, so each code is looked up just once.
fn Grid.tally(self, other: Grid) -> Tally {
  rows = @regions.categories.map(category => other.regions.find(category.code))
  columns = @industries.categories.map(category => other.industries.find(category.code))
  var figures: Size = 0, matches: Size = 0
  for cell in 0..@cell_count() {
    if @is_empty(cell) { continue }

    (region, industry) = @place_of(cell)
    if not (@regions.children[region].is_empty() and @industries.children[industry].is_empty()) {
      continue
    }

    figures += 1
    if rows[region] is some(row)
        and columns[industry] is some(column)
        and @agrees(cell, other, other.cell(row, column)) {
      matches += 1
    }
  }

  Tally { figures, matches }
}

fn Grid.agrees(self, cell: Size, other: Grid, theirs: Size) -> Bool {
  @values[cell] == other.values[theirs] and @businesses[cell] == other.businesses[theirs]
}
