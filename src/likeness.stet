// Whether two tables may have the same data. Figures are compared by their codes, so the tables'
// headings, order and grouping may differ, and one may go into more detail.
part of grid

// ## The rule

// Only a finest cell that has businesses counts.
spec fn is_finest_figure(table: Grid, cell: Int) -> Bool {
  0 <= cell < table.values.size and is_finest(table, cell) and table.businesses[cell] > 0
}

// The other table has the same value and count of businesses under the same codes, at any level.
spec fn has_match(table: Grid, cell: Int, other: Grid) -> Bool {
  is_finest_figure(table, cell)
    and table.regions.categories.get(region_of(table, cell)) is some(region)
    and table.industries.categories.get(industry_of(table, cell)) is some(industry)
    and any theirs in 0..other.values.size {
      is_named(other, theirs, region.code, industry.code)
        and other.values[theirs] == table.values[cell]
        and other.businesses[theirs] == table.businesses[cell]
    }
}

spec fn figure_count(table: Grid) -> Int {
  range_list(0, table.values.size).count(cell => is_finest_figure(table, cell))
}

spec fn match_count(table: Grid, other: Grid) -> Int {
  range_list(0, table.values.size).count(cell => has_match(table, cell, other))
}

spec fn resemble(one: Grid, other: Grid) -> Bool {
  2 * match_count(one, other) > figure_count(one)
    or 2 * match_count(other, one) > figure_count(other)
}

// The overall total is a table's first cell.
spec fn are_copies(one: Grid, other: Grid) -> Bool {
  one.businesses.first() is some(count)
    and count > 0
    and one.businesses.first() == other.businesses.first()
    and one.values.first() == other.values.first()
    and (match_count(one, other) == figure_count(one)
      or match_count(other, one) == figure_count(other))
}

// ## Comparing

// Chains are followed within one table, so the releases of one with the same data could give away
// this one's blanks. Numbers can't tell a correction from next year's table, so we take a
// statistician's word that two are separate, unless one is a copy.
pub fn Grid.clashes_with(self, other: Grid, is_declared_separate: Bool) -> Bool {
  claim result == (are_copies(self, other) or (resemble(self, other) and not is_declared_separate))

  @is_copy_of(other) or (not is_declared_separate and @resembles(other))
}

fn Grid.resembles(self, other: Grid) -> Bool {
  @tally(other).is_most() or other.tally(self).is_most()
}

fn Grid.is_copy_of(self, other: Grid) -> Bool {
  not @is_empty(0)
    and @agrees(0, other, 0)
    and (@tally(other).is_all() or other.tally(self).is_all())
}

// How many finest figures with businesses a table has, and how many of those match another table's.
data Tally { figures: Size, matches: Size }

fn Tally.is_most(self) -> Bool { 2 * @matches > @figures }
fn Tally.is_all(self) -> Bool { @matches == @figures }

// These are the counts for the table's cells that come before `end`.
spec fn is_tallied(table: Grid, other: Grid, end: Int, figures: Int, matches: Int) -> Bool {
  figures == range_list(0, end).count(cell => is_finest_figure(table, cell))
    and matches == range_list(0, end).count(cell => has_match(table, cell, other))
}

// A load does this for every other table, so each code is looked up just once, and it goes by rows
// and columns to save a division for each cell.
fn Grid.tally(self, other: Grid) -> Tally {
  claim result.figures == figure_count(self) and result.matches == match_count(self, other)

  rows = @regions.categories.map(category => other.regions.find(category.code))
  columns = @industries.categories.map(category => other.industries.find(category.code))
  var figures: Size = 0, matches: Size = 0
  for region, row in rows {
    invariant is_tallied(self, other, region * columns.size, figures, matches)

    for industry, column in columns {
      invariant is_tallied(self, other, region * columns.size + industry, figures, matches)

      cell = @cell(region, industry)
      if @is_empty(cell) or not @is_finest_at(region, industry) { continue }

      figures += 1
      if row is some(their_region)
          and column is some(their_industry)
          and @agrees(cell, other, other.cell(their_region, their_industry)) {
        matches += 1
      }
    }
  }

  Tally { figures, matches }
}

fn Grid.agrees(self, cell: Size, other: Grid, theirs: Size) -> Bool {
  @values[cell] == other.values[theirs] and @businesses[cell] == other.businesses[theirs]
}
