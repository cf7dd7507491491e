// A statistical table, with a cell for every region and industry at every level of nesting.
// Cells are numbered row by row, and each region has a row.
part likeness, loading, sums

import json { Json }
import ./classification { Category, Classification, Code, invalid, is_child }
import ./subtraction { Total, Totals, is_settled }

// With a minimum of 1, nothing would be confidential.
pub type MinBusinesses = Int where it >= 2

pub data Figure is Json { region: Code, industry: Code, value: Int, businesses: Size }
pub data CellName is Json { region: Code, industry: Code }

pub data Grid {
  regions: Classification,
  industries: Classification,
  min_businesses: MinBusinesses,
  values: List<Int>,
  businesses: List<Size>,
  marked: Set<Size>,  // The cells that are confidential whatever their count of businesses.
}
  where values.size == businesses.size
    and values.size == regions.categories.size * industries.categories.size

// A cell can divide into parts in two ways.
pub type Way = by_region | by_industry

// ## What the cells and the totals of a table are

// The positions of a cell's region and industry.
pub spec fn region_of(table: Grid, cell: Int) -> Int { cell / table.industries.categories.size }
pub spec fn industry_of(table: Grid, cell: Int) -> Int { cell % table.industries.categories.size }

// The cell is the one for the region and the industry that have these codes.
pub spec fn is_named(table: Grid, cell: Int, region: Str, industry: Str) -> Bool {
  0 <= cell < table.values.size
    and table.regions.categories.get(region_of(table, cell)) is some(row)
    and table.industries.categories.get(industry_of(table, cell)) is some(column)
    and row.code == region
    and column.code == industry
}

// The cell describes some businesses but too few, or it's marked.
pub spec fn is_confidential(table: Grid, cell: Size) -> Bool {
  cell < table.businesses.size
    and (1 <= table.businesses[cell] < table.min_businesses or table.marked.has(cell))
}

// Neither of the cell's categories has children.
spec fn is_finest(table: Grid, cell: Int) -> Bool {
  children(table.regions, region_of(table, cell)).is_empty()
    and children(table.industries, industry_of(table, cell)).is_empty()
}

spec fn children(nesting: Classification, parent: Int) -> [Size] {
  claim every child in result { 0 <= parent < child < nesting.categories.size }

  if 0 <= parent < nesting.children.size { nesting.children[parent] } else { [] }
}

// The cell has just one business, and no parts.
pub spec fn is_lone(table: Grid, cell: Int) -> Bool {
  0 <= cell < table.businesses.size and table.businesses[cell] == 1 and is_finest(table, cell)
}

// One of the part's categories is the same as the whole's, and the other is a child of the whole's.
pub spec fn is_part(table: Grid, way: Way, part: Int, whole: Int) -> Bool {
  0 <= part < table.values.size and 0 <= whole < table.values.size and match way {
    :by_region => industry_of(table, part) == industry_of(table, whole)
      and is_child(table.regions.categories, region_of(table, part), region_of(table, whole))
    :by_industry => region_of(table, part) == region_of(table, whole)
      and is_child(table.industries.categories, industry_of(table, part), industry_of(table, whole))
  }
}

// These are all of the whole's parts, and nothing else.
pub spec fn are_parts(table: Grid, way: Way, parts: [Size], whole: Int) -> Bool {
  every cell: Size { parts.has(cell) == is_part(table, way, cell, whole) }
}

// A whole, followed by its parts.
pub spec fn is_total(table: Grid, way: Way, total: [Size]) -> Bool {
  total.size > 1 and are_parts(table, way, total[1..], total[0])
}

// The list has every total of the table, and nothing else.
pub spec fn are_totals(table: Grid, totals: [Total]) -> Bool {
  (every total in totals {
    any way: Way { is_total(table, way, total) }
  })
    and every whole in 0..table.values.size {
      every way: Way { has_total(table, totals, way, whole) }
    }
}

// If the whole has parts this way, their total is in the list.
pub spec fn has_total(table: Grid, totals: [Total], way: Way, whole: Int) -> Bool {
  if any part in 0..table.values.size { is_part(table, way, part, whole) } {
    any total in totals { is_total(table, way, total) and total[0] == whole }
  }
}

// A reader who can do nothing more with the listed totals can do nothing with any of the table's.
pub proof fn has_every_total(table: Grid, listed: [Total], others: [Total], known: [Bool]) {
  require are_totals(table, listed), is_settled(listed, known)
  require every total in others {
    any way: Way { is_total(table, way, total) }
  }

  claim is_settled(others, known)

  prove every total in others {
    every way: Way {
      if is_total(table, way, total) {
        any same in listed {
          every cell: Size { same.has(cell) == total.has(cell) }
        }
      }
    }
  } by {
    prove if is_total(table, way, total) {
      is_part(table, way, total[1], total[0]) and has_total(table, listed, way, total[0])
    }
  }
}

pub spec fn is_same_but_for_marks(one: Grid, other: Grid) -> Bool {
  identical(one, Grid { ..other, marked: one.marked })
}

pub proof fn marks_change_no_total(one: Grid, other: Grid, totals: [Total]) {
  require is_same_but_for_marks(one, other), are_totals(one, totals)
  claim are_totals(other, totals)
}

// ## Reading

// It's empty if the cell doesn't divide that way.
fn Grid.parts(self, whole: Size, way: Way) -> List<Size> {
  require whole < @values.size
  claim are_parts(self, way, result, whole)

  (region, industry) = @place_of(whole)
  match way {
    :by_region => @regions.children[region].map(child => @cell(child, industry))
    :by_industry => @industries.children[industry].map(child => @cell(region, child))
  }
}

// A total that spans several levels needn't be listed (`subtraction.mergers_add_nothing`).
pub fn Grid.totals(self) -> Totals {
  claim are_totals(self, result.all)

  var all = List<Total>()
  for whole in 0..@cell_count() {
    invariant every done in 0..whole {
      every way: Way { has_total(self, all, way, done) }
    }

    @add_total(whole, :by_region, edit all)
    @add_total(whole, :by_industry, edit all)
  }

  Totals(@cell_count(), all)
}

fn Grid.add_total(self, whole: Size, way: Way, edit all: List<Total>) {
  claim has_total(self, all, way, whole)
  claim every total in old all { all.has(total) }
  claim every total in all { (old all).has(total) or is_total(self, way, total) }

  parts = @parts(whole, way)
  if not parts.is_empty() { all.push([whole] + parts) }
}

pub fn Grid.cell_count(self) -> Size { @values.size }

pub fn Grid.cell(self, region: Size, industry: Size) -> Size {
  require region < @regions.categories.size, industry < @industries.categories.size
  claim result < @values.size
  claim region_of(self, result) == region and industry_of(self, result) == industry
  claim every cell in 0..@values.size {
    if region_of(self, cell) == region and industry_of(self, cell) == industry { cell == result }
  }

  region * @industries.count() + industry
}

// The positions of a cell's region and industry.
fn Grid.place_of(self, cell: Size) -> (Size, Size) {
  require cell < @values.size
  claim result.0 == region_of(self, cell) and result.1 == industry_of(self, cell)
  claim result.0 < @regions.categories.size and result.1 < @industries.categories.size

  (cell / @industries.count(), cell % @industries.count())
}

pub fn Grid.find(self, region: Str, industry: Str) -> Size? {
  claim if result is some(cell) { is_named(self, cell, region, industry) }
  claim every cell in 0..@values.size {
    if is_named(self, cell, region, industry) { result is some(found) and found == cell }
  }

  @cell(try @regions.find(region), try @industries.find(industry))
}

pub fn Grid.figure(self, cell: Size) -> Figure {
  claim is_named(self, cell, result.region, result.industry)
  claim result.value == @values[cell] and result.businesses == @businesses[cell]

  (region, industry) = @place_of(cell)
  Figure {
    region: @regions.categories[region].code,
    industry: @industries.categories[industry].code,
    value: @values[cell],
    businesses: @businesses[cell],
  }
}

pub fn Grid.name(self, cell: Size) -> CellName {
  claim is_named(self, cell, result.region, result.industry)

  Figure { region, industry, .. } = @figure(cell)
  CellName { region, industry }
}

// The cells that are marked, row by row.
pub fn Grid.marked_names(self) -> List<CellName> {
  @marked.keys().sorted().map(cell => @name(cell))
}

pub fn Grid.is_empty(self, cell: Size) -> Bool { @businesses[cell] == 0 }

pub fn Grid.has_too_few(self, cell: Size) -> Bool { 1 <= @businesses[cell] < @min_businesses }

pub fn Grid.confidential(self) -> List<Bool> {
  claim result.size == @businesses.size
  claim every cell in 0..result.size { result[cell] == is_confidential(self, cell) }

  List.filled_by(@cell_count(), cell => @has_too_few(cell) or @marked.has(cell))
}

fn Grid.is_finest_at(self, region: Size, industry: Size) -> Bool {
  require region < @regions.categories.size, industry < @industries.categories.size
  claim result == is_finest(self, @cell(region, industry))

  @regions.children[region].is_empty() and @industries.children[industry].is_empty()
}

pub fn Grid.is_lone_business(self, cell: Size) -> Bool {
  claim result == is_lone(self, cell)

  (region, industry) = @place_of(cell)
  @businesses[cell] == 1 and @is_finest_at(region, industry)
}

pub fn Grid.lone_businesses(self) -> List<Size> {
  claim every cell: Size { result.has(cell) == is_lone(self, cell) }
  claim result.is_sorted()

  List.filled_by(@cell_count(), cell => Size(cell)).filter(cell => @is_lone_business(cell))
}
