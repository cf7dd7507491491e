// A statistical table, with a cell for every region and industry at every level of nesting.
// Cells are numbered row by row, and each region has a row.
import json { Json }
import ./classification { Category, Classification, Code, invalid, is_child }
import ./subtraction { Total, Totals }

const max_cells = 250_000
const max_businesses = 1_000_000_000  // In a cell that's loaded. It keeps the totals in range.

// With a minimum of 1, nothing would be confidential.
pub type MinBusinesses = Int where it >= 2

pub data Figure is Json { region: Code, industry: Code, value: Int, businesses: Size }

pub data Grid {
  regions: Classification,
  industries: Classification,
  min_businesses: MinBusinesses,
  values: List<Int>,
  businesses: List<Size>,
}
  where values.size == businesses.size
    and values.size == regions.categories.size * industries.categories.size

// A cell can divide into parts in two ways.
pub type Way = by_region | by_industry

// ## What the cells and the totals of a table are

// The positions of a cell's region and industry.
pub spec fn region_of(table: Grid, cell: Int) -> Int { cell / table.industries.categories.size }
pub spec fn industry_of(table: Grid, cell: Int) -> Int { cell % table.industries.categories.size }

// One of the part's categories is the same as the whole's, and the other is a child of the whole's.
pub spec fn is_part(table: Grid, way: Way, part: Int, whole: Int) -> Bool {
  0 <= part < table.values.size and 0 <= whole < table.values.size and match way {
    :by_region => industry_of(table, part) == industry_of(table, whole)
      and is_child(table.regions.categories, region_of(table, part), region_of(table, whole))
    :by_industry => region_of(table, part) == region_of(table, whole)
      and is_child(table.industries.categories, industry_of(table, part), industry_of(table, whole))
  }
}

// These are all of the whole's parts, and nothing else.
pub spec fn are_parts(table: Grid, way: Way, parts: [Size], whole: Int) -> Bool {
  every cell: Size { parts.has(cell) == is_part(table, way, cell, whole) }
}

// A whole, followed by its parts.
pub spec fn is_total(table: Grid, way: Way, total: [Size]) -> Bool {
  total.size > 1 and are_parts(table, way, total[1..], total[0])
}

// The list has every total of the table, and nothing else.
pub spec fn are_totals(table: Grid, totals: [Total]) -> Bool {
  (every total in totals {
    any way: Way { is_total(table, way, total) }
  })
    and every whole in 0..table.values.size {
      every way: Way { has_total(table, totals, way, whole) }
    }
}

// If the whole has parts this way, their total is in the list.
pub spec fn has_total(table: Grid, totals: [Total], way: Way, whole: Int) -> Bool {
  if any part in 0..table.values.size { is_part(table, way, part, whole) } {
    any total in totals { is_total(table, way, total) and total[0] == whole }
  }
}

// ## Loading

// Adds up the totals from the finest figures. A finest cell that isn't given has no businesses, and
// a total that's given has to be right. Fails with a 400 that says what's wrong.
pub fn load(
  take region_list: List<Category>,
  take industry_list: List<Category>,
  min_businesses: MinBusinesses,
  figures: [Figure],
) -> Grid {
  regions = Classification("regions", region_list)
  industries = Classification("industries", industry_list)
  cell_count = regions.count() * industries.count()
  if cell_count > max_cells {
    fail invalid("regions", "times industries must come to at most {max_cells} cells")
  }

  var grid = Grid {
    regions,
    industries,
    min_businesses,
    values: List.filled(cell_count, 0),
    businesses: List.filled(cell_count, Size(0)),
  }

  cells = grid.place(figures)
  grid.add_up()
  for at, figure in figures {
    if grid.values[cells[at]] != figure.value or grid.businesses[cells[at]] != figure.businesses {
      fail invalid("figures[{at}]", "is a total, and its parts don't add up to it")
    }
  }

  grid
}

// Writes each figure in its cell, and returns those cells.
fn Grid.place(edit self, figures: [Figure]) -> List<Size> {
  var cells = List<Size>(), is_given = List.filled(@cell_count(), false), magnitude: i128 = 0
  for at, figure in figures {
    cell = @find(figure.region, figure.industry)
      else fail invalid("figures[{at}]", "names a region or an industry that isn't listed")
    if is_given[cell] {
      fail invalid("figures[{at}]", "repeats an earlier figure's cell")
    }

    if figure.businesses > max_businesses {
      fail invalid("figures[{at}]", "has more than {max_businesses} businesses")
    }

    if figure.businesses == 0 and figure.value != 0 {
      fail invalid("figures[{at}]", "has a value but no businesses")
    }

    // If the finest figures fit when their signs are ignored, so does any sum of them.
    if @splits(cell).is_empty() { magnitude += max(i128(figure.value), -i128(figure.value)) }
    if magnitude > Int.max_value() { fail invalid("figures", "add up to more than 64 bits hold") }

    is_given[cell] = true
    @values[cell] = figure.value
    @businesses[cell] = figure.businesses
    cells.push(cell)
  }

  cells
}

// A part comes after its whole, so going backward has it ready in time.
fn Grid.add_up(edit self) {
  for cell in reverse 0..@cell_count() {
    splits = @splits(cell)
    parts = splits.first() else continue
    @values[cell] = parts.sum(part => @values[part])
    @businesses[cell] = parts.sum(part => @businesses[part])
  }
}

// ## Reading

// The ways in which a cell divides into parts one level down: by region, by industry, or both.
fn Grid.splits(self, cell: Size) -> List<List<Size>> {
  var splits: List<List<Size>> = [@parts(cell, :by_region), @parts(cell, :by_industry)]
  splits.retain(parts => not parts.is_empty())
  splits
}

// It's empty if the cell doesn't divide that way.
fn Grid.parts(self, whole: Size, way: Way) -> List<Size> {
  require whole < @values.size
  claim are_parts(self, way, result, whole)

  (region, industry) = @place_of(whole)
  match way {
    :by_region => @regions.children[region].map(child => @cell(child, industry))
    :by_industry => @industries.children[industry].map(child => @cell(region, child))
  }
}

// One that spans several levels needn't be listed, since a chain of these solves it too.
pub fn Grid.totals(self) -> Totals {
  claim are_totals(self, result.all)

  var all = List<Total>()
  for whole in 0..@cell_count() {
    invariant every total in all {
      any way: Way { is_total(self, way, total) }
    }

    invariant every done in 0..whole {
      every way: Way { has_total(self, all, way, done) }
    }

    @add_total(whole, :by_region, edit all)
    @add_total(whole, :by_industry, edit all)
  }

  Totals(@cell_count(), all)
}

fn Grid.add_total(self, whole: Size, way: Way, edit all: List<Total>) {
  claim has_total(self, all, way, whole)
  claim every total in old all { all.has(total) }
  claim every total in all { (old all).has(total) or is_total(self, way, total) }

  parts = @parts(whole, way)
  if not parts.is_empty() { all.push([whole] + parts) }
}

pub fn Grid.cell_count(self) -> Size { @values.size }

pub fn Grid.cell(self, region: Size, industry: Size) -> Size {
  require region < @regions.categories.size, industry < @industries.categories.size
  claim result < @values.size
  claim region_of(self, result) == region and industry_of(self, result) == industry
  claim every cell in 0..@values.size {
    if region_of(self, cell) == region and industry_of(self, cell) == industry { cell == result }
  }

  region * @industries.count() + industry
}

// The positions of a cell's region and industry.
fn Grid.place_of(self, cell: Size) -> (Size, Size) {
  require cell < @values.size
  claim result.0 == region_of(self, cell) and result.1 == industry_of(self, cell)
  claim result.0 < @regions.categories.size and result.1 < @industries.categories.size

  (cell / @industries.count(), cell % @industries.count())
}

pub fn Grid.find(self, region: Str, industry: Str) -> Size? {
  @cell(try @regions.find(region), try @industries.find(industry))
}

pub fn Grid.figure(self, cell: Size) -> Figure {
  (region, industry) = @place_of(cell)
  Figure {
    region: @regions.categories[region].code,
    industry: @industries.categories[industry].code,
    value: @values[cell],
    businesses: @businesses[cell],
  }
}

pub fn Grid.is_empty(self, cell: Size) -> Bool { @businesses[cell] == 0 }

// The cells that describe some businesses, but too few.
pub fn Grid.confidential(self) -> List<Bool> {
  claim result.size == @businesses.size
  claim every cell in 0..result.size { result[cell] == (1 <= @businesses[cell] < @min_businesses) }

  @businesses.map(count => count != 0 and count < @min_businesses)
}
