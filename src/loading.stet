// Builds a table from the figures that a statistician gives.
part of grid

const max_cells = 250_000
const max_businesses = 1_000_000_000  // In a cell that's loaded. It keeps the totals in range.

// Adds up the totals from the finest figures. A finest cell that isn't given has no businesses, and
// a total that's given has to be right. Fails with a 400 that says what's wrong.
pub fn load(
  take region_list: List<Category>,
  take industry_list: List<Category>,
  min_businesses: MinBusinesses,
  figures: [Figure],
) -> Grid {
  regions = Classification("regions", region_list)
  industries = Classification("industries", industry_list)
  cell_count = regions.count() * industries.count()
  if cell_count > max_cells {
    fail invalid("regions", "times industries must come to at most {max_cells} cells")
  }

  var grid = Grid {
    regions,
    industries,
    min_businesses,
    values: List.filled(cell_count, 0),
    businesses: List.filled(cell_count, Size(0)),
  }

  cells = grid.place(figures)
  grid.add_up()
  for at, figure in figures {
    if grid.values[cells[at]] != figure.value or grid.businesses[cells[at]] != figure.businesses {
      fail invalid("figures[{at}]", "is a total, and its parts don't add up to it")
    }
  }

  grid
}

// Writes each figure in its cell, and returns those cells.
fn Grid.place(edit self, figures: [Figure]) -> List<Size> {
  var cells = List<Size>(), is_given = List.filled(@cell_count(), false), magnitude: i128 = 0
  for at, figure in figures {
    cell = @find(figure.region, figure.industry)
      else fail invalid("figures[{at}]", "names a region or an industry that isn't listed")
    if is_given[cell] {
      fail invalid("figures[{at}]", "repeats an earlier figure's cell")
    }

    if figure.businesses > max_businesses {
      fail invalid("figures[{at}]", "has more than {max_businesses} businesses")
    }

    if figure.businesses == 0 and figure.value != 0 {
      fail invalid("figures[{at}]", "has a value but no businesses")
    }

    // If the finest figures fit when their signs are ignored, so does any sum of them.
    if @splits(cell).is_empty() { magnitude += max(i128(figure.value), -i128(figure.value)) }
    if magnitude > Int.max_value() { fail invalid("figures", "add up to more than 64 bits hold") }

    is_given[cell] = true
    @values[cell] = figure.value
    @businesses[cell] = figure.businesses
    cells.push(cell)
  }

  cells
}

// A part comes after its whole, so going backward has it ready in time.
fn Grid.add_up(edit self) {
  for cell in reverse 0..@cell_count() {
    splits = @splits(cell)
    parts = splits.first() else continue
    @values[cell] = parts.sum(part => @values[part])
    @businesses[cell] = parts.sum(part => @businesses[part])
  }
}

// The ways in which a cell divides into parts one level down: by region, by industry, or both.
fn Grid.splits(self, cell: Size) -> List<List<Size>> {
  var splits: List<List<Size>> = [@parts(cell, :by_region), @parts(cell, :by_industry)]
  splits.retain(parts => not parts.is_empty())
  splits
}
