// Builds a table from the figures that a statistician gives.
part of grid

const max_cells = 250_000
const max_businesses = 1_000_000_000  // In a cell that's loaded. It keeps the totals in range.

// A figure as it's loaded. `confidential` marks it.
pub data Given is Json {
  region: Code,
  industry: Code,
  value: Int,
  businesses: Size,
  confidential: Bool = false,
}

// Adds up the totals from the finest figures. A finest cell that isn't given has no businesses, and
// a total that's given has to be right. Fails with a 400 that says what's wrong.
pub fn load(
  take region_list: List<Category>,
  take industry_list: List<Category>,
  min_businesses: MinBusinesses,
  figures: [Given],
) -> Grid {
  claim if succeeds {
    result.regions.categories == region_list
      and result.industries.categories == industry_list
      and result.min_businesses == min_businesses
  }

  // Each figure is in the cell for its region and industry.
  claim if succeeds {
    every figure in figures {
      any cell in 0..result.values.size {
        is_named(result, cell, figure.region, figure.industry)
          and result.values[cell] == figure.value
          and result.businesses[cell] == figure.businesses
      }
    }
  }

  // Nothing is made up.
  claim if succeeds {
    every cell in 0..result.values.size {
      if is_finest(result, cell) and not is_given(result, figures, cell) {
        result.values[cell] == 0 and result.businesses[cell] == 0
      }
    }
  }

  // The marks are just those that were given, and each is on a figure that has businesses.
  claim if succeeds {
    every cell: Size {
      result.marked.has(cell) == any figure in figures {
        figure.confidential and is_named(result, cell, figure.region, figure.industry)
      }
    }
  }

  claim if succeeds {
    every figure in figures {
      if figure.confidential { figure.businesses > 0 }
    }
  }

  claim if succeeds { adds_up(result, :value) and adds_up(result, :businesses) }

  regions = Classification("regions", region_list)
  industries = Classification("industries", industry_list)
  cell_count = regions.count() * industries.count()
  if cell_count > max_cells {
    fail invalid("regions", "times industries must come to at most {max_cells} cells")
  }

  var grid = Grid {
    regions,
    industries,
    min_businesses,
    values: List.filled(cell_count, 0),
    businesses: List.filled(cell_count, Size(0)),
    marked: Set(),
  }

  cells = grid.place(figures)
  grid.add_up()
  for at, figure in figures {
    if grid.values[cells[at]] != figure.value or grid.businesses[cells[at]] != figure.businesses {
      fail invalid("figures[{at}]", "is a total, and its parts don't add up to it")
    }

    if figure.confidential { grid.marked.add(cells[at]) }
  }

  grid
}

spec fn is_given(table: Grid, figures: [Given], cell: Int) -> Bool {
  any figure in figures { is_named(table, cell, figure.region, figure.industry) }
}

// The two tables differ at most in their figures and counts of businesses.
spec fn is_same_shape(one: Grid, other: Grid) -> Bool {
  identical(one.regions, other.regions)
    and identical(one.industries, other.industries)
    and one.min_businesses == other.min_businesses
    and identical(one.marked, other.marked)
}

spec fn is_same_cell(one: Grid, other: Grid, cell: Int) -> Bool {
  one.values.get(cell) == other.values.get(cell)
    and one.businesses.get(cell) == other.businesses.get(cell)
}

// Writes each figure in its cell, and returns those cells.
fn Grid.place(edit self, figures: [Given]) -> List<Size> {
  claim is_same_shape(self, old self)
  claim if succeeds {
    result.size == figures.size and every at, figure in figures {
      is_named(old self, result[at], figure.region, figure.industry)
    }
  }

  claim if succeeds {
    every cell in 0..@values.size { result.has(cell) or is_same_cell(self, old self, cell) }
  }

  claim if succeeds {
    every figure in figures {
      if figure.confidential { figure.businesses > 0 }
    }
  }

  var cells = List<Size>(), is_taken = List.filled(@cell_count(), false), magnitude: i128 = 0
  for at, figure in figures {
    invariant is_same_shape(self, old self) and cells.size == at

    cell = @find(figure.region, figure.industry)
      else fail invalid("figures[{at}]", "names a region or an industry that isn't listed")
    if is_taken[cell] {
      fail invalid("figures[{at}]", "repeats an earlier figure's cell")
    }

    if figure.businesses > max_businesses {
      fail invalid("figures[{at}]", "has more than {max_businesses} businesses")
    }

    if figure.businesses == 0 and figure.value != 0 {
      fail invalid("figures[{at}]", "has a value but no businesses")
    }

    if figure.businesses == 0 and figure.confidential {
      fail invalid("figures[{at}]", "is marked confidential but has no businesses")
    }

    // If the finest figures fit when their signs are ignored, so does any sum of them.
    (region, industry) = @place_of(cell)
    if @is_finest_at(region, industry) { magnitude += max(i128(figure.value), -i128(figure.value)) }
    if magnitude > Int.max_value() { fail invalid("figures", "add up to more than 64 bits hold") }

    is_taken[cell] = true
    @values[cell] = figure.value
    @businesses[cell] = figure.businesses
    cells.push(cell)
  }

  cells
}

// A part comes after its whole, so going backward has it ready in time.
fn Grid.add_up(edit self) {
  claim is_same_shape(self, old self)
  claim every cell in 0..@values.size {
    if is_finest(old self, cell) { is_same_cell(self, old self, cell) }
  }

  claim adds_up(self, :value) and adds_up(self, :businesses)

  for cell in reverse 0..@cell_count() {
    // Every cell from here on is the sum of its parts.
    invariant is_added_from(self, :value, cell) and is_added_from(self, :businesses, cell)

    parts = @split(cell)
    if parts.is_empty() { continue }

    spec before = self
    @values[cell] = parts.sum(part => @values[part])
    @businesses[cell] = parts.sum(part => @businesses[part])

    // The counts of businesses add up for the same reason as the figures.
    proof adds_one_more(before, self, :value, cell, parts)
    proof adds_one_more(before, self, :businesses, cell, parts)
  }

  // Each total was added in one way, and that makes it right in the other.
  proof adds_up_both_ways(self, :value)
  proof adds_up_both_ways(self, :businesses)
}

// The cell's parts by region, or else by industry.
fn Grid.split(self, cell: Size) -> List<Size> {
  claim result.is_empty() == is_finest(self, cell)
  claim is_split(self, cell, result)

  by_region = @parts(cell, :by_region)
  if by_region.is_empty() { @parts(cell, :by_industry) } else { by_region }
}
