// What it means for a table to add up. Loading adds each total in just one way, and these lemmas
// show that it's then right in the other way too.
part of grid

// A cell has two numbers that are added up.
type Measure = value | businesses

spec fn amount(table: Grid, measure: Measure, region: Int, industry: Int) -> Int {
  cell = region * table.industries.categories.size + industry
  if not 0 <= cell < table.values.size { return 0 }

  match measure {
    :value => table.values[cell]
    :businesses => table.businesses[cell]
  }
}

spec fn sum_by_region(table: Grid, measure: Measure, region: Int, industry: Int) -> Int {
  children(table.regions, region).sum(row => amount(table, measure, row, industry))
}

spec fn sum_by_industry(table: Grid, measure: Measure, region: Int, industry: Int) -> Int {
  children(table.industries, industry).sum(column => amount(table, measure, region, column))
}

// Each cell is the sum of its parts by region, if it has any, and likewise by industry.
spec fn adds_up(table: Grid, measure: Measure) -> Bool {
  every region in 0..table.regions.categories.size {
    every industry in 0..table.industries.categories.size {
      whole = amount(table, measure, region, industry)
      (children(table.regions, region).is_empty()
          or whole == sum_by_region(table, measure, region, industry))
        and (children(table.industries, industry).is_empty()
          or whole == sum_by_industry(table, measure, region, industry))
    }
  }
}

// ## One cell at a time

// The cell is the sum of its parts by region, or if it has none of those, by industry.
spec fn is_added(table: Grid, measure: Measure, region: Int, industry: Int) -> Bool {
  whole = amount(table, measure, region, industry)
  if children(table.regions, region).is_empty() {
    children(table.industries, industry).is_empty()
      or whole == sum_by_industry(table, measure, region, industry)
  } else {
    whole == sum_by_region(table, measure, region, industry)
  }
}

spec fn is_added_from(table: Grid, measure: Measure, first: Int) -> Bool {
  every cell in max(first, 0)..table.values.size {
    is_added(table, measure, region_of(table, cell), industry_of(table, cell))
  }
}

// These are the cell's parts by region, or else by industry, in order.
spec fn is_split(table: Grid, cell: Int, parts: [Size]) -> Bool {
  (region, industry) = (region_of(table, cell), industry_of(table, cell))
  (rows, columns) = (children(table.regions, region), children(table.industries, industry))
  width = table.industries.categories.size
  parts.size == (if rows.is_empty() { columns.size } else { rows.size })
    and every at, part in parts {
      cell < part < table.values.size
        and part
          == if rows.is_empty() {
            region * width + columns[at]
          } else {
            rows[at] * width + industry
          }
    }
}

// A cell's parts come after it, so writing the sum of them disturbs no later cell.
proof fn adds_one_more(before: Grid, after: Grid, measure: Measure, cell: Int, parts: [Size]) {
  require is_same_shape(before, after), 0 <= cell < before.values.size
  require every later in cell + 1..before.values.size { is_same_cell(before, after, later) }
  require is_split(before, cell, parts), is_added_from(before, measure, cell + 1)
  require after.values[cell] == parts.sum(part => after.values[part])
  require after.businesses[cell] == parts.sum(part => after.businesses[part])
  claim is_added_from(after, measure, cell)

  prove every later in cell + 1..before.values.size {
    is_added(after, measure, region_of(after, later), industry_of(after, later))
  } by {
    stays_added(before, after, measure, region_of(after, later), industry_of(after, later))
  }

  prove is_added(after, measure, region_of(after, cell), industry_of(after, cell)) by {
    cases measure
  }
}

proof fn stays_added(before: Grid, after: Grid, measure: Measure, region: Int, industry: Int) {
  require is_same_shape(before, after), is_added(before, measure, region, industry)
  require region >= 0, industry >= 0
  require every cell in region * before.industries.categories.size + industry..before.values.size {
    is_same_cell(before, after, cell)
  }

  claim is_added(after, measure, region, industry)

  sum_same(
    children(before.regions, region),
    row => amount(before, measure, row, industry),
    row => amount(after, measure, row, industry),
  )
  sum_same(
    children(before.industries, industry),
    column => amount(before, measure, region, column),
    column => amount(after, measure, region, column),
  )
}

// ## The other way

proof fn adds_up_both_ways(table: Grid, measure: Measure) {
  require is_added_from(table, measure, 0)
  claim adds_up(table, measure)

  prove every region in 0..table.regions.categories.size {
    every industry in 0..table.industries.categories.size {
      is_added(table, measure, region, industry)
    }
  } by {
    spec cell = region * table.industries.categories.size + industry
    prove region_of(table, cell) == region and industry_of(table, cell) == industry
  }

  prove every region in 0..table.regions.categories.size {
    every industry in 0..table.industries.categories.size {
      children(table.industries, industry).is_empty()
        or amount(table, measure, region, industry)
          == sum_by_industry(table, measure, region, industry)
    }
  } by {
    adds_up_by_industry(table, measure, region, industry)
  }
}

// If each of a region's children adds up by industry, so does the region.
proof fn adds_up_by_industry(table: Grid, measure: Measure, region: Int, industry: Int) {
  require 0 <= region < table.regions.categories.size,
    0 <= industry < table.industries.categories.size
  require every row in 0..table.regions.categories.size {
    every column in 0..table.industries.categories.size { is_added(table, measure, row, column) }
  }

  decreases table.regions.categories.size - region
  claim children(table.industries, industry).is_empty()
    or amount(table, measure, region, industry) == sum_by_industry(table, measure, region, industry)

  (rows, columns) = (children(table.regions, region), children(table.industries, industry))
  prove is_added(table, measure, region, industry)
  if not rows.is_empty() and not columns.is_empty() {
    prove every row in rows {
      amount(table, measure, row, industry)
        == columns.sum(column => amount(table, measure, row, column))
    } by {
      adds_up_by_industry(table, measure, row, industry)
    }

    prove every column in columns {
      amount(table, measure, region, column) == rows.sum(row => amount(table, measure, row, column))
    }

    swap_sums(table, measure, rows, columns)
    sum_same(
      rows,
      row => amount(table, measure, row, industry),
      row => columns.sum(column => amount(table, measure, row, column)),
    )
  }
}

proof fn swap_sums(table: Grid, measure: Measure, rows: [Size], columns: [Size]) {
  claim rows.sum(row => columns.sum(column => amount(table, measure, row, column)))
    == columns.sum(column => rows.sum(row => amount(table, measure, row, column)))
}
