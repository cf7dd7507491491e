import error
import ./samples { cell, figure, grid_of }

fn refusal(figures: [Given]) -> Text {
  _ = grid_of(figures) catch e { return e.public_message() }
  "accepted"
}

test "totals are added up through both nestings" {
  grid = grid_of(samples.figures())
  expect grid.values[cell(grid, "North", "Mining")] == 160
  expect grid.values[cell(grid, "Hull", "All")] == 610
  expect grid.values[cell(grid, "UK", "All")] == 4430
    and grid.businesses[cell(grid, "UK", "All")] == 82
  expect grid.totals().all.all(total => {
    grid.values[total[0]] == total[1..].sum(part => grid.values[part])
  })
}

test "a cell with too few businesses is confidential, even if it's a total" {
  grid = grid_of([figure("Hull", "Mining", 0, 2), figure("South", "Mining", 5, 1)])
  expect grid.confidential()[cell(grid, "Hull", "Mining")]
  expect grid.confidential()[cell(grid, "North", "All")]
  expect not grid.confidential()[cell(grid, "UK", "Mining")]
  expect not grid.confidential()[cell(grid, "York", "Mining")]
}

test "a total may be given, but only if it's right" {
  expect refusal(samples.figures() + [figure("North", "Mining", 160, 12)]) == "accepted"
  expect refusal(samples.figures() + [figure("North", "Mining", 161, 12)]).contains("figures[9]")
  expect refusal(samples.figures() + [figure("North", "Mining", 160, 11)]).contains("figures[9]")
}

test "figures that make no sense are refused" {
  hull = figure("Hull", "Mining", 1)
  expect refusal([figure("Paris", "Mining", 1)]).contains("isn't listed")
  expect refusal([figure("Hull", "Mining", 1, 1 << 56)]).contains("more than")
  expect refusal([hull, hull]).contains("repeats")
  expect refusal([figure("Hull", "Mining", 1, businesses: 0)]).contains("no businesses")
}

test "figures of any size load, unless a total could overflow" {
  largest = figure("Hull", "Mining", Int.max_value())
  expect refusal([largest, figure("UK", "All", Int.max_value())]) == "accepted"
  expect refusal([largest, figure("York", "Retail", -1)]).contains("64 bits")
  expect refusal([figure("Hull", "Mining", Int.min_value())]).contains("64 bits")
}

test "a table is no copy if one figure, count or code differs" {
  mining = figure("Hull", "Mining", 70, businesses: 2)
  original = grid_of([mining, figure("York", "Retail", 0)])
  expect original.is_copy_of(original)
  for other in [
    figure("York", "Retail", 1),
    figure("York", "Retail", 0, businesses: 9),
    figure("York", "Farming", 0),
    figure("South", "Retail", 0),
  ] {
    expect not original.is_copy_of(grid_of([mining, other]))
  }
}

test "a table with too many cells is refused" {
  long = samples.categories("T " + List.filled_by(500, at => "c{at}<T").join(" "))
  expect load(long, long, 3, []) fails error.Error { status: 400, .. }
}
