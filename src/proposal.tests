import ./samples { cells, draft, figure }
import ./sheet { Sheet }

const rectangle: Str = "Hull/Farming York/Mining York/Farming"

test "a confidential figure is blank, and leaks through its row's total" {
  hull = draft("Hull")
  expect Sheet(hull).figures == [[610, none, 500, 40]]
  expect hull.leaks() == cells(hull.table.grid, "Hull/Mining")
}

test "a figure leaks through totals that the draft doesn't have" {
  others = draft("UK South York")
  expect others.leaks() == cells(others.table.grid, "Hull/Mining")
  expect draft("UK York").leaks().is_empty()
}

test "a rectangle of blanks holds, until one of its corners has been released" {
  expect draft("North Hull York", rectangle).leaks().is_empty()

  later = draft("North Hull York", rectangle, released: "York/Farming")
  expect later.leaks().size == 1
  expect Sheet(later).figures[2] == [920, none, 800, 30]
}

test "a cell with no businesses is a known zero, and protects nothing" {
  given = [figure("Hull", "Mining", 70, businesses: 2), figure("Hull", "Retail", 500)]
  hull = draft("Hull", "Hull/Farming", given: given)
  expect Sheet(hull).figures == [[570, none, 500, 0]]
  expect hull.leaks().has(samples.cell(hull.table.grid, "Hull", "Mining"))
}

test "protection blanks the smallest figures that will do" {
  var north = draft("North Hull York")
  expect north.protect() == cells(north.table.grid, "York/Mining Hull/Farming York/Farming")
  expect north.leaks().is_empty() and north.protect() == []
}

test "protection goes around a figure that has been released" {
  var north = draft("North Hull York", released: "York/Farming")
  expect north.protect() == cells(north.table.grid, "North/Mining North/Farming Hull/Farming")
}

test "protection builds on the blanks that were set by hand" {
  var hull = draft("Hull", "Hull/Retail")
  expect hull.protect() == [] and Sheet(hull).figures == [[610, none, none, 40]]
}

test "a large loss isn't a small figure" {
  given = [
    figure("Hull", "Mining", 70, businesses: 2),
    figure("Hull", "Retail", -900),
    figure("Hull", "Farming", 40),
  ]

  var hull = draft("Hull", given: given)
  expect hull.protect() == cells(hull.table.grid, "Hull/Farming")
}
