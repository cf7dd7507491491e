import ./samples { cells, draft }

test "a draft that leaks isn't cleared" {
  expect clear(draft("Hull")) is none
  expect clear(draft("York", released: "North/Mining")) is none
}

test "a clearance lists the cells that are shown for the first time" {
  hull = draft("Hull", "Hull/Farming", released: "Hull/All")
  cleared = clear(hull) else panic("two blanks protect each other")
  expect cleared.sheet.figures == [[610, none, 500, none]]
  expect cleared.new_cells == cells(hull.table.grid, "Hull/Retail")
}
