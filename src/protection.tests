fn only(cell_count: Size, cells: [Size]) -> List<Bool> {
  List.filled_by(cell_count, cell => cells.has(cell))
}

test "the last candidate that protects a figure is blanked, and no other" {
  totals = Totals(4, [[0, 1, 2, 3]])
  expect choose_blanks(totals, only(4, []), only(4, [3]), [0, 2, 1], businesses: []) == [1]
}

test "a blank is protected in its turn" {
  totals = Totals(6, [[0, 1, 2], [2, 3, 4], [5, 0]])
  expect choose_blanks(totals, only(6, [0]), only(6, [1]), [2, 3, 4, 5], businesses: []) == [2, 4]
}

test "a known figure is passed over, even if it's the last candidate" {
  totals = Totals(4, [[0, 1, 2, 3]])
  expect choose_blanks(totals, only(4, [1]), only(4, [3]), [0, 2, 1], businesses: []) == [2]
}

test "no blanks help once the known figures leak" {
  totals = Totals(4, [[0, 1, 2]])
  expect choose_blanks(totals, only(4, [0, 1]), only(4, [2]), [3], businesses: []) is none
}
