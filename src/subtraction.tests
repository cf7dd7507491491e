fn only(cell_count: Size, cells: [Size]) -> List<Bool> {
  List.filled_by(cell_count, cell => cells.has(cell))
}

test "one recovered figure gives away the next" {
  totals = Totals(5, [[2, 3, 4], [0, 1, 2]])
  recovery = totals.recover(only(5, [0, 1, 3]))
  expect recovery.steps == [Step { total: 1, cell: 2 }, Step { total: 0, cell: 4 }]
}

test "a total with two unknowns gives nothing away" {
  expect Totals(3, [[0, 1, 2]]).recover(only(3, [0])).steps.is_empty()
}

test "a chain is followed to any depth, whatever order its totals are in" {
  length = 50_000
  totals = Totals(length + 1, List.filled_by(length, at => [length - at, length - at - 1]))
  recovery = totals.recover(only(length + 1, [0]))
  expect recovery.steps.size == length and recovery.known[length]
}
