import ./samples { cells, draft, names, state }

// The status and the field of the refusal, once these cells have been released.
fn refusal(words: Str, released: Str) -> Text {
  // The South has no farms.
  table = state(released, given: samples.figures()[..8])
  _ = new_marks(table, names(words)) catch e { return "{e.status} {e.problems()[0].field}" }
  "accepted"
}

test "a cell is marked once, at any level, even if it has too few businesses" {
  table = state(given: samples.marking("York/Retail"))
  expect new_marks(table, names("UK/All Hull/Mining York/Retail UK/All"))
    == cells(table.grid, "UK/All Hull/Mining")
  expect new_marks(table, names(each("", "York/Retail"))).is_empty()
}

test "the first cell that isn't in the table, or has no businesses, is named" {
  expect refusal("York/All South/Farming Leeds/All", released: "") == "400 cells[1]"
  expect refusal("York/All York/Fishing South/Farming", released: "") == "400 cells[1]"
  expect refusal("York/All Leeds/All", released: "York/All") == "400 cells[1]"
}

test "a figure that has been released, or follows from the releases, can't be marked" {
  retail = "UK/Retail South/Retail"
  expect refusal("York/Retail South/Retail UK/Retail", released: retail) == "409 cells[1]"
  expect refusal("North/Retail", released: retail) == "409 cells[0]"
  expect refusal("York/Retail", released: retail) == "accepted"
  expect refusal("York/Retail", released: "{retail} Hull/Retail") == "409 cells[0]"

  // Readers know that the South has none.
  expect refusal("North/Farming", released: "UK/Farming") == "409 cells[0]"
}

test "a figure that's only shown in a draft can be marked" {
  table = draft("South").table
  expect new_marks(table, names("South/Retail")) == cells(table.grid, "South/Retail")
}
