import ./samples { cell, draft, figure }

fn steps_to_hull_mining(proposed: Proposal) -> List<Working> {
  explain(proposed, cell(proposed.table.grid, "Hull", "Mining")) else []
}

test "a chain has the steps that it needs, in order, and no others" {
  steps = steps_to_hull_mining(draft("UK South York"))
  expect steps.map(step => step.text) == [
    "North/Mining = UK/Mining - South/Mining = 460 - 300 = 160",
    "Hull/Mining = North/Mining - York/Mining = 160 - 90 = 70",
  ]
  expect steps[1].terms.map(used => (used.source, used.step))
    == [(:earlier_step, 1), (:this_draft, none)]
}

test "a step may add, and says which figures came from outside the draft" {
  given = [
    figure("Hull", "Mining", 70, businesses: 2),
    figure("Hull", "Retail", 500),
    figure("York", "Retail", -8),
    figure("South", "Retail", 20),
  ]

  [only_step] = steps_to_hull_mining(draft("Hull", released: "Hull/Retail", given: given))
    else panic("it takes one step")
  expect only_step.terms.map(used => (used.source, used.release))
    == [(:this_draft, none), (:earlier_release, 1), (:no_businesses, none)]

  parts = draft("Hull York", given: given)
  added = explain(parts, cell(parts.table.grid, "North", "Retail")) else []
  expect added.map(step => step.text)
    == ["North/Retail = Hull/Retail + York/Retail = 500 + (-8) = 492"]
}

test "there's nothing to explain about a figure that stays hidden" {
  expect steps_to_hull_mining(draft("UK York")).is_empty()
}
