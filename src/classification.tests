import ./samples { categories }

fn refusal(words: Str) -> Text {
  _ = Classification("regions", categories(words)) catch e { return e.public_message() }
  "accepted"
}

test "a category's children are those that name it" {
  regions = Classification("regions", categories("UK N<UK Hull<N S<UK"))
  expect regions.children == [[1, 3], [2], [], []]
  expect regions.find("Hull") == 2 and regions.find("hull") is none
}

test "categories that aren't one tree are refused" {
  expect refusal("").contains("must have 1 to 5000")
  expect refusal("UK N<UK N<UK").contains("regions[2].code")
  expect refusal("UK France").contains("regions[1].parent")
  expect refusal("UK<UK").contains("regions[0].parent")
  expect refusal("UK A<B B<A").contains("regions[1].parent")
}
