import ./terms { Recipe, Request }

test "ordering 100 batches of 1,000 outputs is charged for them all" {
  var recipe = Recipe("scrap", [], [])
  for part in 0..1000 { recipe.outputs["part {part}"] = 1 }
  book = Book(Request([recipe], [("part 0", 100)]))

  var held = List.filled(1000, zero), budget = Budget(1_000_000)
  expect any_order(book, groups(book, [0])[0], [Whole(100)], edit held, edit budget) is :found(_)
  expect budget.left <= 900_000
}
