const shred = Recipe("shred", [("ingot", 1)], [("nugget", 9)])

fn fuse(nuggets: Int, cost: Int = 0) -> Recipe {
  Recipe("fuse", [("nugget", nuggets)], [("ingot", 1)], cost)
}

// Each worth is an item, its rank and its weight.
fn is_cleared(recipes: [Recipe], worths: [(Str, Size, Int)]) -> Bool {
  appraisal = Map.of(worths, ((item, rank, weight)) => {
    (Text(item), Worth { rank, weight: Integer.from_int(weight) })
  })

  steps = List.filled_by(recipes.size, at => Step { recipe: at, name: "", batches: 1 })
  clears(appraisal, Request(recipes, []), steps)
}

test "weights clear a circle that gains nothing" {
  expect is_cleared([shred, fuse(each(9, 10))], [("ingot", 0, 9), ("nugget", 0, 1)])
  expect not is_cleared([shred, fuse(9)], [("ingot", 0, each(8, 10)), ("nugget", 0, 1)])
}

test "ranks clear a chain, but only in its own direction" {
  expect is_cleared([shred], [("ingot", 0, 1), ("nugget", 1, 1)])
  expect not is_cleared([shred], [("ingot", 1, 100), ("nugget", 0, 1)])
}

test "nothing clears a circle that gains for free" {
  ingot: (Str, Size, Int) = ("ingot", each(0, 1), each(-1, 0, 1, 8, 9, 17))
  nugget: (Str, Size, Int) = ("nugget", each(0, 1), each(-1, 0, 1, 2))
  expect not is_cleared([shred, fuse(8)], [ingot, nugget])
  expect not is_cleared([shred, fuse(8)], [ingot]) and not is_cleared([shred, fuse(8)], [])

  // This gives back its nuggets exactly, and the gain is a byproduct.
  slag = Recipe("fuse", [("nugget", 9)], [("ingot", 1), ("slag", 1)])
  expect not is_cleared([shred, slag], [("ingot", 1, 9), ("nugget", 1, 1), ("slag", each(0..3), 1)])
}

test "a recipe that has a cost, or has no inputs, needs no appraisal" {
  expect is_cleared([fuse(8, cost: 1), Recipe("draw", [("well", 0)], [("water", 1)])], [])
  expect not is_cleared([Recipe("lay", [("hen", 1)], [("hen", 1), ("egg", 1)])], [("egg", 0, 1)])
}
