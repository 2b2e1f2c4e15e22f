// What do I lack?

import makeorbuy { Effort, Items, Recipe, Request, items, lack, plan }
import ./support/books { furniture, nail, nuggets }

// The list and the cost of an answer that has to be finished.
fn best(request: Request, findable: [(Str, Effort)] = []) -> (Items, Int) {
  lacking = lack(request, findable)
  expect lacking.plan.is_finished
  (lacking.items, lacking.plan.cost)
}

test "a request that has a plan lacks nothing" {
  request = Request(furniture, [("shelf", 2)], [("board", 700)], [("screw", 32)])
  expect lack(request).items.is_empty() and lack(request).plan == plan(request)
}

test "what's sold is bought, and the rest is listed" {
  request = Request(furniture, [("shelf", 3), ("stool", 5)], [("board", 700)], [("screw", 32)])
  expect best(request) == (items([("screw", 24)]), 10_200)
}

test "what's sold is bought, even if it would be easy to find" {
  shelf = Recipe("shelf", [("screw", 4), ("board", 1)], [("shelf", 1)], cost: 1)
  lacking = lack(Request([shelf], [("shelf", 2)], [("board", 700)]), [("board", 1), ("screw", 9)])
  expect lacking.items == items([("screw", 8)])
  expect lacking.plan.shopping_list == items([("board", 2)])
  expect lacking.plan.cost == 1402 and lacking.plan.is_finished
}

test "a tool is listed once" {
  expect best(Request([nail], [("nail", 5)])) == (items([("hammer", 1), ("wire", 5)]), 5)
}

const swords = Request(
  recipes: [
    Recipe("smelt", [("ore", 2)], [("iron", 1)], cost: 1),
    Recipe("forge", [("iron", 3)], [("sword", 1)], cost: 2),
    Recipe("salvage", [("sword", 1)], [("iron", 2)], cost: 1),
  ],
  wants: [("sword", 2)],
  stock: [("iron", 1)],
)

test "the list says ore rather than swords" { expect best(swords) == (items([("ore", 10)]), 9) }

test "the least effort wins, and cost breaks a tie" {
  expect best(swords, [("ore", 2), ("iron", 5)]) == (items([("ore", 10)]), 9)
  expect best(swords, [("ore", 2), ("iron", 4)]) == (items([("iron", 5)]), 4)
}

test "an item that's named twice gets the lower effort" {
  expect best(swords, [("ore", 2), ("iron", 5), ("iron", 3), ("iron", 9)]).0 == items([("iron", 5)])
}

test "if nothing that I can find helps, the list has the fewest units" {
  expect best(swords, [("wood", 1)]) == (items([("sword", 2)]), 0)
}

test "the list names a circle's seed rather than its harvest" {
  grow = Recipe("grow", [("seed", 1), ("water", 1)], [("seed", 2)])
  expect best(Request([grow], [("seed", 10)])) == (items([("seed", 1), ("water", 9)]), 0)
}

test "a circle only shortens the list if it may gain" {
  free = Request(nuggets(0), [("ingot", 5)], stock: [("ingot", 1)])
  expect best(free) == (items([("ingot", 4)]), 0)
  expect best(Request { ..free, recipes: nuggets(1) }) == (Items(), 32)
}

test "an item isn't raw if a recipe gives it, even one that no plan may use" {
  recipes = [
    Recipe("lay", [("hen", 1)], [("hen", 1), ("egg", 1)]),
    Recipe("bake", [("egg", 1)], [("cake", 1)]),
    Recipe("bake without eggs", [("flax", 5)], [("cake", 1)]),
  ]

  expect best(Request(recipes, [("cake", 1)])) == (items([("flax", 5)]), 0)
}

test "stock counts, even with a budget of 0" {
  request = Request([], [("apple", 5)], stock: [("apple", 3)])
  expect lack(request, budget: 0).items == items([("apple", 2)])
}

test "what would cost more than 64 bits is listed, and the answer is unfinished" {
  lacking = lack(Request([], [("apple", Int.max_value())], [("apple", 2)]))
  expect lacking.items == items([("apple", 1 << 62)]) and not lacking.plan.is_finished
}

test "recycling scrap stops iron from being raw" {
  recipes = [
    Recipe("frame", [("iron", 4)], [("frame", 1), ("scrap", 1)], cost: 1),
    Recipe("remelt", [("scrap", 2)], [("iron", 1)], cost: 1),
  ]

  frames = Request(recipes, [("frame", 3)])
  expect best(frames) == (items([("frame", 3)]), 0)
  expect best(frames, [("iron", 1)]) == (items([("iron", 11)]), 4)
}
