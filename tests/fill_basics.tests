// What can I fill?

import makeorbuy { Line, Order, Quantity, Recipe, Request, fill, items, plan }
import sim
import tasks
import ../bench/samples { cakes }
import ./support/answers { summary }
import ./support/books { furniture, nail, nuggets, saw }

// The amounts and the cost of an answer that has to be finished.
fn best(order: Order) -> (List<Quantity>, Int) {
  filled = fill(order)
  expect filled.plan.is_finished
  (filled.amounts, filled.plan.cost)
}

fn woodshop(lines: [Line]) -> Order { Order(furniture, lines, [("board", 700)], [("screw", 32)]) }

test "the screws go to the earlier lines" {
  expect best(woodshop([Line("shelf", 3), Line("stool", 5)])) == ([2, 2], 5600)
  expect best(woodshop([Line("shelf", 1), Line("stool", 4), Line("shelf", 1)])) == ([1, 4, 0], 5500)
}

test "a line that gets nothing doesn't block later ones" {
  order = woodshop([Line("shelf", 3, is_all_or_nothing: true), Line("stool", 5)])
  expect best(order) == ([0, 5], 4500)
  expect fill(order).plan.leftovers == items([("screw", 12)])
}

test "an earlier line is made a dearer way if that gives a later one more" {
  recipes = [
    Recipe("gold ring", [("gold", 1)], [("ring", 1)], cost: 1),
    Recipe("tin ring", [("tin", 1)], [("ring", 1)], cost: 50),
    Recipe("crown", [("gold", 1)], [("crown", 1)], cost: 5),
  ]

  stock: List<(Str, Quantity)> = [("gold", 1), ("tin", 1)]
  expect best(Order(recipes, [Line("ring", 1), Line("crown", 2)], stock: stock)) == ([1, 1], 55)
  expect best(Order(recipes, [Line("ring", 2), Line("crown", 1)], stock: stock)) == ([2, 0], 51)
}

test "a tool that's ordered can be used first" {
  order = Order([nail], [Line("hammer", 1), Line("nail", 5)], stock: [("hammer", 1), ("wire", 3)])
  expect best(order) == ([1, 3], 3)
}

test "a circle only fills a line if it may gain" {
  expect best(Order(nuggets(0), [Line("ingot", 5)], stock: [("ingot", 1)])) == ([1], 0)
  expect best(Order(nuggets(1), [Line("ingot", 5)], stock: [("ingot", 1)])) == ([5], 32)
}

test "a line for as many as possible gets them, however many that is" {
  screws = (1 << 50) + 3
  order = Order(furniture, [Line("stool", Int.max_value())], [("board", 0)], [("screw", screws)])
  expect best(order) == ([1 << 48], 200 << 48)
}

test "lines of planks and of stools share two logs in order, even with a budget of 0" {
  stool = Recipe("stool", [("plank", 2)], [("stool", 1)], cost: 1)
  lines = [
    Line("plank", 3),
    Line("plank", 6, is_all_or_nothing: true),
    Line("stool", 2),
    Line("plank", 9),
  ]

  filled = fill(Order([stool, saw], lines, stock: [("log", 2)]), each(0, makeorbuy.default_budget))
  expect filled.amounts == [3, 0, 2, 1] and summary(filled.plan) == "saw x2, stool x2"
  expect filled.plan.cost == 4 and filled.plan.leftovers.is_empty()
}

test "in an order's lists, a repeated item gets the sum of its quantities and its lower price" {
  uneven = Recipe("saw", [("log", 1)], [("plank", 3), ("plank", 1)], cost: 1)
  filled = fill(
    Order([uneven], [Line("plank", 7)], [("log", 5), ("log", 8)], [("plank", 1), ("plank", 2)])
  )

  expect filled.amounts == [7] and summary(filled.plan) == "buy 1 log, saw x1"
  expect filled.plan.leftovers.is_empty() and filled.plan.cost == 6 and filled.plan.is_finished
}

test "an order that has a plan is filled" {
  filled = fill(Order([saw], [Line("plank", 6), Line("plank", 4)], [("log", 8)]))
  expect filled.amounts == [6, 4] and filled.plan.is_finished
  expect filled.plan == plan(Request([saw], [("plank", 10)], [("log", 8)]))
}

test "no lines get no amounts, and a line for 0 gets 0" {
  empty = fill(Order([], []))
  expect empty.amounts.is_empty() and summary(empty.plan) == "" and empty.plan.is_finished

  expect fill(Order([], [Line("apple", 0)])).amounts == [0]
  lines = [Line("pear", 0), Line("apple", 5), Line("apple", 0, is_all_or_nothing: true)]
  expect fill(Order([], lines, stock: [("apple", 3)])).amounts == [0, 3, 0]
}

test "stock is handed out in order, even with a budget of 0" {
  expect fill(Order([], [Line("apple", 5)], stock: [("apple", 3)]), budget: 0).amounts == [3]

  lines = [Line("apple", 4, is_all_or_nothing: true), Line("apple", 2), Line("apple", 2)]
  filled = fill(Order([], lines, stock: [("apple", 3), ("pear", 1)]), budget: 0)
  expect filled.amounts == [0, 2, 1] and filled.plan.leftovers == items([("pear", 1)])
}

test "a line only gets as much as fits in 64 bits, and is then unfinished" {
  filled = fill(Order([], [Line("apple", Int.max_value())], [("apple", 2)]))
  expect filled.amounts == [(1 << 62) - 1] and not filled.plan.is_finished
}

test "lines of one item panic if their sum is beyond an Int" {
  sim.allow_panics(1)
  order = Order([], [Line("apple", Int.max_value()), Line("apple", 1)])
  expect tasks.isolated(() => fill(order)) fails tasks.StopReport { .. }
}

test "lines that each fit in 64 bits, but not together, are filled in order" {
  recipes = ["a", "b", "c"].map(item => Recipe(item, [], [(item, 1)], cost: 1 << 61))
  filled = fill(Order(recipes, [Line("a", 2), Line("b", 3), Line("c", 1)]))
  expect filled.amounts == [2, 1, 0] and not filled.plan.is_finished
}

test "a line whose plan would have millions of steps gets thousands" {
  water = Recipe("water", [("bucket", 1), ("seed", 1)], [("rose", 1), ("bucket", 1)])
  recipes = cakes(0).recipes + [water]
  lines = [Line("cake", 1_000_000), Line("rose", 5)]
  filled = fill(Order(recipes, lines, stock: [("bucket", 4), ("seed", 2)]))
  expect filled.amounts[0] > 1000 and filled.amounts[1] == 2 and not filled.plan.is_finished
}

test "a line that's too dear for 64 bits doesn't stop the search for the others" {
  // The coin has to be shown before it's melted, which no guess would try.
  recipes = [
    Recipe("melt", [("coin", 1)], [("ore", 1), ("slag", 1)], cost: 1),
    Recipe("show", [("coin", 2)], [("coin", 2), ("fame", 1)], cost: 1),
    Recipe("mint", [("ore", 2), ("fame", 1)], [("coin", 1)], cost: 1),
  ]

  lines = [Line("slag", 2), Line("coin", 1), Line("apple", Int.max_value())]
  filled = fill(Order(recipes, lines, [("apple", 2)], [("coin", 2)]))
  expect filled.amounts == [2, 1, (Int.max_value() - 4) / 2] and not filled.plan.is_finished
}
