// What can I fill?

import makeorbuy { Line, Order, Recipe, Request, fill, items, plan }
import sim
import tasks
import ./helpers { summary }

test "an order that has a plan is filled" {
  saw = Recipe("saw", [("log", 1)], [("plank", 4)], cost: 1)
  filled = fill(Order([saw], [Line("plank", 6), Line("plank", 4)], [("log", 8)]))
  expect filled.amounts == [6, 4] and filled.plan.is_finished
  expect filled.plan == plan(Request([saw], [("plank", 10)], [("log", 8)]))
}

test "no lines get no amounts, and a line for 0 gets 0" {
  empty = fill(Order([], []))
  expect empty.amounts.is_empty() and summary(empty.plan) == "" and empty.plan.is_finished

  expect fill(Order([], [Line("apple", 0)])).amounts == [0]
  lines = [Line("pear", 0), Line("apple", 5), Line("apple", 0, is_all_or_nothing: true)]
  expect fill(Order([], lines, stock: [("apple", 3)])).amounts == [0, 3, 0]
}

test "stock is handed out in order, even with a budget of 0" {
  expect fill(Order([], [Line("apple", 5)], stock: [("apple", 3)]), budget: 0).amounts == [3]

  lines = [Line("apple", 4, is_all_or_nothing: true), Line("apple", 2), Line("apple", 2)]
  filled = fill(Order([], lines, stock: [("apple", 3), ("pear", 1)]), budget: 0)
  expect filled.amounts == [0, 2, 1] and filled.plan.leftovers == items([("pear", 1)])
}

test "a line only gets as much as fits in 64 bits, and is then unfinished" {
  filled = fill(Order([], [Line("apple", Int.max_value())], [("apple", 2)]))
  expect filled.amounts == [(1 << 62) - 1] and not filled.plan.is_finished
}

test "lines of one item panic if their sum is beyond an Int" {
  sim.allow_panics(1)
  order = Order([], [Line("apple", Int.max_value()), Line("apple", 1)])
  expect tasks.isolated(() => fill(order)) fails tasks.StopReport { .. }
}
