// What `plan` does with stock, whole batches and tools, in books of a few recipes.

import makeorbuy { NoPlan, Recipe, Request, items, plan }
import ./support/answers { summary }
import ./support/books { saw }

const split = Recipe("split", [("plank", 2)], [("stick", 4)], cost: 1)
const join = Recipe("join", [("plank", 2), ("stick", 4)], [("stool", 1)], cost: 3)

test "nothing is done for what's in stock, or for no wants" {
  found = plan(Request([saw], [("plank", 2)], stock: [("plank", 3), ("nail", 1)]))
  expect summary(found) == "" and found.cost == 0
  expect found.leftovers == items([("plank", 1), ("nail", 1)])
  expect summary(plan(Request([saw], []))) == ""
}

test "a whole batch is made, unless buying the few that are needed is cheaper" {
  prices: List<(Str, makeorbuy.Cost)> = [("log", 8), ("plank", 4)]
  expect summary(plan(Request([saw], [("plank", 2)], prices))) == "buy 2 plank"

  found = plan(Request([saw], [("plank", 3)], prices))
  expect summary(found) == "buy 1 log, saw x1" and found.cost == 9
  expect found.leftovers == items([("plank", 1)])
}

test "two branches share one batch of an intermediate item" {
  found = plan(Request([join, split, saw], [("stool", 1)], [("log", 8)]))
  expect summary(found) == "buy 1 log, saw x1, split x1, join x1"
  expect found.leftovers.is_empty() and found.cost == 13
}

test "stock is used before anything is made" {
  found = plan(Request([saw], [("plank", 9)], [("log", 8)], [("plank", 2), ("log", 1)]))
  expect summary(found) == "buy 1 log, saw x2"
}

test "a tool is made once, and is left over" {
  forge = Recipe("forge", [("iron", 2)], [("hammer", 1)])
  beat = Recipe("beat", [("iron", 1), ("hammer", 1)], [("plate", 1), ("hammer", 1)])
  found = plan(Request([beat, forge], [("plate", 1000)], [("iron", 1)]))
  expect summary(found) == "buy 1002 iron, forge x1, beat x1000"
  expect found.leftovers == items([("hammer", 1)])
}

test "a recipe may have no inputs" {
  chop = Recipe("chop", [], [("log", 1)], cost: 5)
  expect summary(plan(Request([saw, chop], [("plank", 5)], [("log", 8)]))) == "chop x2, saw x2"
}

test "a step names its recipe's position in the request" {
  expect plan(Request([join, saw], [("plank", 1)], [("log", 1)])).steps[0].recipe == 1
}

test "totals that don't fit in an Int are refused" {
  most = Int.max_value()
  expect plan(Request([], [("log", most)], [("log", 1)])).cost == most
  expect plan(Request([], [("log", most)], [("log", 2)])) fails :too_large
  expect plan(Request([join], [("stool", most)], [("plank", 0), ("stick", 0)])) fails :too_large
}

test "an item that's priced twice is bought at the lower price" {
  expect plan(Request([], [("log", 1)], [("log", 5), ("log", 3), ("log", 4)])).cost == 3
}

test "each of plan's failures is shown as a sentence" {
  expect NoPlan.all.map(failure => "{failure}") == [
    "no plan gets the wanted items from this stock, these prices and these recipes",
    "the search's budget ran out before it found a plan",
    "the plan's quantities or costs don't fit in a 64-bit integer",
  ]
}
