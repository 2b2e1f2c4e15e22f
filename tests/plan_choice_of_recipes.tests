// How `plan` chooses among recipes and purchases, and when it says that it finished.

import makeorbuy { Recipe, Request, items, plan }
import ./support/answers { summary }
import ./support/books { saw }

test "whole batches are made, and the remainder is bought" {
  found = plan(Request([saw], [("plank", 9)], [("log", 8), ("plank", 4)]))
  expect summary(found) == "buy 1 plank, buy 2 log, saw x2" and found.is_finished
}

test "two recipes for one item are mixed" {
  big = Recipe("big", [], [("bolt", 5)], cost: 10)
  small = Recipe("small", [], [("bolt", 3)], cost: 7)
  found = plan(Request([big, small], [("bolt", 1_000_001)]))
  expect found.cost == 2_000_004 and found.leftovers.is_empty() and found.is_finished
}

test "a dearer recipe wins when another branch can use its byproduct" {
  recipes = [
    Recipe("press", [("seed", 2)], [("oil", 1)]),
    Recipe("mill", [("seed", 3)], [("oil", 1), ("meal", 2)]),
    Recipe("bake", [("meal", 2)], [("loaf", 1)]),
  ]

  prices: List<(Str, makeorbuy.Cost)> = [("seed", 2), ("meal", 2)]
  expect summary(plan(Request(recipes, [("oil", 1)], prices))) == "buy 2 seed, press x1"
  expect summary(plan(Request(recipes, [("oil", 1), ("loaf", 1)], prices)))
    == "buy 3 seed, mill x1, bake x1"
}

test "scarce stock goes to the want that has no other way" {
  recipes = [
    Recipe("ring", [("gold", 1)], [("ring", 1)]),
    Recipe("tin ring", [("tin", 1)], [("ring", 1)], cost: 50),
    Recipe("crown", [("gold", 1)], [("crown", 1)]),
  ]

  request = Request(recipes, [("ring", 1), ("crown", 1)], stock: [("gold", 1), ("tin", 1)])
  expect plan(request).cost == 50
  expect plan(request, budget: 0).cost == 50
}

test "what can't be had is impossible" {
  expect plan(Request([], [("moon", 1)])) fails :impossible
  expect plan(Request([saw], [("plank", 5)], stock: [("log", 1)])) fails :impossible
}

test "half a batch can't be run, even when that would be enough" {
  halve = Recipe("pair", [("sock", 2)], [("puppet", 2)])
  expect plan(Request([halve], [("puppet", 1)], stock: [("sock", 1)])) fails :impossible
}

test "a larger budget never gives a worse plan, and only a finished search says so" {
  request = Request([saw], [("plank", 9)], [("log", 8), ("plank", 4)])
  var previous = plan(request, budget: 0)
  expect previous.cost == 27 and not previous.is_finished
  for budget in 1..2000 {
    found = plan(request, budget)
    expect found.cost <= previous.cost and (found.cost == 22 or not found.is_finished)
    previous = found
  }

  expect previous.is_finished
}

test "a cheaper plan whose numbers are too large leaves the search unfinished" {
  sift = Recipe("sift", [("sand", 1 << 40)], [("gold", 1)])
  found = plan(Request([sift], [("gold", 1 << 40)], [("sand", 0), ("gold", 1)]))

  // It sifts as much sand as an Int can count, and buys the rest of the gold.
  sifted = Int.max_value() / (1 << 40)
  expect found.shopping_list == items([("gold", (1 << 40) - sifted), ("sand", sifted << 40)])
  expect not found.is_finished
}

test "a dearer plan whose numbers are too large doesn't leave the search unfinished" {
  recipes = [
    Recipe("sift", [("sand", 1 << 62)], [("gold", 4)], cost: 9),
    Recipe("pan", [], [("gold", 3)], cost: 7),
  ]

  found = plan(Request(recipes, [("gold", 9)], [("sand", 0)]))
  expect summary(found) == "pan x3" and found.is_finished
}
