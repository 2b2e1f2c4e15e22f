// How a plan's steps are listed. oracle.expect_sound compares every drawn plan with a slow listing.

import makeorbuy { Line, Order, Recipe, Request, default_budget, fill, items, lack, plan }
import ./support/answers { summary }
import ./support/books { nail, saw }

const crate = Recipe("crate", [("plank", 6), ("nail", 8)], [("crate", 1)], cost: 1)
const smelt = Recipe("smelt", [("ore", 2)], [("iron", 1)], cost: 1)
const nails = Recipe("nails", [("iron", 1)], [("nail", 8)], cost: 1)

test "the next step is the first recipe that can run, looking from the top each time" {
  (recipes, steps) = each(
    ([crate, smelt, saw, nails], "smelt x2, saw x3, nails x2, crate x2"),
    ([nails, saw, smelt, crate], "saw x3, smelt x2, nails x2, crate x2"),
    ([nails, crate, smelt, saw], "smelt x2, nails x2, saw x3, crate x2"),
  )

  found = plan(Request(recipes, [("crate", 2)], [("log", 8), ("ore", 3)]), each(0, default_budget))
  expect summary(found) == "buy 3 log, buy 4 ore, {steps}" and found.cost == 45
}

test "what's ordered is on hand until the end, and a step waits until all its batches can run" {
  recipes = [Recipe("stool", [("plank", 2)], [("stool", 1)], cost: 1), saw]
  (planks, steps) = each((4, "stool x2, saw x1"), (3, "saw x1, stool x2"))
  found = plan(Request(recipes, [("stool", 2), ("plank", 3)], [("log", 8)], [("plank", planks)]))
  expect summary(found) == "buy 1 log, {steps}" and found.cost == 11
}

const hammer = Recipe("hammer", [("iron", 2)], [("hammer", 1)], cost: 1)

test "one tool is enough for all of a step's batches" {
  found = plan(Request(recipes: [nail, hammer, saw], wants: [("nail", 5), ("plank", 4)], stock: [
    ("wire", 5),
    ("iron", 2),
    ("log", 1),
  ]))

  expect summary(found) == "hammer x1, nail x5, saw x1"
  expect found.cost == 7 and found.leftovers == items([("hammer", 1)])
}

const gears = Request(
  recipes: [
    Recipe("cast", [("iron", 1)], [("gear", 1), ("scrap", 1)], cost: 1),
    Recipe("remelt", [("scrap", 2)], [("iron", 1)], cost: 1),
  ],
  wants: [("gear", 4)],
  prices: [("iron", 10)],
  stock: [("iron", 2), ("scrap", 4)],
)

test "a recipe is one step, even on a circle" {
  found = plan(gears)
  expect summary(found) == "remelt x2, cast x4"
  expect found.cost == 6 and found.leftovers == items([("scrap", 4)])
}

test "recipes that share a name are separate steps" {
  recipes = [
    Recipe("handle", [("ash", 1)], [("handle", 1)], cost: 2),
    Recipe("handle", [("oak", 1)], [("handle", 1)], cost: 1),
  ]

  found = plan(Request(recipes, [("handle", 5)], stock: [("ash", 10), ("oak", 3)]))
  expect found.steps.map(step => (step.recipe, step.batches)) == [(0, 2), (1, 3)]
  expect found.cost == 7
}

test "a filling's steps are in the book's order" {
  lines = [Line("plank", 4), Line("crate", 5)]
  filled = fill(Order([crate, smelt, saw, nails], lines, stock: [("ore", 4), ("log", 4)]))
  expect filled.amounts == [4, 2] and filled.plan.cost == 10
  expect summary(filled.plan) == "smelt x2, saw x4, nails x2, crate x2"
}

test "what I lack is on hand from the start" {
  lacking = lack(Request([crate, smelt, saw, nails], [("crate", 2)], stock: [("log", 3)]))
  expect lacking.items == items([("ore", 4)]) and lacking.plan.cost == 9
  expect summary(lacking.plan) == "smelt x2, saw x3, nails x2, crate x2"
}

test "a chain of 20,000 recipes that's written backward is listed forward" {
  recipes = List.filled_by(20_000, at => Recipe("{at + 1}", [("{at}", 1)], [("{at + 1}", 1)], 1))
  found = plan(Request(recipes.reversed(), [("20000", 3)], stock: [("0", 3)]))
  expect summary(found) == recipes.map(recipe => "{recipe.name} x3").join(", ")
  expect found.cost == 60_000
}

const sow = Recipe("sow", [("seed", 1), ("hammer", 1)], [("plant", 1), ("hammer", 1)], cost: 1)
const reap = Recipe("reap", [("plant", 1)], [("seed", 3)], cost: 1)

test "a circle that has to go around again leaves the other steps in order, even with one tool" {
  found = plan(
    Request(
      recipes: [gears.recipes[0], nail, reap, saw, hammer, sow, gears.recipes[1]],
      wants: [("gear", 4), ("nail", 5), ("seed", 9), ("plank", 4)],
      stock: [("iron", 2), ("scrap", 4), ("wire", 5), ("hammer", 1), ("seed", 1), ("log", 1)],
    )
  )

  expect summary(found) == "remelt x2, cast x4, nail x5, sow x1, reap x1, sow x3, reap x3, saw x1"
}

test "an early recipe doesn't take a circle's seed" {
  grind = Recipe("grind", [("seed", 1)], [("flour", 1)], cost: 1)
  wants = items([("flour", 1), ("seed", 2)])
  stock = items([("seed", 1), ("hammer", 1)])
  found = plan(Request { recipes: [grind, sow, reap], wants, stock })
  expect summary(found) == "sow x1, reap x1, grind x1"
}

test "an early recipe doesn't use up a tool that's still needed" {
  found = plan(
    Request(
      recipes: [Recipe("melt", [("hammer", 1)], [("iron", 2)], cost: 1), saw, nail],
      wants: [("iron", 2), ("nail", 5), ("plank", 4)],
      stock: [("hammer", 1), ("wire", 5), ("log", 1)],
    )
  )

  expect summary(found) == "saw x1, nail x5, melt x1"
}

test "the leftovers keep the search's order when the steps don't" {
  found = plan(Request([saw, smelt, nails], [("nail", 1), ("plank", 1)], [("log", 8), ("ore", 3)]))
  expect summary(found) == "buy 1 log, buy 2 ore, saw x1, smelt x1, nails x1"
  expect found.leftovers.keys() == ["nail", "plank"]
}
