// When `plan` may use a circle of recipes, and how it gets the seed or the tool for one.

import makeorbuy { Recipe, Request, items, plan }
import ./support/answers { summary }

const sow = Recipe("sow", [("seed", 1)], [("plant", 1)], cost: 1)
const reap = Recipe("reap", [("plant", 1)], [("seed", 3)], cost: 1)

test "a circle can't start from nothing" {
  expect plan(Request([sow, reap], [("seed", 10)])) fails :impossible
  expect plan(Request([sow, reap], [("plant", 1)], stock: [("stone", 5)])) fails :impossible
}

test "a circle's first input is bought in its cheapest form" {
  found = plan(Request([sow, reap], [("seed", 9)], [("seed", 100), ("plant", 70)]))
  expect summary(found) == "buy 1 plant, reap x1, sow x3, reap x3" and found.is_finished
}

test "a circle that multiplies takes few steps" {
  found = plan(Request([sow, reap], [("seed", 1_000_000_001)], stock: [("seed", 1)]))
  expect found.cost == 1_000_000_000 and found.steps.size < 50 and found.is_finished
}

test "a tool is only obtained if it pays for itself" {
  recipes = [
    Recipe("by hand", [("iron", 1)], [("plate", 1)], cost: 3),
    Recipe("press", [("iron", 1), ("press", 1)], [("plate", 1), ("press", 1)], cost: 1),
    Recipe("build", [("plate", 10)], [("press", 1)], cost: 5),
  ]

  few = plan(Request(recipes, [("plate", 22)], [("iron", 1)]))
  expect summary(few) == "buy 22 iron, by hand x22" and few.is_finished

  many = plan(Request(recipes, [("plate", 23)], [("iron", 1)]))
  expect summary(many) == "buy 33 iron, by hand x10, build x1, press x23" and many.is_finished
}

test "what the last batch gives back can't be used by earlier ones" {
  refine = Recipe("refine", [("oil", 3)], [("oil", 2), ("wax", 1)])
  expect plan(Request([refine], [("wax", 3)], stock: [("oil", 4)])) fails :impossible

  found = plan(Request([refine], [("wax", 300)], [("oil", 1)]))
  expect summary(found) == "buy 302 oil, refine x300" and found.is_finished
}

test "containers go around, once there are enough of them for a batch" {
  recipes = [
    Recipe("milk", [("bucket", 1)], [("milk", 1)], cost: 1),
    Recipe("bake", [("milk", 3), ("egg", 1)], [("cake", 1), ("bucket", 3)]),
  ]

  found = plan(Request(recipes, [("cake", 500)], [("bucket", 900), ("egg", 1)], [("bucket", 1)]))
  expect found.shopping_list == items([("bucket", 2), ("egg", 500)]) and found.is_finished
  expect found.steps.size == 1000
}

const pack = Recipe("pack", [("ingot", 9)], [("block", 1)])
const unpack = Recipe("unpack", [("block", 1)], [("ingot", 9)])

test "packing and unpacking don't keep the search going" {
  found = plan(Request([pack, unpack], [("ingot", 14)], [("ingot", 10), ("block", 60)]))
  expect summary(found) == "buy 1 block, buy 5 ingot, unpack x1" and found.is_finished

  short = Request([pack, unpack], [("ingot", 1), ("block", 1)], stock: [("ingot", 9)])
  expect plan(short) fails :impossible
}

test "packing and unpacking don't count as a supply" {
  cast = Recipe("cast", [("ingot", 10)], [("ingot", 10), ("mold", 1)], cost: 1)
  expect plan(Request([pack, unpack, cast], [("mold", 1)], stock: [("ingot", 9)])) fails :impossible
}

test "an order is found even when running all that's possible gets stuck" {
  recipes = [
    Recipe("melt", [("coin", 1)], [("ore", 1), ("slag", 1)], cost: 1),
    Recipe("show", [("coin", 2)], [("coin", 2), ("fame", 1)], cost: 1),
    Recipe("mint", [("ore", 2), ("fame", 1)], [("coin", 1)], cost: 1),
  ]

  for order in [recipes[..], recipes.reversed()[..]] {
    found = plan(Request(order, [("coin", 1), ("slag", 2)], stock: [("coin", 2)]))
    expect summary(found) == "show x1, melt x2, mint x1" and found.is_finished
  }
}

const shred = Recipe("shred", [("ingot", 1)], [("nugget", 9)])
const fuse = Recipe("fuse", [("nugget", 8)], [("ingot", 1)])

test "a circle that costs nothing and uses up nothing can't multiply its seed" {
  expect plan(Request([shred, fuse], [("ingot", 2)], stock: [("ingot", 1)])) fails :impossible

  found = plan(Request([shred, fuse], [("ingot", 100)], [("ingot", 5)], [("ingot", 1)]))
  expect summary(found) == "buy 99 ingot" and found.is_finished
}

test "either half of a circle that gains for free can be used by itself" {
  expect summary(plan(Request([shred, fuse], [("nugget", 9)], stock: [("ingot", 1)]))) == "shred x1"
  expect summary(plan(Request([shred, fuse], [("ingot", 1)], stock: [("nugget", 8)]))) == "fuse x1"
}

test "one recipe can be a circle, and it has to pay in cost or in items" {
  lay = Recipe("lay", [("hen", 1)], [("hen", 1), ("egg", 1)])
  request = Request([lay], [("egg", 6)], stock: [("hen", 1), ("corn", 6)])
  expect plan(request) fails :impossible
  expect plan(request, budget: 0) fails :out_of_budget

  for paid in [
    Recipe { ..lay, cost: 1 },
    Recipe { ..lay, inputs: items([("hen", 1), ("corn", 1)]) },
  ] {
    expect summary(plan(Request { ..request, recipes: [paid] }, each(0, 100_000))) == "lay x6"
  }
}

test "a circle that has its seed may gain by using up something that's free" {
  recipes = [
    Recipe("draw", [], [("water", 1)]),
    Recipe("swell", [("ingot", 1), ("water", 1)], [("ingot", 2)]),
  ]

  found = plan(Request(recipes, [("ingot", 1000)], stock: [("ingot", 1)]))
  expect found.cost == 0 and found.is_finished
  expect plan(Request(recipes, [("ingot", 1000)])) fails :impossible
}

test "a well only gives water if drawing it has a cost" {
  draw = Recipe("draw", [("well", 1)], [("well", 1), ("water", 1)])
  request = Request([draw], [("water", 2)], stock: [("well", 1)])
  expect plan(request) fails :impossible

  found = plan(Request { ..request, recipes: [Recipe { ..draw, cost: 1 }] })
  expect found.cost == 2 and found.is_finished
}

test "a circle with no seed is ruled out without a long search" {
  recipes =
    List.filled_by(500, at => Recipe("turn", [("{at}", 7)], [("{(at + 1) % 500}", 9)], cost: 1))
  expect plan(Request(recipes, [("0", 10)]), budget: 1000) fails :impossible
}

test "coins can be changed for free, even if the largest is worth 2^160 of the smallest" {
  down = List.filled_by(4, at => Recipe("split", [("{at}", 1)], [("{at + 1}", 1 << 40)]))
  up = List.filled_by(4, at => Recipe("join", [("{at + 1}", 1 << 40)], [("{at}", 1)]))
  found = plan(Request(down + up, [("4", 1)], stock: [("0", 1)]))
  expect summary(found) == "split x1, split x1, split x1, split x1" and found.is_finished
}

test "a free circle that gains nothing can be used in full" {
  stamp = Recipe("stamp", [("block", 1)], [("block", 1), ("mark", 1)], cost: 1)
  request = Request([pack, stamp, unpack], [("ingot", 9), ("mark", 1)], stock: [("ingot", 9)])
  expect summary(plan(request)) == "pack x1, stamp x1, unpack x1"
}

test "a circle that's stuck after one batch doesn't keep the search going" {
  recipes = [
    Recipe("leaven", [("flour", 2), ("dough", 1)], [("dough", 3)]),
    Recipe("dry", [("dough", 3)], [("flour", 3)]),
  ]

  var request = Request(recipes, [("dough", 4)], stock: [("dough", 3), ("flour", 1)])
  expect plan(request) fails :impossible

  request.prices["dough"] = 1
  found = plan(request)
  expect summary(found) == "buy 1 dough" and found.is_finished
}
