// What can I fill from a plain book? That's one with no circles or tools, in which each recipe
// gives one kind of item, and no item has two recipes.

import makeorbuy { Line, Order, Quantity, Recipe, fill, plan }
import random
import ../bench/assemblies {
  Assembly, Spare, best_amounts, machine, ore_for_top, part, short_crowns, tiers, tree,
}

fn amounts_of(order: Order) -> List<Quantity> {
  fill(order, each(0, makeorbuy.default_budget)).amounts
}

// Puts a line for 5 crowns first.
fn with_crowns(take order: Order, gems: Quantity) -> Order {
  order.recipes.push(Recipe("", [("gem", 1), (part(15, 0), 1)], [("crown", 1)], cost: 1))
  order.lines.insert(0, Line("crown", 5))
  order.stock["gem"] = gems
  order
}

test "a line that's one gem short doesn't spoil the lines after it" {
  set_time_limit(120s)

  var order = with_crowns(tiers(), gems: 4)
  order.prices["ore"] = 1
  expect amounts_of(order) == [4, 1000, 1000, 1000, 1000, 1000, 1000, 1000, 1000, 1000, 1000]
}

test "a line whose gems have to be grown in a circle doesn't spoil the lines after it" {
  set_time_limit(120s)

  var order = with_crowns(tiers(), gems: 1)
  (order.stock["ore"], order.stock["brine"]) = (7504 * ore_for_top, 3)
  order.recipes.push(Recipe("", [("gem", 1), ("brine", 1)], [("cluster", 1)], cost: 1))
  order.recipes.push(Recipe("", [("cluster", 1)], [("gem", 2)], cost: 1))
  expect fill(order).amounts == [4, 1000, 1000, 1000, 1000, 1000, 1000, 1000, 500, 0, 0]
}

test "the ore of a deep book goes to the earlier lines" {
  set_time_limit(120s)

  var order = tiers()
  order.stock["ore"] = 7500 * ore_for_top
  expect amounts_of(order) == [1000, 1000, 1000, 1000, 1000, 1000, 1000, 500, 0, 0]

  order.lines[7].is_all_or_nothing = true
  expect amounts_of(order) == [1000, 1000, 1000, 1000, 1000, 1000, 1000, 0, 500, 0]
}

test "scrap that spare recipes can use in place of ore goes to the earlier lines" {
  set_time_limit(120s)

  var order = tiers()
  (order.stock["ore"], order.stock["scrap"]) = (5000 * ore_for_top, 2500 * ore_for_top)
  for k in 0..10 {
    order.recipes.push(Recipe("", [("scrap", 1)], [(part(1, k), 1)], cost: 2))
  }

  expect amounts_of(order) == [1000, 1000, 1000, 1000, 1000, 1000, 1000, 500, 0, 0]
}

test "a nail doesn't take the ore from a product of 5,000 recipes" {
  set_time_limit(120s)

  expect amounts_of(tree(2500, ore: 7500, lines: [Line("part 1", 3), Line("nail", 1)])) == [3, 0]
}

test "a machine of 5,000 parts gets the ore before the nails do" {
  set_time_limit(120s)

  lines = [Line("machine", 1), Line("nail", 15_000)]
  expect amounts_of(machine(5000, ore: 15_000, lines: lines)) == [1, 10_000]
}

test "asking for one machine too many doesn't lose the others" {
  set_time_limit(120s)

  expect amounts_of(machine(5000, ore: 15_000, lines: [Line("machine", 4)])) == [3]
}

test "spare recipes for a few of a machine's parts make up for missing ore" {
  set_time_limit(120s)

  var order = machine(5000, ore: 14_996, lines: [Line("machine", 4), Line("nail", 9)])
  order.stock["scrap"] = 5
  for k in 0..3 {
    order.recipes.push(Recipe("", [("scrap", 1)], [("part {k}", 1)]))
  }

  expect amounts_of(order) == [3, 1]
}

test "an item is made if buying it would cost more than 64 bits" {
  set_time_limit(120s)

  var order = with_crowns(tiers(), gems: 4)
  order.stock["ore"] = 20_000 * ore_for_top
  for k in 0..10 { order.prices[part(2, k)] = 1 << 50 }
  expect amounts_of(order) == [4, 1000, 1000, 1000, 1000, 1000, 1000, 1000, 1000, 1000, 1000]
}

test "100 short lines are all exact, though each needs all of 6,000 recipes" {
  set_time_limit(120s)

  expect fill(short_crowns(6000, 100), budget: 0).amounts == List.filled(100, Quantity(5001))
}

test "small plain books get the best amounts at any budget" {
  set_time_limit(120s)

  var rng = random.new(1), partial = 0
  for _ in 0..1000 {
    order = Assembly {
      recipe_count: 12,
      tier_count: 1 + rng.below(12),
      line_count: 1 + rng.below(8),
      most_wanted: [5, 100, 1_000_000][rng.below(3)],
      stock_percent: rng.below(110),
    }.draw(edit rng)

    best = best_amounts(order)
    for budget in [0, 3000, 100_000] { expect fill(order, budget).amounts == best }
    if 0 < best.sum() < order.lines.sum(line => line.quantity) { partial += 1 }
  }

  expect partial > 500
}

test "large plain books get the best amounts, however their recipes are listed" {
  set_time_limit(120s)

  var rng = random.new(1)
  assembly = Assembly { recipe_count: each(40, 400, 6000), tier_count: each(2, 5, 20, 40) }
  var order = assembly.draw(edit rng)
  best = best_amounts(order)
  rng.shuffle(edit order.recipes)
  expect fill(order, budget: 0).amounts == best
}

test "plain books get the best amounts even if only some plans cost less than 64 bits" {
  set_time_limit(120s)

  // In the first few, making what's too dear for one line takes the stock that a later one needs.
  var fitting = 0
  for seed in [10_618, 20_301, 26_383] + List.filled_by(400, seed => seed) {
    var rng = random.new(u64(seed))
    var order = Assembly { recipe_count: 100, tier_count: 10, line_count: 10 }.draw(edit rng)
    for item in order.prices.keys() {
      if rng.below(2) == 0 { order.prices[item] = 1 << (44 + rng.below(18)) }
    }

    best = best_amounts(order)
    _ = plan(order.request(best), budget: 300_000) catch _ { continue }
    expect fill(order, budget: 0).amounts == best or fill(order).amounts == best
    fitting += 1
  }

  expect fitting > 100
}

test "a few spare recipes don't leave an order worse off than it is in the plain book" {
  set_time_limit(120s)

  var rng = random.new(1)
  assembly = Assembly { recipe_count: 400, tier_count: each(5, 20), line_count: 20 }
  kind = each(Spare.all)
  for _ in 0..10 {
    var order = assembly.draw(edit rng)
    plain = best_amounts(order)
    for _ in 0..5 { assembly.add_spare(edit order, kind, edit rng) }
    expect fill(order, budget: 0).amounts >= plain
  }
}
