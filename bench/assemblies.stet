// Deep and wide books that have one way to make each item, for tests and timing.

import makeorbuy { Line, Order, Quantity, Recipe }
import random { Rng }

// What a part of the top tier takes.
pub const ore_for_top = 4_782_969

pub fn part(tier: Int, number: Int) -> Text { "part {tier}/{number}" }

// Has 15 tiers of 10 parts, and a line for 1,000 of each top part. There's no ore yet.
pub fn tiers() -> Order {
  var order = Order([], List.filled_by(10, k => Line(part(15, k), 1000)))
  for k in 0..10 {
    order.recipes.push(Recipe("", [("ore", 1)], [(part(1, k), 1)], cost: 1))
  }

  for tier in 2..=15 {
    for k in 0..10 {
      (same, next) = (part(tier - 1, k), part(tier - 1, (k + 1) % 10))
      order.recipes.push(Recipe("", [(same, 1), (next, 2)], [(part(tier, k), 1)], cost: 1))
    }
  }

  order
}

const nail = Recipe("", [("ore", 1)], [("nail", 1)], cost: 1)

// Part 1 is at the top of a binary tree, each of whose leaves takes 1 ore. So does a nail.
pub fn tree(leaves: Int, ore: Quantity, lines: [Line]) -> Order {
  var order = Order([], lines, stock: [("ore", ore)])
  for k in 1..leaves {
    (left, right) = ("part {2 * k}", "part {2 * k + 1}")
    order.recipes.push(Recipe("", [(left, 1), (right, 1)], [("part {k}", 1)], cost: 1))
  }

  for k in leaves..2 * leaves {
    order.recipes.push(Recipe("", [("ore", 1)], [("part {k}", 1)], cost: 1))
  }

  order.recipes.push(nail)
  order
}

// The most work for its size: each line needs a whole tree, and has gems for just 5,001 of 10,000.
pub fn short_crowns(recipe_count: Int, line_count: Int) -> Order {
  var order = tree(recipe_count / 2, ore: 1 << 50, lines: [])
  for k in 0..line_count {
    order.recipes.push(Recipe("", [("part 1", 1), ("gem {k}", 1)], [("crown {k}", 1)], cost: 1))
    order.stock["gem {k}"] = 5001
    order.lines.push(Line("crown {k}", 10_000))
  }

  order
}

// A machine takes one of each part, and each part takes 1 ore. So does a nail.
pub fn machine(parts: Int, ore: Quantity, lines: [Line]) -> Order {
  var order = Order([Recipe("", [], [("machine", 1)], cost: 1), nail], lines, stock: [("ore", ore)])
  for k in 0..parts {
    order.recipes[0].inputs["part {k}"] = 1
    order.recipes.push(Recipe("", [("ore", 1)], [("part {k}", 1)], cost: 1))
  }

  order
}

// The size of a drawn order.
pub data Assembly {
  recipe_count: Size,
  tier_count: Size,
  line_count: Size = 100,
  most_wanted: Quantity = 10_000,
  stock_percent: Int = 75,  // Of the raw items that the whole order would take.
}

fn Assembly.width(self) -> Int { @recipe_count / @tier_count }

fn Assembly.any_part(self, tier: Int, edit rng: Rng) -> Text { part(tier, rng.below(@width())) }

// Tier 0 is raw. Any item may be stocked, sold or ordered, and the recipes are in order of tier.
pub fn Assembly.draw(self, edit rng: Rng) -> Order {
  var order = Order([], [])
  for tier in 0..=@tier_count {
    for k in 0..@width() {
      item = part(tier, k)
      if tier > 0 { order.recipes.push(@recipe_for(item, tier, edit rng)) }
      if rng.below(10) == 0 { order.prices[item] = rng.below(1000) }
      if rng.below(5) == 0 { order.stock[item] = rng.below(@most_wanted) }
    }
  }

  for _ in 0..@line_count {
    tier = if rng.below(2) == 0 { @tier_count } else { rng.below(@tier_count + 1) }
    item = @any_part(tier, edit rng)
    order.lines.push(Line(item, 1 + rng.below(@most_wanted), rng.below(5) == 0))
  }

  needed = needs(order, order.lines.map(line => line.quantity))
  for k in 0..@width() {
    order.stock[part(0, k)] = (needed.get(part(0, k)) else 0) * @stock_percent / 100
  }

  order
}

// Most of its inputs are from the tier just below.
fn Assembly.recipe_for(self, item: Text, tier: Int, edit rng: Rng) -> Recipe {
  var recipe = Recipe("", [], [(item, 1 + rng.below(6))], rng.below(10))
  for _ in 0..1 + rng.below(3) {
    lower = if rng.below(5) == 0 { rng.below(tier) } else { tier - 1 }
    recipe.inputs[@any_part(lower, edit rng)] = 1 + rng.below(3)
  }

  recipe
}

pub type Spare = second_way | from_scrap | with_tool | with_byproduct | recycling

// Puts one more recipe anywhere in a drawn book, which is then no longer plain.
pub fn Assembly.add_spare(self, edit order: Order, kind: Spare, edit rng: Rng) {
  tier = 1 + rng.below(@tier_count)
  var recipe = @recipe_for(@any_part(tier, edit rng), tier, edit rng)
  match kind {
    :second_way => {}
    :from_scrap => {
      recipe.inputs = makeorbuy.items([("scrap", 1)])
      order.stock["scrap"] = 1 + rng.below(10 * @most_wanted)
    }
    :with_tool => (recipe.inputs["jig"], recipe.outputs["jig"], order.stock["jig"]) = (1, 1, 1)
    :with_byproduct => recipe.outputs[@any_part(rng.below(@tier_count + 1), edit rng)] = 1
    :recycling => recipe = Recipe { ..recipe, inputs: recipe.outputs, outputs: recipe.inputs }
  }

  order.recipes.insert(rng.below(order.recipes.size + 1), recipe)
}

// The best amounts for a plain book that lists each recipe after those that supply it. This is a
// slow model, which shares no code with the planner.
pub fn best_amounts(order: Order) -> List<Quantity> {
  made = Set.of(order.recipes.flat_map(recipe => recipe.outputs.keys()))
  var amounts = order.lines.map(_ => Quantity(0))
  for at, line in order.lines {
    var least = 0, most = Int(line.quantity)
    while least < most {
      amount = if line.is_all_or_nothing { most } else { (least + most + 1) / 2 }
      amounts[at] = amount
      has_plan = needs(order, amounts).all((item, needed) => {
        made.has(item) or order.prices.has(item) or needed <= (order.stock.get(item) else 0)
      })

      if has_plan {
        least = amount
      } else {
        most = if line.is_all_or_nothing { 0 } else { amount - 1 }
      }
    }

    amounts[at] = least
  }

  amounts
}

// How much of each item it takes to give the lines these amounts, if all that's sold is
// bought.
fn needs(order: Order, amounts: [Quantity]) -> Map<Text, Int> {
  var needed = Map<Text, Int>()
  for at, amount in amounts { needed.get_or_insert(order.lines[at].item, 0) += amount }
  for recipe in reverse order.recipes {
    for item, gives in recipe.outputs {
      short = (needed.get(item) else continue) - (order.stock.get(item) else 0)
      if short <= 0 or order.prices.has(item) { continue }
      for input, takes in recipe.inputs {
        needed.get_or_insert(input, 0) += short.ceil_div(gives) * takes
      }
    }
  }

  needed
}
