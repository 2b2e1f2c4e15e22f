// Made-up requests of any size, for tests and timing.

import makeorbuy { Cost, Quantity, Recipe, Request }
import random

// Each item past the raw fifth has one to three recipes, from earlier items. Some recipes have a
// byproduct, and some of the items that can be made are also sold, or are in stock. If there are
// tools, each item's second and third recipes need one.
pub fn factory(seed: Int, item_count: Size, wanted: Quantity, tool_count: Size = 0) -> Request {
  var rng = random.new(u64(seed)), recipes = List<Recipe>()
  var prices = Map<Text, Cost>(), stock = makeorbuy.Items(), worth = List<Int>()
  raw_count = max(item_count / 5, 2)
  for item in 0..item_count {
    if item < raw_count {
      worth.push(1 + rng.below(20))
      prices[name(item)] = worth[item]
      continue
    }

    var least = Int.max_value()
    for way in 0..1 + rng.below(3) {
      size = 1 + rng.below(4)
      var recipe = Recipe("make {name(item)} #{way}", [], [(name(item), size)], rng.below(10))
      var total = Int(recipe.cost)
      for _ in 0..1 + rng.below(3) {
        (input, quantity) = (rng.below(item), 1 + rng.below(4))
        recipe.inputs.get_or_insert(name(input), 0) += quantity
        total += quantity * worth[input]
      }

      if rng.below(5) == 0 { recipe.outputs[name(rng.below(item))] = 1 }
      if way > 0 and tool_count > 0 {
        tool = "tool {rng.below(tool_count)}"
        (recipe.inputs[tool], recipe.outputs[tool]) = (1, 1)
      }

      least = min(least, total.ceil_div(size))
      recipes.push(recipe)
    }

    worth.push(least)
    if rng.below(3) == 0 { prices[name(item)] = least + rng.below(least + 1) }
    if rng.below(5) == 0 { stock[name(item)] = 1 + rng.below(5) }
  }

  for tool in 0..tool_count { prices["tool {tool}"] = 50 + rng.below(500) }

  wants = List.filled_by(max(item_count / 20, 3), at => name(item_count - 1 - at))
  Request { recipes, prices, stock, wants: Map.of(wants, item => (item, wanted)) }
}

fn name(item: Int) -> Text { "item {item}" }
