// Made-up requests that have no circles and nothing for sale, and that are known to have a plan.

import makeorbuy { Quantity, Recipe, Request }
import random { Rng }

// Which recipe the known plan uses for each item. One that's drawn is often wasteful, which leaves
// the planner more room than the one that takes the fewest raw items.
pub type Choice = drawn | thriftiest

pub data Workshop {
  recipe_count: Size,  // It's only roughly this many.
  most_wanted: Quantity,
  choice: Choice,
  spare_percent: Int = 20,  // How much more is in stock than the known plan uses.
}

// A recipe, and about how many raw items it takes for each item that it makes.
data Way { recipe: Recipe, raw_items: F64 }

// Each item past the raw fifth has one to three recipes, from earlier items. The last half of the
// items are wanted, and only the raw ones are in stock.
pub fn Workshop.draw(self, seed: Int) -> Request {
  var rng = random.new(u64(seed)), request = Request([], []), known = Map<Text, Way>()
  item_count = @recipe_count * 5 / 8
  for item in item_count / 5..item_count {
    ways = List.filled_by(1 + rng.below(3), _ => draw_way(item, known, edit rng))
    request.recipes.append(ways.map(way => way.recipe))
    known[name(item)] = match @choice {
      :drawn => ways[rng.below(ways.size)]
      :thriftiest => ways.min_by(way => way.raw_items) else panic("there's at least one")
    }

    if item >= item_count / 2 { request.wants[name(item)] = 1 + rng.below(@most_wanted) }
  }

  var needed = copy request.wants
  for item in reverse known.keys() {
    recipe = known[item].recipe
    batches = (needed.swap_remove(item) else 0).ceil_div(recipe.outputs[item])
    for input, quantity in recipe.inputs { needed.get_or_insert(input, 0) += batches * quantity }
  }

  for item, used in needed { request.stock[item] = used + used * @spare_percent / 100 }
  request
}

fn draw_way(item: Int, known: Map<Text, Way>, edit rng: Rng) -> Way {
  size = 1 + rng.below(4)
  var recipe = Recipe("make {name(item)}", [], [(name(item), size)], rng.below(10)), raw_items = 0.0
  for _ in 0..1 + rng.below(3) {
    (input, quantity) = (name(rng.below(item)), 1 + rng.below(4))
    recipe.inputs.get_or_insert(input, 0) += quantity
    raw_items += F64(quantity) * (known.get(input)?.raw_items else 1.0) / F64(size)
  }

  Way { recipe, raw_items }
}

fn name(item: Int) -> Text { "item {item}" }
