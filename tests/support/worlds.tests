// Draws requests and orders whose recipes are tangled together at random.

import makeorbuy { Items, Line, Order, Recipe, Request }
import random { Rng }
import ../../bench/orders { order_with_lines }

pub data Shape {
  items: Int,
  recipes: Int,
  most_in_batch: Int,  // Of one input or output.
  most_wanted: Int,    // Of one want, or one item in stock.
  costs: List<Int>,    // A batch's cost is one of these.
  most_price: Int,
}

// Small enough to try every answer to a question.
pub const small_shapes: List<Shape> = [
  Shape { items: 3, recipes: 3, most_in_batch: 3, most_wanted: 5, costs: [0, 1, 2], most_price: 9 },
  Shape { items: 4, recipes: 5, most_in_batch: 4, most_wanted: 6, costs: [0, 0, 2], most_price: 9 },
  Shape { items: 8, recipes: 6, most_in_batch: 3, most_wanted: 6, costs: [0, 1, 5], most_price: 9 },
]

// From those that only get a first guess, up to one that settles nearly every small question.
pub const budgets: List<Int> = [
  0, 1000, 3000, 10_000, 30_000, 100_000, 200_000, 500_000, 1_000_000, 2_000_000, 3_000_000,
]

pub fn name(item: Int) -> Text { "item {item}" }

// From 1 to the limit.
pub fn up_to(edit rng: Rng, most: Int) -> Int { 1 + rng.below(most) }

// One or two of the items.
fn Shape.some_items(self, edit rng: Rng, most: Int) -> Items {
  var chosen = Items()
  for _ in 0..up_to(edit rng, 2) { chosen[name(rng.below(@items))] = up_to(edit rng, most) }
  chosen
}

pub fn Shape.draw(self, edit rng: Rng) -> Request {
  var request = Request {
    stock: @some_items(edit rng, @most_wanted),
    wants: @some_items(edit rng, @most_wanted),
  }

  for item in 0..@items {
    if rng.below(2) == 0 { request.prices[name(item)] = up_to(edit rng, @most_price) }
  }

  for _ in 0..@recipes {
    inputs = if rng.below(12) == 0 { Items() } else { @some_items(edit rng, @most_in_batch) }
    var outputs = @some_items(edit rng, @most_in_batch)
    if inputs.size == 2 and rng.below(4) == 0 {
      tool = inputs.keys()[0]
      outputs[tool] = inputs[tool]
    }

    cost = @costs[rng.below(@costs.size)]
    request.recipes.push(Recipe { name: "", inputs, outputs, cost })
  }

  request
}

// Half of the shape's prices are dropped, and stock is added, so that many lines get only a part.
pub fn draw_order(shape: Shape, edit rng: Rng) -> Order {
  var request = shape.draw(edit rng)
  request.prices.retain((_, _) => rng.below(2) == 0)
  request.stock[name(rng.below(shape.items))] = up_to(edit rng, shape.most_wanted)
  lines = List.filled_by(up_to(edit rng, 4), _ => {
    Line(name(rng.below(shape.items)), rng.below(shape.most_wanted + 1), rng.below(4) == 0)
  })

  order_with_lines(request, lines)
}
