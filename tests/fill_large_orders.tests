// What can I fill of an order that's too large for the search to finish?

import makeorbuy { Filled, Line, Order, Quantity, Recipe, Request, fill, plan }
import ../bench/additions { with_boxes, with_parts, with_three_gems }
import ../bench/factories { factory }
import ../bench/games { game }
import ../bench/orders { order_of }
import ../bench/samples { handles }
import ../bench/workshops { Choice, Workshop }
import ./support/answers { expect_sound_filling }

// The items of the lines that aren't full, and what they get.
fn short_lines(order: Order, filled: Filled) -> List<(Text, Int)> {
  var short = List<(Text, Int)>()
  for at, line in order.lines {
    if filled.amounts[at] < line.quantity { short.push((line.item, filled.amounts[at])) }
  }

  short
}

test "one handle too many doesn't lose 2,500 parts" {
  set_time_limit(120s)

  order = order_of(with_parts(handles(14, steel: each(0, 1))))
  expect short_lines(order, fill(order, each(0, makeorbuy.default_budget))) == [("handle", 13)]
}

test "a moon that no recipe makes doesn't lose an order that's scarce" {
  set_time_limit(120s)

  order = order_of(game(240, 40, 40), first: [Line("moon", 1)])
  filled = fill(order, each(0, makeorbuy.default_budget))
  expect short_lines(order, filled) == [("moon", 0)]
  expect_sound_filling(order, filled)
}

test "with too little stock, the lines that it was meant for are filled first" {
  set_time_limit(120s)

  // The stock is a fifth more than enough for the first lines, which are then ordered again.
  workshop = Workshop { recipe_count: each(200, 5000), most_wanted: each(3, 1000), choice: :drawn }
  request = workshop.draw(each(0..3))
  again = request.wants.map((item, wanted) => Line(item, 10 * wanted))
  order = order_of(request, last: again)
  filled = fill(order, budget: 0)
  expect filled.amounts[..again.size] == request.wants.values()
  expect filled.amounts[again.size..].sum() > 0 and short_lines(order, filled).size > 0
}

test "a line that's short of gems loses no other, though stock is tight and they share an item" {
  set_time_limit(120s)

  workshop = Workshop { recipe_count: each(200, 5000), most_wanted: 3, choice: each(Choice.all) }
  var order = order_of(with_three_gems(workshop.draw(1)))
  order.lines.insert(each(0, 1, 2) * order.lines.size / 2, Line("ring", 1000))
  expect short_lines(order, fill(order)) == [("ring", 3)]
}

test "a last line for as many as possible loses no other line" {
  set_time_limit(120s)

  request = Workshop { recipe_count: 5000, most_wanted: 3, choice: :thriftiest }.draw(1)
  order = order_of(request, last: [Line("item 2500", Int.max_value() - 3)])
  expect short_lines(order, fill(order)).map(short => short.0) == ["item 2500"]
}

test "a line that's short of gems doesn't leave the rest dearer than the greedy plan" {
  set_time_limit(120s)

  var request = with_three_gems(factory(each(0..3), 3000, 10, tool_count: 5))
  order = order_of(request, first: [Line("ring", 1000)])
  filled = fill(order)
  expect short_lines(order, filled) == [("ring", 3)]

  request.wants["ring"] = 3
  expect filled.plan.cost <= plan(request, budget: 0).cost
}

test "circles that no plan may use don't lose an order" {
  set_time_limit(120s)

  request = Workshop { recipe_count: each(200, 2000), most_wanted: 3, choice: :thriftiest }.draw(1)
  order = order_of(with_three_gems(with_boxes(request, each(9, 10))), first: [Line("ring", 1000)])
  expect short_lines(order, fill(order)) == [("ring", 3)]
}

test "a large order still gets what only a circle can give it" {
  set_time_limit(120s)

  var request = with_three_gems(factory(1, 3000, 10, tool_count: 5))
  request.recipes.push(Recipe("sow", [("seed", 1), ("item 1", 1)], [("plant", 1)]))
  request.recipes.push(Recipe("reap", [("plant", 1)], [("seed", 3)]))
  request.stock["seed"] = 1
  order = order_of(request, first: [Line("ring", 1000)], last: [Line("seed", 1000)])
  expect short_lines(order, fill(order)) == [("ring", 3)]
}

test "a last line that's too large for 64 bits loses no other" {
  set_time_limit(120s)

  var request = with_parts(Request([], []))
  request.recipes.push(Recipe("mix", [("steel", 1), ("part 0", 1)], [("alloy", 1)], cost: 1))
  for edit recipe in request.recipes { recipe.inputs["oil"] = 1 }
  request.recipes.push(Recipe("press", [("steel", 1)], [("oil", 1)], cost: 1))
  request.prices["steel"] = each(0, 7)

  // The oil ties every line to the rest.
  item = each("steel", "alloy")
  order = order_of(request, last: [Line(item, Int.max_value())])
  filled = fill(order)
  expect short_lines(order, filled).map(short => short.0) == [item]
  expect filled.amounts[2500] > 1 << 55 and not filled.plan.is_finished
}

test "a first line for as much as possible of something that's free loses no other line" {
  set_time_limit(120s)

  var request = with_parts(Request([], [], stock: [("lamp", 1), ("sand", Int.max_value() - 1)]))
  request.recipes.push(Recipe("sift", [("sand", 1)], [("grit", 1)]))
  for edit recipe in request.recipes { (recipe.inputs["lamp"], recipe.outputs["lamp"]) = (1, 1) }

  order = order_of(request, first: [Line("grit", Int.max_value())])
  expect short_lines(order, fill(order)).map(short => short.0) == ["grit"]
}

test "thousands of lines that run out don't starve the easy ones after them" {
  set_time_limit(120s)

  var request = Request { ..with_parts(Request([], [])), prices: Map() }
  request.stock = makeorbuy.items([("steel", 1200), ("brass", 600), ("log", 2500), ("glue", 2501)])
  request.recipes.push(Recipe("saw", [("log", 1)], [("plank", 1)]))
  request.recipes.push(Recipe("mend", [("glue", 1), ("steel", 1)], [("part 0", 1)]))
  var toys = List<Line>()
  for at in 0..2500 {
    request.recipes.push(Recipe("toy", [("plank", 1), ("glue", 1)], [("toy {at}", 1)]))
    toys.push(Line("toy {at}", 1))
  }

  amounts = fill(order_of(request, last: toys)).amounts
  expect amounts[..200].all(amount => amount == 7) and amounts[2499] == 0
  expect amounts[2500..].count(amount => amount == 1) >= 2400
}

test "in a book of 100 recipes, ordinary planning can't find one more for a short line" {
  set_time_limit(120s)

  workshop = Workshop { recipe_count: 100, most_wanted: 5, choice: :drawn, spare_percent: -70 }
  order = order_of(workshop.draw(each(0..5)))
  amounts = fill(order).amounts
  for at, line in order.lines {
    if amounts[at] == line.quantity { continue }
    more = amounts[..at] + [Quantity(amounts[at] + 1)]
    expect plan(
      Order { ..order, lines: order.lines[..at + 1] }.request(more),
      budget: 200_000,
    ) fails _
  }
}
