// What can I fill of an order that's too large for the search to finish?

import makeorbuy { Filled, Line, Order, Quantity, Recipe, Request, fill }
import ../bench/games { game, handles, with_parts }
import ../bench/workshops { Workshop }
import ./priorities { expect_enough }

// A line for each want, between these.
fn order_of(request: Request, first: [Line] = [], last: [Line] = []) -> Order {
  lines = first + request.wants.map((item, wanted) => Line(item, wanted)) + last
  Order { recipes: request.recipes, prices: request.prices, stock: request.stock, lines }
}

// The items of the lines that aren't full, and what they get.
fn short_lines(order: Order, filled: Filled) -> List<(Text, Int)> {
  var short = List<(Text, Int)>()
  for at, line in order.lines {
    if filled.amounts[at] < line.quantity { short.push((line.item, filled.amounts[at])) }
  }

  short
}

test "one handle too many doesn't lose 2,500 parts" {
  set_time_limit(120s)

  order = order_of(with_parts(handles(14, steel: each(0, 1))))
  expect short_lines(order, fill(order)) == [("handle", 13)]
  expect short_lines(order, fill(order, budget: 0)).map(short => short.0) == ["handle"]
}

test "a moon that no recipe makes doesn't lose an order that's scarce" {
  set_time_limit(120s)

  order = order_of(game(240, 40, 40), first: [Line("moon", 1)])
  filled = fill(order, each(0, makeorbuy.default_budget))
  expect short_lines(order, filled) == [("moon", 0)]
  expect_enough(order, filled)
}

test "with too little stock, the lines that it was meant for are filled first" {
  set_time_limit(120s)

  // The stock is a fifth more than enough for the first lines, which are then ordered again.
  workshop = Workshop { recipe_count: each(200, 5000), most_wanted: each(3, 1000), choice: :drawn }
  request = workshop.draw(each(0..3))
  again = request.wants.map((item, wanted) => Line(item, 10 * wanted))
  order = order_of(request, last: again)
  filled = fill(order, budget: 0)
  expect filled.amounts[..again.size] == request.wants.values()
  expect filled.amounts[again.size..].sum() > 0 and short_lines(order, filled).size > 0
}
