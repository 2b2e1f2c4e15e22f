// What do I lack for a request that's too large for the search to finish?

import makeorbuy { Items, Recipe, Request, items, lack, plan }
import ../bench/additions { with_boxes, with_parts, with_three_gems }
import ../bench/factories { factory }
import ../bench/games { game }
import ../bench/samples { handles }
import ../bench/workshops { Choice, Workshop }
import ./support/answers { expect_sound_list }

test "one handle too many lacks a single piece of wood" {
  set_time_limit(120s)

  list = lack(with_parts(handles(14, steel: each(0, 1)))).items
  expect list == items([("oak", 1)]) or list == items([("ash", 1)])
}

test "2,500 parts are traced back to steel and brass" {
  set_time_limit(120s)

  request = Request { ..with_parts(Request([], [])), prices: Map() }
  list = lack(request, budget: each(0, makeorbuy.default_budget)).items
  expect list.all((item, _) => item is "steel" | "brass")
  expect 15_000 <= list.values().sum() <= 30_000
}

test "a moon that no recipe makes is all that a scarce request lacks" {
  set_time_limit(120s)

  var request = game(240, 40, 40)
  request.wants["moon"] = 1
  lacking = lack(request, budget: each(0, makeorbuy.default_budget))
  expect lacking.items == items([("moon", 1)])
  expect_sound_list(request, lacking)
}

test "a missing gem is all that's listed, though the stock is tight and it's tied to the rest" {
  set_time_limit(120s)

  workshop = Workshop { recipe_count: each(200, 5000), most_wanted: 3, choice: each(Choice.all) }
  var request = with_three_gems(workshop.draw(1))
  request.wants["ring"] = 4
  request.stock["item 1"] += 1
  expect lack(request, each([], [("wood", 1)], [("gem", 5), ("item 1", 1)])).items.values() == [1]
}

test "a book without circles is traced to no more raw items than a known plan uses" {
  set_time_limit(120s)

  workshop = Workshop {
    recipe_count: each(200, 5000),
    most_wanted: each(3, 1000),
    choice: :thriftiest,
    spare_percent: 0,
  }

  known = workshop.draw(each(0..3))
  list = lack(Request { ..known, stock: Items() }, budget: 0).items
  made = Set.of(known.recipes.flat_map(recipe => recipe.outputs.keys()))
  expect list.all((item, _) => not made.has(item))
  expect list.values().sum() <= known.stock.values().sum()
}

test "what can't be found is taken from stock, and stands in for many of what it makes" {
  set_time_limit(120s)

  var request = Request([], [], stock: [("wood", 3000)])
  request.recipes.push(Recipe("spin", [("fleece", 1)], [("yarn", 1000)]))
  for at in 0..3000 {
    inputs = items([("ore", 2), ("wood", 1), ("yarn", 1)])
    request.recipes.push(Recipe { name: "", inputs, outputs: items([("toy {at}", 1)]) })
    request.wants["toy {at}"] = 1
  }

  expect lack(request, [("ore", 1)]).items == items([("ore", 6000), ("fleece", 3)])
}

test "a missing gem doesn't leave the rest dearer than the greedy plan" {
  set_time_limit(120s)

  var request = with_three_gems(factory(each(0..3), 3000, 10, tool_count: 5))
  request.wants["ring"] = 4
  lacking = lack(request)
  expect lacking.items == items([("gem", 1)])

  request.stock["gem"] = 4
  expect lacking.plan.cost <= plan(request, budget: 0).cost
}

test "circles that no plan may use don't lengthen the list" {
  set_time_limit(120s)

  workshop = Workshop { recipe_count: each(200, 2000), most_wanted: 3, choice: :thriftiest }
  var request = with_three_gems(with_boxes(workshop.draw(1), each(9, 10)))
  request.wants["ring"] = 4
  request.stock["item 1"] += 1
  expect lack(request).items == items([("gem", 1)])
}

test "a want that's too large to trace back doesn't stop the others" {
  set_time_limit(120s)

  var request = Request { ..with_parts(Request([], [])), prices: Map() }
  request.recipes.push(Recipe("cast", [("steel", 1000)], [("anvil", 1)]))
  request.wants["anvil"] = Int.max_value()
  lacking = lack(request)
  expect lacking.items.all((item, _) => item is "steel" | "brass" | "anvil")
  expect not lacking.plan.is_finished
}

test "in a book of 100 recipes, ordinary planning can't do with one less of what's listed" {
  set_time_limit(120s)

  workshop = Workshop { recipe_count: 100, most_wanted: 5, choice: :drawn, spare_percent: -70 }
  request = workshop.draw(each(0..5))
  list = lack(request).items
  for item, quantity in list {
    var shorter = copy list
    shorter[item] = quantity - 1
    expect plan(request.restocked(shorter), budget: 200_000) fails _
  }
}
