// How far `plan` gets in made-up factories, whose raw items are all sold.

import makeorbuy { plan }
import ../bench/factories { factory }

test "a small factory is searched to the end" {
  (seed, wanted) = (each(0..5), each(1, 1000))
  budget = if seed == 4 and wanted == 1000 { 20_000_000 } else { 5_000_000 }
  expect plan(factory(seed, 30, wanted), budget).is_finished
}

test "a factory that's too large to finish still gets a better plan than the greedy one" {
  set_time_limit(120s)

  request = factory(0, 300, each(1, 1000))
  found = plan(request, budget: 5_000_000)
  expect not found.is_finished and found.cost < plan(request, budget: 0).cost
}

test "a factory with tools is searched to the end" {
  expect plan(factory(each(0..5), 40, 10, tool_count: 5), budget: 5_000_000).is_finished
}

test "a circle that's slow to put in order doesn't use up the rest of the search" {
  set_time_limit(120s)

  // While one such circle could take the whole budget, this was stuck at 129,844.
  expect plan(factory(5, 30, 1000, tool_count: 5), budget: 20_000_000).cost < 129_844
}

test "the order of the recipes doesn't change the least cost" {
  set_time_limit(120s)

  request = factory(each(0..20), 25, 7, tool_count: each(0, 3))
  forward = plan(request)
  backward = plan(makeorbuy.Request { ..request, recipes: request.recipes.reversed() })
  expect forward.is_finished and backward.is_finished and forward.cost == backward.cost
}

test "the order of the wants doesn't change the plan" {
  request = factory(1, 100, 10, tool_count: 5)
  wants = Map.of(request.wants.keys().reversed(), item => (item, request.wants[item]))
  reversed = makeorbuy.Request { ..request, wants }
  expect reversed == request
  expect plan(reversed, budget: 1_000_000).cost == plan(request, budget: 1_000_000).cost
}

test "wanting 0 of everything else doesn't use up the budget" {
  var request = makeorbuy.Request {
    ..factory(1, 1000, 1),
    wants: makeorbuy.items([("item 0", 10)]),
  }

  expect plan(request, budget: 10_000).is_finished

  for item in 0..1000 { _ = request.wants.get_or_insert("item {item}", 0) }
  expect plan(request, budget: 10_000).is_finished
}

test "a recipe that no plan may use doesn't cost a large factory its plan" {
  var request = factory(1, 1000, 10, tool_count: 5)
  (request.stock["hen"], request.prices["egg"], request.wants["egg"]) = (1, 1, 1)
  usual = plan(request, budget: 1_000_000)

  request.recipes.push(makeorbuy.Recipe("lay", [("hen", 1)], [("hen", 1), ("egg", 1)]))
  expect plan(request, budget: 1_000_000).cost == usual.cost
}
