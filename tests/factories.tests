import makeorbuy { plan }
import /bench/factories { factory }

test "a small factory is searched to the end" {
  expect plan(factory(each(0..5), 30, each(1, 1000)), budget: 5_000_000).is_finished
}

test "a factory that's too large to finish still gets a better plan than the greedy one" {
  set_time_limit(120s)

  request = factory(0, 300, each(1, 1000))
  found = plan(request, budget: 5_000_000)
  expect not found.is_finished and found.cost < plan(request, budget: 0).cost
}

test "a factory with tools is searched to the end" {
  expect plan(factory(each(0..5), 40, 10, tool_count: 5), budget: 5_000_000).is_finished
}
