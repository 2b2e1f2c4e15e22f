// A small job is planned as cheaply in a large order that shares none of its items as it is alone.

import makeorbuy { Plan, Recipe, Request, fill, items, lack, plan }
import random
import ../bench/additions { with_parts }
import ../bench/factories { factory }
import ../bench/orders { order_of }
import ../bench/samples { handles, rings }
import ../bench/workshops { Workshop }
import ./support/answers { summary }
import ./support/jobs { add_job, cost_of_job }
import ./support/worlds

fn expect_cost(request: Request, cost: Int) {
  expect plan(request).cost == cost
  expect fill(order_of(request)).plan.cost == cost
  expect lack(request).plan.cost == cost
}

test "rings are made from my gold, though they're ordered with 2,500 parts" {
  set_time_limit(120s)

  expect_cost(with_parts(rings(gold: 100)), 150_010)
  expect_cost(with_parts(rings(gold: 4)), 750_010)
}

test "an order of 2,500 parts and a pin doesn't buy a press to save 1" {
  set_time_limit(120s)

  recipes = [
    Recipe("press", [("wire", 1), ("press", 1)], [("pin", 1), ("press", 1)], cost: 1),
    Recipe("by hand", [("wire", 1)], [("pin", 1)], cost: 2),
  ]

  pin = Request(recipes, [("pin", 1)], [("wire", 1), ("press", 10_000_000)])
  expect_cost(with_parts(pin), 150_003)
}

type Call = plan | fill | lack

fn plan_from(call: Call, request: Request, budget: Int) -> Plan? {
  match call {
    :plan => plan(request, budget) catch _ { return none }
    :fill => fill(order_of(request), budget).plan
    :lack => lack(request, budget: budget).plan
  }
}

test "steel that two jobs share, and that's also wanted, is counted once by all three calls" {
  recipes = [
    Recipe("bolt", [("steel", 3)], [("bolt", 2)], cost: 1),
    Recipe("hinge", [("steel", 2)], [("hinge", 2)], cost: 1),
  ]

  (held, bought, cost) = each((0, 12, 87), (5, 7, 52))
  request =
    Request(recipes, [("bolt", 3), ("hinge", 2), ("steel", 4)], [("steel", 7)], [("steel", held)])
  found = plan_from(each(Call.all), request, makeorbuy.default_budget) else panic("steel is sold")
  expect summary(found) == "buy {bought} steel, bolt x2, hinge x1"
  expect found.leftovers == items([("bolt", 1)]) and found.cost == cost and found.is_finished
}

// The first two have a plan, and the others fall short.
fn large_order(kind: Int) -> Request {
  match kind {
    0 => with_parts(Request([], []))
    1 => factory(1, 3000, 10, tool_count: 5)
    2 => with_parts(handles(14))
    else => Workshop {
      recipe_count: 5000,
      most_wanted: 3,
      choice: :thriftiest,
      spare_percent: -25,
    }.draw(1)
  }
}

test "drawn jobs that finish quickly alone cost the same in any large order" {
  set_time_limit(120s)

  call = each(Call.all)
  var all = large_order(each(0..if call is :plan { 2 } else { 4 }))
  var rng = random.new(1), costs = Map<Int, Int>()
  for job in 0..60 {
    request = worlds.small_shapes[job % 3].draw(edit rng)
    alone = plan_from(call, request, budget: 30_000) else continue
    if not alone.is_finished { continue }
    add_job(edit all, job, request)
    costs[job] = alone.cost
  }

  together = plan_from(call, all, makeorbuy.default_budget) else panic("each job has a plan")
  for job, cost in costs { expect cost_of_job(all, together, job) == cost }
  expect costs.size > 30
}
