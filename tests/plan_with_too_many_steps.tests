// When a cheaper plan has too many steps for the budget, the search goes on to shorter ones.

import makeorbuy { Recipe, Request, fill, items, lack, plan }
import random { Rng }
import ../bench/factories { factory }
import ../bench/orders { order_of }
import ../bench/samples { cakes, pipes }
import ./support/jobs { add_job, cost_of_job }
import ./support/oracle { Tally }
import ./support/worlds { Shape, up_to }

test "pipes are still made when the cheapest plan for them is too long" {
  set_time_limit(120s)

  expect plan(pipes(100_000)).cost <= 3_217_750
}

test "pipes get a shorter plan however the book is listed, and whatever sorting gives" {
  set_time_limit(120s)

  var rng = random.new(1)
  for _ in 0..40 {
    var request = pipes(10_000_000)
    request.recipes[1].outputs = items([("iron", up_to(edit rng, 8)), ("ore", up_to(edit rng, 8))])
    rng.shuffle(edit request.recipes)
    expect plan(request, budget: 5_000_000).cost <= 321_775_000
  }
}

test "10,000 pipes get the cheapest plan, though it's long" {
  set_time_limit(120s)

  found = plan(pipes(10_000))
  expect found.cost == 57_841 and found.is_finished
}

// Adds a circle that makes one cake at a time, and has just the buckets for that.
fn with_slow_circle(take request: Request, name: Str, cost: Int, edit rng: Rng) -> Request {
  (bucket, milk, count) = ("{name} bucket", "{name} milk", up_to(edit rng, 5))
  request.recipes.push(Recipe(name, [(bucket, 1)], [(milk, 1)]))
  request.recipes.push(Recipe(name, [(milk, count)], [("cake", 1), (bucket, count)], cost))
  request.stock[bucket] = count
  request
}

// Has ways to make a million cakes from stock that may run out, which the greedy plan passes over.
fn bakery(edit rng: Rng) -> Request {
  var request = Request([], [("cake", 1_000_000)], [("cake", 1000)])
  for way in 0..up_to(edit rng, 3) {
    (mix, cakes) = ("mix {way}", up_to(edit rng, 5))
    cost = cakes * (10 + rng.below(90))
    request.recipes.push(Recipe(mix, [(mix, up_to(edit rng, 5))], [("cake", cakes)], cost))
    request.stock[mix] = up_to(edit rng, 1_000_000)
  }

  request
}

test "adding cheap circles that are out of reach never makes a plan dearer" {
  set_time_limit(120s)

  var rng = random.new(1)
  for _ in 0..100 {
    var request = bakery(edit rng)
    short = plan(request, budget: 100_000)
    for circle in 0..up_to(edit rng, 3) {
      request = with_slow_circle(request, "circle {circle}", up_to(edit rng, 9), edit rng)
    }

    expect short.is_finished and plan(request, budget: 3_000_000).cost <= short.cost
  }
}

const million = 1_000_000

test "more buckets are made if three would have to go around too often" {
  set_time_limit(120s)

  var request = cakes(million)
  request.recipes.push(Recipe("forge", [("iron", 1)], [("bucket", 1)], cost: 1))
  iron = each(3000, 10 * million)
  request.stock["iron"] = iron
  if each(false, true) { request.prices["cake"] = 100 }
  expect plan(request).cost <= 4 * million + min(iron, 10_000)
}

test "a plan of thousands of steps is found if the cheapest has millions" {
  set_time_limit(120s)

  var request = cakes(million)
  request.recipes.push(Recipe("fill", [("vat", 1)], [("batter", 1)], cost: 1))
  request.recipes.push(Recipe("pour", [("batter", 1)], [("cake", 100), ("vat", 1)], cost: 999))
  request.stock["vat"] = 1
  expect plan(request).cost <= 10 * million
  expect fill(order_of(request)).amounts == [million] and lack(request).items.is_empty()
}

test "a slow circle doesn't leave a factory of 500 recipes with its greedy plan" {
  set_time_limit(120s)

  var request = factory(1, 300, 1000)
  (request.stock["bucket"], request.prices["cake"], request.wants["cake"]) = (3, 5, million)
  without = plan(request, budget: 5_000_000).cost

  // A byproduct ties the circle to the rest.
  request.recipes.append(cakes(0).recipes)
  request.recipes[request.recipes.size - 1].outputs["item 0"] = 1
  expect plan(request).cost <= without < plan(request, budget: 0).cost
}

test "a job whose plan is too long doesn't cost another its long plan" {
  set_time_limit(120s)

  var all = Request([], [])
  first = each(0, 1)
  add_job(edit all, first, pipes(100_000))
  add_job(edit all, 1 - first, pipes(10_000))
  expect cost_of_job(all, plan(all), 1 - first) == 57_841
}

test "two jobs' long plans are both finished if the budget covers their steps" {
  set_time_limit(120s)

  var all = Request([], [])
  for job, wanted in each([340_000, 100_000], [100_000, 340_000]) {
    add_job(edit all, job, Request { ..cakes(wanted), prices: Map.of_pairs([("cake", 100)]) })
  }

  expect plan(all).is_finished
}

test "a larger budget is never worse, as long plans come within reach" {
  set_time_limit(120s)

  shape = Shape {
    items: 4,
    recipes: 5,
    most_in_batch: 6,
    most_wanted: 5,
    costs: [1, 2],
    most_price: 300,
  }

  var rng = random.new(1), tally = Tally {}
  for _ in 0..150 {
    var all = Request([], [])
    for job in 0..up_to(edit rng, 2) { add_job(edit all, job, shape.draw(edit rng)) }
    for item in all.wants.keys() { all.wants[item] *= 1000 }
    tally.compare(all, :unknown, most_budget: 500_000)
  }

  tally.compare(pipes(1000), :unknown)
  expect tally.interim > 50
}
