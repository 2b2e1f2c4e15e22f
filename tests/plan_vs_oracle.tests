// Compares the planner with the oracle at every budget, in worlds that are too large for the model.

import makeorbuy { Items, Request, plan }
import random
import ../bench/factories { factory }
import ../bench/samples { cakes }
import ./support/jobs { add_job }
import ./support/oracle { Tally, Truth, gains_from_nothing, truth_of }
import ./support/worlds { Shape }

const costless = Shape {
  items: 5,
  recipes: 7,
  most_in_batch: 4,
  most_wanted: 8,
  costs: [0, 0, 0, 2],
  most_price: 20,
}

const large_batches = Shape {
  items: 3,
  recipes: 4,
  most_in_batch: 64,
  most_wanted: 200,
  costs: [0, 7, 20, 45, 100],
  most_price: 12,
}

const many_batches = Shape {
  items: 3,
  recipes: 4,
  most_in_batch: 4,
  most_wanted: 70,
  costs: [0, 1, 2, 5],
  most_price: 12,
}

const many_items = Shape {
  items: 7,
  recipes: 9,
  most_in_batch: 3,
  most_wanted: 6,
  costs: [0, 1, 2, 3, 5],
  most_price: 30,
}

const tiny = Shape {
  items: 3,
  recipes: 3,
  most_in_batch: 3,
  most_wanted: 4,
  costs: [0, 0, 1, 2],
  most_price: 20,
}

fn tally_of(shape: Shape, seed: u64, count: Int) -> Tally {
  var rng = random.new(seed), tally = Tally {}
  for _ in 0..count {
    request = shape.draw(edit rng)
    tally.compare(request, truth_of(request))
  }

  tally
}

// Most worlds have to be settled, and with each kind of answer, or the comparison shows little.
fn expect_agreement(shape: Shape) {
  tally = tally_of(shape, 1, 2000)
  expect tally.cheapest > 1400 and tally.impossible > 300 and tally.interim > 250
  expect tally.unfinished < 30 and tally.unknown < 200
}

test "plan agrees with the oracle when most recipes cost nothing" {
  set_time_limit(120s)

  expect_agreement(costless)

  var rng = random.new(1)
  expect List
      .filled_by(2000, _ => costless.draw(edit rng))
      .count(request => gains_from_nothing(request.recipes))
    > 1000
}

test "plan agrees with the oracle when a batch takes and gives dozens" {
  set_time_limit(120s)

  expect_agreement(large_batches)
}

test "plan agrees with the oracle when the wants take dozens of batches" {
  set_time_limit(120s)

  expect_agreement(many_batches)
}

test "plan agrees with the oracle with seven items and nine recipes" {
  set_time_limit(120s)

  expect_agreement(many_items)
}

test "every one of thousands of tiny requests is settled" {
  set_time_limit(120s)

  tally = tally_of(tiny, 1, 20_000)
  expect tally.unfinished == 0 and tally.unknown == 0
}

// Tiny jobs that share no items, as one request. Its least cost is the sum of theirs.
fn side_by_side(count: Int, edit rng: random.Rng) -> (Request, i128) {
  var all = Request { wants: Items() }, total = i128(0)
  for job in 0..count {
    request = tiny.draw(edit rng)
    :least(cost) = truth_of(request) else continue
    total += cost
    add_job(edit all, job, request)
  }

  (all, total)
}

test "dozens of tiny jobs side by side cost what the oracle says that they do alone" {
  set_time_limit(120s)

  var rng = random.new(1), finished = 0
  for count in 50..=100 {
    (request, least) = side_by_side(count, edit rng)
    found = plan(request, budget: 20_000_000)
    expect found.cost >= least
    if found.is_finished {
      expect found.cost == least
      finished += 1
    }
  }

  expect finished >= 12
}

test "plan agrees with the oracle at every budget for a few jobs, even impossible ones" {
  set_time_limit(120s)

  var rng = random.new(1), tally = Tally {}
  for _ in 0..1000 {
    var all = Request { wants: Items() }, total = Truth.least(0)
    for job in 0..3 {
      request = many_batches.draw(edit rng)
      add_job(edit all, job, request)
      total = match (total, truth_of(request)) {
        (:least(a), :least(b)) => :least(a + b)
        (:impossible, _) | (_, :impossible) => :impossible
        else => :unknown
      }
    }

    tally.compare(all, total)
  }

  expect tally.cheapest > 400 and tally.impossible > 400 and tally.unfinished == 0
}

// Every batch also burns coal. It's sold, so the jobs don't compete for it.
fn with_coal(take request: Request) -> Request {
  request.prices["coal"] = 1
  for edit recipe in request.recipes { recipe.inputs["coal"] = 1 }
  request
}

fn has_plan(request: Request) -> Bool {
  _ = plan(request, budget: 20_000) catch _ { return false }
  true
}

test "jobs that each get a plan get one together, even in a large order" {
  set_time_limit(120s)

  var rng = random.new(1), all = factory(1, 3000, 10, tool_count: 5)
  shape = each(tiny, costless, large_batches, many_batches, many_items)
  shares_coal = each(false, true)
  for job in 0..500 {
    request = shape.draw(edit rng)
    if has_plan(if shares_coal { with_coal(request) } else { request }) {
      add_job(edit all, job, request)
    }
  }

  expect plan(if shares_coal { with_coal(all) } else { all }, budget: 2_000_000).cost > 0
}

test "a job that's never settled doesn't hide another that's impossible" {
  var all = Request { wants: Items() }
  add_job(edit all, 1, cakes(1_000_000))  // Its plan has millions of steps.
  expect plan(all, budget: 100_000) fails :out_of_budget

  add_job(edit all, each(0, 2), Request([], [("moon", 1)]))
  expect plan(all, budget: 100_000) fails :impossible
}

// `stet test --for 5m` keeps trying new seeds.
test "plan agrees with the oracle in fresh worlds" (seed: u64) {
  set_time_limit(120s)

  for shape in [costless, large_batches, many_batches, many_items] { _ = tally_of(shape, seed, 1) }
}
