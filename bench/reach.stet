// Finds the sizes at which the default budget stops being enough. These are the limits in
// README.md, and it takes about three minutes.

import makeorbuy { Recipe, Request, fill, lack, plan }
import random
import ./additions { with_parts }
import ./assemblies { Assembly, Spare, best_amounts, short_crowns }
import ./factories { factory }
import ./orders { order_of }
import ./samples { cakes, pipes, rings }

// Prints the largest size that works, to within a twentieth, if all the smaller ones do.
fn measure(what: Str, most: Int, works: fn(Int) -> Bool) {
  if works(most) { return Console.print("{what}: at least {most}") }

  var low = 0, high = most
  while high - low > max(low / 20, 1) {
    middle = (low + high) / 2
    if works(middle) { low = middle } else { high = middle }
  }

  Console.print("{what}: {low}")
}

fn cost_of(request: Request) -> Int {
  plan(request).cost catch _ { Int.max_value() }
}

fn measure_calls(what: Str, most: Int, request: fn(Int) -> Request) {
  measure("{what}, plan", most, size => cost_of(request(size)) < Int.max_value())
  measure(
    "{what}, fill",
    most,
    size => fill(order_of(request(size))).amounts == request(size).wants.values(),
  )
  measure("{what}, lack", most, size => lack(request(size)).items.is_empty())
}

fn plain_books() {
  for recipe_count in [6000, 20_000, 80_000] {
    measure("short lines that each need all of {recipe_count} recipes", 2000, count => {
      fill(short_crowns(recipe_count, count)).amounts.all(amount => amount == 5001)
    })
  }

  for kind in Spare.all {
    var rng = random.new(2), worse = 0
    for _ in 0..100 {
      assembly = Assembly { recipe_count: 2000, tier_count: 20 }
      var order = assembly.draw(edit rng)
      plain = best_amounts(order)
      for _ in 0..5 { assembly.add_spare(edit order, kind, edit rng) }
      if fill(order, budget: 0).amounts < plain and fill(order).amounts < plain { worse += 1 }
    }

    Console.print("5 spare recipes, {kind.name}: {worse} of 100 orders are worse off")
  }
}

// Wants one gem more than there are, so that the request has no plan.
fn one_short(take request: Request) -> Request {
  (request.stock["gem"], request.wants["gem"]) = (1, 2)
  request
}

fn small_jobs() {
  for job in [rings(gold: 4), factory(1, 30, 1, tool_count: 5)] {
    var work = 1000
    while not plan(job, work).is_finished { work += work / 10 }
    (what, cost) = ("parts beside a job that takes {work}", cost_of(job))
    measure("{what}, plan", 40_000, count => cost_of(with_parts(job, count)) == cost + 60 * count)
    measure("{what}, fill", 40_000, count => {
      fill(order_of(one_short(with_parts(job, count)))).plan.cost == cost + 60 * count
    })

    measure("{what}, lack", 40_000, count => {
      lack(one_short(with_parts(job, count))).plan.cost == cost + 60 * count
    })
  }
}

fn long_plans() {
  measure(
    "pipes, by the 100,000",
    10_000_000,
    lots => cost_of(pipes(100_000 * lots)) <= 3_217_750 * lots,
  )
  measure_calls("cakes", 1_000_000, count => cakes(count))
  measure_calls("steps of a dearer plan, if the cheapest is too long", 1_000_000, steps => {
    var request = cakes(500 * steps)
    request.recipes.push(Recipe("fill", [("vat", 1)], [("batter", 1)], cost: 1))
    request.recipes.push(Recipe("pour", [("batter", 1)], [("cake", 1000), ("vat", 1)], cost: 9999))
    request.stock["vat"] = 1
    request
  })
}

fn crowds() {
  measure_calls("ways that are all needed", 10_000, count => {
    var request = Request([], [("coin", count)])
    for at in 0..count {
      request.recipes.push(Recipe("sell", [("trinket {at}", 1)], [("coin", 1)], cost: at + 1))
      request.stock["trinket {at}"] = 1
    }

    request
  })

  measure_calls("recipes that share a hammer that's also melted", 10_000, count => {
    melt = Recipe("melt", [("hammer", 1)], [("iron", 1)], cost: 1)
    var request = Request([melt], [("iron", 1)], [("wire", 1)], [("hammer", 1)])
    for at in 0..count {
      request.recipes.push(
        Recipe("", [("wire", 1), ("hammer", 1)], [("part {at}", 1), ("hammer", 1)], 1)
      )
      request.wants["part {at}"] = 2
    }

    request
  })
}

fn main() {
  plain_books()
  small_jobs()
  long_plans()
  crowds()
}
