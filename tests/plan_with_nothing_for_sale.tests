// Books without circles in which nothing is sold, so that the wants compete for the stock.

import makeorbuy { Recipe, plan }
import ../bench/games { game }
import ../bench/workshops { Choice, Workshop }
import ./support/oracle

test "a player who can buy nothing gets a plan" {
  set_time_limit(120s)

  request = each(game(120, 20, 37), game(240, 40, 40))
  oracle.expect_sound(request, plan(request))
}

test "a book gets a plan if its stock is a fifth more than some plan uses" {
  set_time_limit(120s)

  workshop = Workshop {
    recipe_count: each(200, 400, 800),
    most_wanted: each(1, 1000),
    choice: each(Choice.all),
  }

  // A larger budget never does worse, and would only be spent on making the plans cheaper.
  for seed in 0..20 {
    expect plan(workshop.draw(seed), budget: 100_000).shopping_list.is_empty()
  }
}

test "a book with a fifth to spare gets a plan, even if every item can be packed and unpacked" {
  set_time_limit(120s)

  workshop = Workshop { recipe_count: 800, most_wanted: 3, choice: :thriftiest }
  var request = workshop.draw(each(0..10))
  for item in oracle.item_names(request) {
    request.recipes.push(Recipe("pack", [(item, 9)], [("box of {item}", 1)]))
    request.recipes.push(Recipe("unpack", [("box of {item}", 1)], [(item, 9)]))
  }

  expect plan(request, budget: 2_000_000).shopping_list.is_empty()
}

test "with tighter stock, a larger budget finds more plans, and never a worse one" {
  set_time_limit(120s)

  tight = Workshop { recipe_count: 800, most_wanted: 1, choice: :thriftiest, spare_percent: 5 }
  no_plan = Int.max_value()
  var gained = 0
  for seed in 0..10 {
    request = tight.draw(seed)
    costs = [2_000_000, 500_000, 0].map(budget => {
      Int(plan(request, budget).cost) catch :out_of_budget { no_plan }
    })

    expect costs.is_sorted()
    if costs[0] < no_plan and costs[2] == no_plan { gained += 1 }
  }

  expect gained > 0
}
