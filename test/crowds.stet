// Lists the steps of books where tens of thousands of recipes wait for what later ones make. That
// mustn't go through all that are waiting after each step.

import makeorbuy { Quantity, Recipe, Request, plan }
import tasks

const count = 30_000

// This is several times what's needed, and less than trying each waiting recipe would take.
const limits = tasks.Limits { cpu: :total(10s) }

// Each of the first recipes needs one of every input, and each of the rest gives one as a
// byproduct.
fn crowded(inputs: [(Str, Quantity)], byproducts: [Str]) -> Request {
  var request = Request([], [])
  for at in 0..count {
    request.recipes.push(Recipe("use", inputs, [("used {at}", 1)], cost: 1))
    request.wants["used {at}"] = 1
  }

  for at in 0..count * inputs.size {
    byproduct = byproducts[at % byproducts.size]
    request.recipes.push(Recipe("give", [], [("given {at}", 1), (byproduct, 1)], cost: 1))
    request.wants["given {at}"] = 1
  }

  request
}

fn expect_rounds(request: Request, round: Str) {
  steps = tasks.isolated(limits: limits, () => plan(request, budget: 0).steps)
  if steps.map(step => "{step.name} ").join("") != round.repeat(count) {
    panic("the steps aren't in the book's order")
  }
}

fn main() {
  expect_rounds(crowded([("fuel", 1)], ["fuel"]), "give use ")

  // The one that's missing keeps changing.
  pairs = crowded([("nut", 1), ("bolt", 1)], ["nut", "bolt", "bolt", "nut"])
  expect_rounds(pairs, "give give use ")
}
