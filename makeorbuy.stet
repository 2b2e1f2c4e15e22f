// Searches alternative recipes for a cheap way to obtain wanted items, using stock on hand, whole
// batches and the leftovers of earlier steps.

pub module

import ./planner/book { Book }
import ./planner/ledger
import ./planner/promises
import ./planner/search
import ./planner/terms

pub type Quantity = terms.Quantity
pub type Cost = terms.Cost
pub type Items = terms.Items
pub type Recipe = terms.Recipe
pub type Request = terms.Request
pub type Step = terms.Step
pub type Plan = terms.Plan

// Builds Items from a list. An item that's listed twice gets the sum.
pub fn items(pairs: [(Str, Quantity)]) -> Items { terms.items(pairs) }

pub type NoPlan =
  | out_of_budget  // The search stopped before it found a plan. There may be one.
  | too_large  // The only plans that it found have a quantity or a cost that doesn't fit in an Int.

NoPlan is Shown {
  fn text(self) -> Text {
    match self {
      :out_of_budget => "the search's budget ran out before it found a plan"
      :too_large => "the plan's quantities or costs don't fit in a 64-bit integer"
    }
  }
}

// Returns the cheapest plan that the search finds.
pub fn plan(request: Request) -> Plan fails NoPlan {
  claim if succeeds {
    promises.never_runs_short(request, result.shopping_list, result.steps)
  }

  claim if succeeds { promises.ends_with_wants_and_leftovers(request, result) }
  claim if succeeds { promises.costs_what_it_says(request, result) }

  book = Book(request)
  outcome = search.cheapest(book)
  best = outcome.best
    else fail if outcome.has_overflowed { NoPlan.too_large } else { :out_of_budget }

  var bought = Items()
  for item, quantity in best.bought {
    if quantity > 0 { bought[book.items[item].name] = quantity }
  }

  steps = best.runs.map(run => {
    recipe = book.recipes[run.recipe].position
    Step { recipe, name: request.recipes[recipe].name, batches: run.batches }
  })

  ledger.follow(request, bought, steps, false) else panic("the search proposed a bad plan")
}
