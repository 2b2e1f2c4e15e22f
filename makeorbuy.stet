// Searches alternative recipes for a cheap way to obtain wanted items, using stock on hand, whole
// batches and the leftovers of earlier steps.

pub module

import ./linear/budget as metered
import ./planner/asking
import ./planner/book { Book }
import ./planner/draft { Run }
import ./planner/fill/demands
import ./planner/fill/filling { Filling }
import ./planner/lacks { Lack }
import ./planner/ledger
import ./planner/listing
import ./planner/planning
import ./planner/promises
import ./planner/terms
import ./planner/vetted { Vetted }

pub type Quantity = terms.Quantity
pub type Cost = terms.Cost
pub type Items = terms.Items
pub type Recipe = terms.Recipe
pub type Request = terms.Request
pub type Step = terms.Step
pub type Plan = terms.Plan
pub type Line = terms.Line
pub type Order = terms.Order
pub type Filled = terms.Filled
pub type Effort = terms.Effort
pub type Lacking = terms.Lacking

// Builds Items from a list. An item that's listed twice gets the sum.
pub fn items(pairs: [(Str, Quantity)]) -> Items { terms.items(pairs) }

pub type NoPlan =
  | impossible     // The search finished, and no plan gets everything that's wanted.
  | out_of_budget  // The search stopped before it found a plan. There may be one.
  | too_large      // There's a plan, but each has a cost or a total of some item beyond an Int.

NoPlan is Shown {
  fn text(self) -> Text {
    match self {
      :impossible => "no plan gets the wanted items from this stock, these prices and these recipes"
      :out_of_budget => "the search's budget ran out before it found a plan"
      :too_large => "the plan's quantities or costs don't fit in a 64-bit integer"
    }
  }
}

// An amount of work for the search, in steps of arithmetic.
pub type Budget = Int where it >= 0

// About a second's work.
pub const default_budget: Budget = 50_000_000

// Returns the cheapest plan that the search finds within the budget.
pub fn plan(request: Request, budget: Budget = default_budget) -> Plan fails NoPlan {
  claim if succeeds {
    promises.never_runs_short(request, result.shopping_list, result.steps)
  }

  claim if succeeds { promises.ends_with_wants_and_leftovers(request, result) }
  claim if succeeds { promises.costs_what_it_says(request, result) }
  claim if succeeds { promises.gains_nothing_for_free(request, result.steps) }

  book = Book(request)
  var work = metered.Budget(budget)
  outcome = planning.plan_request(book, edit work)
  best = outcome.best else fail match outcome.ending {
    :finished => NoPlan.impossible
    :out_of_budget => :out_of_budget
    :overflowed => :too_large
  }

  followed(request, book, best, outcome.ending is :finished)
}

// Gives the first line as much as any plan can, then the second, and so on. Cost only breaks the
// last tie. If the budget runs out, it returns the best answer so far, and its plan is unfinished.
pub fn fill(order: Order, budget: Budget = default_budget) -> Filled {
  claim promises.keeps_to_lines(order.lines, result.amounts)
  claim promises.is_sound(order.request(result.amounts), result.plan)

  (book, lines) = demands.without_hopeless_lines(order)
  var work = metered.Budget(budget)
  (reply, is_finished) =
    asking.ask(book, edit work, () => Filling(book, demands.of_lines(book, lines)))
  (amounts, best) = match reply {
    :ordinary(found) => (lines.map(line => line.quantity), found)
    :answered(found) => (demands.amounts(lines, found), found.plan)
  }

  if not ledger.accepts(order.lines, amounts) { panic("the search proposed bad amounts") }
  Filled { amounts, plan: followed(order.request(amounts), book, best, is_finished) }
}

// Lists the fewest units that I can't find, then takes the least effort, and then has the cheapest
// plan. If nothing is named as findable, the raw items are, at effort 1. If the budget runs out, it
// returns the best answer so far, and its plan is unfinished.
pub fn lack(
  request: Request,
  findable: [(Str, Effort)] = [],
  budget: Budget = default_budget,
) -> Lacking {
  claim promises.is_sound(request.restocked(result.items), result.plan)

  (narrow, wide) = (Book(request), Book.for_any_stock(request))
  var work = metered.Budget(budget)
  (reply, is_finished) =
    asking.ask(narrow, edit work, () => Lack(wide, request, terms.lowest(findable)))
  (more, book, best) = match reply {
    :ordinary(found) => (Items(), narrow, found)
    :answered(found) => (wide.named(found.quantities), wide, found.plan)
  }

  Lacking { items: more, plan: followed(request.restocked(more), book, best, is_finished) }
}

// Puts a plan in the caller's terms and order, and has the ledger follow it.
fn followed(request: Request, book: Book, best: Vetted, is_finished: Bool) -> Plan {
  claim promises.is_sound(request, result)

  (bought, worths) = (book.named(best.draft.bought), best.worths.appraisal(book))
  runs = best.draft.runs
  searched = ledger.follow(request, bought, steps_of(request, book, runs), worths, is_finished)
    else panic("the search proposed a bad plan")

  // The request's stock includes what I lack, and the book's doesn't.
  held = List.filled_by(book.items.size, item => {
    Int(request.stock.get(book.items[item].name) else 0) + best.draft.bought[item]
  })

  steps = steps_of(request, book, listing.listed(book, runs, held))
  if steps == searched.steps { return searched }
  listed = ledger.follow(request, bought, steps, worths, is_finished)
    else panic("the listed steps can't be followed")
  if listed.leftovers != searched.leftovers or listed.cost != searched.cost {
    panic("listing the steps changed the plan")
  }

  // The two are equal, but the listing shouldn't even change the order of the leftovers.
  Plan { ..listed, leftovers: searched.leftovers }
}

fn steps_of(request: Request, book: Book, runs: [Run]) -> List<Step> {
  runs.map(run => {
    recipe = book.position_of(run.recipe)
    Step { recipe, name: request.recipes[recipe].name, batches: run.batches }
  })
}
