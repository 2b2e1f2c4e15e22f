// Makes a plan out of a solution with fractions. In a large book, that finds a good plan long
// before the search has split its way down to whole numbers.

import ../linear/budget { Budget }
import ../linear/simplex { Tableau }
import ../linear/whole { Whole, zero }
import ./balance
import ./book { Book }
import ./budgeting { rounding_charge }
import ./draft { Draft, Run }
import ./greedy
import ./schedule { Turn }

// Rounds the batches down, and makes up the difference greedily.
pub fn runs(book: Book, tableau: Tableau, edit budget: Budget) -> List<Run> {
  budget.spend(rounding_charge * book.sweep())
  totals = balance.totals(book, tableau)

  var held = totals.held, rounded = List<Turn>()
  for group in schedule.groups(book, balance.used_recipes(book, tableau)) {
    rounded.append(schedule.borrowing_order(book, group, totals.batches, edit held, edit budget))
  }

  supplied = greedy.supplied(book, schedule.as_runs(rounded))
  found = Draft.of(book, supplied) else return supplied
  regrouped(book, found, edit budget) else supplied
}

// The same batches, with each recipe's together where that's possible.
fn regrouped(book: Book, found: Draft, edit budget: Budget) -> List<Run>? {
  var batches = List.filled(book.recipes.size, zero)
  for run in found.runs {
    batches[run.recipe] = batches[run.recipe].plus(Whole(run.batches))
  }

  var held = draft.starting_holdings(book, found.bought).map(count => Whole(count))
  var ordered = List<Turn>()
  for group in schedule.groups(book, draft.recipes_of(found.runs)) {
    ordered.append(try schedule.eager_order(book, group, batches, edit held, edit budget))
  }

  schedule.as_runs(ordered)
}
