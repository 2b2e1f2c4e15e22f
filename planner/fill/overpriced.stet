// Deals with a plain book in which buying all that's sold would cost more than an Int holds.
//
// Tracing makes what's too dear to buy, and that can take the stock that a later line needs, though
// another plan would have fitted. So this finds the best amounts as if everything were free, and
// then searches for a plan for them that does fit.

import ../../linear/budget { Budget, Spent }
import ../book { Book }
import ../search { Ending }
import ../terms { Cost, Quantity }
import ../tracing { Traced }
import ./raising
import ./standing { Standing }

// There's nothing to do if there are no amounts.
pub type Overpriced { unplanned_amounts: List<Quantity>? }

pub const nothing_overpriced = Overpriced { unplanned_amounts: none }

pub fn Overpriced.new(standing: Standing, traced: Traced, edit allowance: Budget) -> Overpriced {
  // In a plain book, only the size of an Int can keep a traced line from being exact.
  if not traced.is_plain or traced.exact_count == traced.amounts.size { return nothing_overpriced }

  best = tracing.served(for_free(standing.book), standing.lines, edit allowance) catch Spent(_) {
    return nothing_overpriced
  }

  Overpriced { unplanned_amounts: best.amounts }
}

// Takes up to half of the budget. If that runs out, the next call starts again.
pub fn Overpriced.search(edit self, edit standing: Standing, edit budget: Budget) {
  amounts = @unplanned_amounts else return
  ending =
    budget.share(budget.left / 2, (edit share) => try_amounts(edit standing, amounts, edit share))
  if ending is not :out_of_budget { @unplanned_amounts = none }
}

fn try_amounts(edit standing: Standing, amounts: [Quantity], edit budget: Budget) -> Ending {
  outcome = raising.plan_for(standing, amounts, edit budget) catch Spent(_) {
    return :out_of_budget
  }

  if outcome.best is some(found) { _ = standing.offer(found.draft.runs, found.worths) }
  outcome.ending
}

fn for_free(take book: Book) -> Book {
  for edit item in book.items { item.price = item.price.map(_ => Cost(0)) }
  for edit recipe in book.recipes { recipe.cost = 0 }
  book
}
