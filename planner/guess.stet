// Plans without searching. A guess suits a large book, but it may miss a plan, and proves nothing.

import ../linear/budget { Budget, Spent }
import ./auction
import ./book { Book }
import ./budgeting { greedy_charge, longest_auction }
import ./draft { Run, TooLarge }
import ./greedy
import ./vetted { Vetted }

pub fn greedily(book: Book, edit budget: Budget) -> Vetted? fails Spent {
  budget.spend(greedy_charge * book.sweep())
  Vetted.of(book, greedy.supplied(book, []), edit budget) catch TooLarge(_) { none }
}

// The greedy plan, which an auction mends if need be.
pub fn greedily_or_by_auction(book: Book, edit budget: Budget) -> Vetted? fails Spent {
  if greedily(book, edit budget) is some(found) { return found }
  budget.spend(book.sweep())
  Vetted.of(book, try auctioned_runs(book, edit budget), edit budget) catch TooLarge(_) { none }
}

// For when the greedy plan runs out of stock.
pub fn auctioned_runs(book: Book, edit budget: Budget) -> List<Run>? {
  start = greedy.supplied(book, []) catch TooLarge(_) { [] }
  budget.share(min(budget.left, longest_auction * book.sweep()), (edit share) => {
    some(auction.mended(book, start, edit share)) catch _ { none }
  })
}
