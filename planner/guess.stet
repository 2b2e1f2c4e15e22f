// Plans without searching. A guess suits a large book, but it may miss a plan, and proves nothing.

import ../linear/budget { Budget, Spent }
import ./auction
import ./book { Book }
import ./draft { Run, TooLarge }
import ./greedy
import ./vetted { Vetted }

pub fn greedily(book: Book, edit budget: Budget) -> Vetted? fails Spent {
  budget.spend(2 * book.sweep())
  Vetted.of(book, greedy.supplied(book, []), edit budget) catch TooLarge(_) { none }
}

// The greedy plan, which an auction mends if need be.
pub fn greedily_or_by_auction(book: Book, edit budget: Budget) -> Vetted? fails Spent {
  if greedily(book, edit budget) is some(found) { return found }
  budget.spend(book.sweep())
  Vetted.of(book, try auctioned_runs(book, edit budget), edit budget) catch TooLarge(_) { none }
}

// For when the greedy plan runs out of stock. An auction that has no plan to find takes all that
// it's allowed, so that's limited by the book's size.
pub fn auctioned_runs(book: Book, edit budget: Budget) -> List<Run>? {
  start = greedy.supplied(book, []) catch TooLarge(_) { [] }
  budget.share(min(budget.left, 100 * book.sweep()), (edit share) => {
    some(auction.mended(book, start, edit share)) catch _ { none }
  })
}
