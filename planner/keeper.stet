// The ways in which both questions turn a guess into an answer.

import ../linear/budget { Budget, Spent }
import ./book { Book }
import ./draft { Run, TooLarge }
import ./free_circle { Worths }
import ./guess
import ./rationing { Demand }
import ./straight

// Holds the best answer so far.
pub trait Keeper {
  book(self) -> read Book

  // Whether all that these runs need can be had.
  can_supply(self, runs: [Run]) -> Bool

  // Keeps the answer that such runs give, if it's better. Returns whether it fits in Ints.
  offer(edit self, runs: [Run], worths: Frozen<Worths>) -> Bool
}

// Offers a guess, unless it uses a free circle or needs what can't be had.
pub fn Keeper.consider(edit self, runs: [Run], edit budget: Budget) fails Spent {
  worths = free_circle.clearance(@book(), runs, edit budget) else return
  if @can_supply(runs) { _ = @offer(runs, worths) }
}

// Guesses as for an ordinary request. The book is the keeper's, with other wants or stock.
pub fn Keeper.replan(edit self, book: Book, edit budget: Budget) fails Spent {
  simple = straight.straightened(book, [], edit budget) else book
  found = guess.greedily_or_by_auction(simple, edit budget) else return
  @consider(found.draft.runs, edit budget)
}

// Guesses by asking more of runs that are a plan for such a book.
pub fn Keeper.ration(edit self, book: Book, runs: [Run], demands: [Demand], edit budget: Budget)
    fails Spent | TooLarge {
  rationing.propose(book, runs, demands, edit budget, (proposal, edit rest) => {
    @consider(proposal, edit rest)
  })
}
