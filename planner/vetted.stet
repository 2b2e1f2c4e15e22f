// A plan that the ledger will pass. Every guess and every search has to end with one of these.

import ../linear/budget { Budget }
import ./book { Book }
import ./draft { Draft, Run }
import ./free_circle { Worths }

// A draft, and the evidence that it has no free circle.
pub data Vetted { draft: Draft, worths: Frozen<Worths> }

// Returns none if the runs use a free circle, or lack something that isn't sold.
pub fn Vetted.of(book: Book, runs: [Run], edit budget: Budget) -> Vetted? {
  worths = try free_circle.clearance(book, runs, edit budget)
  Vetted { draft: try Draft.of(book, runs), worths }
}

// The known plan wins a tie.
pub fn cheaper(take known: Vetted?, take other: Vetted?) -> Vetted? {
  cost = other?.draft.cost else return known
  if known is some(plan) and plan.draft.cost <= cost { known } else { other }
}
