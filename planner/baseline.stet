// What a request gets even with a budget of 0. Unlike guess.stet, this is never charged for.

import ../linear/budget { Budget }
import ./book { Book }
import ./budgeting { longest_free_vetting }
import ./draft { Run, TooLarge }
import ./greedy
import ./vetted { Vetted, cheaper }

// The best is the cheaper of buying everything and the greedy plan.
pub data Baseline { best: Vetted?, has_greedy_plan: Bool }

pub fn Baseline.new(book: Book) -> Baseline {
  made = vet(book, greedy.supplied(book, [])) catch TooLarge(_) { none }
  Baseline { has_greedy_plan: made is not none, best: cheaper(vet(book, []), made) }
}

// This has a small budget of its own. If the plan is too large, the search will meet any such plan
// that matters.
pub fn vet(book: Book, runs: [Run]) -> Vetted? {
  var allowance = Budget(longest_free_vetting * book.sweep())
  Vetted.of(book, runs, edit allowance) catch _ { none }
}
