// Ordinary planning, which is all of `plan` and the first part of `fill` and `lack`. It gets some
// plan first, and then searches for the cheapest.

import ../linear/budget { Budget }
import ./baseline { Baseline }
import ./book { Book }
import ./jobs { CostSplit }
import ./search { Outcome }
import ./separately
import ./vetted { cheaper }

pub fn plan_request(book: Book, edit budget: Budget) -> Outcome {
  first = Baseline(book)
  var best = first.best
  if not first.has_greedy_plan {
    match separately.find_any_plan(book, edit budget) {
      :found(runs) => best = cheaper(best, baseline.vet(book, runs))
      :impossible => return Outcome { best, ending: :finished }
      :out_of_budget => return Outcome { best, ending: :out_of_budget }
      :undecided => {}
    }
  }

  if budget.left > 0 and best is some(start) {
    split = CostSplit(book)
    if split.jobs.size > 1 { return separately.cheapen(book, split, start, edit budget) }
  }

  search.run(book, :cheapest_plan, edit budget, start: best)
}
