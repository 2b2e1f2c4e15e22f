// Searches exactly for the most that each line can get.
//
// It takes the lines in order, and asks for any plan that gives a line more than it has, and the
// earlier ones as much as they have. In a large book that seldom ends.

import ../../linear/budget { Budget, Spent }
import ../budgeting { longest_serving }
import ../draft { Run }
import ../guess
import ../rationing { Demand }
import ../search { Outcome }
import ../terms { Quantity }
import ../vetted { Vetted }
import ./bidding
import ./standing { Ceiling, Standing }

pub fn raise_lines(edit standing: Standing, edit budget: Budget) {
  for at in 0..standing.lines.size {
    raise(edit standing, at, edit budget) catch Spent(_) { break }
  }
}

// Tries for one more, then two more, and so on, but never past halfway to the ceiling. A try that
// isn't settled by half of the budget leaves the rest to the later lines.
fn raise(edit standing: Standing, at: Size, edit budget: Budget) fails Spent {
  line = standing.lines[at]
  var step = 1
  while standing.might_rise(at) {
    decreases budget.left

    budget.spend(standing.sweep())
    amount = Int(standing.best.quantities[at])
    halfway = (standing.ceilings[at].most - amount).ceil_div(2)
    target = if line.is_all_or_nothing { line.quantity } else { amount + min(step, halfway) }
    amounts = standing.best.quantities[..at] + [Quantity(target)]
    outcome = budget.share(budget.left / 2, (edit share) => plan_for(standing, amounts, edit share))
    match outcome.best {
      some(found) => adopt(edit standing, found, amounts, edit budget)
      none => if outcome.ending is :out_of_budget { return }
    }

    // If an earlier line has risen instead, this one starts afresh.
    if standing.best.quantities[..at] == amounts[..at] and standing.best.quantities[at] < target {
      most = if line.is_all_or_nothing { 0 } else { target - 1 }
      is_for_size = outcome.best is not none or outcome.ending is :overflowed
      standing.cap(at, Ceiling { most, is_for_size })
    }

    step = step.saturating_mul(2)
  }
}

// Looks for any plan that gives the first lines these amounts, by a guess and then by the search.
pub fn plan_for(standing: Standing, amounts: [Quantity], edit budget: Budget) -> Outcome
    fails Spent {
  book = standing.book_for(amounts)
  guessed =
    budget.share(budget.left / 2, (edit share) => guess.greedily_or_by_auction(book, edit share))
  best = guessed else return search.run(book, :any_plan, edit budget)
  Outcome { best, ending: :finished }
}

// The plan gives the first lines these amounts. It has nothing for the later ones, so it's dropped
// if the budget ends before they've been served.
fn adopt(edit standing: Standing, found: Vetted, amounts: [Quantity], edit budget: Budget)
    fails Spent {
  (runs, rest) = (found.draft.runs, standing.rest(amounts))
  try_serving(edit standing, runs, amounts, rest, edit budget) catch _ {
    // The rest of the raised line may take too many steps, so this tries again without it.
    try_serving(edit standing, runs, amounts, rest[1..], edit budget) catch _ {}
  }

  budget.spend(standing.sweep())
  _ = standing.offer(runs, found.worths)
}

fn try_serving(
  edit standing: Standing,
  runs: [Run],
  amounts: [Quantity],
  rest: [Demand],
  edit budget: Budget,
) {
  budget.share(min(budget.left, longest_serving * (standing.sweep() + runs.size)), (edit share) => {
    bidding.serve_after(edit standing, runs, amounts, rest, edit share)
  })
}
