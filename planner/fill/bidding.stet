// Guesses an order's amounts by auction, which does better than tracing where there are many
// choices.

import ../../linear/budget { Budget }
import ../../linear/whole { zero }
import ../book { numbers_below }
import ../budgeting { kept_for_planning_together }
import ../draft { Draft, Run }
import ../guess
import ../keeper { Keeper }
import ../rationing { Demand }
import ../straight
import ../terms { Quantity }
import ./demands { wanting }
import ./standing { Standing }

// Serves the lines one at a time, from the first that might get more, and then tries them together.
pub fn bid(edit standing: Standing, edit budget: Budget) {
  first = standing.first_open_line() else return
  (runs, amounts) = (copy standing.best.plan.draft.runs, copy standing.best.quantities[..first + 1])
  for_together = min(budget.left * 3 / 5, kept_for_planning_together * standing.sweep())
  budget.share(budget.left - for_together, (edit share) => {
    serve_after(edit standing, runs, amounts, standing.rest(amounts), edit share) catch _ {}
  })

  plan_together(edit standing, edit budget) catch _ {}
}

// Starts from runs that can give the first lines these amounts.
pub fn serve_after(
  edit standing: Standing,
  runs: [Run],
  amounts: [Quantity],
  demands: [Demand],
  edit budget: Budget,
) {
  budget.spend(standing.sweep())
  book = standing.book_for(amounts)
  start = Draft.of(book, runs) else panic("the runs give these amounts")
  standing.ration(book, start.runs, demands, edit budget)
}

// Serving one line at a time wastes some stock, and pays little heed to cost. So this plans all the
// lines at once, as if they were a request, apart from those that fall short even by themselves.
// Those are served afterward.
fn plan_together(edit standing: Standing, edit budget: Budget) {
  simple = straight.straightened(standing.book, [], edit budget) else standing.book
  short = numbers_below(standing.lines.size).filter(at => standing.best.shortfalls[at] != zero)
  are_met = budget.share(budget.left / 3, (edit share) => {
    rationing.are_met_alone(simple, [], short.map(at => standing.lines[at]), edit share)
  })

  var amounts = standing.lines.map(line => line.quantity), put_off = List<Demand>()
  for at, line in short {
    if are_met[at] { continue }
    amounts[line] = 0
    put_off.push(standing.lines[line])
  }

  found =
    guess.greedily_or_by_auction(wanting(simple, standing.lines, amounts), edit budget) else return
  standing.ration(standing.book_for(amounts), found.draft.runs, put_off, edit budget)
}
