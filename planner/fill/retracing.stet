// Uses tracing as a second opinion, where it isn't exact.

import ../../linear/budget { Budget, Spent }
import ../book { numbers_below }
import ../budgeting { retracing_charge }
import ../draft { Draft }
import ../terms { Quantity }
import ../tracing { Traced }
import ./standing { Standing }
import ./traces

// In a book with many choices, more of any of these would only take time.
const least_retracing_work = 3_000_000
const retracing_sweeps = 4
const most_passes = 3

// All of a job's retracing draws on one allowance, and never on the caller's budget.
pub type Retracer { allowance: Budget }

pub const idle_retracer = Retracer { allowance: Budget(0) }

// It gets a part of what the first trace left.
pub fn Retracer.new(standing: Standing, unused: Budget) -> Retracer {
  Retracer {
    allowance: Budget(min(unused.left, least_retracing_work + retracing_sweeps * standing.sweep())),
  }
}

// Takes the first trace if it beats the best answer. If not, it traces on from where that's ahead.
pub fn Retracer.weigh(edit self, edit standing: Standing, traced: Traced) {
  if standing.best.quantities >= traced.amounts { return @retrace(edit standing, traced.amounts) }
  traces.offer(edit standing, traced.runs) catch Spent(_) {}
  traces.replan_for_cost(edit standing)
}

// Whatever raised a line above these amounts may have served the later ones badly, so this traces
// them from what it leaves. If that does worse by some line, it starts again after that one.
pub fn Retracer.retrace(edit self, edit standing: Standing, take amounts: List<Quantity>) {
  for _ in 0..most_passes {
    raised = numbers_below(amounts.size)
        .first_where(at => amounts[at] != standing.best.quantities[at])
      else return

    // The traced plan was no use.
    if amounts[raised] > standing.best.quantities[raised] { return }
    first = standing.first_open_line(from: raised) else return
    amounts = @trace_after(edit standing, standing.best.quantities[..first + 1]) catch _ { return }
  }
}

// Keeps as much of the best plan as gives the first lines these amounts. Returns what the lines
// get.
fn Retracer.trace_after(
  edit self,
  edit standing: Standing,
  take amounts: List<Quantity>,
) -> List<Quantity> {
  @allowance.spend(retracing_charge * standing.sweep())
  var book = standing.book_for(amounts)
  start = Draft.of(book, standing.best.plan.draft.runs) else panic("the runs give these amounts")
  for item, held in draft.holdings_after(book, start.bought, start.runs) {
    book.items[item].stock = held
  }

  traced = tracing.served(book, standing.rest(amounts), edit @allowance)
  traces.offer(edit standing, start.runs + traced.runs)
  amounts[amounts.size - 1] += traced.amounts.first() else return amounts
  amounts + traced.amounts[1..]
}
