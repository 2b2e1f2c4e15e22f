// Offers what tracing finds to an order's standing.
//
// Tracing may have spent all of its budget, and what it found shouldn't be lost for that. So each
// of these has a small one of its own.

import ../../linear/budget { Budget, Spent }
import ../budgeting { trace_follow_up }
import ../draft { Run }
import ../keeper { Keeper }
import ./standing { Standing }

pub fn offer(edit standing: Standing, runs: [Run]) fails Spent {
  var allowance = allowance_for(standing)
  standing.consider(runs, edit allowance)
}

// Tracing pays no heed to cost, so this plans the best amounts as an ordinary request.
pub fn replan_for_cost(edit standing: Standing) {
  var allowance = allowance_for(standing)
  standing.replan(standing.book_for(standing.best.quantities), edit allowance) catch Spent(_) {}
}

fn allowance_for(standing: Standing) -> Budget { Budget(trace_follow_up * standing.sweep()) }
