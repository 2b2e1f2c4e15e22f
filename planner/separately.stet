// Plans each job by itself, so that a small job isn't lost in a large order. budgeting.stet says
// why its two parts share the budget out differently.

import ../linear/budget { Budget }
import ./baseline { Baseline }
import ./book { Book, numbers_below }
import ./budgeting {
  first_turn, free_auction_sweeps, free_auction_work, quick_tries_work, shortest_quick_try,
}
import ./draft { Run }
import ./guess
import ./jobs { CostSplit }
import ./progress { Progress }
import ./search { Outcome }
import ./vetted { Vetted, cheaper }

pub type AnyPlan =
  | found(List<Run>)
  | impossible
  | out_of_budget
  | undecided  // It's left to a search of the whole book.

// A search of all the jobs at once would meet one job's dead ends again under every choice for the
// others.
pub fn find_any_plan(book: Book, edit budget: Budget) -> AnyPlan {
  all = jobs.split(book)

  free_work = free_auction_work + free_auction_sweeps * book.sweep()
  var bidding = Budget(Int(budget.left).saturating_add(free_work))
  var runs = List<Run>(), unplanned = Deque<(Size, Int)>()
  for at, job in all {
    match mended_baseline(job.book, edit bidding) {
      some(found) => runs.append(job.in_whole_book(found.draft.runs))
      none => unplanned.push_back((at, first_turn * job.book.sweep()))
    }

    budget = Budget(min(budget.left, bidding.left))
    if bidding.left == 0 { return :out_of_budget }
  }

  if all.size == 1 and not unplanned.is_empty() { return :undecided }

  // The jobs take turns, so that one that never ends can't hide another that's impossible. A turn's
  // length doesn't depend on the budget, or a larger budget could give a worse plan.
  while unplanned.pop_front() is some((at, turn)) {
    work = if unplanned.is_empty() { budget.left } else { min(turn, budget.left) }
    is_last_turn = work == budget.left
    outcome = budget.share(work, (edit share) => search.run(all[at].book, :any_plan, edit share))
    if outcome.best is some(found) {
      runs.append(all[at].in_whole_book(found.draft.runs))
      continue
    }

    match outcome.ending {
      :finished => return :impossible
      :overflowed => return :undecided
      :out_of_budget if is_last_turn => return :out_of_budget
      :out_of_budget => unplanned.push_back((at, 2 * turn))
    }
  }

  :found(runs)
}

fn mended_baseline(book: Book, edit budget: Budget) -> Vetted? {
  Baseline { best, has_greedy_plan } = Baseline(book)
  if has_greedy_plan { return best }
  runs = guess.auctioned_runs(book, edit budget) else return best
  cheaper(best, baseline.vet(book, runs))
}

data Part {
  sweep: Int,
  start: Vetted,
  best: Vetted,
  progress: Progress = :open,
  paid: Int = 0,  // The most that one of its searches was charged for long plans.
}

// A job's search starts from the same plan each time, and a larger budget never offers it less
// work. So a larger budget never gives a worse plan.
pub fn cheapen(book: Book, split: CostSplit, start: Vetted, edit budget: Budget) -> Outcome {
  all = split.jobs
  var parts = List<Part>()
  for at, plan in split.plan_of_each(book, start) {
    parts.push(Part { sweep: all[at].book.sweep(), start: plan, best: plan })
    if plan.draft.cost == 0 or all[at].book.recipes.is_empty() { parts[at].progress = :finished }
  }

  // The dearest go first, in case there isn't enough for them all.
  for most in quick_tries_work {
    open = open_parts(parts).sorted_by(at => -Int(parts[at].best.draft.cost))
    if open.size == 1 { break }
    for at in open {
      if most < shortest_quick_try * parts[at].sweep { continue }
      budget.share(min(most, budget.left), (edit share) => {
        parts[at].search(all[at].book, edit share)
      })
    }
  }

  // The rest is shared out, with the largest job last. If that leaves any, it's shared out again.
  for _ in 0..2 {
    open = open_parts(parts).sorted_by(at => parts[at].sweep)
    var total = open.sum(at => parts[at].sweep)
    for done, at in open {
      offered = jobs.portion(budget.left, parts[at].sweep, total, open.size - done)
      budget.share(offered, (edit share) => parts[at].search(all[at].book, edit share))
      total -= parts[at].sweep
    }
  }

  // Like a single search that runs out, it then leaves nothing for the caller.
  ending = Progress.of_all(parts.map(part => part.progress)).ending()
  if ending is :out_of_budget { budget = Budget(0) }
  Outcome { best: split.joined(book, parts.map(part => part.best)), ending }
}

fn open_parts(parts: [Part]) -> List<Size> {
  numbers_below(parts.size).filter(at => parts[at].progress is :open)
}

// A long plan's steps are only paid for once, or starting again would put it out of reach.
fn Part.search(edit self, book: Book, edit budget: Budget) {
  if budget.left == 0 { return }

  budget = Budget(budget.left + @paid)
  outcome = search.run(book, :cheapest_plan, edit budget, start: @start)
  @paid = max(@paid, outcome.long_work)
  found = outcome.best else panic("it started from a plan")
  if found.draft.cost < @best.draft.cost { @best = found }
  @progress = Progress.after(outcome.ending)
}
