// Searches for each job's cheapest plan by itself, so that a small job isn't lost in a large order.
//
// A job's search starts from the same plan each time, and a larger budget never offers it less
// work. So a larger budget never gives a worse plan.

import ./book { Book, numbers_below }
import ./jobs { CostSplit }
import ./search { Ending, Outcome }
import ./vetted { Vetted }

// Every job is offered the first of these before any gets the second, and so on.
const quick_tries = [10_000, 100_000, 1_000_000]

data Part {
  sweep: Int,
  start: Vetted,
  best: Vetted,
  ending: Ending = :out_of_budget,
  paid: Int = 0,
}

pub fn cheapest(book: Book, split: CostSplit, start: Vetted, work: Int) -> Outcome {
  var parts = List<Part>(), left = work
  for at, plan in split.plan_of_each(book, start) {
    parts.push(Part { sweep: split.jobs[at].book.sweep(), start: plan, best: plan })
    if plan.draft.cost == 0 or split.jobs[at].book.recipes.is_empty() {
      parts[at].ending = :finished
    }
  }

  // The dearest go first, in case there isn't enough for them all.
  for most in quick_tries {
    open = open_parts(parts).sorted_by(at => -Int(parts[at].best.draft.cost))
    if open.size == 1 { break }
    for at in open {
      if 5 * parts[at].sweep <= most {
        left -= parts[at].search(split.jobs[at].book, min(most, left))
      }
    }
  }

  // The rest is shared out, with the largest job last. If that leaves any, it's shared out again.
  for _ in 0..2 {
    open = open_parts(parts).sorted_by(at => parts[at].sweep)
    var total = open.sum(at => parts[at].sweep)
    for done, at in open {
      offered = jobs.portion(left, parts[at].sweep, total, open.size - done)
      left -= parts[at].search(split.jobs[at].book, offered)
      total -= parts[at].sweep
    }
  }

  best = split.joined(book, parts.map(part => part.best))
  ending = search.overall(parts.map(part => part.ending))
  Outcome { best, ending, work_left: if ending is :out_of_budget { 0 } else { left } }
}

fn open_parts(parts: [Part]) -> List<Size> {
  numbers_below(parts.size).filter(at => parts[at].ending is :out_of_budget)
}

// Returns how much of the work it used. A long plan's steps are only paid for once, or starting
// again would put it out of reach.
fn Part.search(edit self, book: Book, work: Int) -> Int {
  if work == 0 { return 0 }

  outcome = search.cheaper_than(book, @start, work + @paid)
  @paid = max(@paid, outcome.long_work)
  found = outcome.best else panic("it started from a plan")
  if found.draft.cost < @best.draft.cost { @best = found }
  @ending = outcome.ending
  work - outcome.work_left
}
