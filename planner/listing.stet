// Lists a plan's runs for the caller: each recipe once, in the order of the request's recipes as
// far as what's on hand allows.

import ./agenda { Task }
import ./book { Book, Flow }
import ./draft { Run, TooLarge, plus_times }

// The runs have to work from these holdings. The result does too, and has the same batches.
pub fn listed(book: Book, runs: [Run], held: [Int]) -> List<Run> {
  once_each(book, runs, held) else runs
}

fn once_each(book: Book, runs: [Run], held: [Int]) -> List<Run>? {
  tasks = totals(runs).map(run => task_of(book, run)) catch TooLarge(_) { return none }
  agenda.in_order(tasks, held)
}

fn totals(runs: [Run]) -> List<Run> fails TooLarge {
  var all = Map<Size, Int>()
  for run in runs {
    all[run.recipe] = plus_times(all.get(run.recipe) else 0, run.batches, 1)
  }

  all.map((recipe, batches) => Run { recipe, batches })
}

fn task_of(book: Book, run: Run) -> Task fails TooLarge {
  recipe = book.recipes[run.recipe]
  flows = recipe.flows.map(flow => repeated(flow, run.batches))
  Task { position: recipe.position, runs: [run], flows }
}

// What some batches do between them, if each can use what the last gave back.
fn repeated(flow: Flow, batches: Int) -> Flow fails TooLarge {
  Flow {
    item: flow.item,
    needs: plus_times(flow.needs, batches - 1, max(-flow.gain(), 0)),
    gives: plus_times(flow.gives, batches - 1, max(flow.gain(), 0)),
  }
}
