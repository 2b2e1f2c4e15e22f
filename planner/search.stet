// Finds a cheap draft.

import ./book { Book }
import ./draft { Draft, Run }
import ./greedy

pub data Outcome {
  best: Draft? = none,
  // Whether a plan was passed over because its numbers were too large.
  has_overflowed: Bool = false,
}

pub fn cheapest(book: Book) -> Outcome {
  var outcome = Outcome {}
  { outcome.consider(book, []) } catch _ { outcome.has_overflowed = true }
  { outcome.consider(book, greedy.runs(book)) } catch _ { outcome.has_overflowed = true }
  outcome
}

fn Outcome.consider(edit self, book: Book, runs: [Run]) {
  found = Draft.of(book, runs) else return
  if @best is some(best) and best.cost <= found.cost { return }
  @best = found
}
