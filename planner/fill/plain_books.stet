// Keeps the promise that a plain book gets its best amounts, finished or not (rule 8 in NOTES.md).
//
// Tracing is exact in such a book, and it's given enough work of its own to need none of the
// budget. A standing never swaps its answer for a worse one, so no later guess can undo that. The
// exception is an order whose traced plan doesn't fit in Ints, which overpriced.stet deals with.

import ../../linear/budget { Budget, Spent }
import ../book { Book }
import ../tracing { Traced }
import ./standing { Ceiling, Standing }
import ./traces

// That's enough to bisect 100 lines of 10,000, even if each one needs all of 6,000 recipes.
const least_tracing_work = 40_000_000

// A book of any size gets enough more to set a trace up, and to serve its first lines.
const tracing_sweeps = 5

// What tracing may do for a whole order. Its jobs share that by size.
pub fn tracing_work(book: Book) -> Int { least_tracing_work + tracing_sweeps * book.sweep() }

// Traces as many of the lines as the allowance covers. That also finds out if the book is plain.
pub fn trace_lines(standing: Standing, edit allowance: Budget) -> Traced {
  tracing.served(standing.book, standing.lines, edit allowance) catch Spent(_) {
    Traced { runs: [], amounts: [], exact_count: 0, is_plain: false }
  }
}

// Gives the lines what was traced, and closes those for which that's known to be the most.
pub fn settle(edit standing: Standing, traced: Traced) {
  traces.offer(edit standing, traced.runs) catch Spent(_) {}
  for at in 0..traced.exact_count {
    if standing.best.quantities[at] != traced.amounts[at] { break }
    standing.cap(at, Ceiling { most: traced.amounts[at] })
  }

  traces.replan_for_cost(edit standing)
}
