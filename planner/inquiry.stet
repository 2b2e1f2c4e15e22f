// Shares a budget out among the searches that answer a question.
//
// The work is done in rounds, each twice as long as the last. No round's length depends on the
// budget, and one only starts if the budget covers it. So a larger budget does all that a smaller
// one does, and never gives a worse answer.

import ../linear/budget { Budget }
import ../linear/whole { zero }
import ./answer { Answer }
import ./book { Book }
import ./search { Ending, Vetted }

// What I can fill, or what I lack. It always has an answer, and only swaps that for a better one.
pub trait Question {
  answer(self) -> read Answer

  // About how much work it is to go through the question a few times.
  effort(self) -> Int

  // Looks for an answer with smaller shortfalls.
  refine(edit self, edit budget: Budget) -> Ending

  // Looks for a cheaper answer with the same shortfalls.
  cheapen(edit self, edit budget: Budget) -> Ending
}

pub type Reply =
  | ordinary(Vetted)  // A plan for the whole request, as it stands.
  | answered(Answer)

// Ordinary planning has the first half of the budget. Returns whether no reply is better.
pub fn ask<Q: Question>(book: Book, work: Int, question: fn() -> Q) -> (Reply, Bool) {
  half = work.ceil_div(2)
  ordinary = search.cheapest(book, half)
  if ordinary.ending is :finished and ordinary.best is some(found) {
    return (:ordinary(found), true)
  }

  // This goes on even if there's a plan, since with a smaller budget it may have found a cheaper
  // one.
  var asked = question(), budget = Budget(work - half + ordinary.work_left)
  is_finished = pursue(edit asked, edit budget)
  best = asked.answer()
  if ordinary.best is some(found)
      and (best.shortfalls.any(short => short != zero) or found.draft.cost < best.plan.draft.cost) {
    return (:ordinary(found), false)
  }

  (:answered(best), is_finished)
}

// How many times its effort a question's first round is.
const first_scale = 20

fn pursue<Q: Question>(edit question: Q, edit budget: Budget) -> Bool {
  first = first_scale * question.effort()
  refined = in_rounds(first, edit budget, (edit share) => question.refine(edit share))
  cheapened = in_rounds(first, edit budget, (edit share) => question.cheapen(edit share))
  refined is :finished and cheapened is :finished
}

fn in_rounds(first: Int, edit budget: Budget, round: fn(edit Budget) -> Ending) -> Ending {
  var work = first
  while work <= budget.left {
    ending = budget.share(work, (edit share) => round(edit share))
    if ending is not :out_of_budget { return ending }
    work = work.saturating_mul(2)
  }

  budget = Budget(0)
  :out_of_budget
}
