// What `fill` and `lack` have in common.

import ../linear/budget { Budget, Spent }
import ./answer { Answer }
import ./book { Book }
import ./guess
import ./jobs { CostSplit, Job }
import ./keeper { Keeper }
import ./progress { Progress }
import ./search { Outcome }
import ./vetted { Vetted, cheaper }

// What I can fill, or what I lack. It always has an answer, and only swaps that for a better one.
pub trait Question: Owned + Keeper {
  answer(self) -> read Answer

  // About how much work it is to go through the question a few times.
  sweep(self) -> Int

  // The same question about each job.
  split(self, all: [Job]) -> List<Self>

  // The answer that the jobs' answers add up to, if this is their plan.
  joined(self, split: CostSplit, answers: [Answer], take plan: Vetted) -> Answer

  // Looks for an answer with smaller shortfalls, by means that suit a large book but prove nothing.
  // It's called once, before the question is refined.
  guess_first(edit self, edit budget: Budget)

  // The same, from the answer that it has by now.
  guess_again(edit self, edit budget: Budget)

  // Searches for an answer with smaller shortfalls.
  refine(edit self, edit budget: Budget) -> Progress

  // Looks for a cheaper answer with the same shortfalls.
  cheapen(edit self, edit budget: Budget) -> Progress
}

// Searches for a plan that beats a question's own. That one may have been made with no heed to
// cost, so the greedy plan is tried first.
pub fn undercut(book: Book, take own: Vetted?, edit budget: Budget) -> Outcome fails Spent {
  start = cheaper(own, guess.greedily(book, edit budget))
  search.run(book, :cheapest_plan, edit budget, start)
}
