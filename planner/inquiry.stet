// Works toward the best answer to a question.
//
// The work is done in rounds, each twice as long as the last. No round's length depends on the
// budget, and one only starts if the budget covers it. So a larger budget does all that a smaller
// one does, and never gives a worse answer.

import ../linear/budget { Budget, Spent }
import ./book { numbers_below }
import ./budgeting { first_guess_sweeps, gathering_charge, longest_guess, shortest_turn }
import ./draft { Run }
import ./free_circle { Worths }
import ./jobs { Job }
import ./progress { Progress }
import ./question { Question }

// The jobs' shortfalls don't depend on one another, so each is refined by itself. Their costs may,
// since they can share a tool or some stock that's sold, so the question is cheapened as a whole.
pub type Inquiry<Q: Question> {
  pub readonly question: Q,
  pub readonly sweep: Int,
  pub readonly next_round: Int,
  pub readonly refined: Progress = :open,
  pub readonly cheapened: Progress = :open,
  first_round: Int,
  spare_work: Int,  // What the first guesses may do between them, beyond what their sizes allow.
  all: List<Job> = [],
  parts: List<Q> = [],
  open: List<Size> = [],
  has_overflowed: Bool = false,
}

pub fn Inquiry.new(take question: Q, first_round: Int, spare_work: Int) -> Inquiry<Q> {
  (sweep, all) = (question.sweep(), jobs.split(question.book()))
  var inquiry = Inquiry { question, sweep, next_round: first_round, first_round, spare_work }
  inquiry.start(all)
  inquiry.sum_up()
  inquiry
}

// The first guesses have a budget of their own, so that an easy question needs none.
fn Inquiry.start(edit self, take all: List<Job>) {
  @parts = @question.split(all)
  @open = numbers_below(all.size).filter(job => not @parts[job].answer().is_complete())
  (@all, @has_overflowed) = (all, false)
  for job in @open {
    sweep = @parts[job].sweep()
    work = first_guess_sweeps * sweep + @spare_work / @open.size
    var allowance = Budget(min(work, longest_guess * sweep))
    @parts[job].guess_first(edit allowance)
  }
}

pub fn Inquiry.is_finished(self) -> Bool { @refined is :finished and @cheapened is :finished }

pub fn Inquiry.run_round(edit self, edit budget: Budget) {
  require @next_round <= budget.left

  work = replace(edit @next_round, @next_round.saturating_mul(2))
  budget.share(work, (edit round) => {
    if @refined is :open { @refine(edit round) } else { @cheapened = @question.cheapen(edit round) }
  })
}

fn Inquiry.refine(edit self, edit round: Budget) {
  round.spend(gathering_charge * @sweep) catch Spent(_) { panic("a round is longer than that") }
  for_cost = round.left / 5
  (work, total) = (round.left - for_cost, @open.sum(job => @parts[job].sweep()))
  var still_open = List<Size>()
  for job in @open {
    portion = jobs.portion(work, @parts[job].sweep(), total, @open.size)
    match round.share(portion, (edit share) => take_turn(edit @parts[job], edit share)) {
      :finished => {}
      :overflowed => @has_overflowed = true
      :open => still_open.push(job)
    }
  }

  @open = still_open
  @sum_up()

  // It may never finish, and its plan shouldn't be dear on that account.
  if @refined is :open {
    _ = round.share(min(for_cost, round.left), (edit share) => @question.cheapen(edit share))
  }
}

// Gathers the jobs' answers, and sees whether the refining is over.
fn Inquiry.sum_up(edit self) {
  var is_too_large = not @gather() or (@open.is_empty() and @has_overflowed)

  // The jobs do all have to fit in one Int of cost.
  if is_too_large and @all.size > 1 {
    @next_round = @first_round
    @start([jobs.undivided(@question.book())])
    is_too_large = not @gather()
  }

  if @open.is_empty() {
    @next_round = @first_round
    @refined = if is_too_large { :overflowed } else { :finished }
  }
}

// Follows the jobs' plans one after another. Returns false if they don't all fit in Ints.
fn Inquiry.gather(edit self) -> Bool {
  var runs = List<Run>()
  for at, job in @all {
    runs.append(job.in_whole_book(@parts[at].answer().plan.draft.runs))
  }

  worths = Worths.of_jobs(@question.book(), @all, @parts.map(part => part.answer().plan.worths))
  @question.offer(runs, Frozen.of(worths))
}

fn take_turn<Q: Question>(edit part: Q, edit budget: Budget) -> Progress {
  if part.answer().is_complete() { return :finished }
  if budget.left < shortest_turn * part.sweep() { return :open }
  if budget.left <= longest_guess * part.sweep() { part.guess_again(edit budget) }
  part.refine(edit budget)
}
