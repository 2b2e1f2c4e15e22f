// Counts work, and not time, so that the same request always gets the same answer.

pub type Budget { pub readonly left: Int }

pub data Spent {}

pub fn Budget.new(work: Int) -> Budget { Budget { left: work } }

// A unit is about one step of arithmetic on one number.
pub fn Budget.spend(edit self, work: Int) fails Spent {
  require work >= 0
  claim fails == (work > old @left)
  claim @left == if succeeds { old @left - work } else { 0 }

  if work > @left {
    @left = 0
    fail Spent {}
  }

  @left -= work
}

// Gives a job part of the budget, and takes back what it leaves. If the job fails, it's all spent.
pub fn Budget.share<R, E>(edit self, work: Int, job: fn(edit Budget) -> R fails E) -> R fails E {
  require 0 <= work <= @left

  @left -= work
  var portion = Budget(work)
  answer = job(edit portion)
  @left += portion.left
  answer
}
