// Counts work, and not time, so that the same request always gets the same answer.

pub type Budget { pub readonly left: Int }

pub data Spent {}

pub fn Budget.new(work: Int) -> Budget { Budget { left: work } }

// A unit is about one step of arithmetic on one number.
pub fn Budget.spend(edit self, work: Int) fails Spent {
  require work >= 0
  claim fails == (work > old @left)
  claim @left == if succeeds { old @left - work } else { 0 }

  if work > @left {
    @left = 0
    fail Spent {}
  }

  @left -= work
}
