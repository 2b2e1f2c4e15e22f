import random

test "it pops the task that a look through them all would" {
  var rng = random.new(1)
  tasks = List.filled_by(each(1..20), at => Size(3 * at + 1))
  var waitlist = Waitlist(tasks), waiting = Map<Size, Int>()
  for _ in 0..500 {
    (task, quantity) = (tasks[rng.below(tasks.size)], rng.below(6))
    if rng.below(2) == 0 {
      waitlist.add(task, quantity)
      waiting[task] = quantity
    } else {
      first = waiting.filter((_, needs) => needs <= quantity).keys().min()
      expect waitlist.pop(quantity) == first
      waiting.retain((other, _) => other != first)
    }
  }
}

test "the largest quantity is enough for any task, but only if it's waiting" {
  most = Int.max_value()
  var waitlist = Waitlist([4, 7, 9]), empty = Waitlist([])
  waitlist.add(7, most)
  expect waitlist.pop(most - 1) is none
  expect waitlist.pop(most) == 7
  expect waitlist.pop(most) is none
  expect empty.pop(most) is none
}
