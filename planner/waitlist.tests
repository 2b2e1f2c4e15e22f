import random

fn Crowd.tasks(self) -> List<Size> {
  List.filled_by(64, at => Size(64 * @page + at)).filter(task => (Crowd.of(task).bits & @bits) != 0)
}

test "a waitlist adds and pops the tasks that a look through them all would" {
  var rng = random.new(1)
  spacing = each(1, 3, 100)
  needs = List.filled_by(each(1, 2, 7, 19, 200), at => {
    Need { task: spacing * at + 1, quantity: 1 + rng.below(5) }
  })

  var waitlist = Waitlist(needs), waiting = Set<Size>()
  for _ in 0..500 {
    (drawn, held) = (needs[rng.below(needs.size)], rng.below(6))
    if held < drawn.quantity {
      var crowd = Crowd.of(drawn.task)
      for _ in 0..20 { crowd.bits |= Crowd.of(rng.below(64)).bits }
      members = crowd.tasks()
      short =
        needs.filter(need => need.quantity > held and members.has(need.task)).map(need => need.task)
      expect waitlist.add(crowd, held).tasks() == short
      waiting.extend(short)
    } else {
      served = needs
        .filter(need => need.quantity <= held and waiting.has(need.task))
        .map(need => need.task)
      first_page = served.filter(task => task / 64 == served[0] / 64)
      expect (waitlist.pop(held)?.tasks() else []) == first_page
      waiting.retain(task => not first_page.has(task))
    }
  }
}

test "the largest quantity is enough for any task, but only if it's waiting" {
  most = Int.max_value()
  var waitlist = Waitlist([4, 70, 900].map(task => Need { task, quantity: most }))
  expect waitlist.add(Crowd.of(70), 0) == Crowd.of(70)
  expect waitlist.pop(most - 1) is none
  expect waitlist.pop(most) == Crowd.of(70)
  expect waitlist.pop(most) is none

  var empty = Waitlist([])
  expect empty.pop(most) is none
}
