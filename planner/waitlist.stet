// The tasks that are waiting for one item. It finds the first that a quantity is enough for without
// going through the rest, since thousands may wait for an item that comes one at a time.

import ./terms { Quantity }

// It's more than any quantity.
const not_waiting = u64.max_value()

pub type Waitlist {
  tasks: List<Size>,
  // A binary tree, where node n has the lesser of nodes 2n and 2n + 1. The second half is its
  // leaves, which have what each task is waiting for.
  least: List<u64>,
}

// It's given all the tasks that may ever wait, in rising order.
pub fn Waitlist.new(take tasks: List<Size>) -> Waitlist {
  var leaves = 1
  while leaves < tasks.size { leaves *= 2 }
  Waitlist { tasks, least: List.filled(2 * leaves, not_waiting) }
}

pub fn Waitlist.add(edit self, task: Size, needs: Quantity) {
  @set(@first_leaf() + @tasks.partition_point(other => other < task), u64(needs))
}

// Removes the lowest task that needs no more than this.
pub fn Waitlist.pop(edit self, held: Quantity) -> Size? {
  if @least[1] > u64(held) { return none }

  var node = 1
  while node < @first_leaf() {
    node = if @least[2 * node] <= u64(held) { 2 * node } else { 2 * node + 1 }
  }

  @set(node, not_waiting)
  @tasks[node - @first_leaf()]
}

fn Waitlist.first_leaf(self) -> Int { @least.size / 2 }

fn Waitlist.set(edit self, leaf: Int, needs: u64) {
  @least[leaf] = needs

  var node = leaf / 2
  while node > 0 {
    @least[node] = min(@least[2 * node], @least[2 * node + 1])
    node /= 2
  }
}
