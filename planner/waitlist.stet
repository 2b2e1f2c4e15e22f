// The tasks that are waiting for one item. It finds the first that a quantity is enough for without
// going through the rest, since thousands may wait for an item that comes one at a time.

import ./terms { Quantity }

// Some of 64 neighboring tasks. They wait and wake together, since thousands may go back and forth
// between two items that are short by turns.
pub data Crowd { page: Size, bits: u64 }

pub fn Crowd.of(task: Size) -> Crowd { Crowd { page: task / 64, bits: u64(1) << (task % 64) } }

pub fn Crowd.first(self) -> Size { 64 * @page + @bits.trailing_zeros() }

pub fn Crowd.without(self, others: Crowd) -> Crowd? {
  require others.page == @page

  bits = @bits & ~others.bits
  if bits == 0 { none } else { Crowd { ..self, bits } }
}

pub data Need { task: Size, quantity: Quantity }

// The tasks of a page that a quantity is enough for.
data Level { quantity: Quantity, bits: u64 }

// The levels are in rising order.
type Page { number: Size, levels: List<Level>, waiting: u64 = 0 }

// It's more than any quantity.
const not_waiting = u64.max_value()

fn Page.new(needs: [Need]) -> Page {
  var bits: u64 = 0
  rising = needs.sorted_by(need => need.quantity)
  levels = rising.chunks_by(need => need.quantity).map(alike => {
    for need in alike { bits |= Crowd.of(need.task).bits }
    Level { quantity: alike[0].quantity, bits }
  })

  Page { number: Crowd.of(needs[0].task).page, levels }
}

fn Page.served_by(self, held: Quantity) -> u64 {
  count = @levels.partition_point(level => level.quantity <= held)
  if count == 0 { 0 } else { @levels[count - 1].bits }
}

fn Page.least_awaited(self) -> u64 {
  if @waiting == 0 { return not_waiting }
  u64(@levels[@levels.partition_point(level => (level.bits & @waiting) == 0)].quantity)
}

pub type Waitlist {
  pages: List<Page>,
  // A binary tree, where node n has the lesser of nodes 2n and 2n + 1. The second half is its
  // leaves, which have the least that's awaited on each page.
  least: List<u64>,
}

// It's given all the tasks that may ever wait, in rising order.
pub fn Waitlist.new(needs: [Need]) -> Waitlist {
  pages = needs.chunks_by(need => Crowd.of(need.task).page).map(chunk => Page(chunk))

  var leaves = 1
  while leaves < pages.size { leaves *= 2 }
  Waitlist { pages, least: List.filled(2 * leaves, not_waiting) }
}

// Adds those of the crowd that need more than this, and returns them. There has to be one.
pub fn Waitlist.add(edit self, crowd: Crowd, held: Quantity) -> Crowd {
  at = @pages.partition_point(page => page.number < crowd.page)
  edit page = @pages[at]
  bits = crowd.bits & page.served_by(Int.max_value()) & ~page.served_by(held)
  page.waiting |= bits
  @refresh(at)
  Crowd { ..crowd, bits }
}

// Removes the lowest task that needs no more than this, and any others like it on its page.
pub fn Waitlist.pop(edit self, held: Quantity) -> Crowd? {
  if @least[1] > u64(held) { return none }

  var node = 1
  while node < @first_leaf() {
    node = if @least[2 * node] <= u64(held) { 2 * node } else { 2 * node + 1 }
  }

  at = node - @first_leaf()
  edit page = @pages[at]
  crowd = Crowd { page: page.number, bits: page.waiting & page.served_by(held) }
  page.waiting &= ~crowd.bits
  @refresh(at)
  crowd
}

fn Waitlist.first_leaf(self) -> Int { @least.size / 2 }

fn Waitlist.refresh(edit self, at: Int) {
  var node = @first_leaf() + at
  @least[node] = @pages[at].least_awaited()
  while node > 1 {
    node /= 2
    @least[node] = min(@least[2 * node], @least[2 * node + 1])
  }
}
