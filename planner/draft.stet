// A plan in a Book's numbers. Its shopping list follows from its steps.

import ./book { Book, Flow }
import ./terms { Cost, Quantity }

pub data Run { recipe: Size, batches: Int }

pub fn recipes_of(runs: [Run]) -> List<Size> { Set.of(runs.map(run => run.recipe)).keys() }

// The purchases have an entry for each item.
pub data Draft { runs: List<Run>, bought: List<Quantity>, cost: Cost }

// A quantity or a cost doesn't fit in an Int.
pub data TooLarge {}

pub fn plus_times(start: Int, count: Int, each: Int) -> Int fails TooLarge {
  (count.checked_mul(each) else fail TooLarge {}).checked_add(start) else fail TooLarge {}
}

// Drops the batches that the wants don't need, and buys what the rest lack. Returns none if that
// includes something that isn't sold.
pub fn Draft.of(book: Book, runs: [Run]) -> Draft? fails TooLarge {
  kept = without_spare_batches(book, runs, try purchases(book, runs))
  found = Draft.with_all(book, kept) else panic("spare batches supply nothing that's needed")
  _ = holdings_after(book, found.bought, found.runs)  // Fewer batches can leave more of an input.

  found
}

// The same, but it keeps every batch.
pub fn Draft.with_all(book: Book, take runs: List<Run>) -> Draft? fails TooLarge {
  bought = try purchases(book, runs)
  Draft { cost: cost_of(book, runs, bought), runs, bought }
}

pub fn cost_of(book: Book, runs: [Run], bought: [Quantity]) -> Cost fails TooLarge {
  var cost = 0
  for item, quantity in bought {
    if quantity > 0 {
      price = book.items[item].price else panic("only what's sold is bought")
      cost = plus_times(cost, quantity, price)
    }
  }

  for run in runs {
    cost = plus_times(cost, run.batches, book.recipes[run.recipe].cost)
  }

  cost
}

// Turns what has to be on hand after a run into what has to be on hand before it.
pub fn step_back(book: Book, edit needed: [Int], run: Run) fails TooLarge {
  for flow in book.recipes[run.recipe].flows {
    after = max(needed[flow.item], flow.gives)  // The last batch leaves its outputs.
    needed[flow.item] = max(plus_times(after, run.batches, -flow.gain()), flow.needs)
  }
}

pub fn step_forward(book: Book, edit held: [Int], run: Run) fails TooLarge {
  for flow in book.recipes[run.recipe].flows {
    held[flow.item] = plus_times(held[flow.item], run.batches, flow.gain())
  }
}

fn undo(book: Book, edit held: [Int], run: Run) fails TooLarge {
  step_forward(book, edit held, Run { ..run, batches: -run.batches })
}

// What has to be on hand at the start, for the runs to end with the wants.
pub fn needed_before(book: Book, runs: [Run]) -> List<Int> fails TooLarge {
  var needed = wanted(book)
  for run in reverse runs { step_back(book, edit needed, run) }
  needed
}

fn wanted(book: Book) -> List<Int> { book.items.map(item => Int(item.wanted)) }

pub fn purchases(book: Book, runs: [Run]) -> List<Quantity>? fails TooLarge {
  needed = needed_before(book, runs)
  var bought = List<Quantity>()
  for at, item in book.items {
    if needed[at] > item.stock and item.price is none { return none }
    bought.push(max(needed[at] - item.stock, 0))
  }

  bought
}

pub fn starting_holdings(book: Book, bought: [Quantity]) -> List<Int> {
  List.filled_by(bought.size, item => book.items[item].stock + Int(bought[item]))
}

pub fn holdings_after(book: Book, bought: [Quantity], runs: [Run]) -> List<Int> fails TooLarge {
  var held = starting_holdings(book, bought)
  for run in runs { step_forward(book, edit held, run) }
  held
}

// How much more of each item could be bought before its total is beyond an Int.
pub fn room_to_buy(book: Book, bought: [Quantity], runs: [Run]) -> List<Quantity> {
  var room = starting_holdings(book, bought).map(held => Quantity(Int.max_value() - held))
  for run in runs {
    for flow in book.recipes[run.recipe].flows {
      made = i128(run.batches) * max(flow.gain(), 0)
      room[flow.item] = Quantity(max(room[flow.item] - made, 0))
    }
  }

  room
}

// Goes from the last run to the first, and keeps as few batches of each as the later ones need.
fn without_spare_batches(book: Book, runs: [Run], bought: [Quantity]) -> List<Run> fails TooLarge {
  var held = holdings_after(book, bought, runs), needed = wanted(book), kept = List<Run>()
  for run in reverse runs {
    undo(book, edit held, run)

    var batches = 0
    for flow in book.recipes[run.recipe].flows {
      batches = max(batches, batches_to_gain(flow, needed[flow.item] - held[flow.item]))
    }

    if batches == 0 { continue }
    step_back(book, edit needed, Run { ..run, batches })
    join(edit kept, Run { ..run, batches })
  }

  kept.reverse()
  kept
}

// Adds a run, as part of the last one if that's of the same recipe.
pub fn join(edit runs: List<Run>, run: Run) fails TooLarge {
  if edit runs.last() is some(last) and last.recipe == run.recipe {
    last.batches = plus_times(last.batches, run.batches, 1)
  } else {
    runs.push(run)
  }
}

fn batches_to_gain(flow: Flow, lack: Int) -> Int {
  if lack > 0 and flow.gain() > 0 { lack.ceil_div(flow.gain()) } else { 0 }
}
