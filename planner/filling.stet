// Finds how much of each line of an order can be filled.

import ../linear/whole { Whole }
import ./answer { Answer }
import ./book { Book, numbers_below }
import ./draft { Draft, TooLarge }
import ./free_circle { Worths }
import ./search { Vetted }
import ./terms { Quantity }

// A line in a Book's numbers.
data Line { item: Size, quantity: Quantity, is_all_or_nothing: Bool }

// The book wants nothing, since that's up to the lines.
pub type Filling { book: Book, lines: List<Line>, pub readonly best: Answer }

// The lines for 0 are left out, since the book may not have their items.
pub fn Filling.new(book: Book, lines: [terms.Line]) -> Filling {
  numbers = Map.of(numbers_below(book.items.size), item => (book.items[item].name, item))
  numbered = lines.filter(line => line.quantity > 0).map(line => Line {
    item: numbers[line.item],
    quantity: line.quantity,
    is_all_or_nothing: line.is_all_or_nothing,
  })

  Filling.of(wanting(book, [], []), numbered)
}

// The best amounts so far, for the lines that it was made from.
pub fn Filling.amounts(self, lines: [terms.Line]) -> List<Quantity> {
  var amounts = List.filled(lines.size, Quantity(0))
  for at, position in numbers_below(lines.size).filter(line => lines[line].quantity > 0) {
    amounts[position] = @best.quantities[at]
  }

  amounts
}

fn Filling.of(take book: Book, take lines: List<Line>) -> Filling {
  best = handed_out(book, lines, [], Frozen.of(Worths.of_no_recipes(book))) catch TooLarge(_) {
    none
  }

  Filling { book, lines, best: best else panic("handing out stock always works") }
}

// Follows the runs, and gives each line in turn all that's left or can be bought for it. Returns
// none if the runs lack something that isn't sold.
fn handed_out(book: Book, lines: [Line], runs: [draft.Run], worths: Frozen<Worths>) -> Answer?
    fails TooLarge {
  bought = try draft.purchases(book, runs)
  var held = draft.holdings_after(book, bought, runs), cost = Int(draft.cost_of(book, runs, bought))
  var amounts = List<Quantity>(), is_curtailed = false
  for line in lines {
    price = book.items[line.item].price
    on_hand = min(held[line.item], line.quantity)
    affordable = on_hand + answer.affordable(line.quantity - on_hand, price, cost)
    amount = if line.is_all_or_nothing and affordable < line.quantity { 0 } else { affordable }
    if price is some(each) and amount > on_hand { cost += (amount - on_hand) * each }
    if price is not none and amount < line.quantity { is_curtailed = true }
    held[line.item] -= min(amount, on_hand)
    amounts.push(amount)
  }

  found =
    Draft.of(wanting(book, lines, amounts), runs) else panic("the lines only get what's there")
  Answer {
    shortfalls: List.filled_by(lines.size, at => Whole(lines[at].quantity - amounts[at])),
    quantities: amounts,
    plan: Vetted { draft: found, worths },
    is_curtailed,
  }
}

// The book that wants these amounts for the first lines.
fn wanting(book: Book, lines: [Line], amounts: [Quantity]) -> Book {
  var wanted = List.filled(book.items.size, Quantity(0))
  for at, amount in amounts { wanted[lines[at].item] += amount }
  book.wanting(wanted)
}
