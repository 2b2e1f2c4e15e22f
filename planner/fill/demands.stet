// Turns an order's lines into demands on a book, and an answer back into the lines' amounts.

import ../answer { Answer }
import ../book { Book, numbers_below }
import ../rationing { Demand }
import ../terms { Line, Order, Quantity }

// The order's book and lines, as if it had asked for 0 of each item that there's no way to get.
pub fn without_hopeless_lines(order: Order) -> (Book, List<Line>) {
  book = Book(order.request(order.lines.map(line => line.quantity)))
  hopeless = book.sourceless_items()
  if hopeless.is_empty() { return (book, order.lines) }

  var lines = copy order.lines
  for edit line in lines {
    if hopeless.has(line.item) { line.quantity = 0 }
  }

  (Book(order.request(lines.map(line => line.quantity))), lines)
}

// The lines for 0 are left out, since the book may not have their items.
pub fn of_lines(book: Book, lines: [Line]) -> List<Demand> {
  numbers = Map.of(numbers_below(book.items.size), item => (book.items[item].name, item))
  lines.filter(line => line.quantity > 0).map(line => Demand {
    item: numbers[line.item],
    quantity: line.quantity,
    is_all_or_nothing: line.is_all_or_nothing,
  })
}

// An answer's amounts, with the lines for 0 put back.
pub fn amounts(lines: [Line], best: Answer) -> List<Quantity> {
  var all = List.filled(lines.size, Quantity(0))
  for at, position in numbers_below(lines.size).filter(line => lines[line].quantity > 0) {
    all[position] = best.quantities[at]
  }

  all
}

// The book that wants these amounts for the first lines.
pub fn wanting(book: Book, lines: [Demand], amounts: [Quantity]) -> Book {
  var wanted = List.filled(book.items.size, Quantity(0))
  for at, amount in amounts { wanted[lines[at].item] += amount }
  book.wanting(wanted)
}
