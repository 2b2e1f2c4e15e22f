// The best answer so far to an order, and what's known about how much more each line might get.

import ../answer { Answer }
import ../book { Book, numbers_below }
import ../draft { Run, TooLarge }
import ../free_circle { Worths }
import ../keeper { Keeper }
import ../progress { Progress }
import ../rationing { Demand }
import ../terms { Quantity }
import ./demands { wanting }
import ./handout { handed_out }

// The most that a line might get, while the earlier ones keep their amounts.
pub data Ceiling {
  most: Int,
  is_for_size: Bool = false,  // It may be that more only overflows.
}

// The book wants nothing, since that's up to the lines.
pub type Standing {
  pub readonly book: Book,
  pub readonly lines: List<Demand>,
  pub readonly ceilings: List<Ceiling>,
  pub readonly best: Answer,
}

// It starts by handing out what's in stock or sold.
pub fn Standing.new(take book: Book, take lines: List<Demand>) -> Standing {
  best = handed_out(book, lines, [], Frozen.of(Worths.of_no_recipes(book))) catch TooLarge(_) {
    panic("handing out stock always works")
  }

  ceilings = lines.map(line => Ceiling { most: line.quantity })
  Standing { book, lines, ceilings, best }
}

pub Standing is Keeper {
  fn book(self) -> read Book { @book }

  fn can_supply(self, runs: [Run]) -> Bool {
    (draft.purchases(@book, runs) is not none) catch TooLarge(_) { false }
  }

  fn offer(edit self, runs: [Run], worths: Frozen<Worths>) -> Bool {
    found = handed_out(@book, @lines, runs, worths) catch TooLarge(_) { return false }
    if found.is_better_than(@best) {
      if found.first_difference(@best) is some(raised) {
        for at in raised + 1..@lines.size { @ceilings[at] = Ceiling { most: @lines[at].quantity } }
      }

      @best = found
    }

    not found.is_curtailed
  }
}

pub fn Standing.sweep(self) -> Int { @book.sweep() + 5 * @lines.size }

// The ceiling holds until an earlier line rises.
pub fn Standing.cap(edit self, at: Size, ceiling: Ceiling) { @ceilings[at] = ceiling }

pub fn Standing.might_rise(self, at: Size) -> Bool { @best.quantities[at] < @ceilings[at].most }

pub fn Standing.first_open_line(self, from: Size = 0) -> Size? {
  numbers_below(@lines.size)[from..].first_where(at => @might_rise(at))
}

pub fn Standing.progress(self) -> Progress {
  if @first_open_line() is not none { return :open }
  if @ceilings.any(ceiling => ceiling.is_for_size) { :overflowed } else { :finished }
}

// The book that wants these amounts for the first lines.
pub fn Standing.book_for(self, amounts: [Quantity]) -> Book { wanting(@book, @lines, amounts) }

// What's left of the order, from the last of the lines that have these amounts.
pub fn Standing.rest(self, amounts: [Quantity]) -> List<Demand> {
  var demands = copy @lines[amounts.size - 1..]
  demands[0].quantity -= amounts[amounts.size - 1]
  demands
}
