// A request as a linear program, which asks only that each item's totals cover the wants. It knows
// nothing of whole batches or of their order, so no real plan is cheaper than its solution.
//
// Its first variables are the batches of each recipe, and the next are the purchases of each item.

import ../linear/budget { Budget }
import ../linear/simplex { Tableau }
import ../linear/sum { Sum, Term }
import ../linear/whole { Whole, one, zero }
import ./book { Book, numbers_below }

pub fn variable_count(book: Book) -> Size { book.recipes.size + book.items.size }

// An item's stock, plus what's bought.
pub fn starting_amount(book: Book, item: Size) -> Sum {
  purchase = Term { variable: book.recipes.size + item, factor: one }
  Sum(if book.items[item].price is none { [] } else { [purchase] }, Whole(book.items[item].stock))
}

// Among solutions that cost the same, it prefers the fewest batches.
pub fn tableau(book: Book, edit budget: Budget) -> Tableau {
  costs = book.recipes.map(recipe => recipe.cost) + book.items.map(item => item.price else 0)
  var tableau = Tableau(
    variable_count(book),
    Sum(List.filled_by(costs.size, variable => Term { variable, factor: Whole(costs[variable]) })),
    sum.total(book.recipes.size),
  )

  var gains = List.filled(book.items.size, List<Term>())
  for variable, recipe in book.recipes {
    for flow in recipe.flows {
      gains[flow.item].push(Term { variable, factor: Whole(flow.gain()) })
    }
  }

  for item in 0..book.items.size {
    made = Sum(gains[item], Whole(-book.items[item].wanted))
    tableau.add(sum.combine(one, starting_amount(book, item), one, made).tightened(), edit budget)
  }

  tableau
}

// A solution, rounded down. The holdings are the stock and the purchases.
pub data Totals { batches: List<Whole>, held: List<Whole> }

pub fn totals(book: Book, tableau: Tableau) -> Totals {
  values = tableau.rows[..variable_count(book)].map(row => row?.floor() else zero)
  held = List.filled_by(book.items.size, item => {
    values[book.recipes.size + item].plus(Whole(book.items[item].stock))
  })

  Totals { batches: values[..book.recipes.size], held }
}

// At least as much of each item as a solution has in stock, buys and makes, before any is used.
pub fn supplies(book: Book, tableau: Tableau) -> List<Whole> {
  values = tableau.rows[..variable_count(book)].map(row => row?.ceiling() else zero)
  var supply = List.filled_by(
    book.items.size,
    item => values[book.recipes.size + item].plus(Whole(book.items[item].stock)),
  )
  for recipe in used_recipes(book, tableau) {
    for flow in book.recipes[recipe].flows {
      if flow.gain() > 0 {
        supply[flow.item] = supply[flow.item].plus(values[recipe].times(Whole(flow.gain())))
      }
    }
  }

  supply
}

// Limits an item's supply to what an Int holds, if the solution has more of some item than that.
pub fn supply_limit(book: Book, tableau: Tableau) -> Sum? {
  item = try supplies(book, tableau).find_where(supply => supply.to_int() is none)

  var gains = List<Term>()
  for variable, recipe in book.recipes {
    if recipe.flows.first_where(flow => flow.item == item and flow.gain() > 0) is some(flow) {
      gains.push(Term { variable, factor: Whole(flow.gain()) })
    }
  }

  excess = sum.combine(one, starting_amount(book, item), one, Sum(gains, too_much().negated()))
  excess.opposite().tightened()
}

// The least number that's beyond an Int.
pub fn too_much() -> Whole { Whole(Int.max_value()).plus(one) }

pub fn used_recipes(book: Book, tableau: Tableau) -> List<Size> {
  numbers_below(book.recipes.size)
    .filter(recipe => tableau.rows[recipe] is some(row) and row.sum.constant != zero)
}
