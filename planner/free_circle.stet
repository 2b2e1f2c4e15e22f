// Finds circles that would make something from nothing: recipes that have inputs and cost 0, and
// that in some proportion give back all that they take, and more. Such a circle can be followed
// once it has a seed, so the order of the steps doesn't rule it out. A plan may use only part of
// one.

import /linear/budget { Budget }
import /linear/simplex { Tableau }
import /linear/sum { Sum, Term }
import /linear/whole { Whole, zero }
import ./book { Book, numbers_below }
import ./schedule

// Returns the recipes of one such circle, if there is one among these.
pub fn find(book: Book, recipes: [Size], edit budget: Budget) -> List<Size>? {
  budget.spend(book.effort())

  costless = recipes.filter(recipe => book.recipes[recipe].cost == 0)
  for group in schedule.groups(book, costless) {
    if group.items.is_empty() { continue }
    if gainful_mix(book, group.recipes, edit budget) is some(circle) { return circle }
  }

  none
}

// Looks for proportions in which no item is lost, and at least one is gained.
fn gainful_mix(book: Book, recipes: [Size], edit budget: Budget) -> List<Size>? {
  var gains = Map<Size, List<Term>>()
  for variable, recipe in recipes {
    for flow in book.recipes[recipe].flows {
      gains.get_or_insert(flow.item, []).push(Term { variable, factor: Whole(flow.gain()) })
    }
  }

  var mix = Tableau(recipes.size, sum.total(recipes.size))
  for _, terms in gains { mix.add(Sum(terms), edit budget) }
  mix.add(Sum(gains.values().flat_map(terms => terms), Whole(-1)), edit budget)
  if not mix.solve(none, edit budget) { return none }

  batches = mix.scaled_solution(recipes.size)
  numbers_below(recipes.size).filter(at => batches[at] != zero).map(at => recipes[at])
}
