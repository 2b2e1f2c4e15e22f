// Finds circles that would make something from nothing: recipes that have inputs and cost 0, and
// that in some proportion give back all that they take, and more. Such a circle can be followed
// once it has a seed, so the order of the steps doesn't rule it out. A plan may use only part of
// one.

import ../linear/budget { Budget }
import ../linear/simplex { Tableau }
import ../linear/sum { Sum, Term }
import ../linear/whole { Whole, zero }
import ./book { Book, numbers_below }

// Returns the recipes of one such circle, if there is one among these.
pub fn find(book: Book, recipes: [Size], edit budget: Budget) -> List<Size>? {
  budget.spend(book.effort())

  costless = recipes.filter(recipe => book.recipes[recipe].cost == 0)

  // Each recipe in a book gains something, so one that loses nothing is a circle by itself.
  for recipe in costless {
    flows = book.recipes[recipe].flows
    if flows.any(flow => flow.needs > 0) and flows.all(flow => flow.gain() >= 0) { return [recipe] }
  }

  // Any other circle passes along items that are used up. Ignoring the tools keeps the groups
  // small.
  first_recipe = book.items.size
  for nodes in book
      .components(costless, flow => flow.gain() < 0, flow => flow.gain() > 0)
      .to_lists() {
    if nodes.size == 1 { continue }
    group = nodes.filter(node => node >= first_recipe).map(node => costless[node - first_recipe])
    if gainful_mix(book, group, edit budget) is some(circle) { return circle }
  }

  none
}

// Looks for proportions in which no item is lost, and at least one is gained.
fn gainful_mix(book: Book, recipes: [Size], edit budget: Budget) -> List<Size>? {
  var gains = Map<Size, List<Term>>()
  for variable, recipe in recipes {
    for flow in book.recipes[recipe].flows {
      gains.get_or_insert(flow.item, []).push(Term { variable, factor: Whole(flow.gain()) })
    }
  }

  var mix = Tableau(recipes.size, sum.total(recipes.size))
  for _, terms in gains { mix.add(Sum(terms), edit budget) }
  mix.add(Sum(gains.values().flat_map(terms => terms), Whole(-1)), edit budget)
  if not mix.solve(none, edit budget) { return none }

  batches = mix.scaled_solution(recipes.size)
  numbers_below(recipes.size).filter(at => batches[at] != zero).map(at => recipes[at])
}
