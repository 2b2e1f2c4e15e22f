// Finds circles that would make something from nothing: recipes that have inputs and cost 0, and
// that in some proportion give back all that they take, and more. Such a circle can be followed
// once it has a seed, so the order of the steps doesn't rule it out. A plan may use only part of
// one.

import ../linear/budget { Budget }
import ../linear/simplex { Tableau }
import ../linear/sum { Sum, Term }
import ../linear/whole { Whole, one, zero }
import ./appraisal { Appraisal, Worth }
import ./book { Book, numbers_below }
import ./draft { Run }
import ./jobs { Job }

// An Appraisal in a Book's numbers. An item with no weight listed weighs 1.
pub data Worths { ranks: List<u32>, weights: Map<Size, Whole> }

// The evidence for a plan that runs nothing.
pub fn Worths.of_no_recipes(book: Book) -> Worths {
  Worths { ranks: List.filled(book.items.size, u32(0)), weights: Map() }
}

// The evidence for each job's plan, put together. Jobs only share items that no recipe gains. Those
// get the lowest rank, since a recipe that uses one up is on no free circle.
pub fn Worths.of_jobs(book: Book, all: [Job], parts: [Frozen<Worths>]) -> Worths {
  var whole = Worths.of_no_recipes(book)
  for at, job in all {
    for flow in job.book.recipes.flat_map(recipe => recipe.flows.filter(flow => flow.gain() > 0)) {
      item = job.items[flow.item]
      whole.ranks[item] = parts[at].ranks[flow.item] + 1
      if parts[at].weights.get(flow.item) is some(weight) { whole.weights[item] = weight }
    }
  }

  whole
}

// The evidence for one job's part of a plan.
pub fn Worths.of_job(self, job: Job) -> Worths {
  var part = Worths { ranks: job.items.map(item => @ranks[item]), weights: Map() }
  for at, item in job.items {
    if @weights.get(item) is some(weight) { part.weights[at] = weight }
  }

  part
}

pub fn Worths.appraisal(self, book: Book) -> Appraisal {
  Map.of(numbers_below(book.items.size), item => {
    weight = @weights.get(item) else one
    (book.items[item].name, Worth { rank: Size(@ranks[item]), weight: weight.to_big() })
  })
}

pub type Finding =
  | circle(List<Size>)       // The recipes of one such circle.
  | cleared(Frozen<Worths>)  // There's none, and this is the evidence for the ledger.

pub fn find(book: Book, recipes: [Size], edit budget: Budget) -> Finding {
  budget.spend(book.sweep())

  costless = recipes.filter(recipe => book.recipes[recipe].is_costless)

  // No recipe in a book is such a circle by itself, so any circle passes along items that are used
  // up. Ignoring the tools keeps the groups small.
  first_recipe = book.items.size
  components = book.components(costless, flow => flow.gain() < 0, flow => flow.gain() > 0)
  var weights = Map<Size, Whole>()
  for nodes in components.to_lists() {
    if nodes.size == 1 { continue }
    group = nodes.filter(node => node >= first_recipe).map(node => costless[node - first_recipe])
    match gainful_mix(book, group, edit budget) {
      :found(circle) => return :circle(circle)
      :ruled_out(by_item) => for node in nodes {
        if node < first_recipe { weights[node] = by_item[node] }
      }
    }
  }

  :cleared(Frozen.of(Worths { ranks: components.labels[..first_recipe], weights }))
}

// The evidence that these runs use no free circle, or none if they do.
pub fn clearance(book: Book, runs: [Run], edit budget: Budget) -> Frozen<Worths>? {
  :cleared(worths) = find(book, draft.recipes_of(runs), edit budget) else return none
  worths
}

// Either the recipes of a gainful mix, or positive weights by which no recipe adds anything.
type GainfulMix = found(List<Size>) | ruled_out(Map<Size, Whole>)

// Looks for proportions in which no item is lost, and at least one is gained.
fn gainful_mix(book: Book, recipes: [Size], edit budget: Budget) -> GainfulMix {
  var gains = Map<Size, List<Term>>()
  for variable, recipe in recipes {
    for flow in book.recipes[recipe].flows {
      gains.get_or_insert(flow.item, []).push(Term { variable, factor: Whole(flow.gain()) })
    }
  }

  var mix = Tableau(recipes.size, sum.total(recipes.size))
  for _, terms in gains { mix.add(Sum(terms), edit budget) }
  mix.add(Sum(gains.values().flat_map(terms => terms), Whole(-1)), edit budget)
  if mix.solve(none, edit budget) {
    batches = mix.scaled_solution(recipes.size)
    return :found(
      numbers_below(recipes.size).filter(at => batches[at] != zero).map(at => recipes[at])
    )
  }

  // An item counts in its own constraint and in the last one (Farkas's lemma).
  factors = mix.contradiction() else panic("it has no solution")
  shared = factors.factor_of(recipes.size + gains.size)
  items = gains.keys()
  :ruled_out(Map.of(numbers_below(items.size), at => {
    (items[at], shared.plus(factors.factor_of(recipes.size + at)))
  }))
}
