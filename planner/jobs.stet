// Splits a book into jobs that don't compete for anything. The book has a plan just if each of them
// does, and theirs can be followed one after another.

import graph
import ./book { Book, Flow, Recipe, numbers_below }
import ./draft { Run }

// The numbers are those that its recipes have in the whole book, and likewise for its items.
pub data Job { book: Book, numbers: List<Size>, items: List<Size> }

pub fn undivided(book: Book) -> Job {
  Job { book, numbers: numbers_below(book.recipes.size), items: numbers_below(book.items.size) }
}

pub fn Job.in_whole_book(self, runs: [Run]) -> List<Run> {
  runs.map(run => Run { ..run, recipe: @numbers[run.recipe] })
}

// Recipes that share an item are in one job, unless it's sold and no recipe makes it.
pub fn split(book: Book) -> List<Job> {
  var is_link = book.items.map(item => item.price is none)
  for recipe in book.recipes {
    for flow in recipe.flows {
      if flow.gain() > 0 { is_link[flow.item] = true }
    }
  }

  // The nodes are the items, and then the recipes.
  links = List.filled(book.items.size, List<Int>()) + book.recipes.map(recipe => {
    recipe.flows.filter(flow => is_link[flow.item]).map(flow => Int(flow.item))
  })

  graph.Graph.of_lists(links).connected_components().to_lists().map(nodes => job_of(book, nodes))
}

fn job_of(book: Book, nodes: [Int]) -> Job {
  first_recipe = book.items.size
  numbers = nodes.filter(node => node >= first_recipe).map(node => Size(node - first_recipe))
  used = numbers.flat_map(recipe => book.recipes[recipe].flows.map(flow => Int(flow.item)))
  items = Set.of(nodes.filter(node => node < first_recipe) + used).keys().sorted()
  places = Map.of_pairs(List.filled_by(items.size, at => (items[at], Size(at))))

  recipes = numbers.map(number => {
    recipe = book.recipes[number]
    Recipe { ..recipe, flows: recipe.flows.map(flow => Flow { ..flow, item: places[flow.item] }) }
  })

  Job {
    book: Book { items: items.map(item => book.items[item]), recipes },
    numbers,
    items: items.map(item => Size(item)),
  }
}
