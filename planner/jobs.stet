// Splits a book into jobs that don't compete for anything. The book has a plan just if each of them
// does, and theirs can be followed one after another.

import graph
import ./book { Book, Flow, Recipe, numbers_below }
import ./draft { Draft, Run, TooLarge }
import ./free_circle { Worths }
import ./terms { Quantity }
import ./vetted { Vetted }

// The numbers are those that its recipes have in the whole book, and likewise for its items.
pub data Job { book: Book, numbers: List<Size>, items: List<Size> }

pub fn undivided(book: Book) -> Job {
  Job { book, numbers: numbers_below(book.recipes.size), items: numbers_below(book.items.size) }
}

pub fn Job.in_whole_book(self, runs: [Run]) -> List<Run> {
  runs.map(run => Run { ..run, recipe: @numbers[run.recipe] })
}

// Recipes that share an item are in one job, unless it's sold and no recipe makes it.
pub fn split(book: Book) -> List<Job> {
  var is_link = book.items.map(item => item.price is none)
  for recipe in book.recipes {
    for flow in recipe.flows {
      if flow.gain() > 0 { is_link[flow.item] = true }
    }
  }

  linked_nodes(book, is_link).map(nodes => job_of(book, nodes))
}

// A split into fewer jobs, whose costs don't depend on one another either. They only share items
// that each of them has to pay for, so a plan's purchases and cost are the sums of its jobs'. That
// isn't true of the split above, whose jobs may share a tool or some stock that's also sold.
pub type CostSplit { pub readonly jobs: List<Job> }

// Any want of a shared item goes to a last job, which has no recipes.
pub fn CostSplit.new(book: Book) -> CostSplit {
  var is_link = book.items.map(item => item.stock > 0 or (item.price else 0) == 0)
  for recipe in book.recipes {
    for flow in recipe.flows {
      if flow.gives > 0 { is_link[flow.item] = true }
    }
  }

  var all = List<Job>(), loose = List<Int>()
  for nodes in linked_nodes(book, is_link) {
    if nodes.all(node => node < book.items.size) {
      loose.extend(nodes)
      continue
    }

    var job = job_of(book, nodes)
    if job.numbers.size == book.recipes.size and job.items.size == book.items.size {
      return CostSplit { jobs: [job] }
    }

    for at, item in job.items {
      if not is_link[item] { job.book.items[at].wanted = 0 }
    }

    all.push(job)
  }

  if not loose.is_empty() { all.push(job_of(book, loose)) }
  CostSplit { jobs: all }
}

// Takes the whole book's plan apart.
pub fn CostSplit.plan_of_each(self, book: Book, plan: Vetted) -> List<Vetted> {
  var homes = List.filled(book.recipes.size, (0, 0)), runs = List.filled(@jobs.size, List<Run>())
  for at, job in @jobs {
    for place, number in job.numbers { homes[number] = (at, place) }
  }

  for run in plan.draft.runs {
    (at, recipe) = homes[run.recipe]
    runs[at].push(Run { ..run, recipe })
  }

  List.filled_by(@jobs.size, at => {
    found = Draft.with_all(@jobs[at].book, runs[at]) catch TooLarge(_) { none }
    worths = Frozen.of(plan.worths.of_job(@jobs[at]))
    Vetted { draft: found else panic("it's part of a plan"), worths }
  })
}

// Puts the jobs' plans together. Their costs have to fit in one Int, and then so does all that
// they share, since none of it is free.
pub fn CostSplit.joined(self, book: Book, plans: [Vetted]) -> Vetted {
  var whole = Draft { runs: [], bought: List.filled(book.items.size, Quantity(0)), cost: 0 }
  for at, job in @jobs {
    part = plans[at].draft
    whole.cost += part.cost
    whole.runs.append(job.in_whole_book(part.runs))
    for place, item in job.items { whole.bought[item] += part.bought[place] }
  }

  Vetted {
    draft: whole,
    worths: Frozen.of(Worths.of_jobs(book, @jobs, plans.map(plan => plan.worths))),
  }
}

// The nodes are the items, and then the recipes.
fn linked_nodes(book: Book, is_link: [Bool]) -> List<List<Int>> {
  links = List.filled(book.items.size, List<Int>()) + book.recipes.map(recipe => {
    recipe.flows.filter(flow => is_link[flow.item]).map(flow => Int(flow.item))
  })

  graph.Graph.of_lists(links).connected_components().to_lists()
}

fn job_of(book: Book, nodes: [Int]) -> Job {
  first_recipe = book.items.size
  numbers = nodes.filter(node => node >= first_recipe).map(node => Size(node - first_recipe))
  used = numbers.flat_map(recipe => book.recipes[recipe].flows.map(flow => Int(flow.item)))
  items = Set.of(nodes.filter(node => node < first_recipe) + used).keys().sorted()
  places = Map.of_pairs(List.filled_by(items.size, at => (items[at], Size(at))))

  recipes = numbers.map(number => {
    recipe = book.recipes[number]
    Recipe { ..recipe, flows: recipe.flows.map(flow => Flow { ..flow, item: places[flow.item] }) }
  })

  Job {
    book: Book { items: items.map(item => book.items[item]), recipes },
    numbers,
    items: items.map(item => Size(item)),
  }
}

// One job's part of some work. Half is shared out by size, and half equally, since a small job can
// be hard.
pub fn portion(work: Int, sweep: Int, total_sweep: Int, job_count: Int) -> Int {
  equal_part = total_sweep / job_count
  Int(i128(work) * (sweep + equal_part) / (2 * total_sweep))
}
