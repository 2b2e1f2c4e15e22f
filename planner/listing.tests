import random { Rng }
import ./book { Item, Recipe }

fn book_of(item_count: Size, recipes: [List<Flow>]) -> Book {
  Book {
    items: List.filled(item_count, Item { name: "", price: none, stock: 0, wanted: 0 }),
    recipes: List.filled_by(recipes.size, position => {
      Recipe { position, cost: 1, is_costless: false, flows: recipes[position] }
    }),
  }
}

// A third of them are tools.
fn draw_flows(edit rng: Rng, item_count: Size) -> List<Flow> {
  Set.of(List.filled_by(3, _ => Size(rng.below(item_count)))).map(item => {
    needs = rng.below(3)
    Flow { item, needs, gives: if rng.below(3) == 0 { needs } else { rng.below(2) * rng.below(5) } }
  })
}

// Runs the batches one at a time. Returns none if one runs short.
fn after(book: Book, runs: [Run], take held: List<Int>) -> List<Int>? {
  for recipe in single_batches(runs) {
    for flow in book.recipes[recipe].flows {
      if held[flow.item] < flow.needs { return none }
      held[flow.item] += flow.gain()
    }
  }

  held
}

fn single_batches(runs: [Run]) -> List<Size> {
  runs.flat_map(run => List.filled(run.batches, run.recipe))
}

test "any runs that work still do once they're listed, and have the same batches" {
  var rng = random.new(1), stuck = 0
  for _ in 0..10_000 {
    item_count = 2 + rng.below(12)
    book = book_of(item_count, List.filled_by(8, _ => draw_flows(edit rng, item_count)))
    runs =
      List.filled_by(rng.below(16), _ => Run { recipe: rng.below(8), batches: 1 + rng.below(3) })
    held = draft.needed_before(book, runs)

    found = listed(book, runs, held)
    expect after(book, found, held) is not none
    expect single_batches(found).sorted() == single_batches(runs).sorted()
    expect found.size <= runs.size
    if once_each(book, runs, held) is none { stuck += 1 }
  }

  expect stuck > 1500  // Otherwise it would say little about circles.
}

test "runs keep their order if joining them would go beyond an Int" {
  (heap, batches) = each((1 << 62, 1), (1, 1 << 62))
  (dig, dump) = (Flow { item: 0, needs: 0, gives: heap }, Flow { item: 0, needs: heap, gives: 0 })
  runs = [0, 1, 0, 1].map(recipe => Run { recipe, batches })
  expect listed(book_of(1, [[dig], [dump]]), runs, [0]) == runs
}

test "runs keep their order if the book's would pile up more than an Int" {
  heap = 1 << 62
  (dig, dump) = (Flow { item: 0, needs: 0, gives: heap }, Flow { item: 0, needs: heap, gives: 0 })
  runs = [0, 2, 1].map(recipe => Run { recipe, batches: 1 })
  expect listed(book_of(1, [[dig], [dig], [dump]]), runs, [0]) == runs
}
