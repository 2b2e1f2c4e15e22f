import random

// Looks from the top after each task.
fn slowly(take tasks: List<Task>, take held: List<Int>) -> List<Run>? {
  var runs = List<Run>()
  while not tasks.is_empty() {
    next = try tasks.find_where(task => task.flows.all(flow => held[flow.item] >= flow.needs))
    for flow in tasks[next].flows { held[flow.item] += flow.gain() }
    runs.extend(tasks.remove(next).runs)
  }

  runs
}

test "hundreds of tasks that compete for a few items are done in the slow way's order" {
  var rng = random.new(1), finished = 0
  for _ in 0..500 {
    item_count = 2 + rng.below(10)
    tasks = List.filled_by(rng.below(400), position => {
      // The later ones are likelier to supply an item, so that the earlier ones wait.
      flows = Set.of(List.filled_by(3, _ => Size(rng.below(item_count)))).map(item => {
        if rng.below(200) < position {
          Flow { item, needs: rng.below(2), gives: 1 + rng.below(6) }
        } else {
          Flow { item, needs: 1 + rng.below(5), gives: rng.below(2) }
        }
      })

      Task { position, runs: [Run { recipe: position, batches: 1 }], flows }
    })

    held = List.filled_by(item_count, _ => Int(rng.below(5)))
    found = in_order(tasks.reversed(), held)
    expect found == slowly(tasks, held)
    if found is not none { finished += 1 }
  }

  expect finished > 100
}
