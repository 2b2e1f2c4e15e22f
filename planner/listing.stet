// Lists a plan's runs for the caller: each recipe once, in the order of the request's recipes as
// far as what's on hand allows.

import ./agenda { Task }
import ./book { Book, Flow }
import ./draft { Run, TooLarge, plus_times }
import ./schedule { Group }

// The runs have to work from these holdings. The result does too, and has the same batches.
pub fn listed(book: Book, runs: [Run], held: [Int]) -> List<Run> {
  if once_each(book, runs, held) is some(found) { return found }
  with_circles_together(book, runs, held) catch TooLarge(_) { runs }
}

// Returns none if that gets stuck, or goes beyond an Int.
fn once_each(book: Book, runs: [Run], held: [Int]) -> List<Run>? {
  {
    tasks = totals(runs).map(run => task_of(book, run))
    agenda.in_order(tasks, held)
  } catch TooLarge(_) {
    none
  }
}

fn totals(runs: [Run]) -> List<Run> fails TooLarge {
  var all = Map<Size, Int>()
  for run in runs {
    all[run.recipe] = plus_times(all.get(run.recipe) else 0, run.batches, 1)
  }

  all.map((recipe, batches) => Run { recipe, batches })
}

fn task_of(book: Book, run: Run) -> Task fails TooLarge {
  flows = book.recipes[run.recipe].flows.map(flow => repeated(flow, run.batches))
  Task { position: book.position_of(run.recipe), runs: [run], flows }
}

// What some batches do between them, if each can use what the last gave back.
fn repeated(flow: Flow, batches: Int) -> Flow fails TooLarge {
  Flow {
    item: flow.item,
    needs: plus_times(flow.needs, batches - 1, max(-flow.gain(), 0)),
    gives: plus_times(flow.gives, batches - 1, max(flow.gain(), 0)),
  }
}

// This can't get stuck. Once a group's suppliers are done, it has no less than it needs, because no
// other recipe may use up what goes around in it.
fn with_circles_together(book: Book, runs: [Run], start: [Int]) -> List<Run> fails TooLarge {
  groups = groups_of(book, draft.recipes_of(runs))
  var permits = Map<Size, Size>()  // They're numbered after the items.
  for at, item in groups.flat_map(group => group.items.keys()) { permits[item] = start.size + at }

  var held = copy start, tasks = List<Task>()
  for at, searched in by_group(groups, runs) {
    ordered = once_each(book, searched, held) else searched
    for run in ordered { draft.step_forward(book, edit held, run) }
    tasks.push(task_of_group(book, groups[at], ordered, permits))
  }

  agenda.in_order(tasks, start + List.filled(permits.size, 0))
    else panic("the first group that's still to do can always run")
}

// Sharing a tool doesn't put recipes on a circle, unless the plan also uses that tool up.
fn groups_of(book: Book, used: [Size]) -> List<Group> {
  var is_used_up = List.filled(book.items.size, false)
  for recipe in used {
    for flow in book.recipes[recipe].flows {
      if flow.gain() < 0 { is_used_up[flow.item] = true }
    }
  }

  schedule.groups_by(book, used, flow => {
    if is_used_up[flow.item] { flow.gives > 0 } else { flow.gain() > 0 }
  })
}

// Each group's runs, in the same order. Those of one recipe that are now side by side are joined.
fn by_group(groups: [Group], runs: [Run]) -> List<List<Run>> fails TooLarge {
  var group_of = Map<Size, Size>(), all = List.filled(groups.size, List<Run>())
  for at, group in groups {
    for recipe in group.recipes { group_of[recipe] = at }
  }

  for run in runs { draft.join(edit all[group_of[run.recipe]], run) }
  all
}

// Each item on a circle has a permit, which is like a tool. The circle gives it out, and any other
// group needs it in order to use the item up.
fn task_of_group(book: Book, group: Group, runs: [Run], permits: Map<Size, Size>) -> Task
    fails TooLarge {
  var flows = Map<Size, Flow>()
  for run in runs {
    for flow in book.recipes[run.recipe].flows {
      edit so_far = flows.get_or_insert(flow.item, Flow { ..flow, needs: 0, gives: 0 })
      so_far = one_after_another(so_far, repeated(flow, run.batches))
    }
  }

  permit_flows = flows.filter_map((item, flow) => {
    permit = try permits.get(item)
    if group.items.has(item) { return Flow { item: permit, needs: 0, gives: 1 } }
    if flow.gain() < 0 { Flow { item: permit, needs: 1, gives: 1 } } else { none }
  })

  positions = group.recipes.map(recipe => book.position_of(recipe))
  position = positions.min() else panic("a group has a recipe")
  Task { position, runs, flows: flows.values() + permit_flows }
}

fn one_after_another(first: Flow, second: Flow) -> Flow fails TooLarge {
  passed_on = min(first.gives, second.needs)
  Flow {
    item: first.item,
    needs: plus_times(first.needs, second.needs - passed_on, 1),
    gives: plus_times(second.gives, first.gives - passed_on, 1),
  }
}
