// Does tasks one at a time, and always takes the first that can run from what's on hand.
//
// A task that can't run waits for one item that it's short of. When there's more of that item, only
// the first task that it's enough for is woken, and that one wakes the next once it has been tried.
// So no task that could run is waiting, unless an earlier one is still to be tried.

import ./book { Flow, numbers_below }
import ./draft { Run, TooLarge }
import ./waitlist { Waitlist }

// Runs that stay together. The flows are what they need and give between them.
pub data Task { position: Size, runs: List<Run>, flows: List<Flow> }

type Shelf { held: Int, waitlist: Waitlist }

type Agenda {
  shelves: Map<Size, Shelf>,  // There's one for each item that the tasks touch.
  to_try: Heap<Size>,
  awaited: List<Size?>,  // Which of its flows each task last waited for.
}

// The holdings have an entry for each item. Returns none if it gets stuck.
pub fn in_order(take tasks: List<Task>, held: [Int]) -> List<Run>? fails TooLarge {
  tasks.sort_by_int(task => task.position)

  var agenda = Agenda(tasks, held), runs = List<Run>(), done = 0
  while agenda.to_try.pop(is_sooner) is some(task) {
    if agenda.run_or_wait(task, tasks[task].flows) {
      runs.extend(tasks[task].runs)
      done += 1
    }
  }

  if done == tasks.size { runs } else { none }
}

fn is_sooner(a: Size, b: Size) -> Bool { a < b }

fn Agenda.new(tasks: [Task], held: [Int]) -> Agenda {
  var users = Map<Size, List<Size>>()
  for at, task in tasks {
    for flow in task.flows {
      edit those = users.get_or_insert(flow.item, [])
      if flow.needs > 0 { those.push(at) }
    }
  }

  Agenda {
    shelves: Map.of(users.keys(), item => {
      (item, Shelf { held: held[item], waitlist: Waitlist(users[item]) })
    }),
    to_try: Heap.of(numbers_below(tasks.size), is_sooner),
    awaited: List.filled(tasks.size, none),
  }
}

// Returns whether the task ran.
fn Agenda.run_or_wait(edit self, task: Size, flows: [Flow]) -> Bool fails TooLarge {
  awaited = @awaited[task]
  shortage = @shortage(flows, awaited else 0)
  if shortage is some(at) {
    @shelves[flows[at].item].waitlist.add(task, flows[at].needs)
    @awaited[task] = at
  } else {
    for flow in flows {
      edit shelf = @shelves[flow.item]
      shelf.held = shelf.held.checked_add(flow.gain()) else fail TooLarge {}
      if flow.gain() > 0 { @wake_one(flow.item) }
    }
  }

  if awaited is some(at) { @wake_one(flows[at].item) }
  shortage is none
}

// Finds a flow that's short. It goes around from where the last look stopped, so that a wide recipe
// isn't gone through again as each of its inputs arrives.
fn Agenda.shortage(self, flows: [Flow], start: Size) -> Size? {
  for offset in 0..flows.size {
    at = (start + offset) % flows.size
    if @shelves[flows[at].item].held < flows[at].needs { return at }
  }

  none
}

fn Agenda.wake_one(edit self, item: Size) {
  edit shelf = @shelves[item]
  if shelf.waitlist.pop(shelf.held) is some(task) { @to_try.push(task, is_sooner) }
}
