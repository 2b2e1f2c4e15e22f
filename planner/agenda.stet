// Does tasks one at a time, and always takes the first that can run from what's on hand.
//
// A task that can't run waits for one item that it's short of. When there's more of that item, only
// the first crowd that it's enough for is woken, and that one wakes the next once it's tried. So no
// task that could run is waiting, unless an earlier one is still to be tried.

import ./book { Flow }
import ./draft { Run, TooLarge }
import ./waitlist { Crowd, Need, Waitlist }

// Runs that stay together. The flows are what they need and give between them.
pub data Task { position: Size, runs: List<Run>, flows: List<Flow> }

// Tasks to try again, and the item whose next crowd they have yet to wake.
data Woken { crowd: Crowd, by_item: Size? = none }

type Shelf { held: Int, waitlist: Waitlist }

type Agenda {
  shelves: Map<Size, Shelf>,  // There's one for each item that the tasks touch.
  to_try: Heap<Woken> = Heap(),
  done: List<Size> = [],
  last_shortages: List<Size>,  // Which of its flows each task was last found to be short of.
}

// The holdings have an entry for each item. Returns none if it gets stuck.
pub fn in_order(take tasks: List<Task>, held: [Int]) -> List<Run>? fails TooLarge {
  tasks.sort_by_int(task => task.position)

  var agenda = Agenda(tasks, held)
  for task in 0..tasks.size {
    agenda.try_first(tasks, Crowd.of(task))

    // Whatever that woke is earlier than the next task.
    while agenda.to_try.pop(is_sooner) is some(woken) {
      agenda.try_first(tasks, woken.crowd)
      if woken.by_item is some(item) { agenda.wake(item) }
    }
  }

  if agenda.done.size < tasks.size { return none }
  agenda.done.flat_map(task => tasks[task].runs)
}

fn is_sooner(a: Woken, b: Woken) -> Bool { a.crowd.first() < b.crowd.first() }

fn Agenda.new(tasks: [Task], held: [Int]) -> Agenda {
  var needs = Map<Size, List<Need>>(), shelves = Map<Size, Shelf>()
  for at, task in tasks {
    for flow in task.flows {
      edit of_item = needs.get_or_insert(flow.item, [])
      if flow.needs > 0 { of_item.push(Need { task: at, quantity: flow.needs }) }
    }
  }

  for item, of_item in needs {
    shelves[item] = Shelf { held: held[item], waitlist: Waitlist(of_item) }
  }

  Agenda { shelves, last_shortages: List.filled(tasks.size, 0) }
}

// Runs the crowd's first task, or has it wait along with those that are short of the same item.
fn Agenda.try_first(edit self, tasks: [Task], crowd: Crowd) fails TooLarge {
  task = crowd.first()
  settled = if @shortage(task, tasks[task].flows) is some(item) {
    edit shelf = @shelves[item]
    shelf.waitlist.add(crowd, shelf.held)
  } else {
    @run(tasks[task].flows)
    @done.push(task)
    Crowd.of(task)
  }

  if crowd.without(settled) is some(rest) { @to_try.push(Woken { crowd: rest }, is_sooner) }
}

// Finds an item that the task is short of. It goes around from where the last look stopped, so that
// a wide recipe isn't gone through again as each of its inputs arrives.
fn Agenda.shortage(edit self, task: Size, flows: [Flow]) -> Size? {
  for offset in 0..flows.size {
    at = (@last_shortages[task] + offset) % flows.size
    if @shelves[flows[at].item].held < flows[at].needs {
      @last_shortages[task] = at
      return flows[at].item
    }
  }

  none
}

fn Agenda.run(edit self, flows: [Flow]) fails TooLarge {
  for flow in flows {
    edit shelf = @shelves[flow.item]
    shelf.held = shelf.held.checked_add(flow.gain()) else fail TooLarge {}
    if flow.gain() > 0 { @wake(flow.item) }
  }
}

fn Agenda.wake(edit self, item: Size) {
  edit shelf = @shelves[item]
  crowd = shelf.waitlist.pop(shelf.held) else return
  @to_try.push(Woken { crowd, by_item: item }, is_sooner)
}
