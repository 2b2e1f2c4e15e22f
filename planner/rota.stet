// Decides which job has its next round, without looking at the budget.
//
// Half of the work goes to the shortest rounds, so that a large job can't starve the quick ones.
// The other half is shared out in portions, and first among the jobs that might still fall short by
// less, so that thousands of small jobs can't starve a large one.

import ./jobs
import ./terms { Cost }

// A job's next round. Once a job is refined, all that's left is to make it cheaper.
pub data Slot { job: Size, work: Int, cost: Cost, is_refined: Bool }

// The lower key goes first. Each round is in both queues, so its number tells if it has been run.
data Entry { key: (Int, Int), job: Size, round: Int, work: Int }

type Queue { entries: Heap<Entry> = Heap(), spent: Int = 0 }

pub type Rota {
  weights: List<Int>,
  rounds_run: List<Int>,
  queues: [Queue; 2] = [Queue {}, Queue {}],
  last_queue: Size = 0,
}

pub fn Rota.new(sweeps: [Int]) -> Rota {
  total = sweeps.sum()
  Rota {
    weights: sweeps.map(sweep => jobs.portion(total, sweep, total, sweeps.size)),
    rounds_run: sweeps.map(_ => 0),
  }
}

// Among equals the dearest goes first, in case there isn't enough for them all.
pub fn Rota.add(edit self, slot: Slot) {
  Slot { job, work, .. } = slot
  entry = Entry { key: (work, -Int(slot.cost)), job, round: @rounds_run[job], work }
  @queues[0].entries.push(entry, is_sooner)

  by_portion = (if slot.is_refined { 1 } else { 0 }, work / @weights[job])
  @queues[1].entries.push(Entry { ..entry, key: by_portion }, is_sooner)
}

// Takes a round from the queue that will then have had less work.
pub fn Rota.next(edit self) -> Size? {
  (short, shared) = (try @first_of(0), try @first_of(1))
  is_short = short.work - shared.work <= @queues[1].spent - @queues[0].spent
  (job, queue) = if is_short { (short.job, 0) } else { (shared.job, 1) }
  @last_queue = queue
  @rounds_run[job] += 1
  job
}

// Says how much the last round took, which may be less than it could have.
pub fn Rota.charge(edit self, work: Int) { @queues[@last_queue].spent += work }

fn Rota.first_of(edit self, queue: Size) -> Entry? {
  edit entries = @queues[queue].entries
  while entries.peek() is some(entry) and entry.round < @rounds_run[entry.job] {
    _ = entries.pop(is_sooner)
  }

  entries.peek()
}

fn is_sooner(a: Entry, b: Entry) -> Bool { (a.key, a.job) < (b.key, b.job) }
