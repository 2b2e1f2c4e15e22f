// Decides which job has its next round, without looking at the budget.
//
// Half of the work goes to the shortest rounds, so that a large job can't starve the quick ones.
// The other half is shared out in portions, and first among the jobs that might still fall short by
// less, so that thousands of small jobs can't starve a large one.

import ./jobs
import ./terms { Cost }

// A job's next round. Once a job is refined, all that's left is to make it cheaper.
pub data Slot { job: Size, work: Int, cost: Cost, is_refined: Bool }

// The lower key goes first. Each round is in both queues, so its number tells if it has been run.
data Entry { key: (Int, Int), job: Size, round: Int, work: Int }

type Queue { entries: Heap<Entry> = Heap(), spent: Int = 0 }

pub type Rota {
  weights: List<Int>,
  rounds_run: List<Int>,
  by_length: Queue = Queue {},
  by_portion: Queue = Queue {},
  was_last_by_length: Bool = true,
}

pub fn Rota.new(sweeps: [Int]) -> Rota {
  total = sweeps.sum()
  Rota {
    weights: sweeps.map(sweep => jobs.portion(total, sweep, total, sweeps.size)),
    rounds_run: sweeps.map(_ => 0),
  }
}

// Among equals the dearest goes first, in case there isn't enough for them all.
pub fn Rota.add(edit self, slot: Slot) {
  Slot { job, work, .. } = slot
  entry = Entry { key: (work, -Int(slot.cost)), job, round: @rounds_run[job], work }
  @by_length.entries.push(entry, is_sooner)

  key = (if slot.is_refined { 1 } else { 0 }, work / @weights[job])
  @by_portion.entries.push(Entry { ..entry, key }, is_sooner)
}

// Takes a round from the queue that will then have had less work.
pub fn Rota.next(edit self) -> Size? {
  short = try @by_length.first(@rounds_run)
  shared = try @by_portion.first(@rounds_run)
  @was_last_by_length = short.work - shared.work <= @by_portion.spent - @by_length.spent
  job = if @was_last_by_length { short.job } else { shared.job }
  @rounds_run[job] += 1
  job
}

// Says how much the last round took, which may be less than it could have.
pub fn Rota.charge(edit self, work: Int) {
  edit queue = if @was_last_by_length { @by_length } else { @by_portion }
  queue.spent += work
}

fn Queue.first(edit self, rounds_run: [Int]) -> Entry? {
  while @entries.peek() is some(entry) and entry.round < rounds_run[entry.job] {
    _ = @entries.pop(is_sooner)
  }

  @entries.peek()
}

fn is_sooner(a: Entry, b: Entry) -> Bool { (a.key, a.job) < (b.key, b.job) }
