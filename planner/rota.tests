// How much work each job has had by the time that they've had this much, if none ever finishes.
fn work_of_each(sweeps: [Int], is_refined: fn(Int) -> Bool, total: Int) -> List<Int> {
  var rota = Rota(sweeps), had = sweeps.map(_ => 0)
  for job, sweep in sweeps {
    rota.add(Slot { job, work: sweep, cost: 0, is_refined: is_refined(job) })
  }

  while had.sum() < total {
    job = rota.next() else panic("none finishes")
    work = had[job] + sweeps[job]
    had[job] += work
    rota.charge(work)
    rota.add(Slot { job, work: 2 * work, cost: 0, is_refined: is_refined(job) })
  }

  had
}

test "a hundred small jobs all get work, and leave plenty for a short job, or else a large one" {
  sweeps = [100_000] + List.filled(100, 100)
  short: Int? = each(none, some(0), some(1))
  had = work_of_each(sweeps, job => short != job, 10_000_000)
  expect had[1..].all(work => work >= 10_000)
  expect had[short else 0] >= 2_000_000
}
