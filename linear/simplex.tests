import ./budget { Spent }

fn linear(factors: [Int], constant: Int = 0) -> Sum {
  terms = List.filled_by(factors.size, at => Term { variable: at, factor: Whole(factors[at]) })
  Sum(terms, Whole(constant))
}

fn solved(cost: [Int], constraints: [Sum], limit: Whole? = none, work: Int = 100_000) -> Tableau? {
  var tableau = Tableau(cost.size, linear(cost)), budget = Budget(work)
  for constraint in constraints { tableau.add(constraint, edit budget) }
  if tableau.solve(limit, edit budget) { tableau } else { none }
}

// The cheapest solution is x = 8/5 and y = 6/5, which costs 14/5.
fn diet() -> List<Sum> { [linear([1, 2], -4), linear([3, 1], -6)] }

test "the solution is exact, and the bound is rounded up" {
  tableau = solved([1, 1], diet()) else panic("it has a solution")
  expect tableau.scaled_solution(2) == [Whole(8), Whole(6)] and tableau.bound() == Whole(3)
}

test "solving stops at the limit, at a contradiction and at the end of the budget" {
  expect solved([1, 1], diet(), Whole(3)) is none and solved([1, 1], diet(), Whole(4)) is not none
  expect solved([1, 1], diet() + [linear([-1, -1], 2)]) is none
  expect solved([1, 1], diet(), work: 30) fails Spent {}
}

test "a contradiction says how many of each constraint add up to the impossible" {
  var tableau = Tableau(2, linear([1, 1])), budget = Budget(1000)
  for constraint in diet() + [linear([-1, -1], 2)] { tableau.add(constraint, edit budget) }
  expect not tableau.solve(none, edit budget)

  // 2(x + 2y - 4) + (3x + y - 6) + 5(2 - x - y) is -4.
  expect tableau.contradiction() == linear([0, 0, 2, 1, 5])
  expect solved([1, 1], diet())?.contradiction() is none
}

test "the tiebreak chooses among the cheapest solutions" {
  var tableau = Tableau(3, linear([1, 1, 2]), linear([1, 0, 0])), budget = Budget(1000)
  tableau.add(linear([1, 1, 1], -5), edit budget)
  expect tableau.solve(none, edit budget) and tableau.scaled_solution(3) == [zero, Whole(5), zero]
}

type Factor = Int where -5 <= it <= 5
type Price = Int where 0 <= it <= 9

// With two variables, the cheapest solution is where two of the boundaries cross.
fn bound_by_corners(cost: [Int], lines: [(Int, Int, Int)]) -> Int? {
  var costs = List<Int>()
  for (a, b, c) in lines {
    for (d, e, f) in lines {
      (scale, x, y) = (a * e - b * d, b * f - c * e, c * d - a * f)
      if scale > 0 and lines.all(((p, q, r)) => p * x + q * y + r * scale >= 0) {
        costs.push((cost[0] * x + cost[1] * y).ceil_div(scale))
      }
    }
  }

  costs.min()
}

test "the simplex method agrees with trying every corner" (
  x: Price,
  y: Price,
  rows: [(Factor, Factor, Factor); 4],
) {
  lines = rows.map(((a, b, c)) => (Int(a), Int(b), 7 * c)) + [(1, 0, 0), (0, 1, 0)]
  tableau = solved([x, y], lines.map(((a, b, c)) => linear([a, b], c)))
  expect tableau.map(found => found.bound()) == bound_by_corners([x, y], lines).map(n => Whole(n))
}
