// Minimizes a cost over variables that are at least 0, by the dual simplex method. No cost is
// negative, so it starts with every variable at 0, and each pivot mends one broken constraint. The
// arithmetic is exact, since a rounding error could rule out the cheapest plan.

import ./budget { Budget }
import ./sum { Sum, Term }
import ./whole { Whole, one, zero }

// A value, in terms of the variables that are at 0. It's sum / scale, and scale is positive.
pub data Row { sum: Sum, scale: Whole = one }

pub fn Row.floor(self) -> Whole { @sum.constant.floor_div(@scale) }
pub fn Row.ceiling(self) -> Whole { @sum.constant.ceil_div(@scale) }
pub fn Row.is_whole(self) -> Bool { @sum.constant.floor_mod(@scale) == zero }

pub type Tableau {
  // A variable with no row is at 0. Rows are shared, so that a Tableau is cheap to copy.
  pub readonly rows: List<Frozen<Row>?>,
  cost: Row,
  tiebreak: Row,
}

// The tiebreak is a second cost, which decides between solutions that cost the same.
pub fn Tableau.new(variable_count: Size, take cost: Sum, take tiebreak: Sum = Sum([])) -> Tableau {
  require cost.terms.all(term => term.factor.sign() > 0)
  require tiebreak.terms.all(term => term.factor.sign() > 0)

  Tableau {
    rows: List.filled(variable_count, none),
    cost: Row { sum: cost },
    tiebreak: Row { sum: tiebreak },
  }
}

// Adds a constraint. Its value becomes the next variable, which later constraints may use.
pub fn Tableau.add(edit self, constraint: Sum, edit budget: Budget) {
  budget.spend(constraint.work())

  var row = Row { sum: constraint }
  for term in constraint.terms {
    if @rows[term.variable] is some(known) {
      row = substituted(row, term.variable, known.value, edit budget)
    }
  }

  @rows.push(Frozen.of(row))
}

// No solution in whole numbers costs less than this. It only rises, and is valid between pivots
// too.
pub fn Tableau.bound(self) -> Whole { @cost.sum.constant.ceil_div(@cost.scale) }

// Finds the cheapest solution. Returns false if there's none, or if its bound isn't below the
// limit.
pub fn Tableau.solve(edit self, limit: Whole?, edit budget: Budget) -> Bool {
  var pivots = 0
  loop {
    decreases budget.left

    budget.spend(1 + @rows.size)
    if limit is some(cost) and not @bound().is_below(cost) { return false }

    // Short rows keep the others short, which is several times faster. But that rule may go round
    // in a circle, so in the end it gives way to Bland's, which takes the first row and never does.
    broken = if pivots < 4 * @rows.size {
      @shortest_broken_row()
    } else {
      @rows.find_where(is_broken)
    }

    leaving = broken else return true
    pivots += 1
    row = copy (@rows[leaving] else panic("it was just found"))
    entering = @cheapest_term(row.sum, edit budget) else return false
    @pivot(leaving, row.value, entering, edit budget)
  }
}

// The first variables of the solution, times the least number that makes them all whole.
pub fn Tableau.scaled_solution(self, count: Size) -> List<Whole> {
  var multiple = one
  for row in @rows[..count] {
    if row is some(r) {
      denominator = r.scale.floor_div(r.scale.gcd(r.sum.constant))
      multiple = multiple.times(denominator.floor_div(denominator.gcd(multiple)))
    }
  }

  @rows[..count].map(
    row => row.map(r => r.sum.constant.times(multiple).floor_div(r.scale)) else zero
  )
}

// Shows why there's no solution, once solve has found none. These variables are at least 0 and
// their factors are positive, but by the constraints' definitions they add up to less than 0.
pub fn Tableau.contradiction(self) -> Sum? {
  for variable, row in @rows {
    if row is some(known)
        and is_broken(row)
        and known.sum.terms.all(term => term.factor.sign() < 0) {
      others = known.sum.terms.map(term => Term { ..term, factor: term.factor.negated() })
      return Sum(others + [Term { variable, factor: known.scale }])
    }
  }

  none
}

fn is_broken(row: Frozen<Row>?) -> Bool { row is some(known) and known.sum.constant.sign() < 0 }

fn Tableau.shortest_broken_row(self) -> Size? {
  var best: Size? = none, shortest = Int.max_value()
  for variable, row in @rows {
    if row is some(known) and is_broken(row) and known.sum.terms.size < shortest {
      best = variable
      shortest = known.sum.terms.size
    }
  }

  best
}

// The term that raises a row's value at the least cost, if any term does.
fn Tableau.cheapest_term(self, row: Sum, edit budget: Budget) -> Term? {
  budget.spend(row.work())

  var best: Term? = none
  for term in row.terms {
    if term.factor.sign() < 0 { continue }
    if best is some(rival) and not @is_cheaper(term, rival) { continue }
    best = term
  }

  best
}

fn Tableau.is_cheaper(self, a: Term, b: Term) -> Bool {
  order = compare_rates(@cost.sum, a, b)
  if order != 0 { order < 0 } else { compare_rates(@tiebreak.sum, a, b) < 0 }
}

fn compare_rates(cost: Sum, a: Term, b: Term) -> Int {
  cost.factor_of(a.variable)
    .times(b.factor)
    .minus(cost.factor_of(b.variable).times(a.factor))
    .sign()
}

// Sets the leaving variable to 0, and solves its row for the entering one.
fn Tableau.pivot(edit self, leaving: Size, row: Row, entering: Term, edit budget: Budget) {
  moved = Sum([entering, Term { variable: leaving, factor: row.scale }])
  solved = Row { sum: sum.combine(one, moved, Whole(-1), row.sum), scale: entering.factor }

  @rows[leaving] = none
  for edit other in @rows {
    if other is some(known) and known.sum.factor_of(entering.variable) != zero {
      other = Frozen.of(substituted(known.value, entering.variable, solved, edit budget))
    }
  }

  @cost = substituted(@cost, entering.variable, solved, edit budget)
  @tiebreak = substituted(@tiebreak, entering.variable, solved, edit budget)
  @rows[entering.variable] = Frozen.of(solved)
}

// Replaces a variable in a row with its value.
fn substituted(row: Row, variable: Size, value: Row, edit budget: Budget) -> Row {
  budget.spend(row.sum.work() + value.sum.work())
  factor = row.sum.factor_of(variable)
  common = factor.gcd(value.scale)
  multiple = value.scale.floor_div(common)

  var replaced = sum.combine(multiple, row.sum, factor.floor_div(common), value.sum)
  replaced.remove(variable)
  scale = row.scale.times(multiple)
  divisor = replaced.common_divisor(scale.gcd(replaced.constant))
  replaced.divide(divisor)
  Row { sum: replaced, scale: scale.floor_div(divisor) }
}
