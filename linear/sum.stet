// Linear expressions with whole factors. As a constraint, a Sum has to be at least 0.

import ./whole { Whole, one, zero }

pub data Term { variable: Size, factor: Whole }

// The terms are in order of their variables, and no factor is 0.
pub type Sum { pub readonly terms: List<Term>, pub readonly constant: Whole }

// The terms can be in any order, and can repeat a variable.
pub fn Sum.new(terms: [Term], constant: Whole = zero) -> Sum {
  var merged = List<Term>()
  for term in terms.sorted_by(term => term.variable) {
    if edit merged.last() is some(last) and last.variable == term.variable {
      last.factor = last.factor.plus(term.factor)
    } else {
      merged.push(term)
    }
  }

  merged.retain(term => term.factor != zero)
  Sum { terms: merged, constant }
}

// The first variables, added up.
pub fn total(count: Size) -> Sum {
  Sum { terms: List.filled_by(count, variable => Term { variable, factor: one }), constant: zero }
}

pub fn at_least(variable: Size, limit: Whole) -> Sum {
  Sum { terms: [Term { variable, factor: one }], constant: limit.negated() }
}

pub fn at_most(variable: Size, limit: Whole) -> Sum {
  at_least(variable, limit.plus(one)).opposite()
}

// The constraint that whole numbers meet exactly when they don't meet this one.
pub fn Sum.opposite(self) -> Sum {
  terms = @terms.map(term => Term { ..term, factor: term.factor.negated() })
  Sum { terms, constant: @constant.negated().minus(one) }
}

pub fn Sum.factor_of(self, variable: Size) -> Whole {
  at = @terms.partition_point(term => term.variable < variable)
  if @terms.get(at) is some(term) and term.variable == variable { term.factor } else { zero }
}

// Returns a * x + b * y.
pub fn combine(a: Whole, x: Sum, b: Whole, y: Sum) -> Sum {
  var terms = List<Term>(), i = 0, j = 0
  terms.reserve(x.terms.size + y.terms.size)
  while i < x.terms.size or j < y.terms.size {
    is_in_x = j == y.terms.size or (i < x.terms.size and x.terms[i].variable <= y.terms[j].variable)
    variable = if is_in_x { x.terms[i].variable } else { y.terms[j].variable }

    var factor = zero
    if is_in_x {
      factor = a.times(x.terms[i].factor)
      i += 1
    }

    if j < y.terms.size and y.terms[j].variable == variable {
      factor = factor.plus(b.times(y.terms[j].factor))
      j += 1
    }

    if factor.sign() != 0 { terms.push(Term { variable, factor }) }
  }

  Sum { terms, constant: a.times(x.constant).plus(b.times(y.constant)) }
}

pub fn Sum.remove(edit self, variable: Size) { @terms.retain(term => term.variable != variable) }

// The greatest number that divides all of the factors, and this one too.
pub fn Sum.common_divisor(self, number: Whole) -> Whole {
  var divisor = copy number
  for term in @terms {
    if divisor == one { break }
    divisor = divisor.gcd(term.factor)
  }

  divisor
}

// Divides by a common divisor of the factors, and rounds the constant down.
pub fn Sum.divide(edit self, divisor: Whole) {
  if divisor == one { return }
  for edit term in @terms { term.factor = term.factor.floor_div(divisor) }
  @constant = @constant.floor_div(divisor)
}

// A constraint that the same whole numbers meet, but fewer fractions: 4x >= 5 becomes x >= 2.
pub fn Sum.tightened(take self) -> Sum {
  if not @terms.is_empty() { @divide(@common_divisor(zero)) }
  self
}

// About how much work it is to go through the terms.
pub fn Sum.work(self) -> Int { 8 + @terms.sum(term => term.factor.work()) }
