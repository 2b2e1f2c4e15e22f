// Integers of any size, which only allocate once they outgrow an Int.

import big { Integer }

// A value is large only if it can't be small, so == compares values.
pub type Whole = small(Small) | large(Frozen<Integer>)

// This leaves out the one Int that can't be negated.
type Small = Int where it > Int.min_value()

pub const zero = Whole.small(0)
pub const one = Whole.small(1)

pub fn Whole.new(n: Int) -> Whole {
  if n > Int.min_value() { :small(n) } else { from_big(Integer.from_int(n)) }
}

fn from_big(take n: Integer) -> Whole {
  if n.to_int() is some(fits) and fits > Int.min_value() { return :small(fits) }
  :large(Frozen.of(n))
}

pub fn Whole.to_big(self) -> Integer {
  match self {
    :small(n) => Integer.from_int(n)
    :large(n) => n.value
  }
}

pub fn Whole.to_int(self) -> Int? {
  match self {
    :small(n) => n
    :large(n) => n.value.to_int()
  }
}

pub fn Whole.sign(self) -> Int {
  match self {
    :small(n) => n.sign()
    :large(n) => n.value.sign()
  }
}

pub fn Whole.negated(self) -> Whole {
  match self {
    :small(n) => :small(-n)
    :large(n) => from_big(n.value.neg())
  }
}

pub fn Whole.plus(self, other: Whole) -> Whole {
  if self is :small(a) and other is :small(b) and a.checked_add(b) is some(n) { return Whole(n) }
  from_big(@to_big().add(other.to_big()))
}

pub fn Whole.minus(self, other: Whole) -> Whole { @plus(other.negated()) }

pub fn Whole.times(self, other: Whole) -> Whole {
  if self is :small(a) and other is :small(b) and a.checked_mul(b) is some(n) { return Whole(n) }
  from_big(@to_big().mul(other.to_big()))
}

pub fn Whole.is_below(self, other: Whole) -> Bool {
  if self is :small(a) and other is :small(b) { return a < b }
  @to_big().compare(other.to_big()) < 0
}

pub fn Whole.floor_div(self, divisor: Whole) -> Whole {
  require divisor.sign() > 0

  if self is :small(a) and divisor is :small(b) { return Whole(a.floor_div(b)) }
  division = @to_big().div_rem_floor(divisor.to_big()) else panic("the divisor is positive")
  from_big(division.quotient)
}

pub fn Whole.ceil_div(self, divisor: Whole) -> Whole { @negated().floor_div(divisor).negated() }

pub fn Whole.floor_mod(self, divisor: Whole) -> Whole { @minus(@floor_div(divisor).times(divisor)) }

pub fn Whole.gcd(self, other: Whole) -> Whole {
  if self is :small(a) and other is :small(b) { return Whole(a.gcd(b)) }
  from_big(@to_big().magnitude.gcd(other.to_big().magnitude).to_integer())
}

// Roughly how long arithmetic on this number takes, compared with a small one.
pub fn Whole.work(self) -> Int {
  match self {
    :small(_) => 1
    :large(n) => 8 * (n.value.magnitude.limbs.size + 1).pow(2)
  }
}
