fn exact(n: i128) -> Whole { from_big(Integer.from_i128(n)) }

fn agrees_with_i128(a: Int, b: Int) -> Bool {
  Whole(a).plus(Whole(b)) == exact(i128(a) + b)
    and Whole(a).minus(Whole(b)) == exact(i128(a) - b)
    and Whole(a).times(Whole(b)) == exact(i128(a) * b)
    and Whole(a).is_below(Whole(b)) == (a < b)
    and Whole(a).sign() == a.sign()
    and Whole(a).to_int() == a
}

test "arithmetic agrees with i128" (a: Int, b: Int) { expect agrees_with_i128(a, b) }

test "arithmetic agrees with i128 at the edges of an Int" {
  edges = [Int.min_value(), Int.min_value() + 1, -1, 0, 1, 2, Int.max_value()]
  expect edges.all(a => edges.all(b => agrees_with_i128(a, b)))
}

test "division undoes a product, however large" (a: Int, b: Int) {
  if b < 2 { return }
  product = Whole(a).times(Whole(b))
  expect product.floor_div(Whole(b)) == Whole(a) and product.ceil_div(Whole(b)) == Whole(a)
  expect product.plus(one).floor_div(Whole(b)) == Whole(a)
  expect product.plus(one).ceil_div(Whole(b)) == Whole(a).plus(one)
  expect product.plus(one).floor_mod(Whole(b)) == one
  expect product.gcd(Whole(b)) == Whole(b) and product.plus(one).gcd(Whole(b)) == one
}
