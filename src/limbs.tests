// The standard library's big numbers are the reference. Only tests use them.
import big { Nat }
import ../test_helpers/drawn_limbs { Limb, limbs_of }

test "comparing agrees with the reference" (a: List<Limb>, b: List<Limb>) {
  (x, y) = (limbs_of(a), limbs_of(b))
  expect compare(x, y) == Nat.from_limbs(x).compare(Nat.from_limbs(y))
  expect compare(x, x) == 0
}

test "adding a product agrees with the reference" (
  start: List<Limb>,
  a: List<Limb>,
  b: List<Limb>,
) {
  var total = limbs_of(start)
  product = Nat.from_limbs(limbs_of(a)).mul(Nat.from_limbs(limbs_of(b)))
  expected = Nat.from_limbs(total).add(product)
  add_product(edit total, limbs_of(a), limbs_of(b))
  expect total == expected.limbs
}

test "subtracting one does too" (start: List<Limb>, a: List<Limb>, b: List<Limb>) {
  var total = limbs_of(start)
  product = Nat.from_limbs(limbs_of(a)).mul(Nat.from_limbs(limbs_of(b)))
  expected = Nat.from_limbs(total).to_integer().sub(product.to_integer())
  expect subtract_product(edit total, limbs_of(a), limbs_of(b)) == expected.negative
  expect total == expected.magnitude.limbs
}

test "a carry and a borrow run through every limb" {
  var total = List.filled(40, u64.max_value())
  add_product(edit total, [1], [1])
  expect total == List.filled(40, u64(0)) + [1]
  expect not subtract_product(edit total, [1], [1])
  expect total == List.filled(40, u64.max_value())
}

fn expect_division(dividend: [u64], divisor: [u64]) {
  expected = Nat.from_limbs(dividend).div_rem(Nat.from_limbs(divisor)) else panic("it's zero")
  var remainder = copy dividend
  expect divide(edit remainder, divisor) == expected.quotient.limbs
  expect remainder == expected.remainder.limbs
}

test "dividing agrees with the reference" (a: List<Limb>, b: List<Limb>) {
  if not limbs_of(b).is_empty() { expect_division(limbs_of(a), limbs_of(b)) }
}

// These reach the rare guesses: those that are capped, lowered twice, or still one too large.
test "dividing is right for every short pattern of extreme limbs" {
  extremes: [u64; 5] = [0, 1, (1 << 63) - 1, 1 << 63, u64.max_value()]
  pattern = each(0..125)
  divisor = limbs_of([pattern % 5, pattern / 5 % 5, pattern / 25].map(i => Limb.other(extremes[i])))
  if divisor.is_empty() { return }
  for n in 0..625 {
    dividend = limbs_of([n % 5, n / 5 % 5, n / 25 % 5, n / 125].map(i => Limb.other(extremes[i])))
    expect_division(dividend, divisor)
  }
}
