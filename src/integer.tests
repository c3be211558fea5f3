// The standard library's big numbers are the reference. Only tests use them.
import big
import ../test_helpers/drawn_limbs { Limb, limbs_of }

type Sample = word(Int) | tiny(i8) | positive(List<Limb>) | negative(List<Limb>)

fn number(sample: Sample) -> Integer {
  match sample {
    :word(n) => Integer(n)
    :tiny(n) => Integer(n)
    :positive(magnitude) => from_magnitude(false, limbs_of(magnitude))
    :negative(magnitude) => from_magnitude(true, limbs_of(magnitude))
  }
}

// Also checks that the number is stored in the only way that it may be.
fn reference(n: Integer) -> big.Integer {
  if n.limbs.is_empty() { return big.Integer.from_int(n.small) }
  magnitude = big.Nat.from_limbs(n.limbs)
  expect n.small.abs() == 1 and magnitude.limbs == n.limbs and magnitude.bit_length() >= 64
  big.Integer.from_sign_and_magnitude(n.small < 0, magnitude)
}

test "an Int is kept exactly" (n: Int) {
  expect reference(Integer(n)) == big.Integer.from_int(n)
  expect Integer(n).to_int() == n
}

test "signs and comparisons agree with the reference" (first: Sample, second: Sample) {
  (a, b) = (number(first), number(second))
  (x, y) = (reference(a), reference(b))
  expect a.sign() == x.sign() and a.is_zero() == x.is_zero() and a.to_int() == x.to_int()
  expect reference(a.negated()) == x.neg() and reference(a.abs()) == x.abs()
  expect a.compare(b) == x.compare(y) and (a == b) == (x == y)
  expect a.compare_magnitude(b) == x.abs().compare(y.abs())
}

test "arithmetic agrees with the reference" (first: Sample, second: Sample, third: Sample) {
  (a, b) = (number(first), number(second))
  (x, y) = (reference(a), reference(b))
  expect reference(a.plus(b)) == x.add(y)
  expect reference(a.minus(b)) == x.sub(y)
  expect reference(a.times(b)) == x.mul(y)

  var total = number(third)
  total.add_product(a, b)
  expect reference(total) == reference(number(third)).add(x.mul(y))
  total.add_product(a.negated(), b)
  expect total == number(third)
}

test "numbers cross the edge of a word in both directions" {
  (least, greatest) = (Integer(Int.min_value()), Integer(Int.max_value()))
  expect greatest.plus(Integer(1)) == least.negated()
  expect least.negated().to_int() is none and least.to_int() == Int.min_value()
  expect least.plus(greatest) == Integer(-1)
  expect least.minus(least) == Integer(0)
}

test "division agrees with the reference" (first: Sample, second: Sample) {
  (a, b) = (number(first), number(second))
  (x, y) = (reference(a), reference(b))
  expect reference(a.gcd(b)) == x.magnitude.gcd(y.magnitude).to_integer()
  expect a.times(b).is_multiple_of(b)

  expected = x.div_rem_floor(y) else {
    expect a.is_multiple_of(b) == a.is_zero()
    return
  }

  expect reference(a.divide(b).quotient) == expected.quotient
  expect reference(a.divide(b).remainder) == expected.remainder
  expect a.is_multiple_of(b) == expected.remainder.is_zero()
  expect a.times(b).exact_quotient(b) == a

  error = x.sub(reference(a.nearest_quotient(b)).mul(y))
  expect error.mul_int(2).abs().compare(y.abs()) <= 0
}

expect Integer(-7).divide(Integer(2)) == Division { quotient: Integer(-4), remainder: Integer(1) }
expect Integer(7).nearest_quotient(Integer(2)) == Integer(3)
expect Integer(7).nearest_quotient(Integer(-2)) == Integer(-3)
expect Integer(-8).nearest_quotient(Integer(3)) == Integer(-3)

test "a number prints as the reference does, and reads back" (sample: Sample) {
  n = number(sample)
  expect "{n}" == reference(n).decimal()
  expect Integer.parse("{n}") == n
}

test "groups of zeros are kept" {
  text = "-1" + "0".repeat(each(17, 18, 19, 36, 54))
  expect Integer.parse(text).map(n => "{n}") == text
}

test "only a sign and digits are read" {
  expect Integer.parse("+007") == Integer(7) and Integer.parse("-0") == Integer(0)
  expect Integer.parse(each("", "-", "+", "--1", "+-1", " 1", "1 ", "1.0", "1_000", "1e3", "٣"))
    is none
  expect Integer.parse("123456789012345678+1") is none
}
