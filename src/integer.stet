// Whole numbers of any size.

part lemmas/integer

import ./limbs { is_trimmed, value_of }

// The least Int is left out, so that negating can't overflow.
const largest_small = 0x7fff_ffff_ffff_ffff

type Small = Int where -largest_small <= it <= largest_small

// Most entries of most matrices fit in a word. Such a number is `small`, and needs no heap. Any
// other has its trimmed magnitude in `limbs`, and its sign, 1 or -1, in `small`. So each number is
// stored in only one way, and `==` compares values.
pub type Integer { small: Small, limbs: List<u64> }
  claim is_trimmed(@limbs)
  claim @limbs.is_empty() or ((@small == 1 or @small == -1) and value_of(@limbs) > largest_small)

Integer is Equal

// The number itself, for claims, whose arithmetic is exact.
pub spec fn Integer.value(self) -> Int {
  if @limbs.is_empty() { @small } else if @small < 0 { -value_of(@limbs) } else { value_of(@limbs) }
}

pub spec fn absolute(n: Int) -> Int {
  if n < 0 { -n } else { n }
}

pub spec fn is_multiple(n: Int, factor: Int) -> Bool {
  if factor == 0 { n == 0 } else { n % factor == 0 }
}

pub spec fn divides_both(factor: Int, a: Int, b: Int) -> Bool {
  is_multiple(a, factor) and is_multiple(b, factor)
}

// A whole number for `every` to range over, since an Int there has only 64 bits.
pub spec data Whole { value: Int }

pub proof fn equal_by_value(a: Integer, b: Integer) {
  claim (a == b) == (a.value() == b.value())

  if a.value() == b.value() { limbs.equal_by_value(a.limbs, b.limbs) }
}

pub fn Integer.new(n: Int) -> Integer {
  claim result.value() == n

  if n < -largest_small { return Integer { small: -1, limbs: [1 << 63] } }
  Integer { small: n, limbs: [] }
}

fn from_magnitude(is_negative: Bool, take magnitude: List<u64>) -> Integer {
  proved require is_trimmed(magnitude)
  claim result.value()
    == if is_negative { -value_of(old magnitude) } else { value_of(old magnitude) }

  var size = 1
  if magnitude.size <= 1 and (magnitude.last() else 0) <= largest_small {
    size = Int(magnitude.pop() else 0)
  }

  Integer { small: if is_negative { -size } else { size }, limbs: magnitude }
}

// Returns none if the number doesn't fit in an Int.
pub fn Integer.to_int(self) -> Int? {
  claim if result is some(n) {
    n == @value()
  } else {
    not (Int.min_value() <= @value() <= Int.max_value())
  }

  if @is_small() { return @small }
  if @small < 0 and @limbs.size == 1 and @limbs[0] == 1 << 63 { Int.min_value() } else { none }
}

inline fn Integer.is_small(self) -> Bool { @limbs.is_empty() }

// A small number has none.
internal fn Integer.limb_count(self) -> Size { @limbs.size }

pub inline fn Integer.is_zero(self) -> Bool {
  claim result == (@value() == 0)

  @small == 0
}

// Returns -1, 0 or 1.
pub fn Integer.sign(self) -> Int {
  claim result == @value().sign()

  @small.sign()
}

// Returns -1, 0 or 1 as this number is less than, equal to or greater than the other.
pub fn Integer.compare(self, other: Integer) -> Int {
  claim result == (@value() - other.value()).sign()

  if @sign() != other.sign() { return (@sign() - other.sign()).sign() }
  if @small < 0 { other.compare_magnitude(self) } else { @compare_magnitude(other) }
}

// Compares as `compare` does, but ignores the signs.
pub fn Integer.compare_magnitude(self, other: Integer) -> Int {
  claim result == (absolute(@value()) - absolute(other.value())).sign()

  if @is_small() and other.is_small() { return (@small.abs() - other.small.abs()).sign() }
  limbs.compare(@limbs, other.limbs)
}

pub fn Integer.negate(edit self) {
  claim @value() == -(old self).value()

  @small = -@small
}

pub fn Integer.negated(self) -> Integer {
  claim result.value() == -@value()

  Integer { small: -@small, limbs: @limbs }
}

pub fn Integer.abs(self) -> Integer {
  claim result.value() == absolute(@value())

  Integer { small: @small.abs(), limbs: @limbs }
}

pub fn Integer.plus(self, other: Integer) -> Integer {
  claim result.value() == @value() + other.value()

  var sum = copy self
  sum.add_product(Integer(1), other)
  sum
}

pub fn Integer.minus(self, other: Integer) -> Integer {
  claim result.value() == @value() - other.value()

  var difference = copy self
  difference.add_product(Integer(-1), other)
  difference
}

pub fn Integer.times(self, other: Integer) -> Integer {
  claim result.value() == @value() * other.value()

  var product = Integer(0)
  product.add_product(self, other)
  product
}

// Adds a * b in place. This is the inner step of every matrix algorithm here.
pub inline fn Integer.add_product(edit self, a: Integer, b: Integer) {
  claim @value() == (old self).value() + a.value() * b.value()

  if a.is_zero() or b.is_zero() { return }
  if @is_small() and a.is_small() and b.is_small() {
    sum = i128(a.small) * b.small + @small
    if -largest_small <= sum <= largest_small {
      @small = Int(sum)
      return
    }
  }

  @add_large_product(a, b)
}

fn Integer.add_large_product(edit self, a: Integer, b: Integer) {
  claim @value() == (old self).value() + a.value() * b.value()

  // A small factor's one limb is kept on the stack.
  (a_word, b_word) = ([u64(a.small.abs())], [u64(b.small.abs())])
  a_limbs = if a.is_small() { a_word[..] } else { a.limbs[..] }
  b_limbs = if b.is_small() { b_word[..] } else { b.limbs[..] }
  is_product_negative = (a.small < 0) != (b.small < 0)

  var is_negative = if @is_zero() { is_product_negative } else { @small < 0 }
  var total = replace(edit self, Integer(0)).into_magnitude()
  if is_negative == is_product_negative {
    limbs.add_product(edit total, a_limbs, b_limbs)
  } else if limbs.subtract_product(edit total, a_limbs, b_limbs) {
    is_negative = is_product_negative
  }

  self = from_magnitude(is_negative, total)
}

pub data Division { quotient: Integer, remainder: Integer }

// Rounds the quotient down, so the remainder is zero or has the divisor's sign.
pub fn Integer.divide(self, divisor: Integer) -> Division {
  require not divisor.is_zero()
  claim @value() == result.quotient.value() * divisor.value() + result.remainder.value()
  claim 0 <= result.remainder.value() < divisor.value()
    or divisor.value() < result.remainder.value() <= 0

  var division = @divide_toward_zero(divisor)
  if division.remainder.sign() == -divisor.sign() {
    division.quotient.add_product(Integer(-1), Integer(1))
    division.remainder.add_product(Integer(1), divisor)
  }

  division
}

// Returns the whole number that's nearest to the quotient. A tie goes toward zero.
pub fn Integer.nearest_quotient(self, divisor: Integer) -> Integer {
  require not divisor.is_zero()
  claim 2 * absolute(@value() - result.value() * divisor.value()) <= absolute(divisor.value())
  claim if 2 * absolute(@value() - result.value() * divisor.value()) == absolute(divisor.value()) {
    absolute(result.value() * divisor.value()) < absolute(@value())
  }

  var division = @divide_toward_zero(divisor)
  if division.remainder.times(Integer(2)).compare_magnitude(divisor) > 0 {
    division.quotient.add_product(Integer(@sign()), Integer(divisor.sign()))
  }

  take division.quotient
}

// Divides by a number that's known to be a factor, and panics if it isn't one.
pub fn Integer.exact_quotient(self, factor: Integer) -> Integer {
  require not factor.is_zero(), @is_multiple_of(factor)
  claim result.value() * factor.value() == @value()

  @without_factor(factor)
}

// The same, for a caller that proves it's a factor, and so needn't pay for the test.
internal fn Integer.without_factor(self, factor: Integer) -> Integer {
  require not factor.is_zero()
  proved require is_multiple(@value(), factor.value())
  claim result.value() * factor.value() == @value()

  division = @divide_toward_zero(factor)
  take division.quotient
}

// Zero is a multiple of every number, and the only multiple of zero.
pub fn Integer.is_multiple_of(self, factor: Integer) -> Bool {
  claim result == is_multiple(@value(), factor.value())

  if factor.is_zero() { @is_zero() } else { @divide_toward_zero(factor).remainder.is_zero() }
}

// Returns the greatest common divisor, which is never negative. It's zero if both numbers are.
pub fn Integer.gcd(self, other: Integer) -> Integer {
  claim result.value() >= 0

  // Its divisors are just those that the numbers share, and it's one of them itself.
  claim every divisor: Whole {
    is_multiple(result.value(), divisor.value)
      == divides_both(divisor.value, @value(), other.value())
  }

  claim divides_both(result.value(), @value(), other.value())

  var a = copy self, b = copy other
  while not b.is_zero() {
    decreases absolute(b.value())
    invariant every divisor: Whole {
      divides_both(divisor.value, a.value(), b.value())
        == divides_both(divisor.value, @value(), other.value())
    }

    division = a.divide_toward_zero(b)
    prove every divisor: Whole {
      divides_both(divisor.value, a.value(), b.value())
        == divides_both(divisor.value, b.value(), division.remainder.value())
    }

    a = take division.remainder
    swap(edit a, edit b)
  }

  a.abs()
}

fn Integer.divide_toward_zero(self, divisor: Integer) -> Division {
  require not divisor.is_zero()
  claim @value() == result.quotient.value() * divisor.value() + result.remainder.value()
  claim absolute(result.remainder.value()) < absolute(divisor.value())
  claim result.remainder.value() == 0 or (result.remainder.value() < 0) == (@value() < 0)

  if @is_small() and divisor.is_small() {
    return Division {
      quotient: Integer(@small / divisor.small),
      remainder: Integer(@small % divisor.small),
    }
  }

  word = [u64(divisor.small.abs())]
  var remainder = (copy self).into_magnitude()
  quotient =
    limbs.divide(edit remainder, if divisor.is_small() { word[..] } else { divisor.limbs[..] })
  Division {
    quotient: from_magnitude((@small < 0) != (divisor.small < 0), quotient),
    remainder: from_magnitude(@small < 0, remainder),
  }
}

fn Integer.into_magnitude(take self) -> List<u64> {
  claim is_trimmed(result) and value_of(result) == absolute((old self).value())

  is_one_word = @is_small() and not @is_zero()
  word = u64(@small.abs())
  var magnitude = take @limbs
  if is_one_word { magnitude.push(word) }
  magnitude
}

// Decimal text is converted a group of digits at a time, so that each group is a small number.
const group_digits = 18
const group_base = 1_000_000_000_000_000_000

// Reads decimal digits, with an optional sign before them, and returns none for anything else.
pub fn Integer.parse(text: Str) -> Integer? {
  claim if result is some(n) { parsed_int(text) == n.value() } else { parsed_int(text) is none }

  is_negative = text.starts_with("-")
  digits = if is_negative or text.starts_with("+") { text.bytes[1..] } else { text.bytes }
  var number = try parse_digits(digits)
  if is_negative { number.negate() }
  number
}

fn parse_digits(digits: [u8]) -> Integer? {
  claim (result is not none) == (digits.size > 0 and are_digits(digits))
  claim if result is some(n) { n.value() == value_of_digits(digits, 10) }

  if digits.is_empty() { return none }

  var number = Integer(0), start: Size = 0
  while start < digits.size {
    // The digits so far have been read.
    invariant start <= digits.size
      and are_digits(digits[..start])
      and number.value() == value_of_digits(digits[..start], 10)

    end = min(start + group_digits, digits.size)
    proof group_fits(digits[start..end])
    proof digits_join(digits[..start], digits[start..end])
    var longer = Integer(try digits[start..end].parse_digits(10))
    longer.add_product(number, Integer(Int(10).pow(end - start)))
    number = longer
    start = end
  }

  number
}

pub Integer is Shown {
  fn text(self) -> Text {
    claim result == signed_decimal(@value())

    if @is_small() { return "{@small}" }

    groups = decimal_groups(@limbs)
    spec magnitude = value_of(@limbs)
    var text: Text = if @small < 0 { "-" } else { "" }
    spec sign = text
    for i, group in reverse groups {
      invariant text
        == if i == groups.size { sign } else { sign + decimal(without_groups(magnitude, i)) }

      proof group_is_appended(without_groups(magnitude, i))
      text.add(group.zero_pad(if i == groups.size - 1 { 1 } else { group_digits }))
    }

    text
  }
}

// Returns a magnitude's groups of digits, with the least significant first.
fn decimal_groups(magnitude: [u64]) -> List<Int> {
  spec n = value_of(magnitude)

  proved require is_trimmed(magnitude)
  claim without_groups(n, result.size) == 0
  claim every i, group in result {
    without_groups(n, i) > 0 and group == without_groups(n, i) % group_base
  }

  var rest = copy magnitude, groups = List<Int>()
  while not rest.is_empty() {
    decreases value_of(rest)
    invariant is_trimmed(rest) and value_of(rest) == without_groups(n, groups.size)

    quotient = limbs.divide(edit rest, [group_base])
    groups.push(Int(rest.first() else 0))
    rest = quotient
  }

  groups
}

pub proof fn text_reads_back(n: Integer) {
  claim Integer.parse(n.text()) == n

  if Integer.parse(n.text()) is some(again) { equal_by_value(again, n) }
}

pub Integer is FromText {
  fn read(text: Str) -> Integer? {
    claim result == Integer.parse(text)

    Integer.parse(text)
  }
}
