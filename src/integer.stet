// Whole numbers of any size.

import ./limbs

// The least Int is left out, so that negating can't overflow.
const largest_small = 0x7fff_ffff_ffff_ffff

type Small = Int where -largest_small <= it <= largest_small

// Most entries of most matrices fit in a word. Such a number is `small`, and needs no heap. Any
// other has its trimmed magnitude in `limbs`, and its sign, 1 or -1, in `small`. So each number is
// stored in only one way, and `==` compares values.
pub type Integer { small: Small, limbs: List<u64> }

Integer is Equal

pub fn Integer.new(n: Int) -> Integer {
  if n < -largest_small { return Integer { small: -1, limbs: [1 << 63] } }
  Integer { small: n, limbs: [] }
}

// The magnitude has to be trimmed.
fn from_magnitude(is_negative: Bool, take magnitude: List<u64>) -> Integer {
  var size = 1
  if magnitude.size <= 1 and (magnitude.last() else 0) <= largest_small {
    size = Int(magnitude.pop() else 0)
  }

  Integer { small: if is_negative { -size } else { size }, limbs: magnitude }
}

// Returns none if the number doesn't fit in an Int.
pub fn Integer.to_int(self) -> Int? {
  if @is_small() { return @small }
  if @small < 0 and @limbs.size == 1 and @limbs[0] == 1 << 63 { Int.min_value() } else { none }
}

inline fn Integer.is_small(self) -> Bool { @limbs.is_empty() }

pub inline fn Integer.is_zero(self) -> Bool { @small == 0 }

// Returns -1, 0 or 1.
pub fn Integer.sign(self) -> Int { @small.sign() }

// Returns -1, 0 or 1 as this number is less than, equal to or greater than the other.
pub fn Integer.compare(self, other: Integer) -> Int {
  if @sign() != other.sign() { return (@sign() - other.sign()).sign() }
  if @small < 0 { other.compare_magnitude(self) } else { @compare_magnitude(other) }
}

// Compares as `compare` does, but ignores the signs.
pub fn Integer.compare_magnitude(self, other: Integer) -> Int {
  if @is_small() and other.is_small() { return (@small.abs() - other.small.abs()).sign() }
  limbs.compare(@limbs, other.limbs)
}

pub fn Integer.negate(edit self) { @small = -@small }

pub fn Integer.negated(self) -> Integer { Integer { small: -@small, limbs: @limbs } }

pub fn Integer.abs(self) -> Integer { Integer { small: @small.abs(), limbs: @limbs } }

pub fn Integer.plus(self, other: Integer) -> Integer {
  var sum = copy self
  sum.add_product(Integer(1), other)
  sum
}

pub fn Integer.minus(self, other: Integer) -> Integer {
  var difference = copy self
  difference.add_product(Integer(-1), other)
  difference
}

pub fn Integer.times(self, other: Integer) -> Integer {
  var product = Integer(0)
  product.add_product(self, other)
  product
}

// Adds a * b in place. This is the inner step of every matrix algorithm here.
pub inline fn Integer.add_product(edit self, a: Integer, b: Integer) {
  if a.is_zero() or b.is_zero() { return }
  if @is_small() and a.is_small() and b.is_small() {
    sum = i128(a.small) * b.small + @small
    if -largest_small <= sum <= largest_small {
      @small = Int(sum)
      return
    }
  }

  @add_large_product(a, b)
}

fn Integer.add_large_product(edit self, a: Integer, b: Integer) {
  // A small factor's one limb is kept on the stack.
  (a_word, b_word) = ([u64(a.small.abs())], [u64(b.small.abs())])
  a_limbs = if a.is_small() { a_word[..] } else { a.limbs[..] }
  b_limbs = if b.is_small() { b_word[..] } else { b.limbs[..] }
  is_product_negative = (a.small < 0) != (b.small < 0)

  var is_negative = if @is_zero() { is_product_negative } else { @small < 0 }
  var total = replace(edit self, Integer(0)).into_magnitude()
  if is_negative == is_product_negative {
    limbs.add_product(edit total, a_limbs, b_limbs)
  } else if limbs.subtract_product(edit total, a_limbs, b_limbs) {
    is_negative = is_product_negative
  }

  self = from_magnitude(is_negative, total)
}

fn Integer.into_magnitude(take self) -> List<u64> {
  is_one_word = @is_small() and not @is_zero()
  word = u64(@small.abs())
  var magnitude = take @limbs
  if is_one_word { magnitude.push(word) }
  magnitude
}
