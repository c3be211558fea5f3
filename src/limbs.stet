// Arithmetic on the magnitudes of big integers. A magnitude is a list of 64-bit limbs, with the
// least significant first. It's "trimmed" if its last limb isn't zero.

// Drops the leading zeros.
pub fn trim(edit limbs: List<u64>) {
  while limbs.last() == 0 { _ = limbs.pop() }
}

// Returns -1, 0 or 1 as a is less than, equal to or greater than b. Both have to be trimmed.
pub fn compare(a: [u64], b: [u64]) -> Int {
  if a.size != b.size {
    return if a.size < b.size { -1 } else { 1 }
  }

  for i in reverse 0..a.size {
    if a[i] != b[i] {
      return if a[i] < b[i] { -1 } else { 1 }
    }
  }

  0
}

// Adds a * b to total, and trims it.
pub fn add_product(edit total: List<u64>, a: [u64], b: [u64]) {
  (short, long) = shorter_first(a, b)
  total.grow_to(max(total.size, a.size + b.size) + 1, 0)
  for i, factor in short { _ = add_multiple(edit total[i..], long, factor) }
  trim(edit total)
}

// Replaces total with the trimmed magnitude of total - a * b, and returns whether that's negative.
pub fn subtract_product(edit total: List<u64>, a: [u64], b: [u64]) -> Bool {
  (short, long) = shorter_first(a, b)
  total.grow_to(max(total.size, a.size + b.size), 0)
  var is_negative = false
  for i, factor in short {
    if subtract_multiple(edit total[i..], long, factor) != 0 { is_negative = true }
  }

  if is_negative { complement(edit total) }
  trim(edit total)
  is_negative
}

// Replaces the dividend with the remainder, and returns the quotient. All four are trimmed.
//
// This is Knuth's Algorithm D, except that only the limbs that a guess reads are normalized, so
// that neither number has to be copied.
pub fn divide(edit dividend: List<u64>, divisor: [u64]) -> List<u64> {
  require divisor.size > 0 and divisor[divisor.size - 1] != 0

  if dividend.size < divisor.size { return [] }
  var quotient = List.filled(dividend.size - divisor.size + 1, u64(0))
  dividend.push(0)
  for i in reverse 0..quotient.size {
    quotient[i] = divide_window(edit dividend[i..i + divisor.size + 1], divisor)
  }

  trim(edit dividend)
  trim(edit quotient)
  quotient
}

// Replaces the window with its remainder, and returns the quotient, which has to fit in one limb.
fn divide_window(edit window: [u64], divisor: [u64]) -> u64 {
  guess = guess_quotient(window, divisor)
  if subtract_multiple(edit window, divisor, guess) == 0 { return guess }
  _ = add_multiple(edit window, divisor, 1)
  guess - 1
}

// Divides the top three limbs by the top two, which gives the quotient or one more than it.
fn guess_quotient(window: [u64], divisor: [u64]) -> u64 {
  top = divisor.size - 1
  shift = divisor[top].leading_zeros()
  (by_high, by_low) = (shifted_limb(divisor, top, shift), shifted_limb(divisor, top - 1, shift))
  high = shifted_limb(window, top + 1, shift)
  middle = shifted_limb(window, top, shift)
  low = shifted_limb(window, top - 1, shift)

  var guess = u64.max_value(), rest = middle.checked_add(by_high)
  if high < by_high { (guess, rest) = high.div_wide(middle, by_high) }

  // Once the rest has outgrown a limb, the guess times by_low can't exceed it.
  while rest is some(left) and (guess.mul_high(by_low), guess *% by_low) > (left, low) {
    guess -= 1
    rest = left.checked_add(by_high)
  }

  guess
}

// Returns the limb that would be at this position if the magnitude were shifted left.
inline fn shifted_limb(limbs: [u64], at: Int, shift: Int) -> u64 {
  if at < 0 { return 0 }
  if at == 0 or shift == 0 { return limbs[at] <<% shift }
  (limbs[at] <<% shift) | (limbs[at - 1] >> (64 - shift))
}

// A product is faster with the longer factor in the inner loop.
inline fn shorter_first(a: [u64], b: [u64]) -> ([u64], [u64]) {
  if a.size <= b.size { (a, b) } else { (b, a) }
}

// Adds a * factor to total, and returns what's carried out of its last limb.
fn add_multiple(edit total: [u64], a: [u64], factor: u64) -> u64 {
  require a.size <= total.size

  var carry: u64 = 0
  for i, limb in a { (total[i], carry) = add_step(total[i], limb, factor, carry) }
  for i in a.size..total.size {
    if carry == 0 { break }
    (total[i], carry) = add_step(total[i], 0, 0, carry)
  }

  carry
}

// Subtracts a * factor from total, and returns what's borrowed from beyond its last limb.
fn subtract_multiple(edit total: [u64], a: [u64], factor: u64) -> u64 {
  require a.size <= total.size

  var borrow: u64 = 0
  for i, limb in a {
    (total[i], borrow) = subtract_step(total[i], limb, factor, borrow)
  }

  for i in a.size..total.size {
    if borrow == 0 { break }
    (total[i], borrow) = subtract_step(total[i], 0, 0, borrow)
  }

  borrow
}

// Turns what's left by a subtraction that went below zero into its magnitude.
fn complement(edit limbs: [u64]) {
  var borrow: u64 = 0
  for i in 0..limbs.size { (limbs[i], borrow) = subtract_step(0, limbs[i], 1, borrow) }
}

// Returns the low and the high limb of a * b + carry.
inline fn multiply_step(a: u64, b: u64, carry: u64) -> (u64, u64) {
  low = a *% b +% carry
  (low, a.mul_high(b) + u64(low < carry))
}

// Returns the low and the high limb of limb + a * b + carry.
inline fn add_step(limb: u64, a: u64, b: u64, carry: u64) -> (u64, u64) {
  (low, high) = multiply_step(a, b, carry)
  sum = limb +% low
  (sum, high + u64(sum < low))
}

// Returns the low limb of limb - a * b - borrow, and what that borrows from the next.
inline fn subtract_step(limb: u64, a: u64, b: u64, borrow: u64) -> (u64, u64) {
  (low, high) = multiply_step(a, b, borrow)
  (limb -% low, high + u64(limb < low))
}
