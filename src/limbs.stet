// Arithmetic on the magnitudes of big integers. A magnitude is a list of 64-bit limbs, with the
// least significant first. It's "trimmed" if its last limb isn't zero.

part lemmas/limbs

const radix: i128 = 1 << 64

// The number that a magnitude stands for.
pub spec fn value_of(limbs: [u64]) -> Int {
  claim 0 <= result < place(limbs.size)

  last = limbs.last() else return 0
  value_of(limbs[..limbs.size - 1]) + last * place(limbs.size - 1)
}

// What a one is worth in the limb at this position.
pub spec fn place(position: Int) -> Int {
  claim result >= 1

  if position <= 0 { 1 } else { place(position - 1) * radix }
}

pub spec fn is_trimmed(limbs: [u64]) -> Bool { limbs.size == 0 or limbs[limbs.size - 1] != 0 }

// Drops the leading zeros.
pub fn trim(edit limbs: List<u64>) {
  claim is_trimmed(limbs) and value_of(limbs) == value_of(old limbs)

  while limbs.last() == 0 { _ = limbs.pop() }
}

// Returns -1, 0 or 1 as a is less than, equal to or greater than b. Both have to be trimmed.
pub fn compare(a: [u64], b: [u64]) -> Int {
  claim if is_trimmed(a) and is_trimmed(b) { result == (value_of(a) - value_of(b)).sign() }

  proof shorter_is_less(a, b)
  proof shorter_is_less(b, a)
  if a.size != b.size {
    return if a.size < b.size { -1 } else { 1 }
  }

  for i in reverse 0..a.size {
    invariant value_of(a) - value_of(b) == value_of(a[..i]) - value_of(b[..i])

    if a[i] != b[i] {
      return if a[i] < b[i] { -1 } else { 1 }
    }
  }

  0
}

// Adds a * b to total, and trims it.
pub fn add_product(edit total: List<u64>, a: [u64], b: [u64]) {
  claim is_trimmed(total) and value_of(total) == value_of(old total) + value_of(a) * value_of(b)

  (short, long) = shorter_first(a, b)
  pad(edit total, max(total.size, a.size + b.size) + 1)
  for i, factor in short {
    invariant value_of(total) == value_of(old total) + value_of(short[..i]) * value_of(long)

    proof product_fits(short[..i + 1], long, total.size - 1)
    proof places_grow(old total.size, total.size - 1)
    _ = add_multiple(edit total, i, long, factor)
  }

  trim(edit total)
}

// Replaces total with the trimmed magnitude of total - a * b, and returns whether that's negative.
pub fn subtract_product(edit total: List<u64>, a: [u64], b: [u64]) -> Bool {
  spec difference = value_of(old total) - value_of(a) * value_of(b)

  claim result == (difference < 0)
  claim is_trimmed(total) and value_of(total) == if result { -difference } else { difference }

  (short, long) = shorter_first(a, b)
  pad(edit total, max(total.size, a.size + b.size))
  var is_negative = false
  for i, factor in short {
    invariant value_of(total) - (if is_negative { place(total.size) } else { 0 })
      == value_of(old total) - value_of(short[..i]) * value_of(long)

    proof product_fits(short[..i + 1], long, total.size)
    if subtract_multiple(edit total, i, long, factor) != 0 { is_negative = true }
  }

  proof product_fits(a, b, total.size)
  if is_negative { complement(edit total) }
  trim(edit total)
  is_negative
}

// Adds leading zeros.
inline fn pad(edit limbs: List<u64>, size: Int) {
  claim limbs.size == max(size, old limbs.size) and value_of(limbs) == value_of(old limbs)

  limbs.grow_to(size, 0)
}

// Replaces the dividend with the remainder, and returns the quotient. All four are trimmed.
//
// This is Knuth's Algorithm D, except that only the limbs that a guess reads are normalized, so
// that neither number has to be copied.
pub fn divide(edit dividend: List<u64>, divisor: [u64]) -> List<u64> {
  require divisor.size > 0 and divisor[divisor.size - 1] != 0
  claim value_of(old dividend) == value_of(result) * value_of(divisor) + value_of(dividend)
  claim value_of(dividend) < value_of(divisor)
  claim is_trimmed(result) and is_trimmed(dividend)

  if dividend.size < divisor.size {
    proof shorter_is_less(dividend, divisor)
    trim(edit dividend)
    return []
  }

  var quotient = List.filled(dividend.size - divisor.size + 1, u64(0))
  pad(edit dividend, dividend.size + 1)
  proof zeros_add_nothing(quotient, 0)
  proof places_multiply(quotient.size, divisor.size - 1)
  for i in reverse 0..quotient.size {
    invariant value_of(old dividend) == value_of(quotient) * value_of(divisor) + value_of(dividend)
    invariant every j in 0..i { quotient[j] == 0 }

    // This is why each window's quotient fits in a limb.
    invariant value_of(dividend) < value_of(divisor) * place(i)

    spec (dividend_before, quotient_before) = (dividend, quotient)
    end = i + divisor.size + 1
    proof window_is_small(dividend, i, end, value_of(divisor))
    quotient[i] = divide_window(edit dividend[i..end], divisor)
    proof window_changed(dividend_before, dividend, i, end, value_of(divisor))
    proof one_limb_changed(quotient_before, quotient, i)
  }

  trim(edit dividend)
  trim(edit quotient)
  quotient
}

// Replaces the window with its remainder, and returns the quotient, which has to fit in one limb.
fn divide_window(edit window: [u64], divisor: [u64]) -> u64 {
  proved require is_window(window, divisor)
  claim value_of(old window) == result * value_of(divisor) + value_of(window)
  claim value_of(window) < value_of(divisor)

  guess = guess_quotient(window, divisor)
  borrow = subtract_multiple(edit window, 0, divisor, guess)
  if borrow == 0 { return guess }

  // The guess was one too large. The carry from adding the divisor back repays the borrow.
  proof mul_monotonic(1, borrow, place(window.size))
  _carry = add_multiple(edit window, 0, divisor, 1)
  proof factor_is_less(_carry, borrow + 1, place(window.size))
  proof factor_is_less(borrow, _carry + 1, place(window.size))
  guess - 1
}

// Divides the top three limbs by the top two, which gives the quotient or one more than it.
fn guess_quotient(window: [u64], divisor: [u64]) -> u64 {
  proved require is_window(window, divisor)
  claim (result - 1) * value_of(divisor) <= value_of(window) < (result + 1) * value_of(divisor)

  top = divisor.size - 1
  shift = divisor[top].leading_zeros()
  (by_high, by_low) = (shifted_limb(divisor, top, shift), shifted_limb(divisor, top - 1, shift))
  high = shifted_limb(window, top + 1, shift)
  middle = shifted_limb(window, top, shift)
  low = shifted_limb(window, top - 1, shift)

  spec scale = 1 << shift
  spec (w, d) = (value_of(window) * scale * radix, value_of(divisor) * scale * radix)
  spec (w_top, d_top) = ((high * radix + middle) * radix + low, by_high * radix + by_low)
  prove 1 <= divisor[top] * scale < radix
  proof nothing_spills(window, divisor, scale)
  prove w == w_top * place(top) + shifted_tail(window, top - 1, scale)
  prove d == d_top * place(top) + shifted_tail(divisor, top - 1, scale)
  proof tail_is_small(window, top - 1, scale)
  proof tail_is_small(divisor, top - 1, scale)
  proof mul_monotonic(value_of(window) + 1, value_of(divisor) * radix, scale * radix)
  proof factor_is_less(w_top, (d_top + 1) * radix, place(top))

  guess = divide_three_by_two(high, middle, low, by_high, by_low)
  proof guess_is_close(w, d, w_top, d_top, place(top), guess)
  guess
}

// A quotient that's too large for a limb gives the largest limb.
inline fn divide_three_by_two(high: u64, middle: u64, low: u64, by_high: u64, by_low: u64) -> u64 {
  spec dividend = (high * radix + middle) * radix + low
  spec divisor = by_high * radix + by_low

  proved require high <= by_high
  claim result * divisor <= dividend
  claim result == radix - 1 or dividend < (result + 1) * divisor

  var guess = u64.max_value(), rest = middle.checked_add(by_high)
  if high < by_high { (guess, rest) = high.div_wide(middle, by_high) }

  // Once the rest has outgrown a limb, the guess times by_low can't exceed it.
  while rest is some(left) and (guess.mul_high(by_low), guess *% by_low) > (left, low) {
    spec exact_rest = high * radix + middle - guess * by_high

    invariant if rest is some(limb) { limb == exact_rest } else { exact_rest >= radix }

    guess -= 1
    rest = left.checked_add(by_high)
  }

  guess
}

// Returns the limb that would be at this position if the magnitude were shifted left.
inline fn shifted_limb(limbs: [u64], at: Int, shift: Int) -> u64 {
  require at < limbs.size, 0 <= shift < 64
  claim shifted_tail(limbs, at + 1, 1 << shift)
    == shifted_tail(limbs, at, 1 << shift) + result * place(at + 1)
  claim at < 0 or result >= limbs[at] * (1 << shift) % radix

  if at < 0 { return 0 }
  joined = join_shifted(limbs[at], if at == 0 { 0 } else { limbs[at - 1] }, shift)
  prove value_of(limbs[..at + 1]) == value_of(limbs[..at]) + limbs[at] * place(at)
  joined
}

inline fn join_shifted(limb: u64, lower: u64, shift: Int) -> u64 {
  require 0 <= shift < 64
  claim result == limb * (1 << shift) % radix + lower * (1 << shift) / radix

  if shift == 0 { limb } else { (limb <<% shift) + (lower >> (64 - shift)) }
}

// A product is faster with the longer factor in the inner loop.
inline fn shorter_first(a: [u64], b: [u64]) -> ([u64], [u64]) {
  if a.size <= b.size { (a, b) } else { (b, a) }
}

// Adds a * factor to total's limbs from `start` on, and returns what's carried out of the last.
fn add_multiple(edit total: [u64], start: Size, a: [u64], factor: u64) -> u64 {
  require start + a.size <= total.size
  claim value_of(total) + result * place(total.size)
    == value_of(old total) + value_of(a) * factor * place(start)

  var carry: u64 = 0
  for i, limb in a {
    invariant value_of(total) + carry * place(start + i)
      == value_of(old total) + value_of(a[..i]) * factor * place(start)

    spec before = total
    (total[start + i], carry) = add_step(total[start + i], limb, factor, carry)
    proof one_limb_changed(before, total, start + i)
    proof places_multiply(start, i)
  }

  for i in start + a.size..total.size {
    invariant value_of(total) + carry * place(i)
      == value_of(old total) + value_of(a) * factor * place(start)

    if carry == 0 { break }
    spec before = total
    (total[i], carry) = add_step(total[i], 0, 0, carry)
    proof one_limb_changed(before, total, i)
  }

  carry
}

// Subtracts in the same way, and returns what's borrowed from beyond the last limb.
fn subtract_multiple(edit total: [u64], start: Size, a: [u64], factor: u64) -> u64 {
  require start + a.size <= total.size
  claim value_of(total) - result * place(total.size)
    == value_of(old total) - value_of(a) * factor * place(start)

  var borrow: u64 = 0
  for i, limb in a {
    invariant value_of(total) - borrow * place(start + i)
      == value_of(old total) - value_of(a[..i]) * factor * place(start)

    spec before = total
    (total[start + i], borrow) = subtract_step(total[start + i], limb, factor, borrow)
    proof one_limb_changed(before, total, start + i)
    proof places_multiply(start, i)
  }

  for i in start + a.size..total.size {
    invariant value_of(total) - borrow * place(i)
      == value_of(old total) - value_of(a) * factor * place(start)

    if borrow == 0 { break }
    spec before = total
    (total[i], borrow) = subtract_step(total[i], 0, 0, borrow)
    proof one_limb_changed(before, total, i)
  }

  borrow
}

// Turns what's left by a subtraction that went below zero into its magnitude.
fn complement(edit limbs: [u64]) {
  claim if value_of(old limbs) > 0 { value_of(limbs) == place(limbs.size) - value_of(old limbs) }

  var borrow: u64 = 0
  for i in 0..limbs.size {
    invariant value_of(limbs[..i]) + value_of((old limbs)[..i]) == borrow * place(i)

    (limbs[i], borrow) = subtract_step(0, limbs[i], 1, borrow)
  }
}

// Returns the low and the high limb of a * b + carry.
inline fn multiply_step(a: u64, b: u64, carry: u64) -> (u64, u64) {
  claim result.0 + result.1 * radix == a * b + carry

  low = a *% b +% carry
  (low, a.mul_high(b) + u64(low < carry))
}

// Returns the low and the high limb of limb + a * b + carry.
inline fn add_step(limb: u64, a: u64, b: u64, carry: u64) -> (u64, u64) {
  claim result.0 + result.1 * radix == limb + a * b + carry

  (low, high) = multiply_step(a, b, carry)
  sum = limb +% low
  (sum, high + u64(sum < low))
}

// Returns the low limb of limb - a * b - borrow, and what that borrows from the next.
inline fn subtract_step(limb: u64, a: u64, b: u64, borrow: u64) -> (u64, u64) {
  claim result.0 - result.1 * radix == limb - a * b - borrow

  (low, high) = multiply_step(a, b, borrow)
  (limb -% low, high + u64(limb < low))
}
