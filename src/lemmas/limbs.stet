// Facts about positional notation.

part of limbs

proof fn one_limb_changed(before: [u64], after: [u64], at: Int) {
  require 0 <= at < before.size and after.size == before.size
  require every i in 0..before.size { i == at or before[i] == after[i] }
  claim value_of(after) == value_of(before) + (after[at] - before[at]) * place(at)

  last = before.size - 1
  if at < last { one_limb_changed(before[..last], after[..last], at) }
}

proof fn places_multiply(a: Int, b: Int) {
  require a >= 0, b >= 0
  claim place(a + b) == place(a) * place(b)

  if b > 0 { places_multiply(a, b - 1) }
}

proof fn places_grow(low: Int, high: Int) {
  require low <= high
  claim place(low) <= place(high)
}

proof fn splits_at(limbs: [u64], at: Int) {
  require 0 <= at <= limbs.size
  claim value_of(limbs) == value_of(limbs[..at]) + value_of(limbs[at..]) * place(at)

  last = limbs.size - 1
  if at <= last {
    splits_at(limbs[..last], at)
    places_multiply(at, last - at)
  }
}

proof fn zeros_add_nothing(limbs: [u64], size: Int) {
  require 0 <= size <= limbs.size and every i in size..limbs.size { limbs[i] == 0 }
  claim value_of(limbs) == value_of(limbs[..size])

  if size < limbs.size { zeros_add_nothing(limbs[..limbs.size - 1], size) }
}

pub proof fn trimmed_is_large(limbs: [u64]) {
  require is_trimmed(limbs)
  claim limbs.size == 0 or value_of(limbs) >= place(limbs.size - 1)
  claim limbs.size <= 1 or value_of(limbs) >= radix
}

proof fn shorter_is_less(a: [u64], b: [u64]) {
  claim if a.size < b.size and is_trimmed(b) { value_of(a) < value_of(b) }

  if a.size < b.size and is_trimmed(b) { places_grow(a.size, b.size - 1) }
}

proof fn top_limb_decides(a: [u64], b: [u64]) {
  require a.size == b.size and a.size > 0
  claim if a[a.size - 1] < b[a.size - 1] { value_of(a) < value_of(b) }
}

pub proof fn equal_by_value(a: [u64], b: [u64]) {
  require is_trimmed(a) and is_trimmed(b) and value_of(a) == value_of(b)
  claim a == b

  shorter_is_less(a, b)
  shorter_is_less(b, a)
  same_size_equal_by_value(a, b)
}

proof fn same_size_equal_by_value(a: [u64], b: [u64]) {
  require a.size == b.size and value_of(a) == value_of(b)
  claim a == b

  if a.size > 0 {
    top_limb_decides(a, b)
    same_size_equal_by_value(a[..a.size - 1], b[..a.size - 1])
  }
}

proof fn product_fits(a: [u64], b: [u64], size: Int) {
  require a.size + b.size <= size
  claim 0 <= value_of(a) * value_of(b) < place(size)

  places_multiply(a.size, b.size)
}

// The window's quotient by the divisor fits in one limb.
spec fn is_window(window: [u64], divisor: [u64]) -> Bool {
  divisor.size > 0
    and is_trimmed(divisor)
    and window.size == divisor.size + 1
    and value_of(window) < value_of(divisor) * radix
}

proof fn factor_is_less(a: Int, b: Int, factor: Int) {
  require factor > 0 and a * factor < b * factor
  claim a < b
}

proof fn splits_in_three(limbs: [u64], start: Int, end: Int) {
  require 0 <= start <= end <= limbs.size
  claim value_of(limbs)
    == value_of(limbs[..start])
      + value_of(limbs[start..end]) * place(start)
      + value_of(limbs[end..]) * place(end)

  splits_at(limbs, end)
}

proof fn window_is_small(limbs: [u64], start: Int, end: Int, divisor: Int) {
  require 0 <= start < end <= limbs.size and 0 <= divisor < place(end - start - 1)
  require value_of(limbs) < divisor * place(start + 1)
  claim value_of(limbs[start..end]) < divisor * radix and value_of(limbs[end..]) == 0

  splits_in_three(limbs, start, end)
  places_multiply(end - start - 1, start + 1)
  factor_is_less(value_of(limbs[start..end]), divisor * radix, place(start))
}

proof fn window_changed(before: [u64], after: [u64], start: Int, end: Int, divisor: Int) {
  require 0 <= start <= end <= before.size and after.size == before.size
  require after[..start] == before[..start] and after[end..] == before[end..]
  require value_of(before[end..]) == 0 and value_of(after[start..end]) < divisor
  claim value_of(before) - value_of(after)
    == (value_of(before[start..end]) - value_of(after[start..end])) * place(start)
  claim value_of(after) < divisor * place(start)

  splits_in_three(before, start, end)
  splits_in_three(after, start, end)
}

// What the first `size` limbs are worth once the magnitude is multiplied by a power of two. It's
// also moved up by a limb, so that a divisor of one limb has a zero below it.
spec fn shifted_tail(limbs: [u64], size: Int, scale: Int) -> Int {
  if size <= 0 or size > limbs.size { return 0 }
  (value_of(limbs[..size]) * scale - limbs[size - 1] * scale / radix * place(size)) * radix
}

proof fn tail_is_small(limbs: [u64], size: Int, scale: Int) {
  require size <= limbs.size and scale > 0 and radix % scale == 0
  claim 0 <= shifted_tail(limbs, size, scale) < place(size + 1)

  if size > 0 {
    kept = limbs[size - 1] * scale % radix
    below = value_of(limbs[..size - 1])
    prove value_of(limbs[..size]) == below + limbs[size - 1] * place(size - 1)
    prove shifted_tail(limbs, size, scale) == (below * scale + kept * place(size - 1)) * radix
    room = radix / scale * (limbs[size - 1] * scale / radix + 1) - limbs[size - 1]
    prove room * scale == radix - kept
    mul_monotonic(1, room, scale)
    mul_monotonic(below + 1, place(size - 1), scale)
  }
}

proof fn nothing_spills(window: [u64], divisor: [u64], scale: Int) {
  require is_window(window, divisor) and scale > 0 and radix % scale == 0
  require divisor[divisor.size - 1] * scale < radix
  claim shifted_tail(divisor, divisor.size, scale) == value_of(divisor) * scale * radix
  claim shifted_tail(window, window.size, scale) == value_of(window) * scale * radix

  tail_is_small(divisor, divisor.size, scale)
  tail_is_small(window, window.size, scale)
  mul_monotonic(value_of(window), value_of(divisor) * radix, scale)
  factor_is_less(window[divisor.size] * scale / radix, 1, place(window.size))
}

// Knuth's bound, for a dividend w and a divisor d whose top parts count this many units.
proof fn guess_is_close(w: Int, d: Int, w_top: Int, d_top: Int, unit: Int, guess: Int) {
  require unit > 0
    and w_top * unit <= w < (w_top + 1) * unit
    and d_top * unit <= d < (d_top + 1) * unit
  require 0 <= w < d * radix and d_top >= radix and 0 <= guess < radix
  require guess * d_top <= w_top and (guess == radix - 1 or w_top < (guess + 1) * d_top)
  claim (guess - 1) * d <= w < (guess + 1) * d
}
