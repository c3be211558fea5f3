// Facts about positional notation.

part of limbs

proof fn one_limb_changed(before: [u64], after: [u64], at: Int) {
  require 0 <= at < before.size and after.size == before.size
  require every i in 0..before.size { i == at or before[i] == after[i] }
  claim value_of(after) == value_of(before) + (after[at] - before[at]) * place(at)

  last = before.size - 1
  if at < last {
    one_limb_changed(before[..last], after[..last], at)
  } else {
    prove before[..last] == after[..last]
  }
}

proof fn places_multiply(a: Int, b: Int) {
  require a >= 0, b >= 0
  claim place(a + b) == place(a) * place(b)

  if b > 0 { places_multiply(a, b - 1) }
}

proof fn places_grow(low: Int, high: Int) {
  require low <= high
  claim place(low) <= place(high)
}

proof fn zeros_add_nothing(limbs: [u64], size: Int) {
  require 0 <= size <= limbs.size and every i in size..limbs.size { limbs[i] == 0 }
  claim value_of(limbs) == value_of(limbs[..size])

  if size < limbs.size { zeros_add_nothing(limbs[..limbs.size - 1], size) }
}

pub proof fn trimmed_is_large(limbs: [u64]) {
  require is_trimmed(limbs)
  claim limbs.size == 0 or value_of(limbs) >= place(limbs.size - 1)
  claim limbs.size <= 1 or value_of(limbs) >= 1 << 64

  if limbs.size > 1 { places_grow(1, limbs.size - 1) }
}

proof fn shorter_is_less(a: [u64], b: [u64]) {
  claim if a.size < b.size and is_trimmed(b) { value_of(a) < value_of(b) }

  if a.size < b.size and is_trimmed(b) {
    trimmed_is_large(b)
    places_grow(a.size, b.size - 1)
  }
}

proof fn top_limb_decides(a: [u64], b: [u64]) {
  require a.size == b.size and a.size > 0
  claim if a[a.size - 1] < b[a.size - 1] { value_of(a) < value_of(b) }

  top = a.size - 1
  if a[top] < b[top] { mul_monotonic(a[top] + 1, b[top], place(top)) }
}

proof fn product_fits(a: [u64], b: [u64], size: Int) {
  require a.size + b.size <= size
  claim 0 <= value_of(a) * value_of(b) < place(size)

  places_multiply(a.size, b.size)
  places_grow(a.size + b.size, size)
}
