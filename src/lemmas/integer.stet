// Facts about multiples, and about decimal digits.

part of integer

pub spec fn cofactor(n: Int, factor: Int) -> Int {
  opaque

  claim is_multiple(n, factor) == (n == result * factor)

  if factor == 0 { 0 } else { n / factor }
}

pub proof fn product_is_multiple(n: Int, times: Int, factor: Int) {
  require n == times * factor
  claim is_multiple(n, factor)
}

pub proof fn multiples_combine(p: Int, a: Int, q: Int, b: Int, factor: Int) {
  claim if divides_both(factor, a, b) { is_multiple(p * a + q * b, factor) }
}

spec fn are_digits(text: [u8]) -> Bool {
  every c in text { digit_of(c) < 10 }
}

// What's left of a number once its last `count` groups of digits are dropped.
spec fn without_groups(n: Int, count: Int) -> Int {
  claim n < 0 or result >= 0

  if count <= 0 { n } else { without_groups(n, count - 1) / group_base }
}

proof fn digits_join(first: [u8], second: [u8]) {
  claim value_of_digits(first + second, 10)
    == value_of_digits(first, 10) * Int(10).power(second.size) + value_of_digits(second, 10)

  if second.size > 0 { digits_join(first, second[..second.size - 1]) }
}

proof fn group_fits(group: [u8]) {
  require group.size <= group_digits
  claim Int(10).power(group.size) <= group_base
  claim if are_digits(group) { value_of_digits(group, 10) < group_base }
}

proof fn group_is_appended(n: Int) {
  spec (start, group) = (n / group_base, n % group_base)

  require n >= 0

  claim if start > 0 {
    decimal(n) == decimal(start) + zero_padded(group, group_digits)
  }

  if start > 0 {
    number_reads_back(group, group_digits)
    digits_join(decimal(start), zero_padded(group, group_digits))
    one_decimal(decimal(start) + zero_padded(group, group_digits))
  }
}
