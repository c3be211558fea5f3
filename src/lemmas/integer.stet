// Facts about multiples.

part of integer

pub spec fn cofactor(n: Int, factor: Int) -> Int {
  opaque

  claim is_multiple(n, factor) == (n == result * factor)

  if factor == 0 { 0 } else { n / factor }
}

pub proof fn product_is_multiple(n: Int, times: Int, factor: Int) {
  require n == times * factor
  claim is_multiple(n, factor)
}

pub proof fn multiples_combine(p: Int, a: Int, q: Int, b: Int, factor: Int) {
  claim if divides_both(factor, a, b) { is_multiple(p * a + q * b, factor) }

  if divides_both(factor, a, b) {
    product_is_multiple(p * a + q * b, p * cofactor(a, factor) + q * cofactor(b, factor), factor)
  }
}
