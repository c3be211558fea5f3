// The factor that all of a vector's entries have in common.

import ./grid { Grid }
import ./integer { Integer, Whole, cofactor, is_multiple }
import ./matrix { as_row }

pub spec fn divides_row(factor: Int, row: Grid) -> Bool {
  every j in 0..row.width { is_multiple(row.at(0, j), factor) }
}

pub spec fn has_no_common_factor(row: Grid) -> Bool {
  every factor: Whole { factor.value <= 1 or not divides_row(factor.value, row) }
}

// Returns the entries without their common factor.
pub fn in_lowest_terms(take entries: List<Integer>) -> List<Integer> {
  claim result.size == (old entries).size

  if entries.any(entry => not entry.is_zero()) { _ = remove_common_factor(edit entries) }
  entries
}

// Divides the entries by their greatest common divisor, and returns it.
pub fn remove_common_factor(edit entries: [Integer]) -> Integer {
  proved require any entry in entries { entry.value() != 0 }
  claim result.value() > 0 and has_no_common_factor(as_row(entries))
  claim every j in 0..entries.size {
    (old entries)[j].value() == result.value() * entries[j].value()
  }

  factor = common_factor(entries)
  for i in 0..entries.size {
    invariant every j in 0..i {
      (old entries)[j].value() == factor.value() * entries[j].value()
    }

    entries[i] = entries[i].without_factor(factor)
  }

  prove every other: Whole {
    other.value <= 1 or not divides_row(other.value, as_row(entries))
  } by {
    greater = Whole { value: other.value * factor.value() }
    prove every j in 0..entries.size {
      is_multiple(as_row(old entries).at(0, j), greater.value)
    } by {
      integer.product_is_multiple(
        as_row(old entries).at(0, j),
        cofactor(as_row(entries).at(0, j), other.value),
        greater.value,
      )
    }

    prove is_multiple(factor.value(), greater.value)
  }

  factor
}

fn common_factor(entries: [Integer]) -> Integer {
  claim result.value() >= 0 and divides_row(result.value(), as_row(entries))
  claim every divisor: Whole {
    is_multiple(result.value(), divisor.value) == divides_row(divisor.value, as_row(entries))
  }

  var factor = Integer(0)
  for entry in entries { factor = factor.gcd(entry) }
  factor
}
