// What the tests and the scripts look for in a result.
import ../src/elimination { Transform }
import ../src/integer { Integer }

// A script's `expect`.
pub fn confirm(is_right: Bool) {
  if not is_right { panic("a result is wrong") }
}

// Returns an entry of the transformations or their inverses that's the longest to print, sign and
// all. No other has more digits.
pub fn longest_entry(transforms: [Transform]) -> Integer {
  var least = Integer(0), greatest = Integer(0)
  for transform in transforms {
    for row in transform.matrix.rows + transform.inverse.rows {
      for entry in row {
        if entry.compare(least) < 0 { least = entry }
        if entry.compare(greatest) > 0 { greatest = entry }
      }
    }
  }

  if "{least}".size > "{greatest}".size { least } else { greatest }
}
