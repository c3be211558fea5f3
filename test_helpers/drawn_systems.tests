// Generated systems with limits.
import random
import ../src/limits { Limit, System }
import ../src/matrix { Matrix, vector }

pub type Few = Int where 0 <= it <= 4

pub data Sketch { unknown_count: Few, equation_count: Few, limit_count: Few, seed: u32 }

// A system in ordinary numbers. An equation's right side is its last entry.
pub data PlainSystem { unknown_count: Size, equations: List<List<Int>>, limits: List<PlainLimit> }
pub data PlainLimit { coefficients: List<Int>, lowest: Int?, highest: Int? }

// Its limits are often narrow, and pass near the origin.
pub fn plain_system_of(sketch: Sketch) -> PlainSystem {
  var rng = random.new(sketch.seed)
  var plain = PlainSystem { unknown_count: sketch.unknown_count, equations: [], limits: [] }
  reach = [1, 3, 9][rng.below(3)]
  for _ in 0..sketch.equation_count / 2 {
    plain.equations.push(draw_row(edit rng, sketch.unknown_count + 1, reach))
  }

  for _ in 0..sketch.limit_count {
    lowest = rng.below(17) - 10
    plain.limits.push(PlainLimit {
      coefficients: draw_row(edit rng, sketch.unknown_count, reach),
      lowest: if rng.below(4) == 0 { none } else { lowest },
      highest: if rng.below(4) == 0 { none } else { lowest + rng.below(3 * reach + 3) - 1 },
    })
  }

  plain
}

pub fn draw_row(edit rng: random.Rng, size: Size, reach: Int) -> List<Int> {
  var row = List<Int>()
  for _ in 0..size { row.push(rng.below(2 * reach + 1) - reach) }
  row
}

pub fn PlainSystem.exact(self) -> System {
  n = @unknown_count
  a = if @equations.is_empty() {
    Matrix.zero(0, n)
  } else {
    Matrix.of(@equations.map(row => copy row[..n]))
  }

  limits = @limits.map(limit => Limit.of(limit.coefficients, limit.lowest, limit.highest))
  System(a, vector(@equations.map(row => row[n])), limits)
}
