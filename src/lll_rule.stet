// What LLL's input and result have to be, as a textbook has it. None of this is compiled.

part lemmas/lll_rule

import ./grid { Grid }
import ./minors { clearing_weights, cleared, has_volumes, volume }

// The only combination of the first `count` rows that's zero is the one that uses none of them.
// Whole weights are enough to ask about, since fractions could be multiplied up.
pub spec fn are_independent(a: Grid, count: Int) -> Bool {
  opaque

  every weights: Grid { not is_relation(weights, a, count) }
}

pub spec fn is_relation(weights: Grid, a: Grid, count: Int) -> Bool {
  weights.is_sized(1, a.height)
    and (any i in 0..a.height { weights.at(0, i) != 0 })
    and (every i in count..a.height { weights.at(0, i) == 0 })
    and (every j in 0..a.width { weights.times(a).at(0, j) == 0 })
}

pub spec fn is_first_dependent(a: Grid, row: Int) -> Bool {
  row < a.height and are_independent(a, row) and not are_independent(a, row + 1)
}
