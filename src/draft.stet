// An argument as a search writes it. It's about one group's unknowns, and its assumptions don't
// have their final numbers, so joining.stet has to rewrite it before it's evidence.

import ./evidence { Fact, Inequality }
import ./integer { Integer }

// Why an inequality holds: it's an equation or a limit of the system, it's at this position among
// the draft's own assumptions, or it asks for a better solution than the best that the search
// found.
pub type Reason = given(Fact) | assumed(Size) | better_than_best

pub data DraftTerm { weight: Integer, reason: Reason }

// These mean what a Line's cases do.
pub type DraftLine = assume(Inequality) | contradiction(List<DraftTerm>)

pub type Draft {
  pub readonly width: Size,
  pub readonly lines: List<DraftLine> = [],
  // An entry for each assumption that a check would have in its list after these lines.
  is_reversed: List<Bool> = [],
}
  claim every line in @lines {
    if line is :assume(inequality) { inequality.coefficients.size == @width }
  }

pub fn Draft.new(width: Size) -> Draft {
  claim result.width == width

  Draft { width }
}

// Returns how to cite the assumption, and later its reverse.
pub fn Draft.assume(edit self, inequality: Inequality) -> Reason {
  proved require inequality.coefficients.size == @width
  claim @width == old @width

  position = @is_reversed.size
  @lines.push(:assume(inequality))
  @is_reversed.push(false)
  :assumed(position)
}

// Closes a case, and moves on to the next as a check does.
pub fn Draft.contradict(edit self, take terms: List<DraftTerm>) {
  claim @width == old @width

  @lines.push(:contradiction(terms))
  while @is_reversed.pop() is some(was_reversed) {
    if not was_reversed {
      @is_reversed.push(true)
      break
    }
  }
}
