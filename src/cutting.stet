// Cuts a set of solutions down to some of its unknowns.

part of solutions

// No unknown has this position, or it was listed twice.
pub data InvalidPosition { position: Int }

pub InvalidPosition is Shown {
  fn text(self) -> Text {
    "position {@position}, counting from 0, doesn't exist or was already listed"
  }
}

// These are just the whole set's vectors, each with only its entries at the positions.
pub spec fn Solutions.are_cut_from(self, whole: Solutions, positions: [Int]) -> Bool {
  every kept: Grid {
    @includes(kept) == (any x: Grid { whole.includes(x) and x.columns(positions) == kept })
  }
}

// The first `count` positions exist, and none of them is repeated.
pub spec fn are_valid(positions: [Int], count: Int, unknown_count: Int) -> Bool {
  count <= positions.size and every k in 0..count {
    0 <= positions[k] < unknown_count and every i in 0..k { positions[i] != positions[k] }
  }
}

pub spec fn is_first_invalid(position: Int, positions: [Int], unknown_count: Int) -> Bool {
  any k in 0..positions.size {
    positions[k] == position
      and are_valid(positions, k, unknown_count)
      and not are_valid(positions, k + 1, unknown_count)
  }
}

// Returns the same solutions with only the unknowns at these positions, in this order. It fails
// with the first position that doesn't exist or was already listed.
pub fn Solutions.keep(self, positions: [Int]) -> Solutions fails InvalidPosition {
  spec columns = @differences.grid().columns(positions)

  claim succeeds == are_valid(positions, positions.size, @particular.size)
  claim if fails InvalidPosition { position } {
    is_first_invalid(position, positions, @particular.size)
  }

  claim if succeeds {
    result.are_cut_from(self, positions) and result.have_unique_coefficients()
  }

  claim if succeeds {
    as_row(result.particular) == as_row(@particular).columns(positions)
  }

  claim if succeeds {
    result.comes_from_form() and result.hermite.transform.turns(columns, result.hermite.form.grid())
  }

  check_positions(positions, @particular.size)

  // Without the other columns, the differences may depend on each other. A basis of their lattice
  // gives each solution just one choice of coefficients again.
  hermite = Hermite.of(@differences.columns(positions))
  cut = Solutions.from_form(entries_at(@particular, positions), hermite)
  proof cut_is_exact(cut, self, positions)
  proof basis_gives_each_once(cut)
  cut
}

fn check_positions(positions: [Int], unknown_count: Size) fails InvalidPosition {
  claim succeeds == are_valid(positions, positions.size, unknown_count)
  claim if fails InvalidPosition { position } {
    is_first_invalid(position, positions, unknown_count)
  }

  var is_listed = List.filled(unknown_count, false)
  for k, position in positions {
    invariant every j in 0..unknown_count {
      is_listed[j] == (any i in 0..k { positions[i] == j })
    }

    if not (0 <= position < unknown_count) or is_listed[position] {
      fail InvalidPosition { position }
    }

    is_listed[position] = true
  }
}
