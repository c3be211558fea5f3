// The steps that a search may still take. Nothing can read how many are left, so a search takes the
// same path whatever its effort, until it stops. That's why more effort never unsettles an answer.

import ./integer { Integer }

pub type Effort { left: Int }

pub data OutOfEffort {}

pub fn Effort.new(steps: Int) -> Effort { Effort { left: steps } }

// Why a search ends.
pub spec fn Effort.remaining(self) -> Int { max(@left, 0) }

// Pays for a multiplication at each entry of a matrix, whose numbers have up to `length` limbs. One
// of small numbers is a step, and longer ones count for about as much longer as they take.
pub fn Effort.spend(edit self, rows: Size, columns: Size, length: Size) fails OutOfEffort {
  claim @remaining() <= (old self).remaining()
  claim if succeeds { @remaining() < (old self).remaining() }

  weight = 1 + 2 * i128(length) + i128(length) * length / 16
  entries = (i128(rows) + 1) * (columns + 1)
  if @left <= 0 or entries > @left / weight { fail OutOfEffort {} }
  @left -= Int(entries * weight)
}

// The most limbs that any of the numbers has.
pub fn longest(entries: [Integer]) -> Size {
  var most: Size = 0
  for entry in entries { most = max(most, entry.limb_count()) }
  most
}
