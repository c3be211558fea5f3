// The steps that a search may still take. Nothing can read how many are left, so a search takes the
// same path whatever its effort, until it stops. That's why more effort never unsettles an answer.

import ./integer { Integer }

pub type Effort { left: Int }

pub data OutOfEffort {}

pub fn Effort.new(steps: Int) -> Effort { Effort { left: steps } }

// Why a search ends.
pub spec fn Effort.remaining(self) -> Int { max(@left, 0) }

// Pays for a multiplication at each entry of a matrix, whose numbers have up to `length` limbs. One
// of small numbers is a step, and longer ones count for about as much longer as they take.
pub fn Effort.spend(edit self, rows: Size, columns: Size, length: Size) fails OutOfEffort {
  claim @remaining() <= (old self).remaining()
  claim if succeeds { @remaining() < (old self).remaining() }

  weight = 1 + 2 * i128(length) + i128(length) * length / 16
  entries = (i128(rows) + 1) * (columns + 1)
  if @left <= 0 or entries > @left / weight { fail OutOfEffort {} }
  @left -= Int(entries * weight)
}

// Moves this many steps into an effort of their own, or all that are left if that's fewer. If such
// a short share runs out, the whole has too, so it can't send a search down another path.
pub fn Effort.set_aside(edit self, steps: Int) -> Effort {
  proved require steps > 0
  claim result.remaining() == min(steps, (old self).remaining())
  claim @remaining() + result.remaining() == (old self).remaining()

  share = min(steps, max(@left, 0))
  @left -= share
  Effort { left: share }
}

// Takes back what's left of a share.
pub fn Effort.take_back(edit self, share: Effort) {
  proved require @remaining() + share.remaining() < 1 << 63
  claim @remaining() == (old self).remaining() + share.remaining()

  @left = max(@left, 0) + max(share.left, 0)
}

// The most limbs that any of the numbers has.
pub fn longest(entries: [Integer]) -> Size {
  var most: Size = 0
  for entry in entries { most = max(most, entry.limb_count()) }
  most
}
