// Generated limbs of long numbers.

// Carries and corrections are rare on random limbs, so most of these are extreme.
pub type Limb = zero | one | below_half | half | almost_full | full | other(u64)

// Returns a trimmed magnitude.
pub fn limbs_of(sample: [Limb]) -> List<u64> {
  var limbs = sample.map(bits_of)
  while limbs.last() == 0 { _ = limbs.pop() }
  limbs
}

fn bits_of(limb: Limb) -> u64 {
  match limb {
    :zero => 0
    :one => 1
    :below_half => 0x7fff_ffff_ffff_ffff
    :half => 0x8000_0000_0000_0000
    :almost_full => 0xffff_ffff_ffff_fffe
    :full => 0xffff_ffff_ffff_ffff
    :other(bits) => bits
  }
}
