// Which pointers own the bytes of one line.

import ./bits { is_set }
import ./pointer { Pointer }

pub data Share { pointer: Pointer, bits: u64 }

pub type Line { pub readonly shares: List<Share> = [] }
  // A byte has one owner at most, and a pointer has one share at most.
  claim every i, one in @shares {
    every j, other in @shares {
      i == j or (one.bits & other.bits == 0 and one.pointer != other.pointer)
    }
  }

pub spec fn Line.holder(self, bit: Int) -> Pointer? {
  opaque

  claim every share in @shares {
    if has_bit(share.bits, bit) { result == share.pointer }
  }

  claim result is none or any share in @shares { has_bit(share.bits, bit) }

  @shares.first_where(share => has_bit(share.bits, bit))?.pointer
}

pub fn Line.new() -> Line {
  claim every bit: Int { result.holder(bit) is none }

  Line {}
}

pub fn Line.owner(self, bit: Int) -> Pointer? {
  require 0 <= bit < 64
  claim result == @holder(bit)

  @shares.first_where(share => is_set(share.bits, bit))?.pointer
}

pub fn Line.bits_of(self, pointer: Pointer) -> u64 {
  claim every bit in 0..64 { has_bit(result, bit) == (@holder(bit) == pointer) }

  @shares.first_where(share => share.pointer == pointer)?.bits else 0
}

// Takes bytes away from whoever has them.
pub fn Line.release(edit self, bits: u64) {
  claim every bit: Int {
    @holder(bit) == if has_bit(bits, bit) { none } else { (old self).holder(bit) }
  }

  for edit share in @shares { share.bits &= ~bits }
  @shares.retain(share => share.bits != 0)
}

pub fn Line.trim(edit self) {
  claim every bit: Int { @holder(bit) == (old self).holder(bit) }

  @shares.shrink_to_fit()
}

// Gives a pointer some bytes that nobody has.
pub fn Line.give(edit self, bits: u64, pointer: Pointer) {
  proved require every bit in 0..64 { not has_bit(bits, bit) or @holder(bit) is none }
  claim every bit: Int {
    @holder(bit) == if has_bit(bits, bit) { some(pointer) } else { (old self).holder(bit) }
  }

  if @shares.find_where(share => share.pointer == pointer) is some(found) {
    @shares[found].bits |= bits
  } else {
    @shares.push(Share { pointer, bits })
  }
}
