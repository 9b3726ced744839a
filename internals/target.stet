// The machine that the evaluated code is compiled for.

import ./pointer { Byte }

pub type ByteOrder = little | big
pub type PointerSize = Int where 2 <= it <= 8 and it.is_power_of_two()
pub type Alignment = Int where it > 0 and it.is_power_of_two()

// Any number from 0 up, so that the largest Int can stand for no limit.
pub type ByteCount = Int where it >= 0

pub data Target { pointer_size: PointerSize = 8, byte_order: ByteOrder = :little }

// Whether a pointer can span this many bytes, forward or backward.
pub fn Target.can_span(self, distance: Int) -> Bool {
  if @pointer_size == 8 { return true }
  addresses = 1 << (8 * @pointer_size)
  -addresses < distance < addresses
}

// Refuses a number of bytes that no block or layout can have on this target.
pub fn Target.checked_size(self, bytes: i128) -> Size fails TooLarge {
  claim if @has_size(bytes) { succeeds and result == bytes } else { fails TooLarge.for_target }

  size = Size.of(bytes) else fail TooLarge.for_target
  if not @can_span(size) { fail TooLarge.for_target }
  size
}

// The same rule, for the claims. It's never compiled.
pub spec fn Target.has_size(self, bytes: Int) -> Bool {
  0 <= bytes <= 1 << 56 and bytes < 1 << (8 * @pointer_size)
}

pub inline fn checked_alignment(alignment: Int) -> Alignment fails TooLarge {
  if not alignment.is_power_of_two() { fail TooLarge.bad_alignment(alignment) }
  alignment
}

// False only for a piece that no pointer of this target could have.
pub fn Target.has_byte(self, byte: Byte) -> Bool {
  :piece(piece) = byte else return true
  piece.index < @pointer_size and @can_span(piece.pointer.offset)
}

pub fn Target.has_address(self, address: u64) -> Bool {
  @pointer_size == 8 or address >> (8 * @pointer_size) == 0
}

// Why a block or a layout was refused. The cases are checked in this order.
pub type TooLarge =
  | bad_alignment(Int)
  | for_target
  | for_budget(Size, Size)  // It has the size that was asked for, and the bytes left.

TooLarge is Shown {
  fn text(self) -> Text {
    match self {
      :bad_alignment(alignment) => "the alignment {alignment} isn't a power of two"
      :for_target => "the object is too large for the target"
      :for_budget(1, left) => "can't allocate 1 byte: the budget has {left} left"
      :for_budget(size, left) => "can't allocate {size} bytes: the budget has {left} left"
    }
  }
}
