// The machine that the evaluated code is compiled for.

import ./pointer { Byte }

pub type ByteOrder = little | big
pub type PointerSize = Int where 2 <= it <= 8 and it.is_power_of_two()
pub type Alignment = Int where it > 0 and it.is_power_of_two()

pub data Target { pointer_size: PointerSize = 8, byte_order: ByteOrder = :little }

// Whether a pointer can span this many bytes, forward or backward.
pub fn Target.can_span(self, distance: Int) -> Bool {
  if @pointer_size == 8 { return true }
  addresses = 1 << (8 * @pointer_size)
  -addresses < distance < addresses
}

// False only for a piece that no pointer of this target could have.
pub fn Target.has_byte(self, byte: Byte) -> Bool {
  :piece(piece) = byte else return true
  piece.index < @pointer_size and @can_span(piece.pointer.offset)
}

pub fn Target.has_address(self, address: u64) -> Bool {
  @pointer_size == 8 or address >> (8 * @pointer_size) == 0
}

// Why a block or a layout was refused. The target is checked first.
pub type TooLarge =
  | for_target
  | for_budget(Size, Size)  // It has the size that was asked for, and the bytes left.

TooLarge is Shown {
  fn text(self) -> Text {
    match self {
      :for_target => "the object is too large for the target"
      :for_budget(1, left) => "can't allocate 1 byte: the budget has {left} left"
      :for_budget(size, left) => "can't allocate {size} bytes: the budget has {left} left"
    }
  }
}
