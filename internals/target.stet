// The machine that the evaluated code is compiled for.

import ./pointer { Byte }

pub type ByteOrder = little | big
pub type PointerSize = Int where 2 <= it <= 8 and it.is_power_of_two()
pub type Alignment = Int where it > 0 and it.is_power_of_two()

pub data Target { pointer_size: PointerSize = 8, byte_order: ByteOrder = :little }

// Whether a pointer can span this many bytes, forward or backward.
pub fn Target.can_span(self, distance: Int) -> Bool {
  if @pointer_size == 8 { return true }
  addresses = 1 << (8 * @pointer_size)
  -addresses < distance < addresses
}

// False only for a piece that no pointer of this target could have.
pub fn Target.has_byte(self, byte: Byte) -> Bool {
  :piece(piece) = byte else return true
  piece.index < @pointer_size and @can_span(piece.pointer.offset)
}

pub fn Target.has_address(self, address: u64) -> Bool {
  @pointer_size == 8 or address >> (8 * @pointer_size) == 0
}

// A block or a layout would be larger than the target can address.
pub data TooLarge {}

TooLarge is Shown {
  fn text(self) -> Text { "the object is too large for the target" }
}
