// What a region's raw bytes, bits and table stand for. The claims are written in terms of these
// definitions, which are never compiled and don't call the code that reads a region.

part of region

// What a byte is, or none if it's outside the region's cells.
pub spec fn Region.content(self, at: Int) -> Byte? { content_in(@bytes, @is_number, @loose, at) }

// Whether the `width` bytes at `at` are the pieces of `pointer`, in order.
pub spec fn Region.spells(self, at: Int, width: Int, pointer: Pointer) -> Bool {
  every i in at..at + width { is_piece(@content(i), pointer, i - at) }
}

pub spec fn is_piece(byte: Byte?, pointer: Pointer, index: Int) -> Bool {
  byte is some(:piece(piece)) and piece.pointer == pointer and piece.index == index
}

// Whether a region is as it was, apart from the bytes in start..end.
pub spec fn Region.is_same_outside(self, before: Region, start: Int, end: Int) -> Bool {
  @size == before.size and every i: Int { start <= i < end or @content(i) == before.content(i) }
}

// Whether some cells are as `retire` leaves them: one of numbers, and the rest unset.
pub spec fn Region.is_retired(self, first: Int, count: Int) -> Bool {
  every i in first * cell_size..(first + count) * cell_size {
    if i < (first + 1) * cell_size {
      @content(i) is some(:number(_))
    } else {
      @content(i) == :unset
    }
  }
}

// The number in the first four bytes of a cell.
pub spec fn Region.link(self, cell: Int) -> Int {
  at = cell * cell_size
  number_or_zero(@content(at))
    + 0x100 * number_or_zero(@content(at + 1))
    + 0x1_0000 * number_or_zero(@content(at + 2))
    + 0x100_0000 * number_or_zero(@content(at + 3))
}

pub spec fn number_or_zero(byte: Byte?) -> Int {
  if byte is some(:number(number)) { number } else { 0 }
}

// The rest take a region's fields, so that they can describe one that's partway through a change.

spec fn content_in(bytes: [u8], is_number: [u8], loose: Pieces, at: Int) -> Byte? {
  opaque

  if not 0 <= at < bytes.size { return none }
  if is_in_packed(bytes, is_number, at) {
    return packed_byte(word_in(bytes, at / cell_size), at % cell_size)
  }

  unpacked_byte(bytes, is_number, loose, at)
}

spec fn unpacked_byte(bytes: [u8], is_number: [u8], loose: Pieces, at: Int) -> Byte {
  require 0 <= at < bytes.size

  if is_marked(is_number, at) { return :number(bytes[at]) }
  pointer = loose.holder(at) else return :unset
  :piece(Piece { pointer, index: bytes[at] -% 1 })
}

spec fn is_sound(bytes: [u8], is_number: [u8], loose: Pieces) -> Bool {
  opaque

  every at: Int { is_sound_at(bytes, is_number, loose, at) }
}

// Whether a byte is just one thing: a part of a packed cell, a number, a loose piece or unset.
spec fn is_sound_at(bytes: [u8], is_number: [u8], loose: Pieces, at: Int) -> Bool {
  if not 0 <= at < bytes.size { return loose.holder(at) is none }
  if is_in_packed(bytes, is_number, at) {
    return not is_marked(is_number, at) and loose.holder(at) is none
  }

  is_unpacked(bytes, is_number, loose, at)
}

// Whether a byte has one of the forms that it can have outside a packed cell.
spec fn is_unpacked(bytes: [u8], is_number: [u8], loose: Pieces, at: Int) -> Bool {
  require 0 <= at < bytes.size

  if is_marked(is_number, at) { return loose.holder(at) is none }
  if loose.holder(at) is none { bytes[at] == 0 } else { 1 <= bytes[at] <= cell_size }
}

// A cell's last byte tells whether it's packed.
spec fn is_in_packed(bytes: [u8], is_number: [u8], at: Int) -> Bool {
  last = at / cell_size * cell_size + 7
  0 <= at and last < bytes.size and bytes[last] >= 0x80 and not is_marked(is_number, last)
}

spec fn word_in(bytes: [u8], cell: Int) -> u64 {
  opaque

  require 0 <= cell, cell * cell_size + 8 <= bytes.size

  bytes.load_le64(cell * cell_size)
}
