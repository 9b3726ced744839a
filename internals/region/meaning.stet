// What a region's raw bytes, bits and table stand for. The claims are written in terms of these
// definitions, which are never compiled and don't call the code that reads a region.

part of region

// What a byte is, or none if it's outside the region's cells.
pub spec fn Region.content(self, at: Int) -> Byte? { content_in(@bytes, @is_number, @loose, at) }

// Whether the `width` bytes at `at` are the pieces of `pointer`, in order.
pub spec fn Region.spells(self, at: Int, width: Int, pointer: Pointer) -> Bool {
  every i in at..at + width { is_piece(@content(i), pointer, i - at) }
}

pub spec fn is_piece(byte: Byte?, pointer: Pointer, index: Int) -> Bool {
  byte is some(:piece(piece)) and piece.pointer == pointer and piece.index == index
}

// Whether a region is as it was, apart from the bytes in start..end.
pub spec fn Region.is_same_outside(self, before: Region, start: Int, end: Int) -> Bool {
  @size == before.size and every i: Int { start <= i < end or @content(i) == before.content(i) }
}

// Whether the bytes from `at` to the next cell are unset.
pub spec fn Region.ends_unset(self, at: Int) -> Bool {
  every i in at..(at + 7) / cell_size * cell_size { @content(i) == :unset }
}

// Whether a byte is a number, or is unset outside a packed cell.
spec fn Region.is_plain(self, at: Int) -> Bool {
  not is_in_packed(@bytes, @is_number, at) and @loose.holder(at) is none
}

spec fn Region.has_no_loose(self, first: Int, count: Int) -> Bool {
  every i in first * cell_size..(first + count) * cell_size { @loose.holder(i) is none }
}

// Whether some cells are as `retire` leaves them: one of numbers, and the rest unset.
pub spec fn Region.is_retired(self, first: Int, count: Int) -> Bool {
  every i in first * cell_size..(first + count) * cell_size {
    if i < (first + 1) * cell_size {
      @content(i) is some(:number(_))
    } else {
      @content(i) == :unset
    }
  }
}

// The number in the first four bytes of a cell.
pub spec fn Region.link(self, cell: Int) -> Int {
  at = cell * cell_size
  number_or_zero(@content(at))
    + 0x100 * number_or_zero(@content(at + 1))
    + 0x1_0000 * number_or_zero(@content(at + 2))
    + 0x100_0000 * number_or_zero(@content(at + 3))
}

pub spec fn number_or_zero(byte: Byte?) -> Int {
  if byte is some(:number(number)) { number } else { 0 }
}

// Whether `ranges` are the runs of unset bytes among the `size` at `start`.
pub spec fn Region.lists_unset(self, start: Int, size: Int, ranges: [Range]) -> Bool {
  are_runs(ranges, size)
    and every i in 0..size { is_in_ranges(ranges, i) == (@content(start + i) == :unset) }
}

// Whether `relocations` are whole pointers, and have all the pieces among the `size` bytes at
// `start`.
pub spec fn Region.lists_pointers(
  self,
  start: Int,
  size: Int,
  width: Int,
  relocations: [Relocation],
) -> Bool {
  are_in_order(relocations, width, size)
    and (every relocation in relocations {
      @spells(start + relocation.offset, width, relocation.pointer)
    })
    and every i in 0..size {
      @content(start + i) is not some(:piece(_)) or is_relocated(relocations, width, i)
    }
}

// Whether `bytes` are the numbers at `start`, with a zero for any other byte.
pub spec fn Region.exports_as(self, start: Int, bytes: [u8]) -> Bool {
  every i, byte in bytes { byte == number_or_zero(@content(start + i)) }
}

// Whether the byte at `offset` is a piece, but not of a whole pointer in the `size` bytes at
// `start`.
pub spec fn Region.is_leftover(self, start: Int, size: Int, width: Int, offset: Int) -> Bool {
  some(:piece(piece)) = @content(start + offset) else return false
  first = offset - piece.index
  not (piece.index < width
    and 0 <= first <= size - width
    and @spells(start + first, width, piece.pointer))
}

// Whether an offset is 0, or comes just after a pointer's last piece.
pub spec fn Region.follows_pointer(self, start: Int, width: Int, offset: Int) -> Bool {
  offset == 0 or (@content(start + offset - 1) is some(:piece(piece)) and piece.index == width - 1)
}

// Whether the only pieces in start..end are packed pointers, which are whole and `width` long.
pub spec fn Region.is_tidy(self, start: Int, end: Int, width: Int) -> Bool {
  every i in start..end {
    @loose.holder(i) is none
      and if is_in_packed(@bytes, @is_number, i) {
        width == cell_size and is_whole(word_in(@bytes, i / cell_size))
      }
  }
}

// The rest take a region's fields, so that they can describe one that's partway through a change.

spec fn content_in(bytes: [u8], is_number: [u8], loose: Pieces, at: Int) -> Byte? {
  opaque

  if not 0 <= at < bytes.size { return none }
  if is_in_packed(bytes, is_number, at) {
    return packed_byte(word_in(bytes, at / cell_size), at % cell_size)
  }

  unpacked_byte(bytes, is_number, loose, at)
}

spec fn unpacked_byte(bytes: [u8], is_number: [u8], loose: Pieces, at: Int) -> Byte {
  require 0 <= at < bytes.size

  if is_set_at(is_number, at) { return :number(bytes[at]) }
  pointer = loose.holder(at) else return :unset
  :piece(Piece { pointer, index: bytes[at] -% 1 })
}

spec fn is_sound(bytes: [u8], is_number: [u8], loose: Pieces) -> Bool {
  opaque

  every at: Int { is_sound_at(bytes, is_number, loose, at) }
}

// Whether a byte is just one thing: a part of a packed cell, a number, a loose piece or unset.
spec fn is_sound_at(bytes: [u8], is_number: [u8], loose: Pieces, at: Int) -> Bool {
  if not 0 <= at < bytes.size { return loose.holder(at) is none }
  if is_in_packed(bytes, is_number, at) {
    return not is_set_at(is_number, at) and loose.holder(at) is none
  }

  is_unpacked(bytes, is_number, loose, at)
}

// Whether a byte has one of the forms that it can have outside a packed cell.
spec fn is_unpacked(bytes: [u8], is_number: [u8], loose: Pieces, at: Int) -> Bool {
  require 0 <= at < bytes.size

  if is_set_at(is_number, at) { return loose.holder(at) is none }
  if loose.holder(at) is none { bytes[at] == 0 } else { 1 <= bytes[at] <= cell_size }
}

// A cell's last byte tells whether it's packed.
spec fn is_in_packed(bytes: [u8], is_number: [u8], at: Int) -> Bool {
  last = at / cell_size * cell_size + 7
  0 <= at and last < bytes.size and bytes[last] >= 0x80 and not is_set_at(is_number, last)
}

spec fn word_in(bytes: [u8], cell: Int) -> u64 {
  opaque

  require 0 <= cell, cell * cell_size + 8 <= bytes.size

  bytes.load_le64(cell * cell_size)
}

// These say what a copy's metadata stands for. Its offsets count from the start of its range.

// Whether a copy of start..end, to position `to` of a cell, cuts the packed cell that has `at`.
spec fn Region.is_cut(self, at: Int, start: Int, end: Int, to: Int) -> Bool {
  is_in_packed(@bytes, @is_number, at)
    and not (start % cell_size == to and is_cell_within(at, start, end))
}

// Whether `cuts` has the bytes before `done` that such a copy cuts, and no others.
spec fn Region.lists_cuts(self, cuts: [Cut], start: Int, end: Int, to: Int, done: Int) -> Bool {
  every i: Int {
    if start <= i < done and @is_cut(i, start, end, to) {
      word = word_in(@bytes, i / cell_size)
      cut_byte(cuts, i - start) == loose_byte(word, i % cell_size)
        and cut_holder(cuts, i - start)
          == if i % cell_size < piece_count(word) { some(pointer_in(word)) } else { none }
    } else {
      cut_byte(cuts, i - start) is none and cut_holder(cuts, i - start) is none
    }
  }
}

// The raw byte that some cuts leave at an offset, if any of them covers it.
spec fn cut_byte(cuts: [Cut], offset: Int) -> u8? {
  last = try cuts.last()
  index = offset - last.offset + last.first
  if last.first <= index < last.end { return loose_byte(last.word, index) }
  cut_byte(cuts[..cuts.size - 1], offset)
}

spec fn cut_holder(cuts: [Cut], offset: Int) -> Pointer? {
  last = try cuts.last()
  index = offset - last.offset + last.first
  if last.first <= index < min(last.end, piece_count(last.word)) { return pointer_in(last.word) }
  cut_holder(cuts[..cuts.size - 1], offset)
}

// The raw byte that a packed word's byte becomes when it's loosened.
spec fn loose_byte(word: u64, index: Int) -> u8 {
  require 0 <= index < cell_size

  if index < piece_count(word) { u8(index + 1) } else { 0 }
}

spec fn Metadata.has_number(self, at: Int) -> Bool {
  @is_number.is_empty() or is_set_at(@is_number, at)
}

// Whether the metadata is for `size` bytes that begin at position `to` of a cell.
spec fn Metadata.fits(self, to: Int, size: Int) -> Bool {
  if @is_number.is_empty() { return @loose.is_empty() and @cuts.is_empty() }
  to + size <= @is_number.size * cell_size
    and are_before(@loose, size)
    and every cut in @cuts { cut.offset + cut.end - cut.first <= size }
}
