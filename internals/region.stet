// The bytes of one or more blocks, each of which is unset, a number, or a piece of a pointer. The
// raw bytes are private, so no other module can mistake an unset byte or a piece for a number.
//
// The bytes are grouped in cells of 8. A cell with no numbers may be *packed*: it then holds the
// first pieces of one pointer, usually all of them, and its other bytes are unset. Any other piece
// is *loose*, and is kept in the table. So most reads, writes and copies only touch their own
// cells.
//
// This file has the type, and the helpers for cells that its parts in region/ share.

part region/reads, region/writes, region/copies, region/retired, region/quick, region/walks
part region/meaning, proofs/region

import ./bitmap {
  bits_in_cell, cell_size, has_all, is_set_at, most_short_size, next_gap, put_range, put_short,
  set_range, shifted,
}
import ./bits { line_size, low_bits, lowest_bit }
import ./moves { move_across, move_within }
import ./packed { cut_to, is_packed, is_whole, pack, packed_byte, piece_count, pointer_in }
import ./pieces { Pieces, CopiedShare, Untrimmed, are_before, copied_holder }
import ./pointer {
  Byte, Piece, Pointer, Range, Relocation, are_in_order, are_runs, is_in_ranges, is_relocated,
}
import ./scalar { byte_in_order, low_bytes, store_bits }
import ./target { ByteOrder, PointerSize }

// `is_number` has a bit for each byte. Outside a packed cell, `bytes` has 0 for an unset byte, and
// a loose piece's index plus 1. So fresh memory is unset, and no such cell looks packed.
pub type Region { pub readonly size: Size, bytes: List<u8>, is_number: List<u8>, loose: Pieces }
  where bytes.size == is_number.size * cell_size and size <= bytes.size < size + cell_size
  // No byte is two things at once, and the table has exactly the loose pieces.
  claim is_sound(@bytes, @is_number, @loose)

pub fn Region.new(size: Size) -> Region {
  claim result.size == size
  claim every i in 0..size.round_up(cell_size) { result.content(i) == :unset }

  cells = size.ceil_div(cell_size)
  bytes = List.filled(cells * cell_size, u8(0))
  Region { size, bytes, is_number: List.filled(cells, u8(0)), loose: Pieces() }
}

// Adds unset bytes at the end.
pub fn Region.grow_to(edit self, size: Size) {
  require size >= @size
  claim @size == size
  claim every i in 0..size {
    @content(i)
      == if i < (old @size).round_up(cell_size) { (old self).content(i) } else { some(Byte.unset) }
  }

  cells = size.ceil_div(cell_size)
  @bytes.grow_to(cells * cell_size, 0)
  @is_number.grow_to(cells, 0)
  @size = size
  proof grew(old self, @bytes, @is_number)
}

inline fn Region.word(self, cell: Size) -> u64 {
  require cell < @is_number.size
  claim result == word_in(@bytes, cell)

  @bytes.load_le64(cell * cell_size)
}

inline fn set_word(edit bytes: [u8], cell: Size, word: u64) {
  spec start = cell * cell_size

  require cell * cell_size + 8 <= bytes.size
  claim word_in(bytes, cell) == word
  claim every i in 0..bytes.size {
    bytes[i] == if start <= i < start + 8 { byte_of(word, i - start) } else { (old bytes)[i] }
  }

  bytes.store_le64(cell * cell_size, word)
}

inline fn Region.has_packed(self, cell: Size) -> Bool {
  require cell < @is_number.size
  claim result == is_in_packed(@bytes, @is_number, cell * cell_size)

  @is_number[cell] == 0 and is_packed(@word(cell))
}

// Which bytes of a cell are pieces.
inline fn Region.piece_bits(self, cell: Size) -> u8 {
  require cell < @is_number.size
  claim every i in cell * cell_size..cell * cell_size + 8 {
    has_bit(result, i % cell_size) == (@content(i) is some(:piece(_)))
  }

  proof cell_contents(self, cell)
  if @has_packed(cell) { return u8.wrap(low_bits(piece_count(@word(cell)))) }
  u8.wrap(@loose.present.line(cell / 8) >> (cell % 8 * 8))
}

inline fn Region.unset_bits(self, cell: Size) -> u8 {
  require cell < @is_number.size
  claim every i in cell * cell_size..cell * cell_size + 8 {
    has_bit(result, i % cell_size) == (@content(i) == :unset)
  }

  proof cell_contents(self, cell)
  ~(@is_number[cell] | @piece_bits(cell))
}

fn Region.has_loose(self, at: Size, size: Size) -> Bool {
  require at + size <= @size
  claim result or every i in at..at + size { @loose.holder(i) is none }

  @loose.present.first_in(at, at + size) is not none
}

// A word with ones in the bytes of a cell that `bits` has.
inline fn byte_mask(bits: u8) -> u64 {
  claim every k in 0..8 {
    byte_of(result, k) == if has_bit(bits, k) { 0xff } else { 0 }
  }

  byte_masks[bits]
}

const byte_masks: List<u64> = List.filled_by(256, bits => {
  List.filled_by(8, i => if (bits >> i) & 1 == 1 { u8(0xff) } else { 0 }).load_le64(0)
})

// The functions that do only a part of an edit take fields, since a Region has to be sound whenever
// it's passed.

// Takes the pieces in start..end out of the table, with no call if it has none that far along.
inline fn erase_any(edit loose: Pieces, start: Size, end: Size) {
  claim every i: Int {
    loose.holder(i) == if start <= i < end { none } else { (old loose).holder(i) }
  }

  if loose.present.may_reach(start) { loose.erase(start, end) }
}

// Unpacks the cells that start..end covers only a part of.
inline fn Region.unpack_edges(edit self, start: Size, end: Size) {
  require start <= end <= @size
  claim @is_same_outside(old self, 0, 0) and @has_free_edges(start, end)

  for edge in [start, end] {
    if edge % cell_size != 0 and @has_packed(edge / cell_size) { @unpack(edge / cell_size) }
  }
}

fn Region.unpack(edit self, cell: Size) {
  require cell < @is_number.size
  proved require is_in_packed(@bytes, @is_number, cell * cell_size)
  claim @is_same_outside(old self, 0, 0)
  claim every i: Int {
    is_in_packed(@bytes, @is_number, i)
      == (i / cell_size != cell and is_in_packed(old @bytes, old @is_number, i))
  }

  proof cell_contents(self, cell)
  loosen(edit @bytes, edit @loose, cell * cell_size, @word(cell), 0, cell_size)
  proof wrote_unpacked(old self, @bytes, @is_number, @loose, cell * cell_size, cell * cell_size + 8)
}

// Writes the bytes `first..end` of a packed word at `at`, with its pieces loose.
fn loosen(edit bytes: [u8], edit loose: Pieces, at: Size, word: u64, first: u8, end: u8) {
  require first < end <= cell_size, at + end - first <= bytes.size
  spec pieces_end = at + min(piece_count(word), end) - first

  claim every i in 0..bytes.size {
    bytes[i]
      == if at <= i < pieces_end {
        i - at + first + 1
      } else if at <= i < at + end - first {
        0
      } else {
        Int((old bytes)[i])
      }
  }

  claim every i: Int {
    loose.holder(i)
      == if at <= i < pieces_end { some(pointer_in(word)) } else { (old loose).holder(i) }
  }

  count = piece_count(word)
  for index in first..end {
    bytes[at + index - first] = if index < count { index + 1 } else { 0 }
  }

  if first < count {
    loose.put(at, low_bits(min(count, end) - first), pointer_in(word))
  }
}
