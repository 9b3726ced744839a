// Short ways to do the usual accesses, which stay inside a cell or move whole ones. Each returns
// none or false, and changes nothing, if it meets anything else. The caller then takes the general
// way.

part of region

pub type ScalarSize = Int where 1 <= it <= 8

// The bytes at `at` as a little-endian number, if they're all numbers in one cell.
pub inline fn Region.quick_bits(self, at: Size, size: ScalarSize) -> u64? {
  claim if result is some(bits) {
    bits == low_bytes(bits, size)
      and every i in at..at + size { @content(i) == :number(byte_of(bits, i - at)) }
  }

  (cell, index) = (at / cell_size, at % cell_size)
  wanted = low_masks[size]
  if cell >= @is_number.size or (@is_number[cell] >> index) & wanted != wanted { return none }
  proof cell_contents(self, cell)
  prove index + size <= cell_size
    and every k in index..index + size { has_bit(@is_number[cell], k) }
  bytes_of(@word(cell), index, size)
}

// The `size` bytes of a word that begin at `index`.
inline fn bytes_of(word: u64, index: Size, size: ScalarSize) -> u64 {
  require index < cell_size
  claim result == low_bytes(result, size)
  claim every k in 0..min(size, 8 - index) { byte_of(result, k) == byte_of(word, index + k) }

  (word >> (8 * index)) & byte_mask(low_masks[size])
}

// The whole pointer that's packed in a cell.
pub inline fn Region.quick_pointer(self, cell: Size) -> Pointer? {
  claim if result is some(pointer) { @spells(cell * cell_size, cell_size, pointer) }

  if cell >= @is_number.size or @is_number[cell] != 0 { return none }
  proof cell_contents(self, cell)
  word = @word(cell)
  if is_whole(word) { pointer_in(word) } else { none }
}

// Writes the low `size` bytes of `bits`, in little-endian order.
pub inline fn Region.quick_write_bits(edit self, at: Size, size: ScalarSize, bits: u64) -> Bool {
  claim if result {
    every i in at..at + size { @content(i) == :number(byte_of(bits, i - at)) }
  } else {
    identical(self, old self)
  }

  claim @is_same_outside(old self, at, at + size)

  (cell, index) = (at / cell_size, at % cell_size)
  wanted = Int(low_masks[size]) << index
  if wanted > 0xff or cell >= @is_number.size { return false }
  prove index + size <= cell_size
    and every k in 0..8 { has_bit(u8(wanted), k) == (index <= k < index + size) }
  proof cell_contents(self, cell)
  if @has_pieces(cell) and not (size == cell_size and @has_packed(cell)) { return false }
  (word, numbers) = (@word(cell), @is_number[cell])
  set_word(edit @bytes, cell, with_bytes(word, bits, index, u8(wanted)))
  @is_number[cell] = numbers | u8(wanted)
  proof wrote_unpacked(old self, @bytes, @is_number, @loose, at, at + size)
  true
}

// Moves `bits` up by `index` bytes, and puts the `wanted` ones in a word.
inline fn with_bytes(word: u64, bits: u64, index: Size, wanted: u8) -> u64 {
  require index < cell_size
  claim every k in 0..8 {
    if not has_bit(wanted, k) {
      byte_of(result, k) == byte_of(word, k)
    } else if k >= index {
      byte_of(result, k) == byte_of(bits, k - index)
    }
  }

  word ^ ((word ^ (bits <<% (8 * index))) & byte_mask(wanted))
}

// Fills a cell with a packed word.
pub inline fn Region.quick_write_packed(edit self, cell: Size, word: u64) -> Bool {
  proved require is_whole(word)
  claim if result {
    @spells(cell * cell_size, cell_size, pointer_in(word))
  } else {
    identical(self, old self)
  }

  claim @is_same_outside(old self, cell * cell_size, cell * cell_size + 8)

  if cell >= @is_number.size { return false }
  if @loose.present.line(cell / 8) != 0 { return false }
  set_word(edit @bytes, cell, word)
  @is_number[cell] = 0
  proof wrote_packed(old self, @bytes, @is_number, @loose, cell)
  true
}

// A piece has to begin an empty cell, or come next in a packed one. So a pointer that's copied byte
// by byte doesn't need the table.
pub inline fn Region.quick_write_byte(edit self, at: Size, byte: Byte) -> Bool {
  claim if result { @content(at) == byte } else { identical(self, old self) }
  claim @is_same_outside(old self, at, at + 1)

  (cell, index) = (at / cell_size, at % cell_size)
  if cell >= @is_number.size { return false }
  proof cell_contents(self, cell)
  match byte {
    :number(number) => @quick_write_bits(at, 1, number)
    :unset => (@is_number[cell] >> index) & 1 == 0 and not @has_pieces(cell)
    :piece(piece) => {
      whole = pack(piece.pointer) else return false
      before = if index == 0 { 0 } else { cut_to(whole, index) }
      if piece.index != index or @is_number[cell] != 0 or @word(cell) != before { return false }
      prove every i in cell * cell_size..cell * cell_size + 8 {
        @loose.holder(i) is none
          and @content(i) == if i < at { packed_byte(whole, i % cell_size) } else { Byte.unset }
      }

      set_word(edit @bytes, cell, cut_to(whole, index + 1))
      proof wrote_packed(old self, @bytes, @is_number, @loose, cell)
      true
    }
  }
}

pub inline fn Region.quick_copy_from(
  edit self,
  to: Size,
  source: Region,
  from: Size,
  count: Size,
) -> Bool {
  claim if result {
    every i in to * cell_size..(to + count) * cell_size {
      @content(i) == source.content(i + (from - to) * cell_size)
    }
  } else {
    identical(self, old self)
  }

  claim @is_same_outside(old self, to * cell_size, (to + count) * cell_size)

  if not @is_movable(to, count) or not source.is_movable(from, count) { return false }
  with_constant(count, cells => @move_cells_from(to, source, from, cells))
}

pub inline fn Region.quick_copy_within(edit self, to: Size, from: Size, count: Size) -> Bool {
  claim if result {
    every i in to * cell_size..(to + count) * cell_size {
      @content(i) == (old self).content(i + (from - to) * cell_size)
    }
  } else {
    identical(self, old self)
  }

  claim @is_same_outside(old self, to * cell_size, (to + count) * cell_size)

  if not @is_movable(to, count) or not @is_movable(from, count) { return false }
  with_constant(count, cells => @move_cells(to, from, cells))
}

inline fn Region.move_cells_from(edit self, to: Size, source: Region, from: Size, count: Size) {
  require to + count <= @is_number.size, from + count <= source.is_number.size
  proved require @has_no_loose(to, count) and source.has_no_loose(from, count)
  claim every i in to * cell_size..(to + count) * cell_size {
    @content(i) == source.content(i + (from - to) * cell_size)
  }

  claim @is_same_outside(old self, to * cell_size, (to + count) * cell_size)

  @bytes[to * cell_size..(to + count) * cell_size].copy_from(
    source.bytes[from * cell_size..(from + count) * cell_size]
  )
  @is_number[to..to + count].copy_from(source.is_number[from..from + count])
  proof copied_cells(old self, source, @bytes, @is_number, to, from, count)
}

inline fn Region.move_cells(edit self, to: Size, from: Size, count: Size) {
  require to + count <= @is_number.size, from + count <= @is_number.size
  proved require @has_no_loose(to, count) and @has_no_loose(from, count)
  claim every i in to * cell_size..(to + count) * cell_size {
    @content(i) == (old self).content(i + (from - to) * cell_size)
  }

  claim @is_same_outside(old self, to * cell_size, (to + count) * cell_size)

  @bytes.copy_items(from * cell_size, to * cell_size, count * cell_size)
  @is_number.copy_items(from, to, count)
  proof copied_cells(old self, old self, @bytes, @is_number, to, from, count)
}

// Whether up to 8 cells are in the region, with no loose piece in them or near them.
inline fn Region.is_movable(self, first: Size, count: Size) -> Bool {
  claim if result { first + count <= @is_number.size }
  claim if result and count <= 8 { @has_no_loose(first, count) }

  if first + count > @is_number.size { return false }
  line = first / 8
  not @loose.present.may_reach(line * line_size)
    or @loose.present.line(line) | @loose.present.line(line + 1) == 0
}

// Has a copy of `move` for each small count, in which moving the cells takes a few instructions.
inline fn with_constant(count: Size, move: fn(Size)) -> Bool {
  match count {
    1 => move(1)
    2 => move(2)
    3 => move(3)
    4 => move(4)
    5 => move(5)
    6 => move(6)
    7 => move(7)
    8 => move(8)
    else => return false
  }

  true
}

inline fn Region.has_pieces(self, cell: Size) -> Bool {
  require cell < @is_number.size
  claim result or every i in cell * cell_size..cell * cell_size + 8 { @is_plain(i) }

  proof cell_contents(self, cell)
  others = @word(cell) & ~byte_mask(@is_number[cell])
  prove if others == 0 {
    every k in 0..8 {
      has_bit(@is_number[cell], k) or byte_of(word_in(@bytes, cell), k) == 0
    }
  }

  others != 0
}

const low_masks: [u8; 9] = [0, 1, 3, 7, 15, 31, 63, 127, 255]
