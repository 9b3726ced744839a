// The general ways to read a region.

part of region

pub inline fn Region.byte(self, at: Size) -> Byte {
  require at < @size
  claim @content(at) == result

  (cell, index) = (at / cell_size, at % cell_size)
  proof cell_contents(self, cell)
  if (@is_number[cell] >> index) & 1 == 1 { return :number(@bytes[at]) }
  if @has_packed(cell) {
    word = @word(cell)
    if index >= piece_count(word) { return :unset }
    return :piece(Piece { pointer: pointer_in(word), index: u8(index) })
  }

  raw = @bytes[at]
  if raw == 0 { return :unset }
  :piece(Piece { pointer: @loose_owner(at), index: raw - 1 })
}

fn Region.loose_owner(self, at: Size) -> Pointer {
  proved require @loose.holder(at) is not none
  claim @loose.holder(at) == result

  @loose.owner(at) else never
}

// The bytes in start..end, if they're all numbers.
pub fn Region.numbers(self, start: Size, end: Size) -> [u8]? {
  require start <= end <= @size
  claim (result is not none) == every i in start..end { @content(i) is some(:number(_)) }
  claim if result is some(numbers) {
    numbers.size == end - start
      and every i in start..end { @content(i) == :number(numbers[i - start]) }
  }

  if has_all(@is_number, start, end) { @bytes[start..end] } else { none }
}

// The first piece in start..end, with its offset.
pub fn Region.first_piece(self, start: Size, end: Size) -> (Size, Piece)? {
  require end <= @size
  claim if result is some((at, piece)) { start <= at < end and @content(at) == :piece(piece) }
  claim every i in start..(result?.0 else end) { @content(i) is not some(:piece(_)) }

  at = try @first_of_kind(start, end, is_unset: false)
  :piece(piece) = @byte(at) else never
  (at, piece)
}

// The first run of unset bytes in start..end.
pub fn Region.first_unset(self, start: Size, end: Size) -> Range? {
  require end <= @size
  claim if result is some(range) { start <= range.offset < range.offset + range.size <= end }
  claim every i in start..(result?.offset else end) { @content(i) != :unset }
  claim if result is some(Range { offset, size }) {
    (every i in offset..offset + size { @content(i) == :unset })
      and (offset + size == end or @content(offset + size) != :unset)
  }

  offset = try @first_of_kind(start, end, is_unset: true)
  for cell in offset / cell_size..end.ceil_div(cell_size) {
    invariant every i in offset..min(cell * cell_size, end) { @content(i) == :unset }

    others = ~@unset_bits(cell) & bits_in_cell(cell, offset, end)
    if others != 0 {
      return Range { offset, size: cell * cell_size + lowest_bit(others) - offset }
    }
  }

  Range { offset, size: end - offset }
}

// The first unset byte in start..end, or else the first piece.
inline fn Region.first_of_kind(self, start: Size, end: Size, is_unset: Bool) -> Size? {
  require end <= @size
  claim if result is some(at) { start <= at < end and is_of_kind(@content(at), is_unset) }
  claim every i in start..(result else end) { not is_of_kind(@content(i), is_unset) }

  if start >= end { return none }
  proof numbers_have_their_bits(self)
  cells = end.ceil_div(cell_size)
  var cell = next_gap(@is_number, start / cell_size, cells)
  while cell < cells {
    invariant every i in start..min(cell * cell_size, end) { not is_of_kind(@content(i), is_unset) }

    bits = if is_unset { @unset_bits(cell) } else { @piece_bits(cell) }
    found = bits & bits_in_cell(cell, start, end)
    if found != 0 { return cell * cell_size + lowest_bit(found) }
    cell = next_gap(@is_number, cell + 1, cells)
  }

  none
}

spec fn is_of_kind(byte: Byte?, is_unset: Bool) -> Bool {
  if is_unset { byte == :unset } else { byte is some(:piece(_)) }
}

// The pointer at `at`, if all of its pieces are there, in order.
pub fn Region.pointer(self, at: Size, width: Size) -> Pointer? {
  require 1 <= width <= 8, at + width <= @size
  claim if result is some(pointer) { @spells(at, width, pointer) }
  claim if @content(at) is some(:piece(piece)) and @spells(at, width, piece.pointer) {
    result is not none
  }

  cell = at / cell_size
  proof cell_contents(self, cell)
  proof cell_contents(self, (at + width - 1) / cell_size)
  if @has_packed(cell) {
    word = @word(cell)
    return if at % cell_size == 0 and width <= piece_count(word) { pointer_in(word) } else { none }
  }

  for index in 0..width {
    if @bytes[at + index] != index + 1 { return none }
  }

  @loose.sole_owner(at, at + width)
}
