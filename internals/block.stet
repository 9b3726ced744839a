// A view of one live block, for the work that counts offsets from its start: explaining a refused
// read, and exporting.

import ./bitmap { cell_size }
import ./fault { Mismatch, Problem }
import ./pointer { Piece, Range }
import ./region { Region }

pub data Block { region: read Region, start: Size, size: Size }
  where start % cell_size == 0 and start + size <= region.size

// Whether the block has a piece that isn't part of a whole pointer.
pub spec fn Block.has_stray(self, width: Int) -> Bool {
  any i in 0..@size { @region.is_stray(@start, @size, width, i) }
}

// The first piece in start..end, with its offset.
pub fn Block.first_piece(self, start: Size, end: Size) -> (Size, Piece)? {
  require start <= end <= @size

  (at, piece) = try @region.first_piece(@start + start, @start + end)
  (at - @start, piece)
}

// The first run of unset bytes in start..end.
pub fn Block.first_unset(self, start: Size, end: Size) -> Range? {
  require start <= end <= @size

  range = try @region.first_unset(@start + start, @start + end)
  Range { offset: range.offset - @start, size: range.size }
}

pub fn Block.unset_ranges(self) -> List<Range> {
  claim @region.lists_unset(@start, @size, result)

  var ranges = List<Range>()
  @region.list_unset(@start, @size, edit ranges)
  ranges
}

pub fn Block.why_not_numbers(self, start: Size, end: Size) -> Problem {
  require start <= end <= @size

  if @first_unset(start, end) is some(range) { return :unset(range) }
  (offset, piece) = @first_piece(start, end) else panic("the bytes are all numbers")
  :piece_as_number(offset, piece)
}

// The first piece is taken to say which pointer was meant.
pub fn Block.why_not_a_pointer(self, start: Size, end: Size) -> Problem {
  require start <= end <= @size, end - start <= 8

  if @first_unset(start, end) is some(range) { return :unset(range) }
  (_, first) = @first_piece(start, end) else panic("the bytes are all numbers")
  for offset in start..end {
    expected = Piece { pointer: first.pointer, index: u8(offset - start) }
    found = @region.byte(@start + offset)
    if found != :piece(expected) { return :broken_pointer(Mismatch { offset, expected, found }) }
  }

  panic("the bytes are a pointer")
}
