// A view of one live block, for the work that counts offsets from its start: explaining a refused
// read, and exporting.

import ./bitmap { cell_size }
import ./fault { Mismatch, Problem }
import ./pointer { Piece, Pointer, Range }
import ./region { Region }

pub data Block { region: read Region, start: Size, size: Size, is_read_only: Bool }
  where start % cell_size == 0 and start + size <= region.size

// Whether the block has a piece that isn't part of a whole pointer.
pub spec fn Block.has_leftover(self, width: Int) -> Bool {
  any i in 0..@size { @region.is_leftover(@start, @size, width, i) }
}

pub fn Block.unset_ranges(self) -> List<Range> {
  claim @region.lists_unset(@start, @size, result)

  var ranges = List<Range>()
  @region.list_unset(@start, @size, edit ranges)
  ranges
}

pub fn Block.why_not_numbers(self, start: Size, end: Size) -> Problem {
  require start <= end <= @size
  proved require @has_others(start, end)

  if @region.first_unset(@start + start, @start + end) is some(range) {
    return :unset(Range { offset: range.offset - @start, size: range.size })
  }

  (at, piece) = @region.first_piece(@start + start, @start + end) else never
  :piece_as_number(at - @start, piece)
}

// The first piece is taken to say which pointer was meant.
pub fn Block.why_not_a_pointer(self, start: Size, end: Size) -> Problem {
  require start <= end <= @size, end - start <= 8
  proved require @has_others(start, end)
  proved require every pointer: Pointer { not @region.spells(@start + start, end - start, pointer) }

  problem = @why_not_numbers(start, end)
  :piece_as_number(_, first) = problem else return problem
  for offset in start..end {
    invariant @region.spells(@start + start, offset - start, first.pointer)

    expected = Piece { pointer: first.pointer, index: u8(offset - start) }
    found = @region.byte(@start + offset)
    if found != :piece(expected) { return :broken_pointer(Mismatch { offset, expected, found }) }
  }

  never
}

// Whether start..end has any byte that isn't a number.
pub spec fn Block.has_others(self, start: Int, end: Int) -> Bool {
  any i in @start + start..@start + end { @region.content(i) is some(:unset | :piece(_)) }
}
