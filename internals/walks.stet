// Walks over all the cells of a block, for its export. The block is the `size` bytes at `start`,
// which begins a cell.

part of region

// Calls `visit` for each cell that has anything but numbers.
inline fn Region.each_gap<E>(self, start: Size, size: Size, visit: fn(Size) fails E) fails E {
  end = (start + size).ceil_div(cell_size)
  var cell = start / cell_size
  while cell < end {
    if @is_number[cell] != 0xff {
      visit(cell)
      cell += 1
    } else if cell + 8 <= end and @is_number.load_le64(cell) == u64.max_value() {
      cell = next_gap(@is_number, cell + 8, end)
    } else {
      cell += 1
    }
  }
}

// Calls `visit` with the offset of each whole pointer, in order. It stops at the first piece that
// isn't part of one, and returns its offset.
pub inline fn Region.each_pointer(
  self,
  start: Size,
  size: Size,
  width: Size,
  visit: fn(Size, Pointer),
) -> Size? {
  var done = start
  @each_gap(start, size, cell => {
    if width == cell_size and @quick_pointer(cell) is some(pointer) {
      visit(cell * cell_size - start, pointer)
    } else {
      var pieces = @piece_bits(cell)
      while pieces != 0 {
        at = cell * cell_size + pieces.trailing_zeros()
        pieces &= pieces - 1
        if at < done { continue }
        whole = if at + width <= start + size { @pointer(at, width) } else { none }
        visit(at - start, whole else fail Stray { offset: at - start })
        done = at + width
      }
    }
  }) catch stray {
    return stray.offset
  }

  none
}

type Stray { offset: Size }

// How many bytes are pieces, and how many runs of unset bytes there are.
pub simd fn Region.count_marks(self, start: Size, size: Size) -> (Size, Size) {
  var pieces = 0, runs = 0, open_cell = -1
  @each_gap(start, size, cell => {
    pieces += @piece_bits(cell).count_ones()
    unset = @unset_before(cell, start + size)
    runs += (unset & ~((unset <<% 1) | u8(Int(open_cell == cell)))).count_ones()
    if unset >= 0x80 { open_cell = cell + 1 }
  })

  (pieces, runs)
}

// The runs of unset bytes, in order. It makes room for `count` of them.
pub fn Region.unset_ranges(self, start: Size, size: Size, count: Size) -> List<Range> {
  var ranges = List<Range>(), last_end = -1
  if count == 0 { return ranges }
  ranges.reserve_exact(count)
  @each_gap(start, size, cell => {
    var unset = u64(@unset_before(cell, start + size))
    while unset != 0 {
      first = unset.trailing_zeros()
      carried = unset + (u64(1) << first)
      (offset, length) = (cell * cell_size + first - start, carried.trailing_zeros() - first)
      if offset == last_end {
        ranges[ranges.size - 1].size += length
      } else {
        ranges.push(Range { offset, size: length })
      }

      last_end = offset + length
      unset &= carried
    }
  })

  ranges
}

// All the bytes, with a zero for each piece.
pub fn Region.without_pieces(self, start: Size, size: Size, is_mixed: Bool) -> List<u8> {
  if not is_mixed { return copy @bytes[start..start + size] }
  var bytes = copy @bytes[start..start + size.round_up(cell_size)]
  @each_gap(start, size, cell => {
    bytes.store_le64(cell * cell_size - start, @word(cell) & byte_masks[@is_number[cell]])
  })

  bytes.truncate(size)
  bytes
}

// Which bytes of a cell are unset, leaving out any from `end` on.
inline fn Region.unset_before(self, cell: Size, end: Size) -> u8 {
  left = end - cell * cell_size
  if left >= cell_size { @unset_bits(cell) } else { @unset_bits(cell) & low_masks[left] }
}

pub inline fn Region.prefetch(self, at: Size) {
  @is_number.prefetch(at / cell_size)
  @bytes.prefetch(at)
}
