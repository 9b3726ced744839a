// Walks over all the cells of a block, for its export. The block is the `size` bytes at `start`,
// which begins a cell.

part of region

// Calls `visit` for each cell that has anything but numbers.
inline fn Region.each_gap<E>(self, start: Size, size: Size, visit: fn(Size) fails E) fails E {
  end = (start + size).ceil_div(cell_size)
  var cell = start / cell_size
  while cell < end {
    if @is_number[cell] != 0xff {
      visit(cell)
      cell += 1
    } else {
      cell = @skip_plain(cell, end)
    }
  }
}

// Calls `visit` with the offset of each whole pointer, in order. It stops at the first piece that
// isn't part of one, and returns its offset.
pub inline fn Region.each_pointer(
  self,
  start: Size,
  size: Size,
  width: Size,
  visit: fn(Size, Pointer),
) -> Size? {
  require start % cell_size == 0, start + size <= @size

  var done = start
  @each_gap(start, size, cell => {
    if width == cell_size and @quick_pointer(cell) is some(pointer) {
      visit(cell * cell_size - start, pointer)
    } else {
      var pieces = @piece_bits(cell)
      while pieces != 0 {
        at = cell * cell_size + pieces.trailing_zeros()
        pieces &= pieces - 1
        if at < done { continue }
        whole = if at + width <= start + size { @pointer(at, width) } else { none }
        visit(at - start, whole else fail Stray { offset: at - start })
        done = at + width
      }
    }
  }) catch stray {
    return stray.offset
  }

  none
}

type Stray { offset: Size }

// How many bytes are pieces, and how many runs of unset bytes there are.
pub simd fn Region.count_marks(self, start: Size, size: Size) -> (Size, Size) {
  require start % cell_size == 0, start + size <= @size

  var pieces = 0, runs = 0, open_cell = -1
  @each_gap(start, size, cell => {
    pieces += @piece_bits(cell).count_ones()
    unset = @unset_bits(cell) & bits_before(cell, start + size)
    runs += (unset & ~((unset <<% 1) | u8(Int(open_cell == cell)))).count_ones()
    if unset >= 0x80 { open_cell = cell + 1 }
  })

  (pieces, runs)
}

// Adds the runs of unset bytes to `ranges`, in order.
pub fn Region.list_unset(self, start: Size, size: Size, edit ranges: List<Range>) {
  require start % cell_size == 0, start + size <= @size
  proved require ranges.is_empty()
  claim @lists_unset(start, size, ranges)

  end = (start + size).ceil_div(cell_size)
  var last_end = -1, cell = start / cell_size
  while cell < end {
    invariant start <= cell * cell_size and last_end == end_of(ranges)
    invariant @lists_unset(start, min(cell * cell_size - start, size), ranges)
    decreases end - cell

    offset = cell * cell_size - start
    if @is_number[cell] == 0xff {
      cell = @skip_plain(cell, end)
    } else if @begins_blank(cell, start + size) {
      add_run(edit ranges, edit last_end, offset, blank_size)
      cell += blank_size / cell_size
    } else {
      add_runs(
        edit ranges,
        edit last_end,
        offset,
        @unset_bits(cell) & bits_before(cell, start + size),
      )
      cell += 1
    }
  }
}

// All the bytes as they're stored, which is right for an export only where there's no piece.
pub inline fn Region.stored_bytes(self, start: Size, size: Size) -> List<u8> {
  require start + size <= @bytes.size
  claim result.size == size

  copy @bytes[start..start + size]
}

// All the bytes, with a zero for each piece.
pub fn Region.without_pieces(self, start: Size, size: Size) -> List<u8> {
  require start % cell_size == 0, start + size <= @size

  var bytes = @stored_bytes(start, size.round_up(cell_size))
  @each_gap(start, size, cell => {
    bytes.store_le64(cell * cell_size - start, @word(cell) & byte_masks[@is_number[cell]])
  })

  bytes.truncate(size)
  bytes
}

// Whether a block of up to 64 bytes is all numbers. It may say no for one at the region's end.
pub inline fn Region.is_short_and_plain(self, start: Size, size: Size) -> Bool {
  size <= 64
    and @is_number.le64(start / cell_size) is some(numbers)
    and ~numbers & low_bits(size) == 0
}

// A block is *tidy* if its only pieces are whole packed pointers, as is usual on a 64-bit target.
// These two do the work of the four walks above for such a block, in two.

// How many pointers and runs of unset bytes a block has, or none if it isn't tidy.
pub inline fn Region.count_tidy(self, start: Size, size: Size) -> (Size, Size)? {
  require start % cell_size == 0, start + size <= @size

  if @loose.present.may_reach(start) and @has_loose(start, size) { return none }
  (first, end) = (start / cell_size, (start + size).ceil_div(cell_size))
  var pointers = 0, runs = 0, carried = 0, cell = first
  while cell < end {
    numbers = @is_number[cell]
    if numbers == 0xff {
      (cell, carried) = (@skip_plain(cell, end), 0)
      continue
    }

    if numbers == 0 and @word(cell) != 0 {
      if not is_whole(@word(cell)) { return none }
      (pointers, carried) = (pointers + 1, 0)
    } else if numbers == 0 and @begins_blank(cell, start + size) {
      (runs, carried) = (runs + 1 - carried, 1)
      cell += blank_size / cell_size
      continue
    } else {
      unset = ~numbers & bits_before(cell, start + size)
      runs += Int(run_counts[unset]) - (carried & Int(unset))
      carried = Int(unset >> 7)
    }

    cell += 1
  }

  (pointers, runs)
}

// For the bits of a cell, how many runs of ones they have.
const run_counts: List<u8> = List.filled_by(256, bits => u8((bits & ~(bits << 1)).count_ones()))

// Zeroes each pointer of a tidy block in `bytes`, which is a copy of the block, and passes it to
// `visit` with its offset. The unset bytes are added to `ranges`.
pub inline fn Region.walk_tidy(
  self,
  start: Size,
  edit bytes: [u8],
  edit ranges: List<Range>,
  visit: fn(Size, Pointer),
) {
  require start % cell_size == 0, start + bytes.size <= @size
  proved require ranges.is_empty()

  (first, end) = (start / cell_size, (start + bytes.size).ceil_div(cell_size))
  var last_end = -1, cell = first
  while cell < end {
    invariant start <= cell * cell_size and last_end == end_of(ranges)
    invariant are_runs(ranges, min(cell * cell_size - start, bytes.size))

    numbers = @is_number[cell]
    if numbers == 0xff {
      cell = @skip_plain(cell, end)
      continue
    }

    offset = (cell - first) * cell_size
    if numbers == 0 and @word(cell) != 0 {
      visit(offset, pointer_in(@word(cell)))
      if offset + cell_size > bytes.size { panic("a whole pointer is inside its block") }
      bytes.store_le64(offset, 0)
    } else if numbers == 0 and @begins_blank(cell, start + bytes.size) {
      add_run(edit ranges, edit last_end, offset, blank_size)
      cell += blank_size / cell_size
      continue
    } else {
      add_runs(edit ranges, edit last_end, offset, ~numbers & bits_before(cell, start + bytes.size))
    }

    cell += 1
  }
}

// Adds the runs of `bits`, whose lowest stands for `offset`. `last_end` is where `ranges` ends.
inline fn add_runs(edit ranges: List<Range>, edit last_end: Int, offset: Size, bits: u8) {
  proved require are_runs(ranges, offset) and last_end == end_of(ranges)
  proved require offset + 8 <= 1 << 56
  claim are_runs(ranges, offset + 8) and last_end == end_of(ranges)
  claim last_end <= offset or has_bit(bits, last_end - 1 - offset)
  claim every i: Int {
    is_in_ranges(ranges, i) == (is_in_ranges(old ranges, i) or has_bit(bits, i - offset))
  }

  var rest = u64(bits)
  while rest != 0 {
    invariant rest < 256 and are_runs(ranges, offset + 8) and last_end == end_of(ranges)
    invariant last_end <= offset or has_bit(bits, last_end - 1 - offset)
    invariant every k in 0..8 {
      if has_bit(rest, k) { last_end <= offset + k and has_bit(bits, k) }
    }

    invariant every i: Int {
      (is_in_ranges(ranges, i) or has_bit(rest, i - offset))
        == (is_in_ranges(old ranges, i) or has_bit(bits, i - offset))
    }

    decreases rest

    (first, end) = take_run(edit rest)
    add_run(edit ranges, edit last_end, offset + first, end - first)
  }
}

// Clears the lowest run of ones, and returns where it began and ended.
inline fn take_run(edit bits: u64) -> (Int, Int) {
  require 0 < bits < 256
  claim 0 <= result.0 < result.1 <= 8 and bits < old bits
  claim every k in 0..64 { has_bit(bits, k) == (k >= result.1 and has_bit(old bits, k)) }
  claim every k in 0..8 { k >= result.1 or has_bit(old bits, k) == (k >= result.0) }

  first = bits.trailing_zeros()
  carried = bits + (u64(1) << first)
  bits &= carried
  (first, carried.trailing_zeros())
}

inline fn add_run(edit ranges: List<Range>, edit last_end: Int, offset: Size, size: Size) {
  proved require are_runs(ranges, offset) and last_end == end_of(ranges)
  proved require 0 < size and offset + size <= 1 << 56
  claim are_runs(ranges, offset + size) and last_end == end_of(ranges) and last_end == offset + size
  claim every i: Int {
    is_in_ranges(ranges, i) == (is_in_ranges(old ranges, i) or offset <= i < offset + size)
  }

  if offset == last_end {
    ranges[ranges.size - 1].size += size
  } else {
    ranges.push(Range { offset, size })
  }

  last_end = offset + size
}

spec fn end_of(ranges: [Range]) -> Int {
  if ranges.last() is some(last) { last.offset + last.size } else { -1 }
}

// A long run of unset bytes is passed this many at a time.
const blank_size = 256

// Whether `blank_size` unset bytes begin at a cell, and are all before `end`.
inline fn Region.begins_blank(self, cell: Size, end: Size) -> Bool {
  require end <= @size
  claim if result { cell * cell_size + blank_size <= end }
  claim if result {
    every i in cell * cell_size..cell * cell_size + blank_size {
      @is_plain(i) and @content(i) == :unset and @bytes[i] == 0
    }
  }

  at = cell * cell_size
  if at + blank_size > end or @is_number.load_le64(cell) != 0 { return false }
  proof plain_bytes(self)
  is_zero(@is_number[cell..cell + blank_size / cell_size]) and is_zero(@bytes[at..at + blank_size])
}

inline fn is_zero(bytes: [u8]) -> Bool {
  claim if result {
    every i in 0..bytes.size / 8 * 8 { bytes[i] == 0 }
  }

  var all = u64(0)
  for word in 0..bytes.size / 8 {
    invariant if all == 0 {
      every i in 0..8 * word { bytes[i] == 0 }
    }

    proof loaded_word_has_bytes(bytes, 8 * word)
    all |= bytes.load_le64(8 * word)
  }

  all == 0
}

// Moves on from a cell that's all numbers, past any long run of others like it.
inline fn Region.skip_plain(self, cell: Size, end: Size) -> Size {
  require cell < end <= @is_number.size
  proved require @is_number[cell] == 0xff
  claim cell < result <= end
  claim every i in cell * cell_size..result * cell_size {
    @is_plain(i) and @content(i) == :number(@bytes[i])
  }

  is_long = cell + 8 <= end and @is_number.load_le64(cell) == u64.max_value()
  proof if is_long { loaded_word_has_bytes(@is_number, cell) }
  next = if is_long { next_gap(@is_number, cell + 8, end) } else { cell + 1 }
  prove every full in cell..next { @is_number[full] == 0xff }
  proof plain_bytes(self)
  next
}

// Which bytes of a cell are before `end`.
inline fn bits_before(cell: Size, end: Size) -> u8 {
  require cell * cell_size <= end
  claim every k in 0..8 { has_bit(result, k) == (cell * cell_size + k < end) }

  low_masks[min(end - cell * cell_size, cell_size)]
}

pub inline fn Region.prefetch(self, at: Size) {
  @is_number.prefetch(at / cell_size)
  @bytes.prefetch(at)
}
