// Walks over all the cells of a block, for its export. The block is the `size` bytes at `start`,
// which begins a cell.

part of region

// The offset of the first piece from `done` on, with the whole pointer that it begins, if it does.
pub inline fn Region.next_pointer(
  self,
  start: Size,
  size: Size,
  width: PointerSize,
  done: Size,
) -> (Size, Pointer?)? {
  require start % cell_size == 0, start + size <= @size, done <= size
  proved require @ends_unset(start + size) and @follows_pointer(start, width, done)
  claim every i in done..(result?.0 else size) { @content(start + i) is not some(:piece(_)) }
  claim if result is some((offset, whole)) {
    done <= offset < size
      and if whole is some(pointer) {
        offset + width <= size and @spells(start + offset, width, pointer)
      } else {
        @is_leftover(start, size, width, offset)
      }
  }

  (from, end) = (start + done, (start + size).ceil_div(cell_size))
  var cell = from / cell_size
  while cell < end {
    invariant every i in from..cell * cell_size { @content(i) is not some(:piece(_)) }
    decreases end - cell

    if @is_number[cell] == 0xff {
      cell = @skip_plain(cell, end)
      continue
    }

    first = cell * cell_size
    if width == cell_size and first >= from and @quick_pointer(cell) is some(pointer) {
      prove @content(first + 7) != :unset and @content(first) != :unset
      return (first - start, pointer)
    }

    pieces = @piece_bits(cell) & ~low_masks[max(from - first, 0)]
    prove every i in first..first + 8 {
      has_bit(pieces, i - first) == (i >= from and @content(i) is some(:piece(_)))
    }

    if pieces != 0 {
      at = first + lowest_bit(pieces)
      prove @content(at) is some(:piece(_)) and from <= at < start + size
      prove at == from or @content(at - 1) is not some(:piece(_))
      return (at - start, if at + width <= start + size { @pointer(at, width) } else { none })
    }

    cell += 1
  }

  none
}

// How many bytes are pieces, and how many runs of unset bytes there are.
pub simd fn Region.count_pieces_and_runs(self, start: Size, size: Size) -> (Size, Size) {
  require start % cell_size == 0, start + size <= @size

  (first, end) = (start / cell_size, (start + size).ceil_div(cell_size))
  var pieces = 0, runs = 0, open_cell = -1, cell = first
  while cell < end {
    invariant 0 <= pieces <= (cell - first) * cell_size and 0 <= runs <= (cell - first) * cell_size

    if @is_number[cell] == 0xff {
      cell = @skip_plain(cell, end)
      continue
    }

    pieces += @piece_bits(cell).count_ones()
    unset = @unset_bits(cell) & bits_before(cell, start + size)
    runs += (unset & ~((unset <<% 1) | u8(Int(open_cell == cell)))).count_ones()
    cell += 1
    if unset >= 0x80 { open_cell = cell }
  }

  (pieces, runs)
}

// Adds the runs of unset bytes to `ranges`, in order.
pub fn Region.list_unset(self, start: Size, size: Size, edit ranges: List<Range>) {
  require start % cell_size == 0, start + size <= @size
  proved require ranges.is_empty()
  claim @lists_unset(start, size, ranges)

  end = (start + size).ceil_div(cell_size)
  var last_end = -1, cell = start / cell_size
  while cell < end {
    invariant @lists_unset(start, min(cell * cell_size - start, size), ranges)
    decreases end - cell

    offset = cell * cell_size - start
    if @is_number[cell] == 0xff {
      cell = @skip_plain(cell, end)
    } else if @begins_blank(cell, start + size) {
      add_run(edit ranges, edit last_end, offset, blank_size)
      cell += blank_size / cell_size
    } else {
      add_runs(
        edit ranges,
        edit last_end,
        offset,
        @unset_bits(cell) & bits_before(cell, start + size),
      )
      cell += 1
    }
  }
}

// All the bytes as they're stored, which is right for an export only where there's no piece.
pub inline fn Region.stored_bytes(self, start: Size, size: Size) -> List<u8> {
  require start + size <= @bytes.size
  claim result.size == size
  claim @is_stored_as(start, result)

  copy @bytes[start..start + size]
}

// All the bytes, with a zero for each piece.
pub fn Region.without_pieces(self, start: Size, size: Size) -> List<u8> {
  require start % cell_size == 0, start + size <= @size
  claim result.size == size and @exports_as(start, result)

  var bytes = @stored_bytes(start, size.round_up(cell_size))
  end = (start + size).ceil_div(cell_size)
  var cell = start / cell_size
  while cell < end {
    invariant @exports_until(start, bytes, cell * cell_size - start)
    decreases end - cell

    if @is_number[cell] == 0xff {
      cell = @skip_plain(cell, end)
    } else {
      proof cell_contents(self, cell)
      set_word(edit bytes, cell - start / cell_size, only_bytes(@word(cell), @is_number[cell]))
      cell += 1
    }
  }

  bytes.truncate(size)
  bytes
}

inline fn only_bytes(word: u64, wanted: u8) -> u64 {
  claim every k in 0..8 {
    byte_of(result, k) == if has_bit(wanted, k) { byte_of(word, k) } else { 0 }
  }

  word & byte_mask(wanted)
}

pub spec fn Region.is_stored_as(self, start: Int, bytes: [u8]) -> Bool {
  @exports_until(start, bytes, 0)
}

// Whether the first `done` of `bytes` are ready for an export, and the rest are as they're stored.
spec fn Region.exports_until(self, start: Int, bytes: [u8], done: Int) -> Bool {
  0 <= start and start + bytes.size <= @bytes.size and every i, byte in bytes {
    byte == if i < done { number_or_zero(@content(start + i)) } else { Int(@bytes[start + i]) }
  }
}

// Whether a block of up to 64 bytes is all numbers. It may say no for one at the region's end.
pub inline fn Region.is_short_and_plain(self, start: Size, size: Size) -> Bool {
  require start % cell_size == 0, start + size <= @size
  claim if result { @has_only_numbers(start, size) }

  if size > 64 { return false }
  numbers = @is_number.le64(start / cell_size) else return false
  proof {
    plain_bytes(self)
    loaded_word_has_bytes(@is_number, start / cell_size)
  }

  prove every i in start..start + 64 { is_set_at(@is_number, i) == has_bit(numbers, i - start) }
  has_low_bits(numbers, size)
}

inline fn has_low_bits(bits: u64, count: Size) -> Bool {
  require count <= 64
  claim if result {
    every k in 0..count { has_bit(bits, k) }
  }

  ~bits & low_bits(count) == 0
}

pub spec fn Region.has_only_numbers(self, start: Int, size: Int) -> Bool {
  0 <= start
    and start + size <= @bytes.size
    and every i in start..start + size { @content(i) == :number(@bytes[i]) }
}

// A block is *tidy* if its only pieces are whole packed pointers, as is usual on a 64-bit target.
// These two do the work of the four walks above for such a block, in two.

// How many pointers and runs of unset bytes a block has, or none if it isn't tidy.
pub inline fn Region.count_tidy(self, start: Size, size: Size, width: Size) -> (Size, Size)? {
  require start % cell_size == 0, start + size <= @size
  proved require @ends_unset(start + size)
  claim if result is not none { @is_tidy(start, (start + size).round_up(cell_size), width) }

  if @loose.present.may_reach(start) and @has_loose(start, size) { return none }
  (first, end) = (start / cell_size, (start + size).ceil_div(cell_size))
  proof if size > 0 { cell_contents(self, end - 1) }
  prove every i in start..end * cell_size { @loose.holder(i) is none }
  var pointers = 0, runs = 0, carried = 0, cell = first
  while cell < end {
    invariant first <= cell <= end and @is_tidy(start, cell * cell_size, width)
    decreases end - cell

    proof cell_contents(self, cell)
    numbers = @is_number[cell]
    if numbers == 0xff {
      (cell, carried) = (@skip_plain(cell, end), 0)
      continue
    }

    if numbers == 0 and @word(cell) != 0 {
      if width != cell_size or not is_whole(@word(cell)) { return none }
      (pointers, carried) = (pointers + 1, 0)
    } else if numbers == 0 and @begins_blank(cell, start + size) {
      (runs, carried) = (runs + 1 - carried, 1)
      cell += blank_size / cell_size
      continue
    } else {
      unset = ~numbers & bits_before(cell, start + size)
      runs += Int(run_counts[unset]) - (carried & Int(unset))
      carried = Int(unset >> 7)
    }

    cell += 1
  }

  (pointers, runs)
}

// For the bits of a cell, how many runs of ones they have.
const run_counts: List<u8> = List.filled_by(256, bits => u8((bits & ~(bits << 1)).count_ones()))

// Zeroes each pointer of a tidy block in `bytes`, which is a copy of the block, and adds it to
// `relocations`. The unset bytes are added to `ranges`.
pub inline fn Region.walk_tidy(
  self,
  start: Size,
  width: ProofOnly<Int>,
  edit bytes: [u8],
  edit relocations: List<Relocation>,
  edit ranges: List<Range>,
) {
  require start % cell_size == 0, start + bytes.size <= @size
  proved require @is_tidy(start, (start + bytes.size).round_up(cell_size), width)
    and @ends_unset(start + bytes.size)
  proved require @is_stored_as(start, bytes) and relocations.is_empty() and ranges.is_empty()
  claim @exports_as(start, bytes)
  claim @lists_pointers(start, bytes.size, width, relocations)
  claim @lists_unset(start, bytes.size, ranges)

  (first, end) = (start / cell_size, (start + bytes.size).ceil_div(cell_size))
  var last_end = -1, cell = first
  while cell < end {
    spec done = min(cell * cell_size - start, bytes.size)

    invariant @exports_until(start, bytes, done)
    invariant @lists_pointers(start, done, width, relocations)
    invariant @lists_unset(start, done, ranges)
    decreases end - cell

    numbers = @is_number[cell]
    if numbers == 0xff {
      cell = @skip_plain(cell, end)
      continue
    }

    offset = (cell - first) * cell_size
    proof tidy_cell(self, cell, width)
    if numbers == 0 and @word(cell) != 0 {
      prove @content(cell * cell_size + 7) != :unset
      relocations.push(Relocation { offset, pointer: pointer_in(@word(cell)) })
      set_word(edit bytes, cell - first, 0)
    } else if numbers == 0 and @begins_blank(cell, start + bytes.size) {
      add_run(edit ranges, edit last_end, offset, blank_size)
      cell += blank_size / cell_size
      continue
    } else {
      add_runs(edit ranges, edit last_end, offset, ~numbers & bits_before(cell, start + bytes.size))
    }

    cell += 1
  }
}

// Adds the runs of `bits`, whose lowest stands for `offset`. `last_end` is where `ranges` ends.
inline fn add_runs(edit ranges: List<Range>, edit last_end: Int, offset: Size, bits: u8) {
  proved require are_runs(ranges, offset) and last_end == end_of(ranges)
  proved require offset + 8 <= 1 << 56
  claim are_runs(ranges, offset + 8) and last_end == end_of(ranges)
  claim last_end <= offset or has_bit(bits, last_end - 1 - offset)
  claim every i: Int {
    is_in_ranges(ranges, i) == (is_in_ranges(old ranges, i) or has_bit(bits, i - offset))
  }

  var rest = u64(bits)
  while rest != 0 {
    invariant every k in 0..8 {
      if has_bit(rest, k) { last_end <= offset + k and has_bit(bits, k) }
    }

    invariant every i: Int {
      (is_in_ranges(ranges, i) or has_bit(rest, i - offset))
        == (is_in_ranges(old ranges, i) or has_bit(bits, i - offset))
    }

    decreases rest

    (first, end) = take_run(edit rest)
    add_run(edit ranges, edit last_end, offset + first, end - first)
  }
}

// Clears the lowest run of ones, and returns where it began and ended.
inline fn take_run(edit bits: u64) -> (Int, Int) {
  require 0 < bits < 256
  claim 0 <= result.0 < result.1 <= 8 and bits < old bits
  claim every k in 0..64 { has_bit(bits, k) == (k >= result.1 and has_bit(old bits, k)) }
  claim every k in 0..8 { k >= result.1 or has_bit(old bits, k) == (k >= result.0) }

  first = bits.trailing_zeros()
  carried = bits + (u64(1) << first)
  bits &= carried
  (first, carried.trailing_zeros())
}

inline fn add_run(edit ranges: List<Range>, edit last_end: Int, offset: Size, size: Size) {
  proved require are_runs(ranges, offset) and last_end == end_of(ranges)
  proved require 0 < size and offset + size <= 1 << 56
  claim are_runs(ranges, offset + size) and last_end == end_of(ranges) and last_end == offset + size
  claim every i: Int {
    is_in_ranges(ranges, i) == (is_in_ranges(old ranges, i) or offset <= i < offset + size)
  }

  if offset == last_end {
    ranges[ranges.size - 1].size += size
  } else {
    ranges.push(Range { offset, size })
  }

  last_end = offset + size
}

spec fn end_of(ranges: [Range]) -> Int {
  if ranges.last() is some(last) { last.offset + last.size } else { -1 }
}

// A long run of unset bytes is passed this many at a time.
const blank_size = 256

// Whether `blank_size` unset bytes begin at a cell, and are all before `end`.
inline fn Region.begins_blank(self, cell: Size, end: Size) -> Bool {
  require end <= @size
  claim if result { cell * cell_size + blank_size <= end }
  claim if result {
    every i in cell * cell_size..cell * cell_size + blank_size {
      @is_plain(i) and @content(i) == :unset and @bytes[i] == 0
    }
  }

  at = cell * cell_size
  if at + blank_size > end or @is_number.load_le64(cell) != 0 { return false }
  is_zero(@is_number[cell..cell + blank_size / cell_size]) and is_zero(@bytes[at..at + blank_size])
}

inline fn is_zero(bytes: [u8]) -> Bool {
  claim if result {
    every i in 0..bytes.size / 8 * 8 { bytes[i] == 0 }
  }

  var all = u64(0)
  for word in 0..bytes.size / 8 { all |= bytes.load_le64(8 * word) }

  all == 0
}

// Moves on from a cell that's all numbers, past any long run of others like it.
inline fn Region.skip_plain(self, cell: Size, end: Size) -> Size {
  require cell < end <= @is_number.size
  proved require @is_number[cell] == 0xff
  claim cell < result <= end
  claim every i in cell * cell_size..result * cell_size {
    @is_plain(i) and @content(i) == :number(@bytes[i])
  }

  is_long = cell + 8 <= end and @is_number.load_le64(cell) == u64.max_value()
  if is_long { next_gap(@is_number, cell + 8, end) } else { cell + 1 }
}

// Which bytes of a cell are before `end`.
inline fn bits_before(cell: Size, end: Size) -> u8 {
  require cell * cell_size <= end
  claim every k in 0..8 { has_bit(result, k) == (cell * cell_size + k < end) }

  low_masks[min(end - cell * cell_size, cell_size)]
}

pub inline fn Region.prefetch(self, at: Size) {
  @is_number.prefetch(at / cell_size)
  @bytes.prefetch(at)
}
