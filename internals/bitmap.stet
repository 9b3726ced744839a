// A bit for each byte of a region, kept in a list of bytes. So the bits of one cell, which is 8
// aligned bytes of the region, can be read, written and moved as one byte.

import ./bits { low_bits }

pub const cell_size = 8

// This many positions fit in a word, wherever in a cell they begin.
pub const most_short_size = 56

// Whether a position is set. The claims are written in terms of this, which is never compiled.
pub spec fn is_set_at(bitmap: [u8], at: Int) -> Bool {
  0 <= at < bitmap.size * cell_size and has_bit(bitmap[at / cell_size], at % cell_size)
}

// The bits of a cell whose positions are in start..end.
pub fn bits_in_cell(cell: Size, start: Size, end: Size) -> u8 {
  claim every k in 0..8 { has_bit(result, k) == (start <= cell * cell_size + k < end) }

  first = cell * cell_size
  u8.wrap(low_bits((end - first).clamp(0, 8)) & ~low_bits((start - first).clamp(0, 8)))
}

// Whether every position in start..end is set.
pub fn has_all(bitmap: [u8], start: Size, end: Size) -> Bool {
  require start <= end <= bitmap.size * cell_size
  claim result == every i in start..end { is_set_at(bitmap, i) }

  if start == end { return true }
  (first, last) = (start / cell_size, (end - 1) / cell_size)
  if bits_in_cell(first, start, end) & ~bitmap[first] != 0 { return false }
  if first == last { return true }
  bits_in_cell(last, start, end) & ~bitmap[last] == 0 and next_gap(bitmap, first + 1, last) == last
}

// The first cell in first..end that has a clear bit, or `end`.
pub inline fn next_gap(bitmap: [u8], first: Size, end: Size) -> Size {
  require first <= end <= bitmap.size
  claim first <= result <= end
  claim every cell in first..result { bitmap[cell] == 0xff }
  claim result == end or bitmap[result] != 0xff

  if first == end or bitmap[first] != 0xff { return first }
  first + count_full(bitmap[first..end])
}

simd fn count_full(cells: [u8]) -> Size {
  claim result <= cells.size
  claim every cell in 0..result { cells[cell] == 0xff }
  claim result == cells.size or cells[result] != 0xff

  cells.find_where(bits => bits != 0xff) else cells.size
}

// Sets or clears every position in start..end.
pub inline fn set_range(edit bitmap: [u8], start: Size, end: Size, is_set: Bool) {
  require start <= end <= bitmap.size * cell_size
  claim every i: Int {
    is_set_at(bitmap, i) == if start <= i < end { is_set } else { is_set_at(old bitmap, i) }
  }

  if end - start <= most_short_size {
    return put_short(edit bitmap, start, end - start, if is_set { u64.max_value() } else { 0 })
  }

  bits = if is_set { u8(0xff) } else { 0 }
  (first, last) = (start / cell_size, (end - 1) / cell_size)
  head = u8(0xff) <<% (start % cell_size)
  tail = u8(0xff) >> (cell_size - 1 - (end - 1) % cell_size)
  blend(edit bitmap[first], bits, head)
  bitmap[first + 1..last].fill(bits)
  blend(edit bitmap[last], bits, tail)
}

// Replaces the bits of the `size` positions at `at` with the lowest of `bits`.
pub inline fn put_short(edit bitmap: [u8], at: Size, size: Size, bits: u64) {
  require size <= most_short_size, at + size <= bitmap.size * cell_size
  claim every i: Int {
    is_set_at(bitmap, i)
      == if at <= i < at + size { has_bit(bits, i - at) } else { is_set_at(old bitmap, i) }
  }

  (first, shift) = (at / cell_size, at % cell_size)
  blend_word(edit bitmap, first, moved_up(bits, shift), moved_up(low_bits(size), shift))
}

inline fn moved_up(bits: u64, shift: Size) -> u64 {
  require shift < cell_size
  claim every k in 0..64 { has_bit(result, k) == has_bit(bits, k - shift) }

  bits <<% shift
}

// Replaces the `wanted` bits of the 8 cells from `first` on, or of as many as there are.
inline fn blend_word(edit bitmap: [u8], first: Size, bits: u64, wanted: u64) {
  spec start = first * cell_size

  require first <= bitmap.size
  claim every i in 0..bitmap.size * cell_size {
    is_set_at(bitmap, i)
      == if has_bit(wanted, i - start) {
        has_bit(bits, i - start)
      } else {
        is_set_at(old bitmap, i)
      }
  }

  if first + 8 <= bitmap.size {
    store_cells(edit bitmap, first, blended(load_cells(bitmap, first), bits, wanted))
    return
  }

  for cell in first..bitmap.size {
    blend(edit bitmap[cell], cell_of(bits, cell - first), cell_of(wanted, cell - first))
  }
}

// These keep each claim small. As one, they take a longer search than an importer's proof may make.

inline fn load_cells(bitmap: [u8], first: Size) -> u64 {
  require first + 8 <= bitmap.size
  claim every k in 0..64 {
    has_bit(result, k) == is_set_at(bitmap, first * cell_size + k)
  }

  bitmap.load_le64(first)
}

inline fn store_cells(edit bitmap: [u8], first: Size, bits: u64) {
  spec start = first * cell_size

  require first + 8 <= bitmap.size
  claim every i: Int {
    is_set_at(bitmap, i)
      == if start <= i < start + 64 { has_bit(bits, i - start) } else { is_set_at(old bitmap, i) }
  }

  bitmap.store_le64(first, bits)
}

inline fn blended(old_bits: u64, new_bits: u64, wanted: u64) -> u64 {
  claim every k in 0..64 {
    has_bit(result, k) == has_bit(if has_bit(wanted, k) { new_bits } else { old_bits }, k)
  }

  (old_bits & ~wanted) | (new_bits & wanted)
}

inline fn cell_of(bits: u64, index: Size) -> u8 {
  require index < 8
  claim every k in 0..8 { has_bit(result, k) == has_bit(bits, index * cell_size + k) }

  u8.wrap(bits >> (8 * index))
}

// The bits of start..end, moved along so that `start` is at position `to` of the first cell. The
// positions around them have any bits.
pub simd fn shifted(bitmap: [u8], start: Size, end: Size, to: Size) -> List<u8> {
  require start < end <= bitmap.size * cell_size, to < cell_size
  claim to + end - start <= result.size * cell_size
  claim every i in to..to + end - start {
    is_set_at(result, i) == is_set_at(bitmap, i - to + start)
  }

  cells = bitmap[start / cell_size..end.ceil_div(cell_size)]
  skipped = start % cell_size
  var moved = List.filled(cells.size + 1, u8(0))
  if to <= skipped {
    for i in 1..cells.size {
      invariant every k in 0..(i - 1) * cell_size {
        is_set_at(moved, k) == is_set_at(cells, k + skipped - to)
      }

      moved[i - 1] = straddling(cells, i - 1, skipped - to)
    }

    moved[cells.size - 1] = cells[cells.size - 1] >> (skipped - to)
  } else {
    moved[0] = cells[0] <<% (to - skipped)
    for i in 1..cells.size {
      // As above, but the bits move up, so the first `to` positions are left out.
      invariant every k in to..i * cell_size {
        is_set_at(moved, k) == is_set_at(cells, k + skipped - to)
      }

      moved[i] = straddling(cells, i - 1, 8 + skipped - to)
    }

    moved[cells.size] = cells[cells.size - 1] >> (8 + skipped - to)
  }

  moved
}

// The 8 positions that begin `skipped` into a cell.
inline fn straddling(cells: [u8], cell: Size, skipped: Size) -> u8 {
  require cell + 1 < cells.size, skipped < cell_size
  claim every k in 0..8 {
    has_bit(result, k) == is_set_at(cells, cell * cell_size + skipped + k)
  }

  u8.wrap(cells.load_le16(cell) >> skipped)
}

// Replaces the bits of start..end with those from `shifted`.
pub fn put_range(edit bitmap: [u8], start: Size, end: Size, moved: [u8]) {
  require start < end <= bitmap.size * cell_size
  require (end - 1) / cell_size - start / cell_size < moved.size
  claim every i: Int {
    is_set_at(bitmap, i)
      == if start <= i < end {
        is_set_at(moved, i - start + start % cell_size)
      } else {
        is_set_at(old bitmap, i)
      }
  }

  (first, last) = (start / cell_size, (end - 1) / cell_size)
  blend(edit bitmap[first], moved[0], bits_in_cell(first, start, end))
  if first == last { return }
  bitmap[first + 1..last].copy_from(moved[1..last - first])
  blend(edit bitmap[last], moved[last - first], bits_in_cell(last, start, end))
}

fn blend(edit old_bits: u8, new_bits: u8, wanted: u8) {
  claim every k in 0..8 {
    has_bit(old_bits, k) == has_bit(if has_bit(wanted, k) { new_bits } else { old old_bits }, k)
  }

  old_bits = (old_bits & ~wanted) | (new_bits & wanted)
}
