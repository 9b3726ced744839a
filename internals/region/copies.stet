// The general ways to copy bytes, in one region or between two. The raw bytes are moved at once,
// and their metadata follows.

part of region

// What a range holds besides its raw bytes. For plain numbers it's empty, and isn't allocated.
type Metadata { is_number: List<u8> = [], loose: List<CopiedShare> = [], cuts: List<Cut> = [] }

// The bytes `first..end` of a packed cell, which a copy can't move as a whole. They go at `offset`.
type Cut { offset: Size, word: u64, first: u8, end: u8 } where first < end <= cell_size

pub fn Region.copy_from(edit self, to: Size, source: Region, from: Size, size: Size) {
  require to + size <= @size, from + size <= source.size
  claim every i in to..to + size { @content(i) == source.content(i - to + from) }
  claim @is_same_outside(old self, to, to + size)

  if are_whole_cells(to, from, size)
      and not @has_loose(to, size)
      and not source.has_loose(from, size) {
    move_across(edit @bytes[to..to + size], source.bytes[from..from + size])
    (first, source_first, count) = (to / cell_size, from / cell_size, size / cell_size)
    @is_number[first..first + count].copy_from(source.is_number[source_first..source_first + count])
    proof copied_cells(old self, source, @bytes, @is_number, first, source_first, count)
    return
  }

  if size == 0 { return }
  @unpack_edges(to, to + size)
  spec before = self
  if source.short_number_bits(from, size) is some(bits) {
    erase_any(edit @loose, to, to + size)
    @bytes[to..to + size].copy_from(source.bytes[from..from + size])
    put_short(edit @is_number, to, size, bits)
    proof copied(before, source, @bytes, @is_number, @loose, to, from, size)
    return
  }

  move_across(edit @bytes[to..to + size], source.bytes[from..from + size])
  metadata = source.metadata(from, from + size, to % cell_size)
  metadata.put(edit @bytes, edit @is_number, edit @loose, to, to + size)
  proof copied(before, source, @bytes, @is_number, @loose, to, from, size)
}

// The ranges may overlap.
pub fn Region.copy_within(edit self, to: Size, from: Size, size: Size) {
  require to + size <= @size, from + size <= @size
  claim every i in to..to + size { @content(i) == (old self).content(i - to + from) }
  claim @is_same_outside(old self, to, to + size)

  if are_whole_cells(to, from, size) and not @has_loose(to, size) and not @has_loose(from, size) {
    move_within(edit @bytes, to, from, size)
    (first, source_first, count) = (to / cell_size, from / cell_size, size / cell_size)
    @is_number.copy_items(source_first, first, count)
    proof copied_cells(old self, old self, @bytes, @is_number, first, source_first, count)
    return
  }

  if size == 0 { return }

  // An edge may be a part of the source too, so it's unpacked before the metadata is read.
  @unpack_edges(to, to + size)
  spec before = self
  if @short_number_bits(from, size) is some(bits) {
    erase_any(edit @loose, to, to + size)
    @bytes.copy_items(from, to, size)
    put_short(edit @is_number, to, size, bits)
    proof copied(before, before, @bytes, @is_number, @loose, to, from, size)
    return
  }

  metadata = @metadata(from, from + size, to % cell_size)
  move_within(edit @bytes, to, from, size)
  metadata.put(edit @bytes, edit @is_number, edit @loose, to, to + size)
  proof copied(before, before, @bytes, @is_number, @loose, to, from, size)
}

pub inline fn are_whole_cells(to: Size, from: Size, size: Size) -> Bool {
  claim result == (to % cell_size == 0 and from % cell_size == 0 and size % cell_size == 0)

  (to | from | size) % cell_size == 0
}

// Which of some bytes are numbers, if they're few and their cells have no pieces.
inline fn Region.short_number_bits(self, at: Size, size: Size) -> u64? {
  require at + size <= @size
  claim result is none or size <= most_short_size
  claim if result is some(bits) {
    every i in at..at + size {
      has_bit(bits, i - at) == is_set_at(@is_number, i) and @is_plain(i)
    }
  }

  if size > most_short_size { return none }
  first = at / cell_size
  var bits = u64(0)
  for cell in first..(at + size).ceil_div(cell_size) {
    invariant every k in 0..64 {
      has_bit(bits, k)
        == (k < (cell - first) * cell_size and is_set_at(@is_number, first * cell_size + k))
    }

    if @has_pieces(cell) { return none }
    bits |= u64(@is_number[cell]) << (8 * (cell - first))
  }

  bits >> (at % cell_size)
}

// The metadata of start..end, for a copy that begins at position `to` of a cell.
fn Region.metadata(self, start: Size, end: Size, to: Size) -> Metadata {
  require start < end <= @size, to < cell_size
  claim result.fits(to, end - start)
  claim every i in start..end {
    result.has_number(to + i - start) == is_set_at(@is_number, i)
  }

  claim every i: Int {
    copied_holder(result.loose, i - start) == if start <= i < end { @loose.holder(i) } else { none }
  }

  claim @lists_cuts(result.cuts, start, end, to, end)

  proof numbers_have_their_bits(self)
  if has_all(@is_number, start, end) { return Metadata {} }
  var cuts = List<Cut>()
  for cell in start / cell_size..end.ceil_div(cell_size) {
    invariant @lists_cuts(cuts, start, end, to, min(end, cell * cell_size))

    if not @has_packed(cell) { continue }
    at = cell * cell_size
    (first, last) = (max(start - at, 0), min(end - at, cell_size))
    if last - first == cell_size and start % cell_size == to { continue }
    cuts.push(Cut {
      offset: at + first - start,
      word: @word(cell),
      first: u8(first),
      end: u8(last),
    })
  }

  Metadata {
    is_number: shifted(@is_number, start, end, to),
    loose: @loose.copy_out(start, end),
    cuts,
  }
}

// Puts the metadata on start..end, whose raw bytes have been moved there.
fn Metadata.put(
  self,
  edit bytes: [u8],
  edit is_number: [u8],
  edit loose: Pieces,
  start: Size,
  end: Size,
) {
  require start < end <= bytes.size, bytes.size == is_number.size * cell_size
  proved require @fits(start % cell_size, end - start)
  claim every i: Int {
    is_set_at(is_number, i)
      == if start <= i < end {
        @has_number(start % cell_size + i - start)
      } else {
        is_set_at(old is_number, i)
      }
  }

  claim every i in 0..bytes.size { bytes[i] == (cut_byte(@cuts, i - start) else (old bytes)[i]) }
  claim every i: Int {
    loose.holder(i)
      == (cut_holder(@cuts, i - start)
        else copied_holder(@loose, i - start)
        else if start <= i < end { none } else { (old loose).holder(i) })
  }

  loose.erase(start, end)
  if @is_number.is_empty() { return set_range(edit is_number, start, end, true) }
  put_range(edit is_number, start, end, @is_number)
  loose.copy_in(@loose, start)
  for cut in @cuts {
    loosen(edit bytes, edit loose, start + cut.offset, cut.word, cut.first, cut.end)
  }
}
