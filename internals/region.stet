// The bytes of one or more blocks, each of which is unset, a number, or a piece of a pointer. The
// raw bytes are private, so no other module can mistake an unset byte or a piece for a number.
//
// The bytes are grouped in cells of 8. A cell with no numbers may be *packed*: it then holds the
// first pieces of one pointer, usually all of them, and its other bytes are unset. Any other piece
// is *loose*, and is kept in the table. So most reads, writes and copies only touch their own
// cells.

part meaning, quick, walks, proofs/region

import ./bitmap {
  bits_in_cell, cell_size, has_all, is_set_at, most_short_size, next_gap, put_range, put_short,
  set_range, shifted,
}
import ./bits { line_size, low_bits, lowest_bit }
import ./moves { move_across, move_within }
import ./packed { cut_to, is_packed, is_whole, pack, packed_byte, piece_count, pointer_in }
import ./pieces { Pieces, CopiedShare, Untrimmed, are_before, copied_holder }
import ./pointer {
  Byte, Piece, Pointer, Range, Relocation, are_in_order, are_runs, is_in_ranges, is_relocated,
}
import ./scalar { byte_in_order, low_bytes, store_bits }
import ./target { ByteOrder, PointerSize }

// `is_number` has a bit for each byte. Outside a packed cell, `bytes` has 0 for an unset byte, and
// a loose piece's index plus 1. So fresh memory is unset, and no such cell looks packed.
pub type Region { pub readonly size: Size, bytes: List<u8>, is_number: List<u8>, loose: Pieces }
  where bytes.size == is_number.size * cell_size and size <= bytes.size < size + cell_size
  // No byte is two things at once, and the table has exactly the loose pieces.
  claim is_sound(@bytes, @is_number, @loose)

// What a range holds besides its raw bytes. For plain numbers it's empty, and isn't allocated.
type Metadata { is_number: List<u8> = [], loose: List<CopiedShare> = [], cuts: List<Cut> = [] }

// The bytes `first..end` of a packed cell, which a copy can't move as a whole. They go at `offset`.
type Cut { offset: Size, word: u64, first: u8, end: u8 } where first < end <= cell_size

pub fn Region.new(size: Size) -> Region {
  claim result.size == size
  claim every i in 0..size.round_up(cell_size) { result.content(i) == :unset }

  cells = size.ceil_div(cell_size)
  bytes = List.filled(cells * cell_size, u8(0))
  Region { size, bytes, is_number: List.filled(cells, u8(0)), loose: Pieces() }
}

// Adds unset bytes at the end.
pub fn Region.grow_to(edit self, size: Size) {
  require size >= @size
  claim @size == size
  claim every i in 0..size {
    @content(i)
      == if i < (old @size).round_up(cell_size) { (old self).content(i) } else { some(Byte.unset) }
  }

  cells = size.ceil_div(cell_size)
  @bytes.grow_to(cells * cell_size, 0)
  @is_number.grow_to(cells, 0)
  @size = size
  proof grew(old self, @bytes, @is_number)
}

// Gives up some cells. The first keeps `link` as a number until they're reused, and the rest are
// unset.
pub inline fn Region.retire(
  edit self,
  first: Size,
  count: Size,
  link: u32,
  edit untrimmed: Untrimmed,
) {
  require count > 0, first + count <= @size / cell_size
  claim @is_retired(first, count) and @link(first) == link
  claim @is_same_outside(old self, first * cell_size, (first + count) * cell_size)

  (start, end) = (first * cell_size, (first + count) * cell_size)
  if @loose.may_have_room(start) { @loose.free(start, end, edit untrimmed) }
  clear_cells(edit @bytes, edit @is_number, first, count)
  set_word(edit @bytes, first, link)
  @is_number[first] = 0xff
  proof wrote_unpacked(old self, @bytes, @is_number, @loose, start, end)
}

// Makes retired cells unset, and returns their link.
pub inline fn Region.reuse(edit self, first: Size, count: Size) -> u32 {
  require count > 0, first + count <= @size / cell_size
  proved require @is_retired(first, count)
  claim result == (old self).link(first)
  claim every i in first * cell_size..(first + count) * cell_size { @content(i) == :unset }
  claim @is_same_outside(old self, first * cell_size, (first + count) * cell_size)

  proof cell_contents(self, first)
  link = u32.wrap(@word(first))
  set_word(edit @bytes, first, 0)
  @is_number[first] = 0
  proof wrote_unpacked(
    old self,
    @bytes,
    @is_number,
    @loose,
    first * cell_size,
    (first + 1) * cell_size,
  )
  link
}

inline fn clear_cells(edit bytes: [u8], edit is_number: [u8], first: Size, count: Size) {
  require bytes.size == is_number.size * cell_size, first + count <= is_number.size
  claim every i, byte in bytes {
    byte == if first * cell_size <= i < (first + count) * cell_size { 0 } else { (old bytes)[i] }
  }

  claim every cell, bits in is_number {
    bits == if first <= cell < first + count { 0 } else { (old is_number)[cell] }
  }

  if not with_constant(count, cells => zero_cells(edit bytes, edit is_number, first, cells)) {
    zero_cells(edit bytes, edit is_number, first, count)
  }
}

inline fn zero_cells(edit bytes: [u8], edit is_number: [u8], first: Size, count: Size) {
  bytes[first * cell_size..(first + count) * cell_size].fill(0)
  is_number[first..first + count].fill(0)
}

inline fn Region.word(self, cell: Size) -> u64 {
  require cell < @is_number.size
  claim result == word_in(@bytes, cell)

  @bytes.load_le64(cell * cell_size)
}

inline fn set_word(edit bytes: [u8], cell: Size, word: u64) {
  spec start = cell * cell_size

  require cell * cell_size + 8 <= bytes.size
  claim word_in(bytes, cell) == word
  claim every i in 0..bytes.size {
    bytes[i] == if start <= i < start + 8 { byte_of(word, i - start) } else { (old bytes)[i] }
  }

  bytes.store_le64(cell * cell_size, word)
}

inline fn Region.has_packed(self, cell: Size) -> Bool {
  require cell < @is_number.size
  claim result == is_in_packed(@bytes, @is_number, cell * cell_size)

  @is_number[cell] == 0 and is_packed(@word(cell))
}

// Which bytes of a cell are pieces.
inline fn Region.piece_bits(self, cell: Size) -> u8 {
  require cell < @is_number.size
  claim every i in cell * cell_size..cell * cell_size + 8 {
    has_bit(result, i % cell_size) == (@content(i) is some(:piece(_)))
  }

  proof cell_contents(self, cell)
  if @has_packed(cell) { return u8.wrap(low_bits(piece_count(@word(cell)))) }
  u8.wrap(@loose.present.line(cell / 8) >> (cell % 8 * 8))
}

inline fn Region.unset_bits(self, cell: Size) -> u8 {
  require cell < @is_number.size
  claim every i in cell * cell_size..cell * cell_size + 8 {
    has_bit(result, i % cell_size) == (@content(i) == :unset)
  }

  proof cell_contents(self, cell)
  ~(@is_number[cell] | @piece_bits(cell))
}

pub inline fn Region.byte(self, at: Size) -> Byte {
  require at < @size
  claim @content(at) == result

  (cell, index) = (at / cell_size, at % cell_size)
  proof cell_contents(self, cell)
  if (@is_number[cell] >> index) & 1 == 1 { return :number(@bytes[at]) }
  if @has_packed(cell) {
    word = @word(cell)
    if index >= piece_count(word) { return :unset }
    return :piece(Piece { pointer: pointer_in(word), index: u8(index) })
  }

  raw = @bytes[at]
  if raw == 0 { return :unset }
  :piece(Piece { pointer: @loose_owner(at), index: raw - 1 })
}

fn Region.loose_owner(self, at: Size) -> Pointer {
  proved require @loose.holder(at) is not none
  claim @loose.holder(at) == result

  @loose.owner(at) else never
}

// The bytes in start..end, if they're all numbers.
pub fn Region.numbers(self, start: Size, end: Size) -> [u8]? {
  require start <= end <= @size
  claim (result is not none) == every i in start..end { @content(i) is some(:number(_)) }
  claim if result is some(numbers) {
    numbers.size == end - start
      and every i in start..end { @content(i) == :number(numbers[i - start]) }
  }

  if has_all(@is_number, start, end) { @bytes[start..end] } else { none }
}

// The first piece in start..end, with its offset.
pub fn Region.first_piece(self, start: Size, end: Size) -> (Size, Piece)? {
  require end <= @size
  claim if result is some((at, piece)) { start <= at < end and @content(at) == :piece(piece) }
  claim every i in start..(result?.0 else end) { @content(i) is not some(:piece(_)) }

  at = try @first_of_kind(start, end, is_unset: false)
  :piece(piece) = @byte(at) else never
  (at, piece)
}

// The first run of unset bytes in start..end.
pub fn Region.first_unset(self, start: Size, end: Size) -> Range? {
  require end <= @size
  claim if result is some(range) { start <= range.offset < range.offset + range.size <= end }
  claim every i in start..(result?.offset else end) { @content(i) != :unset }
  claim if result is some(Range { offset, size }) {
    (every i in offset..offset + size { @content(i) == :unset })
      and (offset + size == end or @content(offset + size) != :unset)
  }

  offset = try @first_of_kind(start, end, is_unset: true)
  for cell in offset / cell_size..end.ceil_div(cell_size) {
    invariant every i in offset..min(cell * cell_size, end) { @content(i) == :unset }

    others = ~@unset_bits(cell) & bits_in_cell(cell, offset, end)
    if others != 0 {
      return Range { offset, size: cell * cell_size + lowest_bit(others) - offset }
    }
  }

  Range { offset, size: end - offset }
}

// The first unset byte in start..end, or else the first piece.
inline fn Region.first_of_kind(self, start: Size, end: Size, is_unset: Bool) -> Size? {
  require end <= @size
  claim if result is some(at) { start <= at < end and is_of_kind(@content(at), is_unset) }
  claim every i in start..(result else end) { not is_of_kind(@content(i), is_unset) }

  if start >= end { return none }
  proof numbers_have_their_bits(self)
  cells = end.ceil_div(cell_size)
  var cell = next_gap(@is_number, start / cell_size, cells)
  while cell < cells {
    invariant every i in start..min(cell * cell_size, end) { not is_of_kind(@content(i), is_unset) }

    bits = if is_unset { @unset_bits(cell) } else { @piece_bits(cell) }
    found = bits & bits_in_cell(cell, start, end)
    if found != 0 { return cell * cell_size + lowest_bit(found) }
    cell = next_gap(@is_number, cell + 1, cells)
  }

  none
}

spec fn is_of_kind(byte: Byte?, is_unset: Bool) -> Bool {
  if is_unset { byte == :unset } else { byte is some(:piece(_)) }
}

// A word with ones in the bytes of a cell that `bits` has.
inline fn byte_mask(bits: u8) -> u64 {
  claim every k in 0..8 {
    byte_of(result, k) == if has_bit(bits, k) { 0xff } else { 0 }
  }

  byte_masks[bits]
}

const byte_masks: List<u64> = List.filled_by(256, bits => {
  List.filled_by(8, i => if (bits >> i) & 1 == 1 { u8(0xff) } else { 0 }).load_le64(0)
})

// The pointer at `at`, if all of its pieces are there, in order.
pub fn Region.pointer(self, at: Size, width: Size) -> Pointer? {
  require 1 <= width <= 8, at + width <= @size
  claim if result is some(pointer) { @spells(at, width, pointer) }
  claim if @content(at) is some(:piece(piece)) and @spells(at, width, piece.pointer) {
    result is not none
  }

  cell = at / cell_size
  proof cell_contents(self, cell)
  proof cell_contents(self, (at + width - 1) / cell_size)
  if @has_packed(cell) {
    word = @word(cell)
    return if at % cell_size == 0 and width <= piece_count(word) { pointer_in(word) } else { none }
  }

  for index in 0..width {
    if @bytes[at + index] != index + 1 { return none }
  }

  @loose.sole_owner(at, at + width)
}

pub fn Region.write_pointer(edit self, at: Size, width: Size, pointer: Pointer) {
  require 1 <= width <= 8, at + width <= @size
  claim @spells(at, width, pointer) and @is_same_outside(old self, at, at + width)

  if width == cell_size and at % cell_size == 0 and pack(pointer) is some(word) {
    @loose.erase(at, at + width)
    set_word(edit @bytes, at / cell_size, word)
    @is_number[at / cell_size] = 0
    proof wrote_packed(old self, @bytes, @is_number, @loose, at / cell_size)
    return
  }

  @unpack_edges(at, at + width)
  spec before = self
  for index in 0..width { @bytes[at + index] = u8(index + 1) }
  set_range(edit @is_number, at, at + width, false)
  @loose.put(at, low_bits(width), pointer)
  proof wrote_unpacked(before, @bytes, @is_number, @loose, at, at + width)
}

pub fn Region.write_numbers(edit self, at: Size, numbers: [u8]) {
  require at + numbers.size <= @size
  claim every i in at..at + numbers.size { @content(i) == :number(numbers[i - at]) }
  claim @is_same_outside(old self, at, at + numbers.size)

  end = at + numbers.size
  @unpack_edges(at, end)
  spec before = self
  erase_any(edit @loose, at, end)
  @bytes[at..end].copy_from(numbers)
  set_range(edit @is_number, at, end, true)
  proof wrote_unpacked(before, @bytes, @is_number, @loose, at, end)
}

pub fn Region.write_bits(edit self, at: Size, size: Size, bits: u64, order: ByteOrder) {
  require size is 1 | 2 | 4 | 8, at + size <= @size
  claim every i in at..at + size {
    @content(i) == :number(byte_in_order(bits, size, order, i - at))
  }

  claim @is_same_outside(old self, at, at + size)

  @unpack_edges(at, at + size)
  spec before = self
  erase_any(edit @loose, at, at + size)
  store_bits(edit @bytes[at..at + size], bits, order)
  set_range(edit @is_number, at, at + size, true)
  proof wrote_unpacked(before, @bytes, @is_number, @loose, at, at + size)
}

// Unlike `fill`, this can keep a pointer that's written a piece at a time out of the table.
pub inline fn Region.write_byte(edit self, at: Size, byte: Byte) {
  require at < @size
  require byte is not :piece(Piece { index: 8..=255, .. })
  claim @content(at) == byte and @is_same_outside(old self, at, at + 1)

  if not @quick_write_byte(at, byte) { @fill(at, at + 1, byte) }
}

pub fn Region.fill(edit self, start: Size, end: Size, byte: Byte) {
  require start <= end <= @size
  require byte is not :piece(Piece { index: 8..=255, .. })
  claim every i in start..end { @content(i) == byte }
  claim @is_same_outside(old self, start, end)

  @unpack_edges(start, end)
  spec before = self
  erase_any(edit @loose, start, end)
  set_range(edit @is_number, start, end, byte is :number(_))
  match byte {
    :unset => @bytes[start..end].fill(0)
    :number(number) => @bytes[start..end].fill(number)
    :piece(piece) => {
      @bytes[start..end].fill(piece.index + 1)
      give_each(edit @loose, start, end, piece.pointer)
    }
  }

  proof wrote_unpacked(before, @bytes, @is_number, @loose, start, end)
}

// Unsets the pieces in from..to that aren't part of a whole pointer. Those are offsets in a block,
// which is the `size` bytes at `start`.
pub fn Region.clear_leftovers(
  edit self,
  start: Size,
  size: Size,
  width: PointerSize,
  from: Size,
  to: Size,
) {
  require from <= to <= size, start + size <= @size
  claim every i in start + from..start + to {
    @content(i)
      == if (old self).is_leftover(start, size, width, i - start) {
        some(Byte.unset)
      } else {
        (old self).content(i)
      }
  }

  claim @is_same_outside(old self, start + from, start + to)

  var done = start + from
  while @first_piece(done, start + to) is some((at, piece)) {
    invariant start + from <= done <= start + to and @is_same_outside(old self, start + from, done)
    invariant every i in start + from..done {
      @content(i)
        == if (old self).is_leftover(start, size, width, i - start) {
          some(Byte.unset)
        } else {
          (old self).content(i)
        }
    }

    decreases start + to - done

    first = at - piece.index
    is_inside = piece.index < width and start <= first <= start + size - width
    if is_inside and @pointer(first, width) is not none {
      done = min(first + width, start + to)
    } else {
      @fill(at, at + 1, :unset)
      done = at + 1
    }
  }
}

fn give_each(edit loose: Pieces, start: Size, end: Size, pointer: Pointer) {
  claim every i: Int {
    loose.holder(i) == if start <= i < end { some(pointer) } else { (old loose).holder(i) }
  }

  for at in start..end { loose.put(at, 1, pointer) }
}

pub fn Region.copy_from(edit self, to: Size, source: Region, from: Size, size: Size) {
  require to + size <= @size, from + size <= source.size
  claim every i in to..to + size { @content(i) == source.content(i - to + from) }
  claim @is_same_outside(old self, to, to + size)

  if are_whole_cells(to, from, size)
      and not @has_loose(to, size)
      and not source.has_loose(from, size) {
    move_across(edit @bytes[to..to + size], source.bytes[from..from + size])
    (first, source_first, count) = (to / cell_size, from / cell_size, size / cell_size)
    @is_number[first..first + count].copy_from(source.is_number[source_first..source_first + count])
    proof copied_cells(old self, source, @bytes, @is_number, first, source_first, count)
    return
  }

  if size == 0 { return }
  @unpack_edges(to, to + size)
  spec before = self
  if source.short_number_bits(from, size) is some(bits) {
    erase_any(edit @loose, to, to + size)
    @bytes[to..to + size].copy_from(source.bytes[from..from + size])
    put_short(edit @is_number, to, size, bits)
    proof copied(before, source, @bytes, @is_number, @loose, to, from, size)
    return
  }

  move_across(edit @bytes[to..to + size], source.bytes[from..from + size])
  metadata = source.metadata(from, from + size, to % cell_size)
  metadata.put(edit @bytes, edit @is_number, edit @loose, to, to + size)
  proof copied(before, source, @bytes, @is_number, @loose, to, from, size)
}

// The ranges may overlap.
pub fn Region.copy_within(edit self, to: Size, from: Size, size: Size) {
  require to + size <= @size, from + size <= @size
  claim every i in to..to + size { @content(i) == (old self).content(i - to + from) }
  claim @is_same_outside(old self, to, to + size)

  if are_whole_cells(to, from, size) and not @has_loose(to, size) and not @has_loose(from, size) {
    move_within(edit @bytes, to, from, size)
    (first, source_first, count) = (to / cell_size, from / cell_size, size / cell_size)
    @is_number.copy_items(source_first, first, count)
    proof copied_cells(old self, old self, @bytes, @is_number, first, source_first, count)
    return
  }

  if size == 0 { return }

  // An edge may be a part of the source too, so it's unpacked before the metadata is read.
  @unpack_edges(to, to + size)
  spec before = self
  if @short_number_bits(from, size) is some(bits) {
    erase_any(edit @loose, to, to + size)
    @bytes.copy_items(from, to, size)
    put_short(edit @is_number, to, size, bits)
    proof copied(before, before, @bytes, @is_number, @loose, to, from, size)
    return
  }

  metadata = @metadata(from, from + size, to % cell_size)
  move_within(edit @bytes, to, from, size)
  metadata.put(edit @bytes, edit @is_number, edit @loose, to, to + size)
  proof copied(before, before, @bytes, @is_number, @loose, to, from, size)
}

pub inline fn are_whole_cells(to: Size, from: Size, size: Size) -> Bool {
  claim result == (to % cell_size == 0 and from % cell_size == 0 and size % cell_size == 0)

  (to | from | size) % cell_size == 0
}

// Which of some bytes are numbers, if they're few and their cells have no pieces.
inline fn Region.short_number_bits(self, at: Size, size: Size) -> u64? {
  require at + size <= @size
  claim result is none or size <= most_short_size
  claim if result is some(bits) {
    every i in at..at + size {
      has_bit(bits, i - at) == is_set_at(@is_number, i) and @is_plain(i)
    }
  }

  if size > most_short_size { return none }
  first = at / cell_size
  var bits = u64(0)
  for cell in first..(at + size).ceil_div(cell_size) {
    invariant every k in 0..64 {
      has_bit(bits, k)
        == (k < (cell - first) * cell_size and is_set_at(@is_number, first * cell_size + k))
    }

    if @has_pieces(cell) { return none }
    bits |= u64(@is_number[cell]) << (8 * (cell - first))
  }

  bits >> (at % cell_size)
}

// The metadata of start..end, for a copy that begins at position `to` of a cell.
fn Region.metadata(self, start: Size, end: Size, to: Size) -> Metadata {
  require start < end <= @size, to < cell_size
  claim result.fits(to, end - start)
  claim every i in start..end {
    result.has_number(to + i - start) == is_set_at(@is_number, i)
  }

  claim every i: Int {
    copied_holder(result.loose, i - start) == if start <= i < end { @loose.holder(i) } else { none }
  }

  claim @lists_cuts(result.cuts, start, end, to, end)

  proof numbers_have_their_bits(self)
  if has_all(@is_number, start, end) { return Metadata {} }
  var cuts = List<Cut>()
  for cell in start / cell_size..end.ceil_div(cell_size) {
    invariant @lists_cuts(cuts, start, end, to, min(end, cell * cell_size))

    if not @has_packed(cell) { continue }
    at = cell * cell_size
    (first, last) = (max(start - at, 0), min(end - at, cell_size))
    if last - first == cell_size and start % cell_size == to { continue }
    cuts.push(Cut {
      offset: at + first - start,
      word: @word(cell),
      first: u8(first),
      end: u8(last),
    })
  }

  Metadata {
    is_number: shifted(@is_number, start, end, to),
    loose: @loose.copy_out(start, end),
    cuts,
  }
}

// Puts the metadata on start..end, whose raw bytes have been moved there.
fn Metadata.put(
  self,
  edit bytes: [u8],
  edit is_number: [u8],
  edit loose: Pieces,
  start: Size,
  end: Size,
) {
  require start < end <= bytes.size, bytes.size == is_number.size * cell_size
  proved require @fits(start % cell_size, end - start)
  claim every i: Int {
    is_set_at(is_number, i)
      == if start <= i < end {
        @has_number(start % cell_size + i - start)
      } else {
        is_set_at(old is_number, i)
      }
  }

  claim every i in 0..bytes.size { bytes[i] == (cut_byte(@cuts, i - start) else (old bytes)[i]) }
  claim every i: Int {
    loose.holder(i)
      == (cut_holder(@cuts, i - start)
        else copied_holder(@loose, i - start)
        else if start <= i < end { none } else { (old loose).holder(i) })
  }

  loose.erase(start, end)
  if @is_number.is_empty() { return set_range(edit is_number, start, end, true) }
  put_range(edit is_number, start, end, @is_number)
  loose.copy_in(@loose, start)
  for cut in @cuts {
    loosen(edit bytes, edit loose, start + cut.offset, cut.word, cut.first, cut.end)
  }
}

fn Region.has_loose(self, at: Size, size: Size) -> Bool {
  require at + size <= @size
  claim result or every i in at..at + size { @loose.holder(i) is none }

  @loose.present.first_in(at, at + size) is not none
}

// The functions that do only a part of an edit take fields, since a Region has to be sound whenever
// it's passed.

// Takes the pieces in start..end out of the table, with no call if it has none that far along.
inline fn erase_any(edit loose: Pieces, start: Size, end: Size) {
  claim every i: Int {
    loose.holder(i) == if start <= i < end { none } else { (old loose).holder(i) }
  }

  if loose.present.may_reach(start) { loose.erase(start, end) }
}

// Unpacks the cells that start..end covers only a part of.
inline fn Region.unpack_edges(edit self, start: Size, end: Size) {
  require start <= end <= @size
  claim @is_same_outside(old self, 0, 0) and @has_free_edges(start, end)

  for edge in [start, end] {
    if edge % cell_size != 0 and @has_packed(edge / cell_size) { @unpack(edge / cell_size) }
  }
}

fn Region.unpack(edit self, cell: Size) {
  require cell < @is_number.size
  proved require is_in_packed(@bytes, @is_number, cell * cell_size)
  claim @is_same_outside(old self, 0, 0)
  claim every i: Int {
    is_in_packed(@bytes, @is_number, i)
      == (i / cell_size != cell and is_in_packed(old @bytes, old @is_number, i))
  }

  proof cell_contents(self, cell)
  loosen(edit @bytes, edit @loose, cell * cell_size, @word(cell), 0, cell_size)
  proof wrote_unpacked(old self, @bytes, @is_number, @loose, cell * cell_size, cell * cell_size + 8)
}

// Writes the bytes `first..end` of a packed word at `at`, with its pieces loose.
fn loosen(edit bytes: [u8], edit loose: Pieces, at: Size, word: u64, first: u8, end: u8) {
  require first < end <= cell_size, at + end - first <= bytes.size
  spec pieces_end = at + min(piece_count(word), end) - first

  claim every i in 0..bytes.size {
    bytes[i]
      == if at <= i < pieces_end {
        i - at + first + 1
      } else if at <= i < at + end - first {
        0
      } else {
        Int((old bytes)[i])
      }
  }

  claim every i: Int {
    loose.holder(i)
      == if at <= i < pieces_end { some(pointer_in(word)) } else { (old loose).holder(i) }
  }

  count = piece_count(word)
  for index in first..end {
    bytes[at + index - first] = if index < count { index + 1 } else { 0 }
  }

  if first < count {
    loose.put(at, low_bits(min(count, end) - first), pointer_in(word))
  }
}
