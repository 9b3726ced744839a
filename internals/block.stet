// One block of bytes, each of which is unset, a number, or a piece of a pointer. The raw bytes are
// private, so no other module can mistake what's left in an unset byte for a number.

import ./bits { low_bits }
import ./mask { Mask }
import ./pieces { Pieces, SavedShare, saved_holder }
import ./pointer { Byte, Piece, Pointer, Range }
import ./scalar { store_bits }
import ./target { Alignment, ByteOrder }

// Where there's a piece, `bytes` has its index.
pub type Block { pub readonly alignment: Alignment, bytes: List<u8>, unset: Mask, pieces: Pieces }
  // No byte is both unset and a piece.
  claim every at: Int { not @unset.contains(at) or @pieces.holder(at) is none }

// What a range holds besides its raw bytes. For plain numbers it's empty, and isn't allocated.
type Marks { unset: Mask, pieces: List<SavedShare> }

// What a byte is. The claims are written in terms of this, which is never compiled.
pub spec fn Block.content(self, at: Int) -> Byte? {
  raw = try @bytes.get(at)
  if @unset.contains(at) { return :unset }
  pointer = @pieces.holder(at) else return :number(raw)
  :piece(Piece { pointer, index: raw })
}

// Whether the `width` bytes at `at` are the pieces of `pointer`, in order.
pub spec fn Block.spells(self, at: Int, width: Int, pointer: Pointer) -> Bool {
  every i in at..at + width { is_piece(@content(i), pointer, i - at) }
}

pub spec fn is_piece(byte: Byte?, pointer: Pointer, index: Int) -> Bool {
  byte is some(:piece(piece)) and piece.pointer == pointer and piece.index == index
}

// Whether a block is as it was, apart from the bytes in start..end.
pub spec fn Block.is_same_outside(self, before: Block, start: Int, end: Int) -> Bool {
  @size() == before.size() and every i: Int { start <= i < end or @content(i) == before.content(i) }
}

pub fn Block.new(size: Size, alignment: Alignment = 1) -> Block {
  claim result.size() == size
  claim every i in 0..size { result.content(i) == :unset }

  var unset = Mask()
  unset.add_range(0, size)
  Block { alignment, bytes: List.filled(size, u8(0)), unset, pieces: Pieces() }
}

pub fn Block.size(self) -> Size { @bytes.size }

pub fn Block.byte(self, at: Size) -> Byte {
  require at < @size()
  claim result == @content(at)

  if @unset.has(at) { return :unset }
  pointer = @pieces.owner(at) else return :number(@bytes[at])
  :piece(Piece { pointer, index: @bytes[at] })
}

// The bytes in start..end, if they're all numbers.
pub fn Block.numbers(self, start: Size, end: Size) -> [u8]? {
  require start <= end <= @size()
  claim (result is not none) == every i in start..end { @content(i) is some(:number(_)) }
  claim if result is some(numbers) {
    numbers.size == end - start
      and every i in start..end { @content(i) == :number(numbers[i - start]) }
  }

  if @unset.first_in(start, end) is not none { return none }
  if @pieces.present.first_in(start, end) is not none { return none }
  @bytes[start..end]
}

// The first piece in start..end, with its offset.
pub fn Block.first_piece(self, start: Size, end: Size) -> (Size, Piece)? {
  require end <= @size()
  claim if result is some((at, piece)) { start <= at < end and @content(at) == :piece(piece) }
  claim every i in start..(result?.0 else end) { @content(i) is not some(:piece(_)) }

  at = try @pieces.present.first_in(start, end)
  (at, Piece { pointer: try @pieces.owner(at), index: @bytes[at] })
}

// The first run of unset bytes in start..end.
pub fn Block.first_unset(self, start: Size, end: Size) -> Range? {
  claim if result is some(range) { start <= range.offset < range.offset + range.size <= end }

  offset = try @unset.first_in(start, end)
  Range { offset, size: @unset.run_end(offset, end) - offset }
}

pub fn Block.unset_ranges(self) -> List<Range> {
  var ranges = List<Range>(), at: Size = 0
  while @first_unset(at, @size()) is some(range) {
    decreases @size() - at

    ranges.push(range)
    at = range.offset + range.size
  }

  ranges
}

// All the bytes, with a zero for each that isn't a number, so that nothing stale shows through.
pub fn Block.numbers_or_zeros(self) -> List<u8> {
  var bytes = copy @bytes
  zero_where(edit bytes, @unset)
  zero_where(edit bytes, @pieces.present)
  bytes
}

fn zero_where(edit bytes: [u8], mask: Mask) {
  var at: Size = 0
  while mask.first_in(at, bytes.size) is some(start) {
    decreases bytes.size - at

    at = mask.run_end(start, bytes.size)
    bytes[start..at].fill(0)
  }
}

// The pointer at `at`, if all of its pieces are there, in order.
pub fn Block.pointer(self, at: Size, width: Size) -> Pointer? {
  require 1 <= width <= 8, at + width <= @size()
  claim every pointer: Pointer { (result == pointer) == @spells(at, width, pointer) }

  for index in 0..width {
    if @bytes[at + index] != index { return none }
  }

  @pieces.sole_owner(at, at + width)
}

pub fn Block.write_pointer(edit self, at: Size, width: Size, pointer: Pointer) {
  require 1 <= width <= 8, at + width <= @size()
  claim @spells(at, width, pointer) and @is_same_outside(old self, at, at + width)

  for index in 0..width { @bytes[at + index] = u8(index) }
  @unset.remove_range(at, at + width)
  @pieces.put(at, low_bits(width), pointer)
}

pub fn Block.write_numbers(edit self, at: Size, numbers: [u8]) {
  require at + numbers.size <= @size()
  claim every i in at..at + numbers.size { @content(i) == :number(numbers[i - at]) }
  claim @is_same_outside(old self, at, at + numbers.size)

  @bytes[at..at + numbers.size].copy_from(numbers)
  @clear_marks(at, at + numbers.size)
}

pub fn Block.write_bits(edit self, at: Size, size: Size, bits: u64, order: ByteOrder) {
  require size is 1 | 2 | 4 | 8, at + size <= @size()
  claim every i in at..at + size { @content(i) is some(:number(_)) }
  claim @is_same_outside(old self, at, at + size)

  store_bits(edit @bytes[at..at + size], bits, order)
  @clear_marks(at, at + size)
}

pub fn Block.fill(edit self, start: Size, end: Size, byte: Byte) {
  require start <= end <= @size()
  claim every i in start..end { @content(i) == byte }
  claim @is_same_outside(old self, start, end)

  match byte {
    :unset => {
      @pieces.erase(start, end)
      @unset.add_range(start, end)
    }
    :number(number) => {
      @bytes[start..end].fill(number)
      @clear_marks(start, end)
    }
    :piece(piece) => {
      @bytes[start..end].fill(piece.index)
      @unset.remove_range(start, end)
      for at in start..end {
        invariant every i: Int {
          @pieces.holder(i)
            == if start <= i < at { some(piece.pointer) } else { (old @pieces).holder(i) }
        }

        @pieces.put(at, 1, piece.pointer)
      }
    }
  }
}

pub fn Block.copy_from(edit self, to: Size, source: Block, from: Size, size: Size) {
  require to + size <= @size(), from + size <= source.size()
  claim every i in to..to + size { @content(i) == source.content(i - to + from) }
  claim @is_same_outside(old self, to, to + size)

  @bytes[to..to + size].copy_from(source.bytes[from..from + size])
  @replace_marks(to, to + size, source.save_marks(from, from + size))
}

// The ranges may overlap.
pub fn Block.copy_within(edit self, to: Size, from: Size, size: Size) {
  require to + size <= @size(), from + size <= @size()
  claim every i in to..to + size { @content(i) == (old self).content(i - to + from) }
  claim @is_same_outside(old self, to, to + size)

  @bytes.copy_items(from, to, size)
  @replace_marks(to, to + size, @save_marks(from, from + size))
}

fn Block.save_marks(self, start: Size, end: Size) -> Marks {
  require start <= end

  Marks { unset: @unset.slice(start, end), pieces: @pieces.save(start, end) }
}

fn Block.replace_marks(edit self, start: Size, end: Size, marks: Marks) {
  proved require every i: Int {
    not marks.unset.contains(i) or saved_holder(marks.pieces, i) is none
  }

  proved require every i: Int {
    0 <= i < end - start or (not marks.unset.contains(i) and saved_holder(marks.pieces, i) is none)
  }

  @clear_marks(start, end)
  @unset.add_shifted(marks.unset, start)
  @pieces.restore(marks.pieces, start)
}

// Makes the bytes count as numbers.
fn Block.clear_marks(edit self, start: Size, end: Size) {
  @unset.remove_range(start, end)
  @pieces.erase(start, end)
}
