// One block of bytes, each of which is unset, a number, or a piece of a pointer. The raw bytes are
// private, so no other module can mistake what's left in an unset byte for a number.

import ./bits { low_bits }
import ./mask { Mask }
import ./pieces { Pieces, SavedShare }
import ./pointer { Byte, Piece, Pointer, Range }
import ./scalar { store_bits }
import ./target { Alignment, ByteOrder }

// Where there's a piece, `bytes` has its index. No byte is both unset and a piece.
pub type Block { pub readonly alignment: Alignment, bytes: List<u8>, unset: Mask, pieces: Pieces }

// What a range holds besides its raw bytes. For plain numbers it's empty, and isn't allocated.
type Marks { unset: Mask, pieces: List<SavedShare> }

pub fn Block.new(size: Size, alignment: Alignment = 1) -> Block {
  var unset = Mask()
  unset.add_range(0, size)
  Block { alignment, bytes: List.filled(size, u8(0)), unset, pieces: Pieces() }
}

pub fn Block.size(self) -> Size { @bytes.size }

pub fn Block.byte(self, at: Size) -> Byte {
  require at < @size()

  if @unset.has(at) { return :unset }
  pointer = @pieces.owner(at) else return :number(@bytes[at])
  :piece(Piece { pointer, index: @bytes[at] })
}

// The bytes in start..end, if they're all numbers.
pub fn Block.numbers(self, start: Size, end: Size) -> [u8]? {
  require start <= end <= @size()

  if @unset.first_in(start, end) is not none { return none }
  if @pieces.present.first_in(start, end) is not none { return none }
  @bytes[start..end]
}

// The first piece in start..end, with its offset.
pub fn Block.first_piece(self, start: Size, end: Size) -> (Size, Piece)? {
  require end <= @size()

  at = try @pieces.present.first_in(start, end)
  (at, Piece { pointer: try @pieces.owner(at), index: @bytes[at] })
}

// The first run of unset bytes in start..end.
pub fn Block.first_unset(self, start: Size, end: Size) -> Range? {
  offset = try @unset.first_in(start, end)
  Range { offset, size: @unset.run_end(offset, end) - offset }
}

pub fn Block.unset_ranges(self) -> List<Range> {
  var ranges = List<Range>()
  @unset.each_run(@size(), (start, end) => ranges.push(Range { offset: start, size: end - start }))
  ranges
}

// All the bytes, with a zero for each that isn't a number, so that nothing stale shows through.
pub fn Block.numbers_or_zeros(self) -> List<u8> {
  var bytes = copy @bytes
  @unset.each_run(@size(), (start, end) => bytes[start..end].fill(0))
  @pieces.present.each_run(@size(), (start, end) => bytes[start..end].fill(0))
  bytes
}

// The pointer at `at`, if all of its pieces are there, in order.
pub fn Block.pointer(self, at: Size, width: Size) -> Pointer? {
  require 1 <= width <= 8, at + width <= @size()

  for index in 0..width {
    if @bytes[at + index] != index { return none }
  }

  @pieces.sole_owner(at, at + width)
}

pub fn Block.write_pointer(edit self, at: Size, width: Size, pointer: Pointer) {
  require 1 <= width <= 8, at + width <= @size()

  for index in 0..width { @bytes[at + index] = u8(index) }
  @unset.remove_range(at, at + width)
  @pieces.put(at, low_bits(width), pointer)
}

pub fn Block.write_numbers(edit self, at: Size, numbers: [u8]) {
  require at + numbers.size <= @size()

  @bytes[at..at + numbers.size].copy_from(numbers)
  @clear_marks(at, at + numbers.size)
}

pub fn Block.write_bits(edit self, at: Size, size: Size, bits: u64, order: ByteOrder) {
  require size is 1 | 2 | 4 | 8, at + size <= @size()

  store_bits(edit @bytes[at..at + size], bits, order)
  @clear_marks(at, at + size)
}

pub fn Block.fill(edit self, start: Size, end: Size, byte: Byte) {
  require start <= end <= @size()

  match byte {
    :unset => {
      @pieces.erase(start, end)
      @unset.add_range(start, end)
    }
    :number(number) => {
      @bytes[start..end].fill(number)
      @clear_marks(start, end)
    }
    :piece(piece) => {
      @bytes[start..end].fill(piece.index)
      @unset.remove_range(start, end)
      for at in start..end { @pieces.put(at, 1, piece.pointer) }
    }
  }
}

pub fn Block.copy_from(edit self, to: Size, source: Block, from: Size, size: Size) {
  require to + size <= @size(), from + size <= source.size()

  @bytes[to..to + size].copy_from(source.bytes[from..from + size])
  @replace_marks(to, to + size, source.save_marks(from, from + size))
}

// The ranges may overlap.
pub fn Block.copy_within(edit self, to: Size, from: Size, size: Size) {
  require to + size <= @size(), from + size <= @size()

  @bytes.copy_items(from, to, size)
  @replace_marks(to, to + size, @save_marks(from, from + size))
}

fn Block.save_marks(self, start: Size, end: Size) -> Marks {
  Marks { unset: @unset.slice(start, end), pieces: @pieces.save(start, end) }
}

fn Block.replace_marks(edit self, start: Size, end: Size, marks: Marks) {
  @clear_marks(start, end)
  @unset.add_shifted(marks.unset, start)
  @pieces.restore(marks.pieces, start)
}

// Makes the bytes count as numbers.
fn Block.clear_marks(edit self, start: Size, end: Size) {
  @unset.remove_range(start, end)
  @pieces.erase(start, end)
}
