// The general ways to write to a region.

part of region

pub fn Region.write_pointer(edit self, at: Size, width: Size, pointer: Pointer) {
  require 1 <= width <= 8, at + width <= @size
  claim @spells(at, width, pointer) and @is_same_outside(old self, at, at + width)

  if width == cell_size and at % cell_size == 0 and pack(pointer) is some(word) {
    @loose.erase(at, at + width)
    set_word(edit @bytes, at / cell_size, word)
    @is_number[at / cell_size] = 0
    proof wrote_packed(old self, @bytes, @is_number, @loose, at / cell_size)
    return
  }

  @unpack_edges(at, at + width)
  spec before = self
  for index in 0..width { @bytes[at + index] = u8(index + 1) }
  set_range(edit @is_number, at, at + width, false)
  @loose.put(at, low_bits(width), pointer)
  proof wrote_unpacked(before, @bytes, @is_number, @loose, at, at + width)
}

pub fn Region.write_numbers(edit self, at: Size, numbers: [u8]) {
  require at + numbers.size <= @size
  claim every i in at..at + numbers.size { @content(i) == :number(numbers[i - at]) }
  claim @is_same_outside(old self, at, at + numbers.size)

  end = at + numbers.size
  @unpack_edges(at, end)
  spec before = self
  erase_any(edit @loose, at, end)
  @bytes[at..end].copy_from(numbers)
  set_range(edit @is_number, at, end, true)
  proof wrote_unpacked(before, @bytes, @is_number, @loose, at, end)
}

pub fn Region.write_bits(edit self, at: Size, size: Size, bits: u64, order: ByteOrder) {
  require size is 1 | 2 | 4 | 8, at + size <= @size
  claim every i in at..at + size {
    @content(i) == :number(byte_in_order(bits, size, order, i - at))
  }

  claim @is_same_outside(old self, at, at + size)

  @unpack_edges(at, at + size)
  spec before = self
  erase_any(edit @loose, at, at + size)
  store_bits(edit @bytes[at..at + size], bits, order)
  set_range(edit @is_number, at, at + size, true)
  proof wrote_unpacked(before, @bytes, @is_number, @loose, at, at + size)
}

// Unlike `fill`, this can keep a pointer that's written a piece at a time out of the table.
pub inline fn Region.write_byte(edit self, at: Size, byte: Byte) {
  require at < @size
  require byte is not :piece(Piece { index: 8..=255, .. })
  claim @content(at) == byte and @is_same_outside(old self, at, at + 1)

  if not @quick_write_byte(at, byte) { @fill(at, at + 1, byte) }
}

pub fn Region.fill(edit self, start: Size, end: Size, byte: Byte) {
  require start <= end <= @size
  require byte is not :piece(Piece { index: 8..=255, .. })
  claim every i in start..end { @content(i) == byte }
  claim @is_same_outside(old self, start, end)

  @unpack_edges(start, end)
  spec before = self
  erase_any(edit @loose, start, end)
  set_range(edit @is_number, start, end, byte is :number(_))
  match byte {
    :unset => @bytes[start..end].fill(0)
    :number(number) => @bytes[start..end].fill(number)
    :piece(piece) => {
      @bytes[start..end].fill(piece.index + 1)
      give_each(edit @loose, start, end, piece.pointer)
    }
  }

  proof wrote_unpacked(before, @bytes, @is_number, @loose, start, end)
}

// Unsets the pieces in from..to that aren't part of a whole pointer. Those are offsets in a block,
// which is the `size` bytes at `start`.
pub fn Region.clear_leftovers(
  edit self,
  start: Size,
  size: Size,
  width: PointerSize,
  from: Size,
  to: Size,
) {
  require from <= to <= size, start + size <= @size
  claim every i in start + from..start + to {
    @content(i)
      == if (old self).is_leftover(start, size, width, i - start) {
        some(Byte.unset)
      } else {
        (old self).content(i)
      }
  }

  claim @is_same_outside(old self, start + from, start + to)

  var done = start + from
  while @first_piece(done, start + to) is some((at, piece)) {
    invariant start + from <= done <= start + to and @is_same_outside(old self, start + from, done)
    invariant every i in start + from..done {
      @content(i)
        == if (old self).is_leftover(start, size, width, i - start) {
          some(Byte.unset)
        } else {
          (old self).content(i)
        }
    }

    decreases start + to - done

    first = at - piece.index
    is_inside = piece.index < width and start <= first <= start + size - width
    if is_inside and @pointer(first, width) is not none {
      done = min(first + width, start + to)
    } else {
      @fill(at, at + 1, :unset)
      done = at + 1
    }
  }
}

fn give_each(edit loose: Pieces, start: Size, end: Size, pointer: Pointer) {
  claim every i: Int {
    loose.holder(i) == if start <= i < end { some(pointer) } else { (old loose).holder(i) }
  }

  for at in start..end { loose.put(at, 1, pointer) }
}
