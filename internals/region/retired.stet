// The cells of freed small blocks, which wait in Blocks' free lists until they're reused.

part of region

// Gives up some cells. The first keeps `link` as a number until they're reused, and the rest are
// unset. `untrimmed` is only passed on to the table.
pub inline fn Region.retire(
  edit self,
  first: Size,
  count: Size,
  link: u32,
  edit untrimmed: Untrimmed,
) {
  require count > 0, first + count <= @size / cell_size
  claim @is_retired(first, count) and @link(first) == link
  claim @is_same_outside(old self, first * cell_size, (first + count) * cell_size)

  (start, end) = (first * cell_size, (first + count) * cell_size)
  if @loose.may_have_room(start) { @loose.free(start, end, edit untrimmed) }
  clear_cells(edit @bytes, edit @is_number, first, count)
  set_word(edit @bytes, first, link)
  @is_number[first] = 0xff
  proof wrote_unpacked(old self, @bytes, @is_number, @loose, start, end)
}

// Makes retired cells unset, and returns their link.
pub inline fn Region.reuse(edit self, first: Size, count: Size) -> u32 {
  require count > 0, first + count <= @size / cell_size
  proved require @is_retired(first, count)
  claim result == (old self).link(first)
  claim every i in first * cell_size..(first + count) * cell_size { @content(i) == :unset }
  claim @is_same_outside(old self, first * cell_size, (first + count) * cell_size)

  proof cell_contents(self, first)
  link = u32.wrap(@word(first))
  set_word(edit @bytes, first, 0)
  @is_number[first] = 0
  proof wrote_unpacked(
    old self,
    @bytes,
    @is_number,
    @loose,
    first * cell_size,
    (first + 1) * cell_size,
  )
  link
}

inline fn clear_cells(edit bytes: [u8], edit is_number: [u8], first: Size, count: Size) {
  require bytes.size == is_number.size * cell_size, first + count <= is_number.size
  claim every i, byte in bytes {
    byte == if first * cell_size <= i < (first + count) * cell_size { 0 } else { (old bytes)[i] }
  }

  claim every cell, bits in is_number {
    bits == if first <= cell < first + count { 0 } else { (old is_number)[cell] }
  }

  if not with_constant(count, cells => zero_cells(edit bytes, edit is_number, first, cells)) {
    zero_cells(edit bytes, edit is_number, first, count)
  }
}

inline fn zero_cells(edit bytes: [u8], edit is_number: [u8], first: Size, count: Size) {
  bytes[first * cell_size..(first + count) * cell_size].fill(0)
  is_number[first..first + count].fill(0)
}
