// The sparse table that says which bytes of a region are loose pieces, and of which pointers. A
// piece's index isn't here: the region keeps it in the byte itself, where a plain move of bytes
// carries it.

import ./bits { bits_within, line_size, lowest_bit, shifted_up }
import ./line { Line }
import ./mask { Mask }
import ./pointer { Pointer }

const lines_per_page = 32
const page_size = lines_per_page * line_size
const most_untrimmed = 1024

// An edit costs the same however many pointers the block holds, and `present` tells plain bytes
// from pieces without a lookup.
pub type Pieces { pub readonly present: Mask, pages: List<Page> }
  claim every at: Int { @present.contains(at) == (holder_in(@pages, at) is not none) }

// A page lists its lines only as far as the last that ever had a piece, so a stretch of plain bytes
// costs next to nothing. Unlike a hash table, this keeps neighboring lines close in memory.
type Page { lines: List<Line> = [] }

// The lines of the blocks that were freed last, each at its number modulo `most_untrimmed`. The
// next blocks often take their places, so a line keeps its spare room until another pushes it out.
//
// This isn't a field of Pieces, since only the shared region's table outlives its blocks. Every
// large block and every chunk that an attempt saves has a table too, and would pay for the field.
// So Blocks has the only one, and lends it for each free.
pub data Untrimmed { lines: List<Size> = [] }

// Some pieces of one pointer that a copy is carrying. The lowest bit stands for `offset`.
pub type CopiedShare { offset: Size, bits: u64, pointer: Pointer }

pub fn Pieces.new() -> Pieces {
  claim every i: Int { result.holder(i) is none }

  Pieces { present: Mask(), pages: [] }
}

// The pointer that the byte at `at` is a piece of.
pub fn Pieces.owner(self, at: Size) -> Pointer? {
  claim result == @holder(at)

  if not @present.has(at) { return none }
  line_in(@pages, at / line_size).owner(at % line_size)
}

// The one pointer that all the bytes in start..end are pieces of.
pub fn Pieces.sole_owner(self, start: Size, end: Size) -> Pointer? {
  require start < end <= start + line_size
  claim result
    == if every i in start..end { @holder(i) == @holder(start) } { @holder(start) } else { none }

  pointer = try @owner(start)
  first = start / line_size
  last = (end - 1) / line_size
  if not @owns_in_line(pointer, first, start, end) { return none }
  if last != first and not @owns_in_line(pointer, last, start, end) { return none }
  pointer
}

fn Pieces.owns_in_line(self, pointer: Pointer, line: Size, start: Size, end: Size) -> Bool {
  claim result
    == every i in max(start, line * 64)..min(end, line * 64 + 64) { @holder(i) == pointer }

  proof has_lines(self)
  owned = if @present.line(line) == 0 { 0 } else { line_in(@pages, line).bits_of(pointer) }
  missing = bits_within(line, start, end) & ~owned
  prove if missing != 0 {
    start <= line * 64 + lowest_bit(missing) < end
      and @holder(line * 64 + lowest_bit(missing)) != pointer
  }

  missing == 0
}

// Gives bytes to a pointer, whoever had them before. The lowest of `bits` stands for `at`.
pub fn Pieces.put(edit self, at: Size, bits: u64, pointer: Pointer) {
  claim every i: Int {
    @holder(i) == if has_bit(bits, i - at) { some(pointer) } else { (old self).holder(i) }
  }

  line = at / line_size
  (low, high) = shifted_up(bits, at % line_size)
  if low != 0 { @put_in_line(line, low, pointer) }
  if high != 0 { @put_in_line(line + 1, high, pointer) }
}

fn Pieces.put_in_line(edit self, line: Size, bits: u64, pointer: Pointer) {
  claim every i: Int {
    @holder(i) == if has_bit(bits, i - line * 64) { some(pointer) } else { (old self).holder(i) }
  }

  proof has_lines(self)
  taken = @present.line(line)
  if taken == 0 { make_room(edit @pages, line) }
  if taken & bits != 0 { line_in(edit @pages, line).release(bits) }
  line_in(edit @pages, line).give(bits, pointer)
  @present.add_to_line(line, bits)
}

pub fn Pieces.erase(edit self, start: Size, end: Size) {
  claim every i: Int {
    @holder(i) == if start <= i < end { none } else { (old self).holder(i) }
  }

  proof has_lines(self)
  first = @present.first_in(start, end) else return
  for line in first / line_size..end.ceil_div(line_size) {
    invariant every i: Int {
      holder_in(@pages, i)
        == if start <= i < min(end, line * 64) { none } else { (old self).holder(i) }
    }

    if @present.line(line) != 0 {
      line_in(edit @pages, line).release(bits_within(line, start, end))
    }
  }

  @present.remove_range(start, end)
}

// If this is false, the table has neither pieces nor spare room from `at` on.
pub inline fn Pieces.may_have_room(self, at: Size) -> Bool {
  claim result or every i: Int { i < at or @holder(i) is none }

  at / page_size < @pages.size
}

// Erases the pieces of a freed block. Its lines keep their room for now, and join `untrimmed`. The
// lines that they push out, which were freed earlier, are the ones that give theirs back.
pub fn Pieces.free(edit self, start: Size, end: Size, edit untrimmed: Untrimmed) {
  claim every i: Int {
    @holder(i) == if start <= i < end { none } else { (old self).holder(i) }
  }

  @erase(start, end)
  for line in start / line_size..end.ceil_div(line_size) {
    if not has_line(@pages, line) { continue }
    untrimmed.lines.grow_to(line % most_untrimmed + 1, 0)
    earlier = replace(edit untrimmed.lines[line % most_untrimmed], line)
    if earlier != line { @trim(earlier) }
  }
}

// Gives back a line's spare room, or its whole page if that has no pieces.
fn Pieces.trim(edit self, line: Size) {
  claim every i: Int { @holder(i) == (old self).holder(i) }

  if not has_line(@pages, line) { return }
  page = line / lines_per_page
  if @present.line(line) == 0 and @pages[page].lines.all(other => other.shares.is_empty()) {
    @pages[page] = Page {}
  } else {
    line_in(edit @pages, line).trim()
  }
}

// The pieces in start..end, with offsets that count from `start`.
pub fn Pieces.copy_out(self, start: Size, end: Size) -> List<CopiedShare> {
  claim are_before(result, end - start)
  claim every i: Int {
    copied_holder(result, i - start) == if start <= i < end { @holder(i) } else { none }
  }

  proof has_lines(self)
  var copied = List<CopiedShare>()
  first = @present.first_in(start, end) else return copied
  for line in first / line_size..end.ceil_div(line_size) {
    invariant every i: Int {
      copied_holder(copied, i - start)
        == if start <= i < min(end, line * 64) { @holder(i) } else { none }
    }

    if @present.line(line) == 0 { continue }
    copy_line(
      edit copied,
      line_in(@pages, line),
      bits_within(line, start, end),
      line * line_size - start,
    )
  }

  copied
}

// Copies the `wanted` bytes of a line, whose first byte is at `offset`.
fn copy_line(edit copied: List<CopiedShare>, line: Line, wanted: u64, offset: Int) {
  proved require every bit in 0..64 { not has_bit(wanted, bit) or 0 <= offset + bit <= 1 << 56 }
  claim every size: Int {
    if are_before(old copied, size)
        and every bit in 0..64 { not has_bit(wanted, bit) or offset + bit < size } {
      are_before(copied, size)
    }
  }

  claim every i: Int {
    copied_holder(copied, i)
      == if has_bit(wanted, i - offset) and line.holder(i - offset) is not none {
        line.holder(i - offset)
      } else {
        copied_holder(old copied, i)
      }
  }

  for done, share in line.shares {
    invariant every i: Int {
      copied_holder(copied, i)
        == if has_bit(wanted, i - offset)
            and any k in 0..done { has_bit(line.shares[k].bits, i - offset) } {
              line.holder(i - offset)
            } else {
              copied_holder(old copied, i)
            }
    }

    bits = share.bits & wanted
    if bits == 0 { continue }
    skipped = lowest_bit(bits)
    copied.push(CopiedShare {
      offset: offset + skipped,
      bits: bits >> skipped,
      pointer: share.pointer,
    })
  }
}

pub fn Pieces.copy_in(edit self, copied: [CopiedShare], at: Size) {
  proved require are_before(copied, (1 << 56) - at)
  claim every i: Int {
    @holder(i) == (copied_holder(copied, i - at) else (old self).holder(i))
  }

  for share in copied { @put(at + share.offset, share.bits, share.pointer) }
}

fn line_in(pages: [Page], line: Size) -> edit Line {
  require has_line(pages, line)

  pages[line / lines_per_page].lines[line % lines_per_page]
}

fn has_line(pages: [Page], line: Size) -> Bool {
  line / lines_per_page < pages.size
    and line % lines_per_page < pages[line / lines_per_page].lines.size
}

fn make_room(edit pages: List<Page>, line: Size) {
  claim has_line(pages, line)
  claim every i: Int { holder_in(pages, i) == holder_in(old pages, i) }

  pages.grow_to(line / lines_per_page + 1, Page {})
  pages[line / lines_per_page].lines.grow_to(line % lines_per_page + 1, Line())
}

// The claims are written in terms of these definitions, which are never compiled.

pub spec fn Pieces.holder(self, at: Int) -> Pointer? { holder_in(@pages, at) }

spec fn holder_in(pages: [Page], at: Int) -> Pointer? {
  if at < 0 { return none }
  page = try pages.get(at / 64 / lines_per_page)
  (try page.lines.get(at / 64 % lines_per_page)).holder(at % 64)
}

pub spec fn copied_holder(copied: [CopiedShare], at: Int) -> Pointer? {
  last = try copied.last()
  if has_bit(last.bits, at - last.offset) { return last.pointer }
  copied_holder(copied[..copied.size - 1], at)
}

pub spec fn are_before(copied: [CopiedShare], end: Int) -> Bool {
  every share in copied { share.offset < end }
}

// The table has room for each line that has a piece.
proof fn has_lines(pieces: Pieces) {
  claim every line: Size {
    pieces.present.line(line) == 0 or has_line(pieces.pages, line)
  } by {
    bits = pieces.present.line(line)
    if bits != 0 { prove pieces.present.contains(line * 64 + lowest_bit(bits)) }
  }
}
