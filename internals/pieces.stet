// The sparse table that says which bytes of a block are pieces, and of which pointers. A piece's
// index isn't here: the block keeps it in the byte itself, where a plain move of bytes carries it.

import ./bits { bits_within, is_set, line_size, lowest_bit, shifted_up }
import ./mask { Mask }
import ./pointer { Pointer }

// The bytes of one line that belong to one pointer.
type Share { pointer: Pointer, bits: u64 }

// A line's shares divide its bits of `present` among them, with one share for each pointer. So an
// edit costs the same however many pointers the block holds, and plain bytes are told from pieces
// without a lookup.
pub type Pieces { pub readonly present: Mask, pages: List<Page> }

// A page lists its lines only as far as the last that ever had a piece, so a stretch of plain bytes
// costs next to nothing. Unlike a hash table, this keeps neighboring lines close in memory.
type Page { lines: List<List<Share>> = [] }

const lines_per_page = 32

// Some pieces of one pointer that were saved for a copy. The lowest bit stands for `offset`.
pub type SavedShare { offset: Size, bits: u64, pointer: Pointer }

pub fn Pieces.new() -> Pieces { Pieces { present: Mask(), pages: [] } }

// The pointer that the byte at `at` is a piece of.
pub fn Pieces.owner(self, at: Size) -> Pointer? {
  if not @present.has(at) { return none }
  @share_with(at).pointer
}

// The one pointer that all the bytes in start..end are pieces of.
pub fn Pieces.sole_owner(self, start: Size, end: Size) -> Pointer? {
  require start < end <= start + line_size

  if not @present.has(start) { return none }
  line = start / line_size
  share = @share_with(start)
  if bits_within(line, start, end) & ~share.bits != 0 { return none }

  rest = bits_within(line + 1, start, end)
  if rest == 0 { return share.pointer }
  if @present.line(line + 1) == 0 { return none }
  if @shares(line + 1).any(other => other.pointer == share.pointer and rest & ~other.bits == 0) {
    share.pointer
  } else {
    none
  }
}

// Only for a line that has pieces, or has just been given room for them.
fn Pieces.shares(self, line: Size) -> edit List<Share> {
  @pages[line / lines_per_page].lines[line % lines_per_page]
}

fn Pieces.share_with(self, at: Size) -> Share {
  @shares(at / line_size).first_where(share => is_set(share.bits, at % line_size))
    else panic("every piece is in a share")
}

// Gives bytes to a pointer, whoever had them before. The lowest of `bits` stands for `at`.
pub fn Pieces.put(edit self, at: Size, bits: u64, pointer: Pointer) {
  line = at / line_size
  (low, high) = shifted_up(bits, at % line_size)
  if low != 0 { @put_in_line(line, low, pointer) }
  if high != 0 { @put_in_line(line + 1, high, pointer) }
}

fn Pieces.put_in_line(edit self, line: Size, bits: u64, pointer: Pointer) {
  taken = @present.line(line)
  if taken == 0 {
    @pages.grow_to(line / lines_per_page + 1, Page {})
    @pages[line / lines_per_page].lines.grow_to(line % lines_per_page + 1, [])
  }

  edit shares = @shares(line)
  if taken & bits != 0 { release(edit shares, bits) }
  if shares.find_where(share => share.pointer == pointer) is some(found) {
    shares[found].bits |= bits
  } else {
    shares.push(Share { pointer, bits })
  }

  @present.add_to_line(line, bits)
}

fn release(edit shares: List<Share>, bits: u64) {
  for edit share in shares { share.bits &= ~bits }
  shares.retain(share => share.bits != 0)
}

pub fn Pieces.erase(edit self, start: Size, end: Size) {
  first = @present.first_in(start, end) else return
  for line in first / line_size..end.ceil_div(line_size) {
    if @present.line(line) != 0 { release(edit @shares(line), bits_within(line, start, end)) }
  }

  @present.remove_range(start, end)
}

// The pieces in start..end, with offsets that count from `start`.
pub fn Pieces.save(self, start: Size, end: Size) -> List<SavedShare> {
  var saved = List<SavedShare>()
  first = @present.first_in(start, end) else return saved
  for line in first / line_size..end.ceil_div(line_size) {
    if @present.line(line) == 0 { continue }
    wanted = bits_within(line, start, end)
    for share in @shares(line) {
      bits = share.bits & wanted
      if bits == 0 { continue }
      skipped = lowest_bit(bits)
      offset = line * line_size + skipped - start
      saved.push(SavedShare { offset, bits: bits >> skipped, pointer: share.pointer })
    }
  }

  saved
}

pub fn Pieces.restore(edit self, saved: [SavedShare], at: Size) {
  for share in saved { @put(at + share.offset, share.bits, share.pointer) }
}
