// A set of byte positions, kept as one bit for each. It works a word at a time, so a range costs a
// 64th of its length.

// How many positions share a word. Those of one word are called a line.
pub const line_size = 64

// Positions past the last word are absent, so an empty mask takes no memory.
pub type Mask { words: List<u64> = [] }

pub fn Mask.new() -> Mask { Mask {} }

pub fn Mask.has(self, at: Size) -> Bool { has_bit(@line(at / line_size), at % line_size) }

pub fn has_bit(bits: u64, bit: Int) -> Bool {
  require 0 <= bit < line_size

  (bits >> bit) & 1 == 1
}

pub fn Mask.line(self, line: Size) -> u64 {
  if line < @words.size { @words[line] } else { 0 }
}

// The 64 positions from `at` on, with `at` as the lowest bit.
pub fn Mask.window(self, at: Size) -> u64 {
  line = at / line_size
  shift = at % line_size
  (@line(line) >> shift) | spilled_down(@line(line + 1), shift)
}

// What a shift down moves into the word below. It takes two steps, since one can't be by 64.
fn spilled_down(bits: u64, shift: Int) -> u64 {
  require 0 <= shift < line_size

  (bits <<% 1) <<% (63 - shift)
}

// What a shift up moves into the word above.
pub fn spilled_up(bits: u64, shift: Int) -> u64 {
  require 0 <= shift < line_size

  (bits >> 1) >> (63 - shift)
}

pub fn low_bits(count: Int) -> u64 {
  require 0 <= count <= line_size

  if count == line_size { u64.max_value() } else { (u64(1) << count) - 1 }
}

// The bits of a line whose positions are in start..end.
pub fn bits_within(line: Size, start: Size, end: Size) -> u64 {
  first = line * line_size
  low_bits((end - first).clamp(0, line_size)) & ~low_bits((start - first).clamp(0, line_size))
}

// The first position in start..end that's in the mask.
pub inline fn Mask.first_in(self, start: Size, end: Size) -> Size? {
  if start >= end or start / line_size >= @words.size { return none }
  near = @window(start)
  found = if near != 0 {
    start + near.trailing_zeros()
  } else if end - start <= line_size {
    return none
  } else {
    try first_bit(@words[..min(end.ceil_div(line_size), @words.size)], start / line_size + 1)
  }

  if found < end { found } else { none }
}

simd fn first_bit(words: [u64], from_line: Size) -> Size? {
  require from_line <= words.size

  line = from_line + try words[from_line..].find_where(bits => bits != 0)
  line * line_size + words[line].trailing_zeros()
}

// Where the run of positions that begins at `start` ends, or `end` if it gets that far.
pub fn Mask.run_end(self, start: Size, end: Size) -> Size {
  for line in start / line_size..end.ceil_div(line_size) {
    missing = ~@line(line) & bits_within(line, start, end)
    if missing != 0 { return line * line_size + missing.trailing_zeros() }
  }

  end
}

// Calls `visit` with the start and end of each run of positions below `end`.
pub fn Mask.each_run(self, end: Size, visit: fn(Size, Size)) {
  var at: Size = 0
  while @first_in(at, end) is some(start) {
    at = @run_end(start, end)
    visit(start, at)
  }
}

pub fn Mask.add_range(edit self, start: Size, end: Size) {
  if start >= end { return }
  first = start / line_size
  last = (end - 1) / line_size
  @words.grow_to(last + 1, 0)
  @words[first] |= bits_within(first, start, end)
  if first == last { return }
  @words[first + 1..last].fill(u64.max_value())
  @words[last] |= bits_within(last, start, end)
}

pub fn Mask.remove_range(edit self, start: Size, end: Size) {
  first = start / line_size
  if start >= end or first >= @words.size { return }
  last = min((end - 1) / line_size, @words.size - 1)
  @words[first] &= ~bits_within(first, start, end)
  if first == last { return }
  @words[last] &= ~bits_within(last, start, end)

  // Dropping the words leaves nothing for later copies to scan.
  if last == @words.size - 1 and @words[last] == 0 {
    @words.truncate(first + 1)
  } else {
    @words[first + 1..last].fill(0)
  }
}

pub fn Mask.add_to_line(edit self, line: Size, bits: u64) {
  @words.grow_to(line + 1, 0)
  @words[line] |= bits
}

// The positions in start..end, counted from `start`.
pub fn Mask.slice(self, start: Size, end: Size) -> Mask {
  require start <= end

  if @first_in(start, end) is none { return Mask {} }
  size = end - start
  var words = List.filled_by(size.ceil_div(line_size), line => @window(start + line * line_size))
  last = words.size - 1
  words[last] &= bits_within(last, 0, size)
  Mask { words }
}

// Adds the positions of `other`, each moved up by `at`.
pub fn Mask.add_shifted(edit self, other: Mask, at: Size) {
  if other.words.is_empty() { return }
  first = at / line_size
  shift = at % line_size
  @words.grow_to(first + other.words.size + 1, 0)
  var carry = u64(0)
  for line, bits in other.words {
    @words[first + line] |= (bits <<% shift) | carry
    carry = spilled_up(bits, shift)
  }

  @words[first + other.words.size] |= carry
}
