// A set of byte positions, kept as one bit for each. It works a word at a time, so a range costs a
// 64th of its length.

import ./bits { bits_within, is_set, line_size, lowest_bit, shifted_down }

// Positions past the last word are absent, so an empty mask takes no memory.
pub type Mask { words: List<u64> = [] }

pub spec fn Mask.contains(self, at: Int) -> Bool {
  0 <= at and at / 64 < @words.size and has_bit(@words[at / 64], at % 64)
}

pub fn Mask.new() -> Mask {
  claim every i: Int { not result.contains(i) }

  Mask {}
}

pub fn Mask.has(self, at: Size) -> Bool {
  claim result == @contains(at)

  is_set(@line(at / line_size), at % line_size)
}

// If this is false, the mask has no position from `at` on.
pub fn Mask.may_reach(self, at: Size) -> Bool {
  claim result or every i: Int { i < at or not @contains(i) }

  at / line_size < @words.size
}

pub fn Mask.line(self, line: Size) -> u64 {
  claim every i in line * 64..line * 64 + 64 { @contains(i) == has_bit(result, i % 64) }

  if line < @words.size { @words[line] } else { 0 }
}

// The 64 positions from `at` on, with `at` as the lowest bit.
fn Mask.window(self, at: Size) -> u64 {
  claim every i in at..at + 64 { @contains(i) == has_bit(result, i - at) }

  line = at / line_size
  shifted_down(@line(line), @line(line + 1), at % line_size)
}

// The first position in start..end that's in the mask.
pub inline fn Mask.first_in(self, start: Size, end: Size) -> Size? {
  claim if result is some(at) { start <= at < end and @contains(at) }
  claim every i in start..(result else end) { not @contains(i) }

  if start >= end or start / line_size >= @words.size { return none }
  near = @window(start)
  found = if near != 0 {
    start + lowest_bit(near)
  } else if end - start <= line_size {
    return none
  } else {
    try @first_in_lines(start / line_size + 1, min(end.ceil_div(line_size), @words.size))
  }

  if found < end { found } else { none }
}

simd fn Mask.first_in_lines(self, first: Size, end: Size) -> Int? {
  require first <= end <= @words.size
  claim if result is some(at) { first * 64 <= at and @contains(at) }
  claim every i in first * 64..(result else end * 64) { not @contains(i) }

  line = first + try @words[first..end].find_where(bits => bits != 0)
  line * line_size + lowest_bit(@words[line])
}

pub fn Mask.remove_range(edit self, start: Size, end: Size) {
  claim every i: Int {
    @contains(i) == (not start <= i < end and (old self).contains(i))
  }

  first = start / line_size
  if start >= end or first >= @words.size { return }
  last = min((end - 1) / line_size, @words.size - 1)
  @words[first] &= ~bits_within(first, start, end)
  if first == last { return }
  @words[last] &= ~bits_within(last, start, end)

  // Dropping the words leaves nothing for later copies to scan.
  if last == @words.size - 1 and @words[last] == 0 {
    @words.truncate(first + 1)
  } else {
    @words[first + 1..last].fill(0)
  }
}

pub fn Mask.add_to_line(edit self, line: Size, bits: u64) {
  claim every i: Int {
    @contains(i) == (has_bit(bits, i - line * 64) or (old self).contains(i))
  }

  @words.grow_to(line + 1, 0)
  @words[line] |= bits
}
