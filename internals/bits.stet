// Words of 64 bits, each of which stands for a line of 64 byte positions.

pub const line_size = 64

pub fn is_set(bits: u64, bit: Int) -> Bool {
  require 0 <= bit < line_size
  claim result == has_bit(bits, bit)

  (bits >> bit) & 1 == 1
}

pub fn lowest_bit(bits: u64) -> Int {
  require bits != 0
  claim has_bit(bits, result)
  claim every k in 0..64 { k >= result or not has_bit(bits, k) }

  bits.trailing_zeros()
}

// The 64 bits that begin `shift` bits into `low`, and carry on in `high`.
pub fn shifted_down(low: u64, high: u64, shift: Int) -> u64 {
  require 0 <= shift < line_size
  claim every k in 0..64 {
    has_bit(result, k) == (has_bit(low, k + shift) or has_bit(high, k + shift - 64))
  }

  // It takes two steps, since one shift can't be by 64.
  (low >> shift) | ((high <<% 1) <<% (63 - shift))
}

// The two words that bits end up in when they're moved up.
pub fn shifted_up(bits: u64, shift: Int) -> (u64, u64) {
  require 0 <= shift < line_size
  claim every k in 0..64 { has_bit(result.0, k) == has_bit(bits, k - shift) }
  claim every k in 0..64 { has_bit(result.1, k) == has_bit(bits, k + 64 - shift) }

  (bits <<% shift, (bits >> 1) >> (63 - shift))
}

pub fn low_bits(count: Int) -> u64 {
  require 0 <= count <= line_size
  claim every k in 0..64 { has_bit(result, k) == (k < count) }

  if count == line_size { u64.max_value() } else { (u64(1) << count) - 1 }
}

// The bits of a line whose positions are in start..end.
pub fn bits_within(line: Size, start: Size, end: Size) -> u64 {
  claim every k in 0..64 { has_bit(result, k) == (start <= line * 64 + k < end) }

  first = line * line_size
  low_bits((end - first).clamp(0, line_size)) & ~low_bits((start - first).clamp(0, line_size))
}
