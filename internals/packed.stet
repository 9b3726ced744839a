// The form of a pointer that fits in the 8 bytes where it's stored. From the top, the word has a
// set bit, 3 bits for how many of the last pieces are missing, 31 for the block and 29 for the
// offset.

import ./pointer { BlockId, Byte, Piece, Pointer }

const offset_bits = 29
const block_bits = 31
const whole_tag = u64(8)

// All the pieces of a pointer. Returns none if its block or its offset has too many bits.
pub inline fn pack(pointer: Pointer) -> u64? {
  claim if result is some(word) { is_whole(word) and pointer_in(word) == pointer }

  (block, offset) = (u64.wrap(Int(pointer.block)), u64.wrap(pointer.offset))
  if (block >> block_bits) | (offset >> offset_bits) != 0 { return none }
  (whole_tag << 60) | (block << offset_bits) | offset
}

// Keeps only the first `count` pieces.
pub fn cut_to(word: u64, count: Int) -> u64 {
  require 1 <= count <= 8
  claim piece_count(result) == count and pointer_in(result) == pointer_in(word)
  claim is_packed(result) == is_packed(word)

  (word & ~(u64(7) << 60)) | (u64(8 - count) << 60)
}

pub fn is_packed(word: u64) -> Bool { word >> 63 == 1 }

pub fn is_whole(word: u64) -> Bool { word >> 60 == whole_tag }

pub fn piece_count(word: u64) -> Int {
  claim 1 <= result <= 8

  8 - Int((word >> 60) & 7)
}

pub fn pointer_in(word: u64) -> Pointer {
  Pointer {
    block: BlockId(Int((word >> offset_bits) & ((1 << block_bits) - 1))),
    offset: Int(word & ((1 << offset_bits) - 1)),
  }
}

// What a packed word's byte at `index` stands for. The claims use this, which is never compiled.
pub spec fn packed_byte(word: u64, index: Int) -> Byte {
  require 0 <= index < 8

  if index >= piece_count(word) { return :unset }
  :piece(Piece { pointer: pointer_in(word), index: u8(index) })
}
