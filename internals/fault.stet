// Why an access was refused, in terms that a compiler can turn into a diagnostic.

import ./pointer { Byte, Piece, Pointer, Range }
import ./scalar { Scalar }

// `at` and `size` are the access that was asked for.
pub data Fault { at: Pointer, size: Int, problem: Problem }

// Offsets here count from the start of the block.
pub type Problem =
  | no_such_block
  | freed
  | out_of_bounds(Size)  // It has the block's size.
  | unset(Range)         // It has the first run of unset bytes in the access.
  | piece_as_number(Size, Piece)
  | broken_pointer(Mismatch)
  | not_a_bool(u8)
  | does_not_fit(Scalar)  // The value is of another kind, or out of the type's range.
  | no_such_field(Text)
  | no_such_item(Int, Size)  // It has the index, and the number of items.
  | not_an_array
  | not_a_scalar
  | size_mismatch(Size)                // It has the size of an assignment's source.
  | pointer_size_mismatch(Size, Size)  // It has the layout's pointer size, and the target's.
  | offset_overflow
  | stray_piece(Size, Piece)  // An export met a leftover piece.
  | dangling_pointer(Size, Pointer)
  | read_only

// The first byte that keeps some pieces from being a pointer.
pub data Mismatch { offset: Size, expected: Piece, found: Byte }

Fault is Shown {
  fn text(self) -> Text {
    "can't use {@size.with_noun("byte", "bytes")} at {@at}: {@problem}"
  }
}

Problem is Shown {
  fn text(self) -> Text {
    match self {
      :no_such_block => "the block was never allocated"
      :freed => "the block has been freed"
      :out_of_bounds(size) => "the block has {size.with_noun("byte", "bytes")}"
      :unset(Range { offset, size: 1 }) => "byte {offset} is unset"
      :unset(range) => "bytes {range.offset} to {range.offset + range.size - 1} are unset"
      :piece_as_number(offset, piece) => "byte {offset} is {piece}, which has no address yet"
      :broken_pointer(Mismatch { offset, expected, found }) =>
        "byte {offset} should be {expected}, but is {found}"
      :not_a_bool(number) => "a bool is 0 or 1, but this is {number}"
      :does_not_fit(scalar) => "the value doesn't fit the type {scalar.name}"
      :no_such_field(name) => "there's no field named {name}"
      :no_such_item(index, count) => "index {index} is outside an array of {count}"
      :not_an_array => "the type isn't an array"
      :not_a_scalar => "the type is a record or an array, and not a single value"
      :size_mismatch(size) => "the source has {size.with_noun("byte", "bytes")}"
      :pointer_size_mismatch(layout, target) =>
        "the layout is for {layout}-byte pointers, but the target's have {target} bytes"
      :offset_overflow => "the pointer's offset would overflow"
      :stray_piece(offset, piece) => "byte {offset} is {piece}, but not part of a whole one"
      :dangling_pointer(offset, pointer) =>
        "the pointer at byte {offset} is to {pointer}, which isn't allocated"
      :read_only => "the block is read-only"
    }
  }
}
