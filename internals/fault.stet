// Why an access was refused, in terms that a compiler can turn into a diagnostic.

import ./pointer { Piece, Pointer, Range }

// `at` and `size` are the access that was asked for.
pub data Fault { at: Pointer, size: Int, problem: Problem }

// Offsets here count from the start of the block.
pub type Problem =
  | no_such_block
  | freed
  | out_of_bounds(Size)  // It has the block's size.
  | unset(Range)         // It has the first run of unset bytes in the access.
  | piece_as_number(Size, Piece)

Fault is Shown {
  fn text(self) -> Text {
    "can't use {@size.with_noun("byte", "bytes")} at {@at}: {@problem}"
  }
}

Problem is Shown {
  fn text(self) -> Text {
    match self {
      :no_such_block => "the block was never allocated"
      :freed => "the block has been freed"
      :out_of_bounds(size) => "the block has {size.with_noun("byte", "bytes")}"
      :unset(Range { offset, size: 1 }) => "byte {offset} is unset"
      :unset(range) => "bytes {range.offset} to {range.offset + range.size - 1} are unset"
      :piece_as_number(offset, piece) => "byte {offset} is {piece}, which has no address yet"
    }
  }
}
