import ./pointer { BlockId }

const sample = Pointer { block: BlockId(2), offset: -1 }
const piece = Piece { pointer: sample, index: 0 }

fn message(problem: Problem) -> Text { "{problem}" }

// The messages that no test of a refused call spells out.
test message {
  :no_such_block               => "the block was never allocated"
  :freed                       => "the block has been freed"
  :out_of_bounds(1)            => "the block has 1 byte"
  :does_not_fit(:i16)          => "the value doesn't fit the type i16"
  :no_such_field("next")       => "there's no field named next"
  :not_an_array                => "the type isn't an array"
  :not_a_scalar                => "the type is a record or an array, and not a single value"
  :size_mismatch(24)           => "the source has 24 bytes"
  :offset_overflow             => "the pointer's offset would overflow"
  :dangling_pointer(8, sample) => "the pointer at byte 8 is to block2-1, which isn't allocated"
}

expect message(:broken_pointer(Mismatch { offset: 3, expected: piece, found: :unset }))
  == "byte 3 should be piece 0 of a pointer to block2-1, but is unset"
