// Pointers that have no address yet, and the bytes that stand for them.

// Blocks are numbered from 0, in the order that they were allocated.
pub type BlockId = distinct Int

// The offset can be outside the block. That's only refused when the pointer is followed.
pub data Pointer { block: BlockId, offset: Int = 0 }

Pointer is Shown {
  fn text(self) -> Text {
    sign = if @offset < 0 { "" } else { "+" }
    "block{Int(@block)}{sign}{@offset}"
  }
}

// The byte that will be at position `index` of a pointer, once that has an address.
pub data Piece { pointer: Pointer, index: u8 }

pub type Byte = unset | number(u8) | piece(Piece)

Byte is Shown {
  fn text(self) -> Text {
    match self {
      :unset => "unset"
      :number(number) => "the number {number}"
      :piece(piece) => "piece {piece.index} of a pointer to {piece.pointer}"
    }
  }
}

pub data Range { offset: Size, size: Size }
