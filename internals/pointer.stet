// Pointers that have no address yet, and the bytes that stand for them.

// Blocks are numbered from 0, in the order that they were allocated.
pub type BlockId = distinct Int

// The offset can be outside the block. That's only refused when the pointer is followed.
pub data Pointer { block: BlockId, offset: Int = 0 }

// Moves a pointer by a number of bytes. Returns none if its offset would overflow.
pub fn Pointer.checked_plus(self, bytes: Int) -> Pointer? {
  Pointer { block: @block, offset: try @offset.checked_add(bytes) }
}

// The same, for a number that the caller chose. Use `checked_plus` for one that evaluated code did.
pub fn Pointer.plus(self, bytes: Int) -> Pointer {
  @checked_plus(bytes) else panic("a pointer's offset overflowed")
}

Pointer is Shown {
  fn text(self) -> Text {
    sign = if @offset < 0 { "" } else { "+" }
    "block{Int(@block)}{sign}{@offset}"
  }
}

// The byte that will be at position `index` of a pointer, once that has an address.
pub data Piece { pointer: Pointer, index: u8 }

Piece is Shown {
  fn text(self) -> Text { "piece {@index} of a pointer to {@pointer}" }
}

pub type Byte = unset | number(u8) | piece(Piece)

Byte is Shown {
  fn text(self) -> Text {
    match self {
      :unset => "unset"
      :number(number) => "the number {number}"
      :piece(piece) => "{piece}"
    }
  }
}

pub data Range { offset: Size, size: Size }

// The bytes at `offset` have to be filled in with the address of `pointer.block`, plus
// `pointer.offset`.
pub data Relocation { offset: Size, pointer: Pointer }

// The claims are written in terms of these definitions, which are never compiled.

// Whether a byte is in one of the ranges.
pub spec fn is_in_ranges(ranges: [Range], at: Int) -> Bool {
  any range in ranges { range.offset <= at < range.offset + range.size }
}

// Whether ranges are in order and before `end`, and none is empty or touches another.
pub spec fn are_runs(ranges: [Range], end: Int) -> Bool {
  every i, range in ranges {
    range.size > 0
      and range.offset + range.size <= end
      and every j in 0..i { ranges[j].offset + ranges[j].size < range.offset }
  }
}

// Whether a byte is in one of the relocations, each of which is `width` long.
pub spec fn is_relocated(relocations: [Relocation], width: Int, at: Int) -> Bool {
  any relocation in relocations { relocation.offset <= at < relocation.offset + width }
}

// Whether relocations are in order and before `end`, and don't overlap.
pub spec fn are_in_order(relocations: [Relocation], width: Int, end: Int) -> Bool {
  every i, relocation in relocations {
    relocation.offset + width <= end
      and every j in 0..i { relocations[j].offset + width <= relocation.offset }
  }
}
