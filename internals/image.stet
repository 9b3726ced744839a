// A finished block, as a linker wants it.

import ./bitmap { cell_size }
import ./block { Block }
import ./fault { Fault, Problem }
import ./pointer { BlockId, Pointer, Range }
import ./target { Alignment, PointerSize, Target }

// `bytes` has zeros where there's a pointer or an unset byte. Both lists are in order of offset.
pub data Image {
  block: BlockId,
  alignment: Alignment,
  bytes: List<u8>,
  relocations: List<Relocation>,
  unset: List<Range>,
}

// The bytes at `offset` have to be filled in with the address of `pointer.block`, plus
// `pointer.offset`.
pub data Relocation { offset: Size, pointer: Pointer }

pub fn image_of(id: BlockId, block: Block, alignment: Alignment, target: Target) -> Image
    fails Fault {
  relocations = relocations_of(id, block, target.pointer_size)
  bytes = block.region.numbers_or_zeros(block.start / cell_size, block.size)
  Image { block: id, alignment, bytes, relocations, unset: block.unset_ranges() }
}

// A linker can only fill in whole pointers, so any other piece is refused.
fn relocations_of(id: BlockId, block: Block, width: PointerSize) -> List<Relocation> fails Fault {
  tested claim if succeeds { lists_pointers(result, block, width, block.size) }

  var relocations = List<Relocation>(), at: Size = 0
  while block.first_piece(at, block.size) is some((offset, piece)) {
    invariant at <= block.size and lists_pointers(relocations, block, width, at)
    decreases block.size - at

    whole = if offset + width <= block.size {
      block.region.pointer(block.start + offset, width)
    } else {
      none
    }

    pointer = whole else {
      problem = Problem.stray_piece(offset, piece)
      fail Fault { at: Pointer { block: id }, size: block.size, problem }
    }

    relocations.push(Relocation { offset, pointer })
    at = offset + width
  }

  relocations
}

// Whether each relocation is a whole pointer, and they cover every piece before `end`.
spec fn lists_pointers(relocations: [Relocation], block: Block, width: Int, end: Int) -> Bool {
  (every relocation in relocations {
    block.region.spells(block.start + relocation.offset, width, relocation.pointer)
  })
    and every i in 0..end {
      block.region.content(block.start + i) is not some(:piece(_))
        or any relocation in relocations { relocation.offset <= i < relocation.offset + width }
    }
}
