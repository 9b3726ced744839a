// A finished block, as a linker wants it.

import ./block { Block }
import ./fault { Fault }
import ./pointer { BlockId, Pointer, Range }
import ./target { Alignment, PointerSize }

// `bytes` has zeros where there's a pointer or an unset byte. Both lists are in order of offset.
pub data Image {
  block: BlockId,
  alignment: Alignment,
  bytes: List<u8>,
  relocations: List<Relocation>,
  unset: List<Range>,
}

// The bytes at `offset` have to be filled in with the address of `pointer.block`, plus
// `pointer.offset`.
pub data Relocation { offset: Size, pointer: Pointer }

// A linker can only fill in whole pointers, so any other piece is refused. The lists are counted
// first, so that each is allocated once and has no spare room.
pub fn image_of(id: BlockId, block: Block, alignment: Alignment, width: PointerSize) -> Image
    fails Fault {
  tested claim if succeeds { lists_pointers(result.relocations, block, width, block.size) }

  Block { region, start, size } = block
  if region.is_short_and_plain(start, size) {
    return Image {
      block: id,
      alignment,
      bytes: region.stored_bytes(start, size),
      relocations: [],
      unset: [],
    }
  }

  (pointers, runs) =
    region.count_tidy(start, size) else return image_of_anything(id, block, alignment, width)
  var bytes = region.stored_bytes(start, size)
  var relocations = List<Relocation>()
  var unset = List<Range>()
  if pointers > 0 { relocations.reserve_exact(pointers) }
  if runs > 0 { unset.reserve_exact(runs) }
  region.walk_tidy(start, edit bytes, edit unset, (offset, pointer) => {
    relocations.push(Relocation { offset, pointer })
  })

  Image { block: id, alignment, bytes, relocations, unset }
}

fn image_of_anything(id: BlockId, block: Block, alignment: Alignment, width: PointerSize) -> Image
    fails Fault {
  Block { region, start, size } = block
  (pieces, runs) = region.count_marks(start, size)
  var relocations = List<Relocation>(), unset = List<Range>()
  relocations.reserve_exact(pieces >> width.trailing_zeros())
  stray = region.each_pointer(start, size, width, (offset, pointer) => {
    relocations.push(Relocation { offset, pointer })
  })

  if stray is some(offset) { fail stray_fault(id, block, offset) }
  unset.reserve_exact(runs)
  region.list_unset(start, size, edit unset)
  Image { block: id, alignment, bytes: region.without_pieces(start, size), relocations, unset }
}

fn stray_fault(id: BlockId, block: Block, offset: Size) -> Fault {
  found = if offset < block.size { block.first_piece(offset, block.size) } else { none }
  (_, piece) = found else panic("there's a piece at that offset")
  Fault { at: Pointer { block: id }, size: block.size, problem: :stray_piece(offset, piece) }
}

// Whether each relocation is a whole pointer, and they cover every piece before `end`.
spec fn lists_pointers(relocations: [Relocation], block: Block, width: Int, end: Int) -> Bool {
  (every relocation in relocations {
    block.region.spells(block.start + relocation.offset, width, relocation.pointer)
  })
    and every i in 0..end {
      block.region.content(block.start + i) is not some(:piece(_))
        or any relocation in relocations { relocation.offset <= i < relocation.offset + width }
    }
}
