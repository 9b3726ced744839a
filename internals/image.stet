// A finished block, as a linker wants it.

import ./block { Block }
import ./fault { Fault }
import ./pointer { BlockId, Pointer, Range, Relocation }
import ./target { Alignment, PointerSize }

// `bytes` has zeros where there's a pointer or an unset byte. Both lists are in order of offset.
pub data Image {
  block: BlockId,
  alignment: Alignment,
  bytes: List<u8>,
  relocations: List<Relocation>,
  unset: List<Range>,
  is_read_only: Bool = false,
}

// A linker can only fill in whole pointers, so any other piece is refused. The lists are counted
// first, so that each is allocated once and has no spare room.
pub fn image_of(id: BlockId, block: Block, alignment: Alignment, width: PointerSize) -> Image
    fails Fault {
  proved require block.region.ends_unset(block.start + block.size)
  claim fails == block.has_leftover(width)
  claim if succeeds { describes(result, id, block, alignment, width) }

  Block { region, start, size, is_read_only } = block
  if region.is_short_and_plain(start, size) {
    return Image {
      block: id,
      alignment,
      bytes: region.stored_bytes(start, size),
      relocations: [],
      unset: [],
      is_read_only,
    }
  }

  (pointers, runs) =
    region.count_tidy(start, size, width) else return image_of_anything(id, block, alignment, width)
  var bytes = region.stored_bytes(start, size)
  var relocations = List<Relocation>()
  var unset = List<Range>()
  if pointers > 0 { relocations.reserve_exact(pointers) }
  if runs > 0 { unset.reserve_exact(runs) }
  region.walk_tidy(start, proof_only(width), edit bytes, edit relocations, edit unset)
  Image { block: id, alignment, bytes, relocations, unset, is_read_only }
}

fn image_of_anything(id: BlockId, block: Block, alignment: Alignment, width: PointerSize) -> Image
    fails Fault {
  proved require block.region.ends_unset(block.start + block.size)
  claim fails == block.has_leftover(width)
  claim if succeeds { describes(result, id, block, alignment, width) }

  Block { region, start, size, is_read_only } = block
  (pieces, runs) = region.count_pieces_and_runs(start, size)
  var relocations = List<Relocation>(), unset = List<Range>(), done: Size = 0
  relocations.reserve_exact(pieces >> width.trailing_zeros())
  while region.next_pointer(start, size, width, done) is some((offset, whole)) {
    invariant region.lists_pointers(start, done, width, relocations)
    decreases size - done

    pointer = whole else fail leftover_fault(id, block, offset)
    relocations.push(Relocation { offset, pointer })
    done = offset + width
  }

  unset.reserve_exact(runs)
  region.list_unset(start, size, edit unset)
  bytes = region.without_pieces(start, size)
  Image { block: id, alignment, bytes, relocations, unset, is_read_only }
}

fn leftover_fault(id: BlockId, block: Block, offset: Size) -> Fault {
  require offset < block.size
  proved require block.region.content(block.start + offset) is some(:piece(_))

  :piece(piece) = block.region.byte(block.start + offset) else never
  Fault { at: Pointer { block: id }, size: block.size, problem: :stray_piece(offset, piece) }
}

// Whether an image has a block's numbers, pointers and unset bytes, and nothing else.
spec fn describes(image: Image, id: BlockId, block: Block, alignment: Int, width: Int) -> Bool {
  image.block == id
    and image.alignment == alignment
    and image.is_read_only == block.is_read_only
    and image.bytes.size == block.size
    and block.region.exports_as(block.start, image.bytes)
    and block.region.lists_pointers(block.start, block.size, width, image.relocations)
    and block.region.lists_unset(block.start, block.size, image.unset)
}
