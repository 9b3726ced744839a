// Finds the blocks that a root leads to.

import ./block { Block }
import ./blocks { Blocks }
import ./pointer { BlockId }
import ./target { PointerSize }

// If `is_sound` is false, one of the blocks can't be exported, and the search stopped early.
pub data Reach { found: List<BlockId>, is_sound: Bool }

// Follows whole pointers, and lists each block once, with the nearest first.
pub fn reach_from(blocks: Blocks, root: BlockId, width: PointerSize) -> Reach {
  proved require blocks.is_sound()

  var found: List<BlockId> = [root], seen = Seen { block_count: blocks.count() }, done = 0
  var is_sound = seen.add(root) is not none
  while is_sound and done < found.size {
    blocks.prefetch(found, done)
    Block { region, start, size } = blocks.view(found[done])
      else return Reach { found, is_sound: false }
    done += 1
    if region.is_short_and_plain(start, size) { continue }
    var at: Size = 0
    while region.next_pointer(start, size, width, at) is some((offset, whole)) {
      invariant at <= size and region.follows_pointer(start, width, at)

      pointer = whole else return Reach { found, is_sound: false }
      at = offset + width
      match seen.add(pointer.block) {
        some(true) => found.push(pointer.block)
        some(false) => {}
        none => is_sound = false
      }
    }
  }

  Reach { found, is_sound }
}

// A set of blocks. It takes a bit for every block of the memory only once it has enough of them to
// pay for that, so a small export from a large memory stays quick.
type Seen { block_count: Size, few: Set<Size> = Set(), bits: List<u64> = [] }

// Returns whether the block is new, or none if there has never been such a block.
inline fn Seen.add(edit self, block: BlockId) -> Bool? {
  id = Int(block)
  if not 0 <= id < @block_count { return none }
  edit word = @bits.get(id / 64) else return @add_to_few(id)
  if (word >> (id % 64)) & 1 == 1 { return false }
  word |= u64(1) << (id % 64)
  true
}

fn Seen.add_to_few(edit self, id: Size) -> Bool {
  is_new = @few.add(id)
  if @few.size > @block_count / 1024 {
    @bits = List.filled(@block_count.ceil_div(64), u64(0))
    for other in @few {
      edit word = @bits.get(other / 64) else panic("the set has only the memory's blocks")
      word |= u64(1) << (other % 64)
    }
  }

  is_new
}
