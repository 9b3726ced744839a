// Finds the blocks that a root leads to.

import ./block { Block }
import ./blocks { Blocks, leads_on, leftovers_are_seen }
import ./pointer { BlockId }
import ./target { PointerSize }

// If `is_sound` is false, one of the blocks can't be exported, and the search stopped early.
pub data Reach { found: List<BlockId>, is_sound: Bool }

// Follows whole pointers, and lists each block once, with the nearest first.
pub fn reach_from(blocks: Blocks, root: BlockId, width: PointerSize) -> Reach {
  proved require blocks.is_sound()
  claim are_reached(blocks, root, result.found)
  claim result.is_sound == every id in result.found { blocks.can_export(id, width) }
  claim if result.is_sound { blocks.is_closed(result.found) }

  var found: List<BlockId> = [root], seen = Seen { block_count: blocks.count() }, done = 0
  if seen.add(root) is none { return Reach { found, is_sound: false } }
  while done < found.size {
    // The root leads to each block that has been found, and `seen` has just those.
    invariant 0 <= done <= found.size and are_reached(blocks, root, found) and seen.is_set_of(found)
    invariant every k in 0..done {
      blocks.has_whole_pointers(found[k], width) and blocks.points_within(found[k], found)
    }

    decreases blocks.count() - done

    proof pigeonhole_in_range(found, id => Int(id), 0, blocks.count())
    blocks.prefetch(found, done)
    id = found[done]
    if not follow(blocks, proof_only(root), id, width, edit found, edit seen) {
      return Reach { found, is_sound: false }
    }

    done += 1
  }

  Reach { found, is_sound: true }
}

// Adds the new blocks that one points to. Returns false if it finds that it can't be exported.
inline fn follow(
  blocks: Blocks,
  root: ProofOnly<BlockId>,
  id: BlockId,
  width: PointerSize,
  edit found: List<BlockId>,
  edit seen: Seen,
) -> Bool {
  proved require blocks.is_sound()
    and blocks.leads_to(root, id)
    and seen.block_count == blocks.count()
  proved require are_reached(blocks, root, found) and seen.is_set_of(found)
  claim are_reached(blocks, root, found)
    and seen.is_set_of(found)
    and (old found).is_prefix_of(found)
  claim seen.block_count == blocks.count()
  claim if result {
    blocks.has_whole_pointers(id, width) and blocks.points_within(id, found)
  } else {
    not blocks.can_export(id, width)
  }

  block = blocks.view(id) else return false
  proof leftovers_are_seen(blocks, id, block, width)
  Block { region, start, size, .. } = block
  if region.is_short_and_plain(start, size) { return true }
  var done: Size = 0
  while region.next_pointer(start, size, width, done) is some((offset, whole)) {
    invariant are_reached(blocks, root, found)
      and seen.is_set_of(found)
      and (old found).is_prefix_of(found)
    invariant every i in 0..done { not region.is_leftover(start, size, width, i) }
    invariant every i in 0..done {
      if blocks.pointee(id, i) is some(other) { found.has(other) }
    }

    decreases size - done

    pointer = whole else return false
    proof leads_on(blocks, root, id, offset, pointer.block)
    is_new = seen.add(pointer.block) else return false
    if is_new { found.push(pointer.block) }
    done = offset + width
  }

  true
}

// Whether a list begins with `root`, has only blocks that it leads to, and has none twice.
pub spec fn are_reached(blocks: Blocks, root: BlockId, found: [BlockId]) -> Bool {
  found.first() == root and every i, id in found {
    blocks.leads_to(root, id) and every j in 0..i { found[j] != id }
  }
}

// A set of blocks. It takes a bit for every block of the memory only once it has enough of them to
// pay for that, so a small export from a large memory stays quick.
type Seen { block_count: Size, few: Set<Size> = Set(), bits: List<u64> = [] }

spec fn Seen.has(self, id: Int) -> Bool {
  if @bits.is_empty() { @few.has(id) } else { has_bit(@bits.get(id / 64) else 0, id % 64) }
}

spec fn Seen.is_valid(self) -> Bool {
  (@bits.is_empty() or @block_count <= @bits.size * 64) and every id in @few { id < @block_count }
}

spec fn Seen.is_set_of(self, blocks: [BlockId]) -> Bool {
  @is_valid()
    and (every block in blocks { 0 <= Int(block) < @block_count })
    and every id in 0..@block_count { @has(id) == blocks.has(BlockId(id)) }
}

// Returns whether the block is new, or none if there has never been such a block.
inline fn Seen.add(edit self, block: BlockId) -> Bool? {
  proved require @is_valid()
  claim @is_valid() and @block_count == old @block_count
  claim result
    == if 0 <= Int(block) < @block_count { some(not (old self).has(Int(block))) } else { none }
  claim every id in 0..@block_count { @has(id) == (id == Int(block) or (old self).has(id)) }

  id = Int(block)
  if not 0 <= id < @block_count { return none }
  edit word = @bits.get(id / 64) else return @add_to_few(id)
  if (word >> (id % 64)) & 1 == 1 { return false }
  word |= u64(1) << (id % 64)
  true
}

fn Seen.add_to_few(edit self, id: Size) -> Bool {
  proved require @is_valid() and @bits.is_empty() and id < @block_count
  claim @is_valid() and @block_count == old @block_count
  claim result == not (old self).has(id)
  claim every other in 0..@block_count { @has(other) == (other == id or (old self).has(other)) }

  is_new = @few.add(id)
  if @few.size > @block_count / 1024 { @bits = bits_of(@few, @block_count) }
  is_new
}

fn bits_of(ids: Set<Size>, count: Size) -> List<u64> {
  proved require every id in ids { id < count }
  claim count <= result.size * 64
  claim every id in 0..count { has_bit(result[id / 64], id % 64) == ids.has(id) }

  var bits = List.filled(count.ceil_div(64), u64(0))
  for id in ids {
    invariant every other in 0..count {
      has_bit(bits[other / 64], other % 64) == (ids.has(other) and not _rest.has(other))
    }

    bits[id / 64] |= u64(1) << (id % 64)
  }

  bits
}
