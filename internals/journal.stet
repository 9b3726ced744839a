// What it takes to undo one attempt. Only the blocks from before the attempt need anything saved,
// since undoing frees the rest.

import ./blocks { Blocks }
import ./pointer { BlockId, Pointer }
import ./saved { Saved, joined, pop }

// `block_count` and `bytes_in_use` are from when the attempt began.
pub type Journal {
  pub readonly block_count: Size,
  pub readonly bytes_in_use: Size,

  // By the block's id. A SortedMap would be simpler to prune, but its `put` may panic.
  touched: Map<Int, Saved>,

  // The longest run of ids that an inner attempt allocated before it was undone. Undoing this one
  // skips them, or a deep nest would take quadratic time. An id is then only visited again by an
  // attempt that allocated at least twice as many.
  undone: Ids,
}

type Ids { first: Size, end: Size } where first <= end

pub fn Journal.new(blocks: Blocks, bytes_in_use: Size) -> Journal {
  block_count = blocks.count()
  undone = Ids { first: block_count, end: block_count }
  Journal { block_count, bytes_in_use, touched: Map(), undone }
}

// Saves whichever of the `size` bytes at `at` haven't been saved yet.
pub fn Journal.save(edit self, blocks: Blocks, at: Pointer, size: Size) {
  if size > 0 {
    @touched.get_or_insert(Int(at.block), Saved()).save(blocks, at, size)
  }
}

// Frees a block, and keeps its bytes.
pub fn Journal.free(edit self, edit blocks: Blocks, id: BlockId) {
  @touched.get_or_insert(Int(id), Saved()).free(edit blocks, id)
}

// Adds each block that was written to or freed, if its id is less than `end`.
pub fn Journal.list_touched(self, end: Size, edit found: List<BlockId>) {
  for id, _ in @touched {
    if id < end { found.push(BlockId(id)) }
  }
}

// Takes over the changes of the attempt just inside this one, apart from those to its own blocks.
pub fn Journal.absorb(edit self, take inner: Journal) {
  @note_undone(inner.undone.first, inner.undone.end)
  merge(edit @touched, take inner.touched, Ids { first: @block_count, end: inner.block_count })
}

// Adds the newer entries to the older, without the `dropped` ones. It goes through whichever side
// is smaller, or a deep nest would take quadratic time.
fn merge(edit touched: Map<Int, Saved>, take newer: Map<Int, Saved>, dropped: Ids) {
  var from = newer
  is_swapped = from.size - touched.size > dropped.end - dropped.first
  if is_swapped {
    for id in dropped.first..dropped.end { from.swap_remove(id) }
    swap(edit touched, edit from)
  }

  while pop(edit from) is some((id, moved)) {
    if id >= dropped.first { continue }
    both = match touched.swap_remove(id) {
      none => moved
      some(found) => if is_swapped { joined(moved, found) } else { joined(found, moved) }
    }

    touched[id] = both
  }
}

// Notes that the blocks first..end were allocated by an inner attempt, which has been undone.
pub fn Journal.note_undone(edit self, first: Size, end: Size) {
  if end - first > @undone.end - @undone.first { @undone = Ids { first, end } }
}

pub fn Journal.undo(edit self, edit blocks: Blocks) {
  remove_all(edit blocks, @block_count, @undone.first)
  remove_all(edit blocks, @undone.end, blocks.count())
  while pop(edit @touched) is some((id, saved)) { saved.restore(edit blocks, BlockId(id)) }
}

fn remove_all(edit blocks: Blocks, first: Size, end: Size) {
  for id in first..end {
    if blocks.extent(BlockId(id)) is not none { blocks.remove(BlockId(id)) }
  }
}
