// What one attempt has saved of one block. A block is saved a chunk at a time, just before the
// first write to that chunk.

part proofs/saved

import ./blocks { Blocks }
import ./pointer { BlockId, Pointer }
import ./region { Region }
import ./maps

const chunk_size = 256

// `freed` is all that the block had when it was freed, which may be newer than the chunks.
pub type Saved {
  pub readonly was_read_only: Bool,
  chunks: Map<Int, Chunk> = Map(),
  freed: Box<Region>? = none,
}
  claim have_runs(@chunks, 0, 0)

// All the chunks from this one up to `run_end` have been saved. That lets a large copy skip them,
// where looking up each would take longer than the copy does.
type Chunk { bytes: Box<Region>, run_end: Size }

// This is made just before the attempt first changes the block.
pub fn Saved.new(blocks: Blocks, id: BlockId) -> Saved {
  claim result.is_empty() and result.was_read_only == blocks.is_read_only(id)

  Saved { was_read_only: blocks.is_read_only(id) }
}

// Saves whichever of the `size` bytes at `at` haven't been saved yet.
pub fn Saved.save(edit self, blocks: Blocks, at: Pointer, size: Size, start: ProofOnly<Blocks>) {
  proved require blocks.is_sound() and blocks.holds(at, size) and size > 0
  proved require @leads_back(at.block, start, blocks)
  claim @leads_back(at.block, start, blocks)
  claim every i in at.offset..at.offset + size { @has(i) }

  end = (at.offset + size).ceil_div(chunk_size)
  var index = at.offset / chunk_size
  while index < end {
    invariant at.offset / chunk_size <= index and have_runs(@chunks, index, end)
    invariant every done in at.offset / chunk_size..min(index, end) { @chunks.has(done) }
    invariant every other, _ in old @chunks { @chunks.has(other) }
    invariant every other, chunk in @chunks {
      is_chunk_of(start, at.block, other, chunk.bytes.value)
    }

    decreases end - index

    if edit @chunks.get(index) is some(chunk) {
      index = chunk.run_end
      chunk.run_end = max(index, end)
    } else {
      @chunks[index] = Chunk { bytes: Box.of(copy_chunk(blocks, at.block, index)), run_end: end }
      index += 1
    }
  }
}

fn copy_chunk(blocks: Blocks, block: BlockId, index: Size) -> Region {
  proved require blocks.is_sound() and index * chunk_size < blocks.live_size(block)
  claim is_chunk_of(blocks, block, index, result)

  offset = index * chunk_size
  size = blocks.extent(block)?.size else never
  blocks.copy_out(Pointer { block, offset }, min(chunk_size, size - offset))
}

// Frees the block, and keeps its bytes.
pub fn Saved.free(edit self, edit blocks: Blocks, id: BlockId, start: ProofOnly<Blocks>) {
  proved require blocks.is_sound() and blocks.live_extent(id) is not none
  proved require @leads_back(id, start, blocks)
  claim blocks.is_sound() and blocks.has_removed(old blocks, id) and @leads_back(id, start, blocks)

  @freed = Box.of(blocks.take_out(id))
}

// Adds what an inner attempt saved. Where both have a chunk, the older one stays.
pub fn Saved.absorb(edit self, take newer: Saved) {
  claim @is_join_of(old self, old newer)

  if @freed is none { @freed = take newer.freed }
  var into = replace(edit @chunks, Map()), from = take newer.chunks

  // Moving the fewer chunks keeps a deep nest from taking quadratic time.
  is_swapped = from.size > into.size
  if is_swapped { swap(edit into, edit from) }
  while maps.pop(edit from) is some((index, chunk)) {
    invariant every other: Int {
      identical(
        first_of(old @chunks, (old newer).chunks, other),
        if is_swapped { first_of(from, into, other) } else { first_of(into, from, other) },
      )
    }

    decreases from.size

    if is_swapped or not into.has(index) { into[index] = chunk }
  }

  @chunks = into
}

// Makes the block what it was when the attempt began.
pub fn Saved.restore(edit self, edit blocks: Blocks, block: BlockId, start: ProofOnly<Blocks>) {
  proved require blocks.is_sound() and @leads_back(block, start, blocks)
  claim blocks.is_sound() and blocks.count() == (old blocks).count()
  claim blocks.has_same_bytes_and_mark(start, block) and blocks.has_same_others(old blocks, block)

  if @freed.take() is some(bytes) { blocks.put_back(block, take bytes.value) }
  blocks.set_read_only(block, @was_read_only)
  for index, chunk in @chunks {
    invariant blocks.live_extent(block)?.size == start.live_size(block)
      and blocks.alignment_of(block) == start.alignment_of(block)
      and blocks.is_read_only(block) == start.is_read_only(block)
    invariant every i in 0..start.live_size(block) {
      _rest.has(i / chunk_size) or blocks.content(block, i) == start.content(block, i)
    }

    blocks.copy_in(Pointer { block, offset: index * chunk_size }, chunk.bytes.value)
  }
}
