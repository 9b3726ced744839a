// What one attempt has saved of one block. A block is saved a chunk at a time, just before the
// first write to that chunk.

import ./blocks { Blocks }
import ./pointer { BlockId, Pointer }
import ./region { Region }

const chunk_size = 256

// `freed` is all that the block had when it was freed, which may be newer than the chunks.
pub type Saved { chunks: Map<Int, Chunk> = Map(), freed: Box<Region>? = none }

// All the chunks from this one up to `run_end` have been saved. That lets a large copy skip them,
// where looking up each would take longer than the copy does.
type Chunk { bytes: Box<Region>, run_end: Size }

pub fn Saved.new() -> Saved { Saved {} }

// Saves whichever of the `size` bytes at `at` haven't been saved yet.
pub fn Saved.save(edit self, blocks: Blocks, at: Pointer, size: Size) {
  end = (at.offset + size).ceil_div(chunk_size)
  var index = at.offset / chunk_size
  while index < end {
    if edit @chunks.get(index) is some(chunk) {
      index = chunk.run_end
      chunk.run_end = max(index, end)
    } else {
      @chunks[index] = Chunk { bytes: Box.of(copy_chunk(blocks, at.block, index)), run_end: end }
      index += 1
    }
  }
}

fn copy_chunk(blocks: Blocks, block: BlockId, index: Size) -> Region {
  offset = index * chunk_size
  size = blocks.extent(block)?.size else never
  blocks.copy_out(Pointer { block, offset }, min(chunk_size, size - offset))
}

// Frees the block, and keeps its bytes.
pub fn Saved.free(edit self, edit blocks: Blocks, id: BlockId) {
  @freed = Box.of(blocks.take_out(id))
}

// Adds what an inner attempt saved. Where both have a chunk, the older one stays.
pub fn joined(take older: Saved, take newer: Saved) -> Saved {
  freed = take older.freed else take newer.freed
  var into = take older.chunks, from = take newer.chunks

  // Moving the fewer chunks keeps a deep nest from taking quadratic time.
  is_swapped = from.size > into.size
  if is_swapped { swap(edit into, edit from) }
  while pop(edit from) is some((index, chunk)) {
    if is_swapped or not into.has(index) { into[index] = chunk }
  }

  Saved { chunks: into, freed }
}

// Makes the block what it was when the attempt began.
pub fn Saved.restore(take self, edit blocks: Blocks, block: BlockId) {
  if take @freed is some(bytes) { blocks.put_back(block, take bytes.value) }
  for index, chunk in @chunks {
    blocks.copy_in(Pointer { block, offset: index * chunk_size }, chunk.bytes.value)
  }
}

// Removes any one entry.
pub fn pop<V: Owned>(edit map: Map<Int, V>) -> (Int, V)? {
  if map.is_empty() { return none }
  key = map.key_at(map.size - 1)
  (key, map.swap_remove(key) else never)
}
