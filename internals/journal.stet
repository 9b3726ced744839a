// What it takes to undo one attempt. Only the blocks from before the attempt need anything saved,
// since undoing frees the rest.

import sorted { SortedMap }
import ./blocks { Blocks }
import ./pointer { BlockId, Pointer }
import ./region { Region }

// A block is saved a chunk at a time, just before the first write to that chunk.
const chunk_size = 256

// A key is a block's id and a chunk's index. With `whole` as its index, it stands for all that a
// block had when it was freed. That comes after the block's chunks, and may be newer than they are.
type Key = (Int, Int)

const whole = Int.max_value()

// `block_count` and `bytes_in_use` are from when the attempt began.
pub type Journal {
  pub readonly block_count: Size,
  pub readonly bytes_in_use: Size,
  saved: SortedMap<Key, Box<Region>>,

  // The longest run of ids that an inner attempt allocated before it was undone. Undoing this one
  // skips them, or a deep nest would take quadratic time. An id is then only visited again by an
  // attempt that allocated at least twice as many.
  undone: Ids,
}

type Ids { first: Size, end: Size } where first <= end

pub fn Journal.new(blocks: Blocks, bytes_in_use: Size) -> Journal {
  block_count = blocks.count()
  undone = Ids { first: block_count, end: block_count }
  Journal { block_count, bytes_in_use, saved: SortedMap.new(), undone }
}

// Saves whichever of the `size` bytes at `at` haven't been saved yet.
pub fn Journal.save(edit self, blocks: Blocks, at: Pointer, size: Size) {
  if size == 0 { return }
  (id, first, end) =
    (Int(at.block), at.offset / chunk_size, (at.offset + size).ceil_div(chunk_size))
  if end - first > 1 and @has_chunks(id, first, end) { return }
  block_size = blocks.extent(at.block)?.size else never
  for chunk in first..end {
    if @saved.has((id, chunk)) { continue }
    offset = chunk * chunk_size
    bytes = blocks.copy_out(Pointer { ..at, offset }, min(chunk_size, block_size - offset))
    _ = @saved.put((id, chunk), Box.of(bytes))
  }
}

// Counting is far quicker than looking each one up, which would take longer than a copy does.
fn Journal.has_chunks(self, id: Int, first: Size, end: Size) -> Bool {
  @saved.iter().at_least((id, first)).less_than((id, end)).count() == end - first
}

// Frees a block, and keeps its bytes.
pub fn Journal.free(edit self, edit blocks: Blocks, id: BlockId) {
  _ = @saved.put((Int(id), whole), Box.of(blocks.take_out(id)))
}

// Adds each block that was written to or freed, if its id is less than `end`.
pub fn Journal.list_touched(self, end: Size, edit touched: List<BlockId>) {
  var next: Size = 0
  while @saved.iter().at_least((next, 0)).next() is some(entry) and entry.key.0 < end {
    touched.push(BlockId(entry.key.0))
    next = entry.key.0 + 1
  }
}

// Takes over the changes of the attempt just inside this one. Where both have saved a chunk, this
// one's is older, and so it stays.
pub fn Journal.absorb(edit self, take inner: Journal) {
  @note_undone(inner.undone.first, inner.undone.end)
  var newer = take inner.saved
  while newer.last() is some(entry) and entry.key.0 >= @block_count { _ = newer.pop_last() }

  // Moving the smaller into the larger keeps a deep nest from taking quadratic time.
  if newer.size > @saved.size {
    var older = replace(edit @saved, newer)
    while older.pop_last() is some(entry) { _ = @saved.put(entry.key, entry.value) }
  } else {
    while newer.pop_last() is some(entry) {
      if not @saved.has(entry.key) { _ = @saved.put(entry.key, entry.value) }
    }
  }
}

// Notes that the blocks first..end were allocated by an inner attempt, which has been undone.
pub fn Journal.note_undone(edit self, first: Size, end: Size) {
  if end - first > @undone.end - @undone.first { @undone = Ids { first, end } }
}

pub fn Journal.undo(edit self, edit blocks: Blocks) {
  remove_all(edit blocks, @block_count, @undone.first)
  remove_all(edit blocks, @undone.end, blocks.count())

  // In this order, a freed block is back before its chunks are written over it.
  while @saved.pop_last() is some(entry) {
    (id, chunk) = entry.key
    if chunk == whole {
      blocks.put_back(BlockId(id), take entry.value.value)
    } else {
      blocks.copy_in(Pointer { block: BlockId(id), offset: chunk * chunk_size }, entry.value.value)
    }
  }
}

fn remove_all(edit blocks: Blocks, first: Size, end: Size) {
  for id in first..end {
    if blocks.extent(BlockId(id)) is not none { blocks.remove(BlockId(id)) }
  }
}
