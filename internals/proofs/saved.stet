// What a block's saved bytes stand for, and lemmas that a change keeps that true.

part of saved

// Whether what's saved is enough to make a block of `now` what it was in `start`.
pub spec fn Saved.leads_back(self, id: BlockId, start: Blocks, now: Blocks) -> Bool {
  opaque

  size = start.live_extent(id)?.size else return false
  now.alignment_of(id) == start.alignment_of(id)
    and @was_read_only == start.is_read_only(id)
    and (every index, chunk in @chunks { is_chunk_of(start, id, index, chunk.bytes.value) })
    and if @freed is some(bytes) {
      now.live_extent(id) is none
        and bytes.value.size == size
        and bytes.value.ends_unset(size)
        and every i in 0..size { @has(i) or bytes.value.content(i) == start.content(id, i) }
    } else {
      now.live_extent(id)?.size == size
        and every i in 0..size { @has(i) or now.content(id, i) == start.content(id, i) }
    }
}

// Whether the byte at `offset` is in a chunk that has been saved.
pub spec fn Saved.has(self, offset: Int) -> Bool { @chunks.has(offset / chunk_size) }

pub spec fn Saved.is_empty(self) -> Bool { @chunks.is_empty() and @freed is none }

spec fn is_chunk_of(blocks: Blocks, id: BlockId, index: Int, bytes: Region) -> Bool {
  (offset, size) = (index * chunk_size, blocks.live_size(id))
  0 <= offset < size
    and bytes.size == min(chunk_size, size - offset)
    and every i in offset..offset + bytes.size {
      bytes.content(i - offset) == blocks.content(id, i)
    }
}

// Whether each chunk's run has been saved. One that begins before `first` may lack first..end.
spec fn have_runs(chunks: Map<Int, Chunk>, first: Int, end: Int) -> Bool {
  every index, chunk in chunks {
    index < chunk.run_end
      and every other in index..chunk.run_end { index < first <= other < end or chunks.has(other) }
  }
}

// Whether `self` has all that `older` does, and the rest from `newer`.
pub spec fn Saved.is_join_of(self, older: Saved, newer: Saved) -> Bool {
  opaque

  identical(@freed, if older.freed is none { newer.freed } else { older.freed })
    and @was_read_only == older.was_read_only
    and every index: Int {
      identical(@chunks.get(index), first_of(older.chunks, newer.chunks, index))
    }
}

spec fn first_of(one: Map<Int, Chunk>, other: Map<Int, Chunk>, index: Int) -> Chunk? {
  if one.has(index) { one.get(index) } else { other.get(index) }
}

// Whether a block can be made what it was, from what's saved of it if anything is.
pub spec fn can_restore(saved: Saved?, id: BlockId, start: Blocks, now: Blocks) -> Bool {
  if saved is some(found) {
    found.leads_back(id, start, now)
  } else {
    now.has_same_bytes_and_mark(start, id)
  }
}

pub spec fn is_join(both: Saved?, older: Saved?, newer: Saved?) -> Bool {
  one = older else return identical(both, newer)
  other = newer else return identical(both, older)
  both is some(found) and found.is_join_of(one, other)
}

// Two steps back make one.
pub proof fn join_leads_back(
  both: Saved?,
  older: Saved?,
  newer: Saved?,
  id: BlockId,
  start: Blocks,
  middle: Blocks,
  now: Blocks,
) {
  require can_restore(older, id, start, middle),
    can_restore(newer, id, middle, now),
    is_join(both, older, newer)
  claim can_restore(both, id, start, now)
}

// The mark can change, and so can bytes that have been saved.
pub proof fn Saved.ignores(self, id: BlockId, start: Blocks, before: Blocks, after: Blocks) {
  require @leads_back(id, start, before), after.alignment_of(id) == before.alignment_of(id)
  require after.live_extent(id)?.size == before.live_extent(id)?.size
  require every i in 0..before.live_size(id) {
    @has(i) or after.content(id, i) == before.content(id, i)
  }

  claim @leads_back(id, start, after)
}
