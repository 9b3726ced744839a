// What it takes to undo one attempt. Only the blocks from before the attempt need anything saved,
// since undoing frees the rest.

part proofs/journal

import ./blocks { Blocks }
import ./maps
import ./pointer { BlockId, Pointer }
import ./saved { Saved, can_restore, is_join, join_leads_back }
import ./target { ByteCount }

// `protected_count` and `bytes_in_use` are from when the attempt began. The attempt *protects* the
// blocks that there were then, whose ids are those below `protected_count`.
pub type Journal {
  pub readonly protected_count: Size,
  pub readonly bytes_in_use: ByteCount,

  // By the block's id. A SortedMap would be simpler to prune, but its `put` may panic.
  pub readonly touched: Map<Int, Entry>,

  // The longest run of ids that an inner attempt allocated before it was undone. Undoing this one
  // skips them, or a deep nest would take quadratic time. An id is then only visited again by an
  // attempt that allocated at least twice as many.
  undone: Ids,

  // The blocks as they were. Only the claims have this, and `leads_back` ties it to the rest.
  pub readonly start: ProofOnly<Blocks>,
}
  claim @protected_count == @start.count() and @bytes_in_use == @start.total_size()

// `note` is for the journal's owner, who would otherwise need a second map with the same keys. The
// journal never reads it.
pub type Entry { saved: Saved, pub readonly note: Int }

type Ids { first: Size, end: Size } where first <= end

pub fn Journal.new(blocks: Blocks, bytes_in_use: ByteCount) -> Journal {
  proved require bytes_in_use == blocks.total_size()
  claim identical(result.start, blocks) and result.leads_back(blocks) and result.touched.is_empty()

  protected_count = blocks.count()
  undone = Ids { first: protected_count, end: protected_count }
  Journal { protected_count, bytes_in_use, touched: Map(), undone, start: proof_only(blocks) }
}

// Gives a block its entry, just before the attempt first changes it. Returns the entry's position.
pub inline fn Journal.add(edit self, blocks: Blocks, id: BlockId, note: Int) -> Int {
  proved require blocks.live_extent(id) is not none and @leads_back(blocks)
  proved require Int(id) < @protected_count and not @has_touched(id)
  claim @leads_back(blocks) and identical(@start, old @start)
  claim @touched.position(Int(id)) == result
  claim every other: Int {
    @note(other) == if other == Int(id) { some(note) } else { (old self).note(other) }
  }

  @touched[Int(id)] = Entry { saved: Saved(blocks, id), note }
  @touched.size - 1
}

// Saves whichever of the `size` bytes at `at` haven't been saved yet, in the entry at `position`.
pub inline fn Journal.save(edit self, position: Int, blocks: Blocks, at: Pointer, size: Size) {
  proved require blocks.is_sound() and blocks.holds(at, size) and size > 0
  proved require @leads_back(blocks) and @touched.position(Int(at.block)) == position
  claim @leads_back(blocks) and @has_same_notes(old self)
  claim every i in at.offset..at.offset + size { @allows(at.block, i) }

  @touched.value_at(position).saved.save(blocks, at, size, @start)
}

// Frees a block, and keeps its bytes.
pub fn Journal.free(edit self, edit blocks: Blocks, id: BlockId) {
  proved require blocks.is_sound() and blocks.live_extent(id) is not none
  proved require @leads_back(blocks) and @has_touched(id)
  claim blocks.is_sound() and blocks.has_removed(old blocks, id)
  claim @leads_back(blocks) and @has_same_notes(old self)

  @touched[Int(id)].saved.free(edit blocks, id, @start)
  proof changed_one(old @touched, @touched, @start, old blocks, blocks, id)
}

// Takes over the changes of the attempt just inside this one, apart from those to its own blocks.
// Where both have touched a block, this one's note stays.
pub fn Journal.absorb(edit self, take inner: Journal, now: ProofOnly<Blocks>) {
  proved require @leads_back(inner.start) and inner.leads_back(now)
  claim @leads_back(now) and identical(@start, old @start)
  claim every id: Int {
    id >= @protected_count or @note(id) == ((old self).note(id) else (old inner).note(id))
  }

  @undone = longer(@undone, inner.undone)
  own_ids = Ids { first: @protected_count, end: inner.protected_count }
  merge(edit @touched, take inner.touched, own_ids)
  prove every id: BlockId {
    not 0 <= Int(id) < @protected_count or can_restore(@saved(id), id, @start, now)
  } by {
    if 0 <= Int(id) < @protected_count {
      (older, newer) = ((old self).saved(id), (old inner).saved(id))
      join_leads_back(@saved(id), older, newer, id, @start, (old inner).start, now)
    }
  }
}

// Adds the newer entries to the older, without the `dropped` ones. It goes through whichever side
// is smaller, or a deep nest would take quadratic time.
fn merge(edit touched: Map<Int, Entry>, take newer: Map<Int, Entry>, dropped: Ids) {
  proved require every id, _ in touched { id < dropped.first }
  proved require every id, _ in newer { id < dropped.end }
  claim every id: Int {
    if id < dropped.first {
      is_merge(touched.get(id), (old touched).get(id), (old newer).get(id))
    } else {
      not touched.has(id)
    }
  }

  var from = newer
  is_swapped = from.size - touched.size > dropped.end - dropped.first
  if is_swapped {
    for id in dropped.first..dropped.end {
      invariant every other: Int {
        if dropped.first <= other < id {
          not from.has(other)
        } else {
          identical(from.get(other), (old newer).get(other))
        }
      }

      from.swap_remove(id)
    }

    swap(edit touched, edit from)
  }

  while maps.pop(edit from) is some((id, moved)) {
    invariant every other: Int {
      if other >= dropped.first {
        not touched.has(other)
      } else if not from.has(other) {
        is_merge(touched.get(other), (old touched).get(other), (old newer).get(other))
      } else {
        identical((if is_swapped { from } else { touched }).get(other), (old touched).get(other))
          and identical(
            (if is_swapped { touched } else { from }).get(other),
            (old newer).get(other),
          )
      }
    }

    decreases from.size

    if id >= dropped.first { continue }
    if edit touched.get(id) is some(found) {
      newer_entry = if is_swapped { replace(edit found, moved) } else { moved }
      found.saved.absorb(newer_entry.saved)
    } else {
      touched[id] = moved
    }
  }
}

// Records that an inner attempt allocated the blocks from `first` on, and has been undone.
pub fn Journal.record_undone(edit self, blocks: Blocks, first: Size) {
  proved require @leads_back(blocks)
    and @protected_count <= first
    and blocks.are_freed(first, blocks.count())
  claim @leads_back(blocks) and identical(@start, old @start) and identical(@touched, old @touched)

  @undone = longer(@undone, Ids { first, end: blocks.count() })
}

fn longer(one: Ids, other: Ids) -> Ids {
  if other.end - other.first > one.end - one.first { other } else { one }
}

pub fn Journal.undo(take self, edit blocks: Blocks) {
  proved require blocks.is_sound() and @leads_back(blocks)
  claim blocks.is_sound() and blocks.count() == (old blocks).count()
  claim blocks.is_back_at(old @start)

  remove_all(edit blocks, @protected_count, @undone.first)
  remove_all(edit blocks, @undone.end, blocks.count())
  proof @ignores(old blocks, blocks)
  for id, edit entry in @touched {
    invariant blocks.are_freed(@protected_count, blocks.count())
    invariant every other: BlockId {
      not 0 <= Int(other) < @protected_count
        or can_restore(_rest.get(Int(other))?.saved, other, @start, blocks)
    }

    entry.saved.restore(edit blocks, BlockId(id), @start)
  }
}

fn remove_all(edit blocks: Blocks, first: Size, end: Size) {
  proved require blocks.is_sound() and first <= end <= blocks.count()
  claim blocks.is_sound()
    and blocks.count() == (old blocks).count()
    and blocks.are_freed(first, end)
  claim every id: BlockId { blocks.alignment_of(id) == (old blocks).alignment_of(id) }
  claim every id: BlockId {
    first <= Int(id) < end or blocks.has_same_bytes_and_mark(old blocks, id)
  }

  for id in first..end {
    if blocks.extent(BlockId(id)) is not none { blocks.remove(BlockId(id)) }
  }
}
