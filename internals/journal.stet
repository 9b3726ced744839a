// What it takes to undo one attempt. Only the blocks from before the attempt need anything saved,
// since undoing frees the rest.

part proofs/journal

import ./blocks { Blocks }
import ./maps
import ./pointer { BlockId, Pointer }
import ./saved { Saved, can_restore, is_join, join_leads_back, joined }
import ./stamp_tree { no_stamp }
import ./stamps { Stamps }
import ./target { ByteCount }

// `block_count` and `bytes_in_use` are from when the attempt began.
pub type Journal {
  pub readonly block_count: Size,
  pub readonly bytes_in_use: ByteCount,

  // The ids below `outer_count` are from before the enclosing attempt too. Touching one of those
  // stamps it with this attempt's `number`, for the attempts around it to find.
  pub readonly outer_count: Size,
  pub readonly number: Int,

  // By the block's id. A SortedMap would be simpler to prune, but its `put` may panic.
  touched: Map<Int, Saved>,

  // The longest run of ids that an inner attempt allocated before it was undone. Undoing this one
  // skips them, or a deep nest would take quadratic time. An id is then only visited again by an
  // attempt that allocated at least twice as many.
  undone: Ids,

  // The blocks as they were. Only the claims have this, and `leads_back` ties it to the rest.
  pub readonly start: ProofOnly<Blocks>,

  // The same for the stamps, and `has_stamped`.
  pub readonly start_stamps: ProofOnly<Stamps>,
}
  claim @block_count == @start.count() and @bytes_in_use == @start.total_size()
  claim @outer_count <= @block_count and @number >= 0

type Ids { first: Size, end: Size } where first <= end

pub fn Journal.new(
  blocks: Blocks,
  bytes_in_use: ByteCount,
  outer_count: Size,
  number: Int,
  stamps: ProofOnly<Stamps>,
) -> Journal {
  proved require bytes_in_use == blocks.total_size()
  proved require outer_count <= blocks.count() and number >= 0 and stamps.are_before(number)
  claim identical(result.start, blocks) and result.leads_back(blocks)
  claim identical(result.start_stamps, stamps) and result.has_stamped(stamps)
  claim result.outer_count == outer_count and result.number == number

  block_count = blocks.count()
  undone = Ids { first: block_count, end: block_count }
  Journal {
    block_count,
    bytes_in_use,
    outer_count,
    number,
    touched: Map(),
    undone,
    start: proof_only(blocks),
    start_stamps: stamps,
  }
}

// Saves whichever of the `size` bytes at `at` haven't been saved yet.
pub fn Journal.save(edit self, blocks: Blocks, edit stamps: Stamps, at: Pointer, size: Size) {
  proved require blocks.is_sound() and blocks.holds(at, size)
  proved require @leads_back(blocks) and Int(at.block) < @block_count and @has_stamped(stamps)
  claim @leads_back(blocks) and @has_restamped(stamps, old self, old stamps)
  claim every i in at.offset..at.offset + size { @allows(at.block, i) }

  if size > 0 {
    @touch(blocks, edit stamps, at.block).save(blocks, at, size, @start)
  }
}

// Frees a block, and keeps its bytes.
pub fn Journal.free(edit self, edit blocks: Blocks, edit stamps: Stamps, id: BlockId) {
  proved require blocks.is_sound() and blocks.live_extent(id) is not none
  proved require @leads_back(blocks) and Int(id) < @block_count and @has_stamped(stamps)
  claim blocks.is_sound() and blocks.has_removed(old blocks, id)
  claim @leads_back(blocks) and @has_restamped(stamps, old self, old stamps)

  @touch(blocks, edit stamps, id).free(edit blocks, id, @start)
  proof changed_one(old @touched, @touched, @start, old blocks, blocks, id)
}

// Makes a block read-only, which takes none of its bytes to undo.
pub fn Journal.make_read_only(edit self, edit blocks: Blocks, edit stamps: Stamps, id: BlockId) {
  proved require blocks.is_sound() and blocks.live_extent(id) is not none
  proved require @leads_back(blocks) and Int(id) < @block_count and @has_stamped(stamps)
  claim blocks.is_sound() and blocks.is_same_but_mark(old blocks, id) and blocks.is_read_only(id)
  claim @leads_back(blocks) and @has_restamped(stamps, old self, old stamps)

  _ = @touch(blocks, edit stamps, id)
  blocks.set_read_only(id, true)
  proof @ignores(old blocks, blocks)
}

inline fn Journal.touch(edit self, blocks: Blocks, edit stamps: Stamps, id: BlockId) -> edit Saved {
  @touched.get_or_insert_by(Int(id), () => {
    Saved(blocks, id, if Int(id) < @outer_count { stamps.set(Int(id), @number) } else { no_stamp })
  })
}

// Adds each block that was written to, made read-only or freed.
pub fn Journal.list_touched(self, edit found: List<BlockId>) {
  claim every id: BlockId { found.has(id) == ((old found).has(id) or @has_touched(id)) }

  for id, _ in @touched { found.push(BlockId(id)) }
}

// Takes back the stamps that this attempt gave to the ids from `first` on. It goes through those
// ids or its own, whichever are fewer, or a deep nest would take quadratic time.
pub fn Journal.drop_stamps(self, first: Size, edit stamps: Stamps) {
  claim every id: Size {
    stamps.at(id) == (old stamps).at(id) or (id >= first and stamps.at(id) == no_stamp)
  }

  if first == 0 {
    stamps.clear()
  } else if @outer_count - first < @touched.size {
    for id in first..@outer_count { stamps.set(id, no_stamp) }
  } else {
    for id, _ in @touched {
      if first <= id < @outer_count { stamps.set(id, no_stamp) }
    }
  }
}

// Takes over the changes of the attempt just inside this one, apart from those to its own blocks.
pub fn Journal.absorb(
  edit self,
  take inner: Journal,
  now: ProofOnly<Blocks>,
  stamps: ProofOnly<Stamps>,
) {
  proved require @leads_back(inner.start) and inner.leads_back(now)
  proved require @has_stamped(inner.start_stamps) and inner.has_stamped(stamps)
  proved require inner.outer_count == @block_count and @number < inner.number
  claim @leads_back(now) and @has_stamped(stamps) and @has_same_start(old self)

  @undone = longer(@undone, inner.undone)
  merge(edit @touched, take inner.touched, Ids { first: @block_count, end: inner.block_count })
  prove every id: BlockId {
    not 0 <= Int(id) < @block_count or can_restore(@touched.get(Int(id)), id, @start, now)
  } by {
    if 0 <= Int(id) < @block_count {
      (older, newer) = ((old @touched).get(Int(id)), (old inner).touched.get(Int(id)))
      join_leads_back(@touched.get(Int(id)), older, newer, id, @start, (old inner).start, now)
    }
  }
}

// Adds the newer entries to the older, without the `dropped` ones. It goes through whichever side
// is smaller, or a deep nest would take quadratic time.
fn merge(edit touched: Map<Int, Saved>, take newer: Map<Int, Saved>, dropped: Ids) {
  proved require every id, _ in touched { id < dropped.first }
  proved require every id, _ in newer { id < dropped.end }
  claim every id: Int {
    if id < dropped.first {
      is_join(touched.get(id), (old touched).get(id), (old newer).get(id))
    } else {
      not touched.has(id)
    }
  }

  var from = newer
  is_swapped = from.size - touched.size > dropped.end - dropped.first
  if is_swapped {
    for id in dropped.first..dropped.end {
      invariant every other: Int {
        if dropped.first <= other < id {
          not from.has(other)
        } else {
          identical(from.get(other), (old newer).get(other))
        }
      }

      from.swap_remove(id)
    }

    swap(edit touched, edit from)
  }

  while maps.pop(edit from) is some((id, moved)) {
    invariant every other: Int {
      if other >= dropped.first {
        not touched.has(other)
      } else if not from.has(other) {
        is_join(touched.get(other), (old touched).get(other), (old newer).get(other))
      } else {
        identical((if is_swapped { from } else { touched }).get(other), (old touched).get(other))
          and identical(
            (if is_swapped { touched } else { from }).get(other),
            (old newer).get(other),
          )
      }
    }

    decreases from.size

    if id >= dropped.first { continue }
    both = match touched.swap_remove(id) {
      none => moved
      some(found) => if is_swapped { joined(moved, found) } else { joined(found, moved) }
    }

    touched[id] = both
  }
}

// Notes that the blocks from `first` on were allocated by an inner attempt, which has been undone.
pub fn Journal.note_undone(edit self, blocks: Blocks, first: Size) {
  proved require @leads_back(blocks)
    and @block_count <= first
    and blocks.are_freed(first, blocks.count())
  claim @leads_back(blocks) and @has_same_start(old self)
  claim every stamps: Stamps { @has_stamped(stamps) == (old self).has_stamped(stamps) }

  @undone = longer(@undone, Ids { first, end: blocks.count() })
}

fn longer(one: Ids, other: Ids) -> Ids {
  if other.end - other.first > one.end - one.first { other } else { one }
}

pub fn Journal.undo(edit self, edit blocks: Blocks, edit stamps: Stamps) {
  proved require blocks.is_sound() and @leads_back(blocks) and @has_stamped(stamps)
  claim blocks.is_sound() and blocks.is_back_at(@start) and blocks.count() == (old blocks).count()
  claim @has_same_start(old self) and stamps.are_same_below(@start_stamps, @outer_count)
  claim every id: Size {
    stamps.at(id) == (old stamps).at(id) or stamps.at(id) < @number
  }

  remove_all(edit blocks, @block_count, @undone.first)
  remove_all(edit blocks, @undone.end, blocks.count())
  proof @ignores(old blocks, blocks)
  while not @touched.is_empty() {
    invariant blocks.are_freed(@block_count, blocks.count())
      and can_restore_all(@touched, @start, blocks)
    invariant @has_stamped(stamps)
    invariant every id: Size {
      stamps.at(id) == (old stamps).at(id) or stamps.at(id) < @number
    }

    decreases @touched.size

    spec was = @touched
    spec before = blocks
    (id, saved) = maps.pop(edit @touched) else never
    if id < @outer_count { stamps.set(id, saved.old_stamp) }
    saved.restore(edit blocks, BlockId(id), @start)
    proof changed_one(was, @touched, @start, before, blocks, BlockId(id))
  }
}

fn remove_all(edit blocks: Blocks, first: Size, end: Size) {
  proved require blocks.is_sound() and first <= end <= blocks.count()
  claim blocks.is_sound()
    and blocks.count() == (old blocks).count()
    and blocks.are_freed(first, end)
  claim every id: BlockId { blocks.alignment_of(id) == (old blocks).alignment_of(id) }
  claim every id: BlockId {
    first <= Int(id) < end or blocks.has_same_bytes_and_mark(old blocks, id)
  }

  for id in first..end {
    if blocks.extent(BlockId(id)) is not none { blocks.remove(BlockId(id)) }
  }
}
