// What a journal stands for, and lemmas that a change keeps that true.

part of journal

// Whether the journal has all that it takes to get from `now` back to the attempt's start.
pub spec fn Journal.leads_back(self, now: Blocks) -> Bool {
  opaque

  @block_count <= @undone.first
    and now.are_freed(@undone.first, @undone.end)
    and can_restore_all(@touched, @start, now)
}

spec fn can_restore_all(touched: Map<Int, Saved>, start: Blocks, now: Blocks) -> Bool {
  every id: BlockId {
    if 0 <= Int(id) < start.count() {
      can_restore(touched.get(Int(id)), id, start, now)
    } else {
      not touched.has(Int(id))
    }
  }
}

// Whether a byte can be written to, as it has been saved or is of one of the attempt's own blocks.
pub spec fn Journal.allows(self, id: BlockId, offset: Int) -> Bool {
  Int(id) >= @block_count or (@touched.get(Int(id)) is some(saved) and saved.has(offset))
}

pub spec fn Journal.has_touched(self, id: BlockId) -> Bool { @touched.has(Int(id)) }

// Whether the stamps tell which of the ids below `outer_count` the attempt has touched, and the
// journal has those that they had before.
pub spec fn Journal.has_stamped(self, now: Stamps) -> Bool {
  opaque

  @start_stamps.are_before(@number) and every id: Size {
    if id < @outer_count {
      if @touched.get(id) is some(saved) {
        saved.old_stamp == @start_stamps.at(id) and now.at(id) >= @number
      } else {
        now.at(id) == @start_stamps.at(id)
      }
    }
  }
}

// Whether a journal is of the same attempt as it was.
pub spec fn Journal.has_same_start(self, before: Journal) -> Bool {
  identical(@start, before.start)
    and identical(@start_stamps, before.start_stamps)
    and @outer_count == before.outer_count
    and @number == before.number
}

// Whether a change to a block has kept the journal and the stamps in step.
pub spec fn Journal.has_restamped(self, stamps: Stamps, before: Journal, was: Stamps) -> Bool {
  @has_same_start(before)
    and @has_stamped(stamps)
    and every id: Size { stamps.at(id) == was.at(id) or stamps.at(id) == @number }
}

// A journal needn't hear of a change to the other ids' stamps.
pub proof fn Journal.ignores_stamps(self, before: Stamps, after: Stamps) {
  require @has_stamped(before), after.are_same_below(before, @outer_count)
  claim @has_stamped(after)
}

// A journal needn't hear of a change to the attempt's own blocks, or to what it has saved.
pub proof fn Journal.ignores(self, before: Blocks, after: Blocks) {
  require @leads_back(before), after.is_later_than(before)
  require every id: BlockId {
    if 0 <= Int(id) < @block_count {
      after.live_extent(id)?.size == before.live_extent(id)?.size
        and (@has_touched(id) or after.is_read_only(id) == before.is_read_only(id))
        and every i in 0..before.live_size(id) {
          @allows(id, i) or after.content(id, i) == before.content(id, i)
        }
    }
  }

  claim @leads_back(after)

  prove every id: BlockId {
    not 0 <= Int(id) < @block_count or can_restore(@touched.get(Int(id)), id, @start, after)
  } by {
    if 0 <= Int(id) < @block_count and @touched.get(Int(id)) is some(saved) {
      saved.ignores(id, @start, before, after)
    }
  }
}

// A block from before the attempt is as it was, unless it has been touched.
pub proof fn Journal.knows_of_changes(self, now: Blocks) {
  require @leads_back(now)
  claim now.is_later_than(@start)
  claim every id: BlockId {
    if @has_touched(id) {
      @start.live_extent(id) is not none
    } else {
      Int(id) >= @block_count or now.has_same_bytes_and_mark(@start, id)
    }
  }
}

// A change to one block, and to what's saved of it, leaves the others restorable.
proof fn changed_one(
  was: Map<Int, Saved>,
  touched: Map<Int, Saved>,
  start: Blocks,
  before: Blocks,
  after: Blocks,
  block: BlockId,
) {
  require can_restore_all(was, start, before), after.has_same_others(before, block)
  require 0 <= Int(block) < start.count(), can_restore(touched.get(Int(block)), block, start, after)
  require every id: Int { id == Int(block) or identical(touched.get(id), was.get(id)) }
  claim can_restore_all(touched, start, after)
}
