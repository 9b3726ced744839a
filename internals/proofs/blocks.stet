// Lemmas that a change to one block leaves the others alone.

part of blocks

// A live block is inside its region, and begins a cell.
pub proof fn is_inside_region(blocks: Blocks, id: BlockId) {
  require blocks.is_sound()
  claim if blocks.live_extent(id) is some(extent) {
    blocks.regions.get(extent.region) is some(region)
      and extent.start + extent.size <= region.size
      and extent.start % cell_size == 0
      and region.ends_unset(extent.start + extent.size)
  }
}

// No two live blocks share a cell, and so none share a byte.
pub proof fn share_no_cell(blocks: Blocks, one: BlockId, other: BlockId) {
  require blocks.is_sound(), one != other
  claim if blocks.live_extent(one) is some(a) and blocks.live_extent(other) is some(b) {
    a.region != b.region
      or a.size == 0
      or b.size == 0
      or end_of(a) <= b.start
      or end_of(b) <= a.start
  }
}

// Whether a view has the bytes of a block.
pub spec fn Blocks.has_view(self, id: BlockId, block: Block) -> Bool {
  @live_extent(id)?.size == block.size
    and block.is_read_only == @is_read_only(id)
    and block.region.ends_unset(block.start + block.size)
    and every i in 0..block.size { block.region.content(block.start + i) == @content(id, i) }
}

pub proof fn leftovers_are_seen(blocks: Blocks, id: BlockId, block: Block, width: Int) {
  require blocks.has_view(id, block), 1 <= width <= 8
  claim blocks.has_whole_pointers(id, width) == not block.has_leftover(width)

  prove every i in 0..block.size {
    if blocks.content(id, i) is some(:piece(piece)) {
      block.region.is_leftover(block.start, block.size, width, i)
        != (piece.index < width
          and blocks.spells(Pointer { block: id, offset: i - piece.index }, width, piece.pointer))
    }
  } by {
    if blocks.content(id, i) is some(:piece(piece)) {
      first = i - piece.index
      if blocks.spells(Pointer { block: id, offset: first }, width, piece.pointer) {
        prove blocks.content(id, first) is not none
          and blocks.content(id, first + width - 1) is not none
      }
    }
  }
}

// A pointer that's whole in a block is whole in that part of its region.
proof fn leftovers_are_in_region(blocks: Blocks, id: BlockId, extent: Extent, width: Int) {
  require blocks.is_sound(), blocks.live_extent(id) == extent, 1 <= width <= 8
  claim blocks.regions.get(extent.region) is some(region) and every i in 0..extent.size {
    blocks.is_leftover(id, i, width) == region.is_leftover(extent.start, extent.size, width, i)
  }

  region = blocks.regions[extent.region]
  prove every i in 0..extent.size {
    blocks.is_leftover(id, i, width) == region.is_leftover(extent.start, extent.size, width, i)
  } by {
    if blocks.content(id, i) is some(:piece(piece)) and not blocks.is_leftover(id, i, width) {
      first = i - piece.index
      prove blocks.content(id, first) is not none
        and blocks.content(id, first + width - 1) is not none
    }
  }
}

pub proof fn leads_on(blocks: Blocks, root: BlockId, id: BlockId, offset: Int, next: BlockId) {
  require blocks.leads_to(root, id), blocks.pointee(id, offset) == next
  claim blocks.leads_to(root, next)
}

// If only one block comes, goes or changes, the total size changes by as much as that block's does.
pub proof fn total_changes_with(before: Blocks, after: Blocks, block: BlockId) {
  require 0 <= Int(block) < after.slots.size
  require after.slots.size == before.slots.size
    or Int(block) == before.slots.size == after.slots.size - 1
  require every id: BlockId {
    id == block or after.live_extent(id) == before.live_extent(id)
  }

  claim after.total_size() - after.live_size(block) == before.total_size() - before.live_size(block)
  claim after.total_size() >= 0

  ids = range_list(0, after.slots.size)
  sum_differs_at(
    ids,
    Int(block),
    id => after.live_size(BlockId(id)),
    id => before.live_size(BlockId(id)),
  )
}

pub proof fn total_is_back(start: Blocks, now: Blocks) {
  require now.is_back_at(start)
  claim now.total_size() == start.total_size()

  (older, newer) = (range_list(0, start.slots.size), range_list(start.slots.size, now.slots.size))
  sum_same(older, id => now.live_size(BlockId(id)), id => start.live_size(BlockId(id)))
  prove newer.sum(id => now.live_size(BlockId(id))) == 0
}

// Where a block's last cell ends.
spec fn end_of(extent: Extent) -> Int { (extent.start + extent.size + 7) / cell_size * cell_size }

// Whether only some bytes of one region have changed.
pub spec fn Blocks.is_edit_of(self, before: Blocks, index: Int, start: Int, end: Int) -> Bool {
  0 <= index < @regions.size
    and @regions.size == before.regions.size
    and @regions[index].is_same_outside(before.regions[index], start, end)
    and every other in 0..@regions.size {
      other == index or identical(@regions[other], before.regions[other])
    }
}

// Whether the only change is to the part of a region that has the `size` bytes at `at`.
pub spec fn Blocks.has_written(self, before: Blocks, at: Pointer, size: Int) -> Bool {
  extent = before.live_extent(at.block) else return false
  start = extent.start + at.offset
  identical(self, Blocks { ..before, regions: @regions })
    and @is_edit_of(before, extent.region, start, start + size)
}

// Bytes that are written inside a block change no other block, and no free list.
pub proof fn wrote(before: Blocks, after: Blocks, at: Pointer, size: Int) {
  require before.is_sound(), before.holds(at, size), after.has_written(before, at, size)
  claim after.is_sound() and after.is_same_outside(before, at, size)

  prove every id: BlockId { after.live_extent(id) == before.live_extent(id) }

  total_changes_with(before, after, at.block)

  is_inside_region(before, at.block)
  prove every id: BlockId {
    after.has_unset_tail(id) and every i: Int {
      (id == at.block and at.offset <= i < at.offset + size)
        or after.content(id, i) == before.content(id, i)
    }
  } by {
    if id != at.block { share_no_cell(before, id, at.block) }
  }

  prove every first, room in before.rooms {
    if room.use is :free_after(_) {
      after.regions[shared].is_retired(first, room.count)
        and after.regions[shared].link(first) == before.regions[shared].link(first)
    }
  }
}

proof fn first_free_is_retired(blocks: Blocks, count: Int) {
  spec first = blocks.first_free[count]

  require blocks.is_sound(), 0 <= count < blocks.first_free.size, first != no_cell

  claim count > 0 and first + count <= blocks.regions[shared].size / cell_size
  claim blocks.regions[shared].is_retired(first, count)
}

// Whether the only change to the slots is a new small block.
spec fn Blocks.has_new_slot(self, before: Blocks, first: Int, size: Int) -> Bool {
  @slots.size == before.slots.size + 1
    and (every id, slot in before.slots { @slots[id] == slot })
    and @slots[before.slots.size] is Slot { kind: :small, index, size: found, .. }
    and index == first
    and found == size
    and @spare_regions == before.spare_regions
}

// An edit of one room leaves the blocks and the links that are in other rooms.
proof fn keeps_other_rooms(before: Blocks, after: Blocks, first: Int, count: Int) {
  require before.is_sound(), before.rooms.get(first) is some(room) and room.count == count
  require after.is_edit_of(before, shared, first * cell_size, (first + count) * cell_size)
  claim every other, room in before.rooms {
    if other != first and room.use is :free_after(_) {
      after.regions[shared].is_retired(other, room.count)
        and after.regions[shared].link(other) == before.regions[shared].link(other)
    }
  }

  claim every id: BlockId {
    if after.slots.get(Int(id)) == before.slots.get(Int(id))
        and before.rooms[first].use != :taken_by(Int(id)) {
      after.has_same_cells(before, id)
    }
  } by {
    if before.live_extent(id) is some(extent)
        and extent.region == shared
        and extent.size > 0
        and before.rooms[first].use != :taken_by(Int(id)) {
      prove end_of(extent) <= first * cell_size or (first + count) * cell_size <= extent.start
    }
  }
}

// Whether a block is in the cells that it was, and they hold what they did.
spec fn Blocks.has_same_cells(self, before: Blocks, id: BlockId) -> Bool {
  @live_extent(id) == before.live_extent(id)
    and @has_unset_tail(id)
    and every i: Int { @content(id, i) == before.content(id, i) }
}

// A new block took the first room of a free list.
proof fn reused_a_room(before: Blocks, after: Blocks, size: Int, count: Int) {
  spec first = before.first_free[count]
  spec next = before.regions[shared].link(first)
  spec room = Room { count, use: :taken_by(before.slots.size) }

  require before.is_sound(), 0 <= size <= most_small_size, count == (size + 7) / cell_size
  require first != no_cell,
    after.has_new_slot(before, first, size),
    after.used_cells == before.used_cells
  require every other, link in after.first_free {
    link == if other == count { next } else { before.first_free[other] }
  }

  require identical(
    after.rooms,
    relinked(before.rooms.with_entry(first, room), next, count, no_cell),
  )
  require after.is_edit_of(before, shared, first * cell_size, (first + count) * cell_size)
  require every i in first * cell_size..(first + count) * cell_size {
    after.regions[shared].content(i) == :unset
  }

  claim after.is_sound() and after.has_added(before, size)

  unfold before.is_sound()
  unfold after.is_sound()
  prove is_link(before.rooms, first, count, no_cell) and is_link(before.rooms, next, count, first)
  keeps_other_rooms(before, after, first, count)
  prove are_apart(after.rooms, after.used_cells)
  prove have_rooms(after.slots, after.rooms, after.used_cells)
  prove are_linked(after.rooms, after.first_free, after.regions[shared])
  prove every id: BlockId {
    Int(id) == before.slots.size or after.has_same_cells(before, id)
  }
}

// A new block took cells that had never been used.
proof fn made_a_room(before: Blocks, after: Blocks, size: Int, count: Int) {
  spec first = before.used_cells
  spec room = Room { count, use: :taken_by(before.slots.size) }
  spec was = before.regions[shared]
  spec region = after.regions[shared]

  require before.is_sound(), 0 <= size <= most_small_size, count == (size + 7) / cell_size
  require after.has_new_slot(before, first, size),
    after.used_cells == first + count,
    first + count < no_cell
  require after.first_free == before.first_free
  require identical(
    after.rooms,
    if count == 0 { before.rooms } else { before.rooms.with_entry(first, room) },
  )
  require after.regions.size == before.regions.size
  require every other in 1..after.regions.size {
    identical(after.regions[other], before.regions[other])
  }

  require region.size % cell_size == 0,
    was.size <= region.size,
    (first + count) * cell_size <= region.size
  require every i in 0..region.size {
    region.content(i) == if i < was.size { was.content(i) } else { some(Byte.unset) }
  }

  claim after.is_sound() and after.has_added(before, size)

  unfold before.is_sound()
  unfold after.is_sound()
  prove are_apart(after.rooms, after.used_cells)
  prove have_rooms(after.slots, after.rooms, after.used_cells)
  prove every other, free in before.rooms {
    if free.use is :free_after(_) {
      region.is_retired(other, free.count) and region.link(other) == was.link(other)
    }
  }

  prove are_linked(after.rooms, after.first_free, region)
  prove every id: BlockId {
    Int(id) == before.slots.size or after.has_same_cells(before, id)
  } by {
    is_inside_region(before, id)
  }
}

// A small block was freed, and its room is now the first of its free list.
proof fn freed_a_room(before: Blocks, after: Blocks, block: BlockId, count: Int) {
  spec slot = before.slots[Int(block)]
  spec first = slot.index
  spec next = before.first_free[count]
  spec room = Room { count, use: :free_after(no_cell) }

  require before.is_sound(), 0 <= Int(block) < before.slots.size, slot.kind.is_small()
  require count == (slot.size + 7) / cell_size
  require after.slots == before.slots.with_item_at(Int(block), Slot { ..slot, kind: :freed })
  require after.spare_regions == before.spare_regions, after.used_cells == before.used_cells
  require after.is_edit_of(before, shared, first * cell_size, (first + count) * cell_size)
  require if count == 0 {
    identical(after.rooms, before.rooms) and after.first_free == before.first_free
  } else {
    identical(after.rooms, relinked(before.rooms.with_entry(first, room), next, count, first))
      and (every other, link in after.first_free {
        link == if other == count { first } else { before.first_free[other] }
      })
      and after.regions[shared].is_retired(first, count)
      and after.regions[shared].link(first) == next
  }

  claim after.is_sound() and after.has_same_others(before, block)

  unfold before.is_sound()
  unfold after.is_sound()
  prove is_link(before.rooms, next, count, no_cell)
  if count > 0 { keeps_other_rooms(before, after, first, count) }
  prove are_apart(after.rooms, after.used_cells)
  prove have_rooms(after.slots, after.rooms, after.used_cells)
  prove are_linked(after.rooms, after.first_free, after.regions[shared])
  prove every id: BlockId { id == block or after.has_same_cells(before, id) } by {
    is_inside_region(before, id)
  }
}

// The last slot took the place of a freed one, and its room went with it.
proof fn moved_a_slot(before: Blocks, after: Blocks, id: BlockId) {
  spec last = before.slots.size - 1
  spec slot = before.slots[last]
  spec room = Room { count: (slot.size + 7) / cell_size, use: :taken_by(Int(id)) }

  require before.is_sound(), 0 <= Int(id) < last, before.slots[Int(id)].kind is :freed
  require identical(after, Blocks { ..before, slots: after.slots, rooms: after.rooms })
  require after.slots.size == last
  require every other, found in after.slots {
    found == if other == Int(id) { slot } else { before.slots[other] }
  }

  require identical(
    after.rooms,
    if slot.kind.is_small() and slot.size > 0 {
      before.rooms.with_entry(slot.index, room)
    } else {
      before.rooms
    },
  )

  claim after.is_sound()

  unfold before.is_sound()
  unfold after.is_sound()
  prove are_apart(after.rooms, after.used_cells)
  prove have_rooms(after.slots, after.rooms, after.used_cells)
  prove have_own_regions(after.slots, after.spare_regions, after.regions.size)
  prove are_linked(after.rooms, after.first_free, after.regions[shared])
  prove every other: BlockId { after.has_unset_tail(other) } by {
    is_inside_region(before, if other == id { BlockId(last) } else { other })
  }
}
